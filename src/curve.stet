// A quantity that changes over a note's life, such as its pitch or its volume.
part proofs/curve

// The largest tick that a score may name. It's the most that fits in 32 bits, and keeps the
// arithmetic of a ramp exact.
pub const max_score_tick = 4_294_967_295

// A tail may fade for as long again after the last tick of a score.
pub type Tick = Int where 0 <= it <= 2 * max_score_tick

// In units that are fine enough for rounding to one of them to be inaudible.
pub type Value = Int where 0 <= it <= 1_000_000_000

pub data Point { tick: Tick, value: Value }

// The numbers from low to high, including both.
pub data Band { low: Int, high: Int }

pub fn Band.has(self, number: Int) -> Bool { @low <= number <= @high }

// A straight piece of a curve.
pub data Ramp { from: Point, to: Point } where from.tick < to.tick

spec fn Ramp.length(self) -> Int { @to.tick - @from.tick }

// The exact height at a tick, times the ramp's length.
spec fn Ramp.scaled_height(self, tick: Int) -> Int {
  @from.value * (@to.tick - tick) + @to.value * (tick - @from.tick)
}

pub fn Ramp.at(self, tick: Tick) -> Value {
  require @from.tick <= tick <= @to.tick

  // It's the straight line's exact height, rounded down.
  claim 0 <= @scaled_height(tick) - result * @length() < @length()

  rise = @to.value - @from.value
  if rise == 0 { return @from.value }  // Most ramps are level, and dividing is slow.
  @from.value + (rise * (tick - @from.tick)).floor_div(@to.tick - @from.tick)
}

// Straight lines between points. It's in force from its first point until just before its last.
pub type Curve { pub readonly points: List<Point>, moves: Bool }
  where points.size >= 2, every i in 1..points.size { points[i - 1].tick < points[i].tick }
  claim @moves == any point in @points { point.value != @points[0].value }

// Makes a curve through the points, which stays level from `from` to the first of them, and from
// the last of them to `until`.
pub fn Curve.new(from: Tick, until: Tick, take points: List<Point>) -> Curve {
  require from < until, points.size > 0

  first = points[0]
  last = points[points.size - 1]
  if first.tick > from { points.insert(0, Point { tick: from, value: first.value }) }
  if last.tick < until { points.push(Point { tick: until, value: last.value }) }
  moves = points.any(point => point.value != first.value)
  Curve { points, moves }
}

pub fn Curve.from(self) -> Tick { @points[0].tick }

pub fn Curve.until(self) -> Tick { @points[@points.size - 1].tick }

pub fn Curve.ramp_at(self, tick: Tick) -> Ramp {
  require @from() <= tick < @until()
  claim result.from.tick <= tick < result.to.tick
  claim any i in 1..@points.size { result.from == @points[i - 1] and result.to == @points[i] }

  next = @points.partition_point(point => point.tick <= tick)
  Ramp { from: @points[next - 1], to: @points[next] }
}

pub fn Curve.at(self, tick: Tick) -> Value {
  require @from() <= tick < @until()

  @ramp_at(tick).at(tick)
}

pub spec fn Curve.is_steady(self) -> Bool {
  every point in @points { point.value == @points[0].value }
}

// Its only value, if it never moves.
pub fn Curve.steady_value(self) -> Value? {
  claim (result is not none) == @is_steady()
  claim if result is some(steady) {
    every tick in @from()..@until() { @at(tick) == steady }
  }

  if @moves { none } else { @points[0].value }
}

// The lowest and highest values that it's written to reach.
pub fn Curve.extent(self) -> Band {
  claim every tick in @from()..@until() { result.has(@at(tick)) }
  claim any point in @points { point.value == result.low }
  claim any point in @points { point.value == result.high }

  var low: Int = @points[0].value, high: Int = @points[0].value
  for at, point in @points {
    invariant every done in 0..at { low <= @points[done].value <= high }

    low = min(low, point.value)
    high = max(high, point.value)
  }

  Band { low, high }
}

// Returns the first tick in `from..until` at which the curve is outside the band, or else `until`.
pub fn Curve.leaves(self, band: Band, from: Tick, until: Tick) -> Tick {
  require @from() <= from <= until <= @until()
  claim from <= result <= until
  claim every inside in from..result { band.has(@at(inside)) }
  claim result == until or not band.has(@at(result))

  var tick = from
  while tick < until {
    invariant from <= tick <= until, every inside in from..tick { band.has(@at(inside)) }

    ramp = @ramp_at(tick)
    proof follows_ramp(self, tick)
    stop = min(ramp.to.tick, until)
    left_at = ramp.leaves(band, tick, stop)
    if left_at < stop { return left_at }
    tick = stop
  }

  until
}

// A ramp never turns back, so it's inside the band between any two ticks at which it is.
fn Ramp.leaves(self, band: Band, from: Tick, until: Tick) -> Tick {
  require @from.tick <= from < until <= @to.tick
  claim from <= result <= until
  claim every inside in from..result { band.has(@at(inside)) } by {
    never_turns_back(self, from, inside)
  }

  claim result == until or not band.has(@at(result))

  if not band.has(@at(from)) { return from }
  if band.has(@at(until - 1)) { return until }
  from + (until - from).partition_point(offset => band.has(@at(from + offset)))
}

// Returns bounds on how far this curve is above the other, from when both are in force to `until`.
// They're within a unit of the true ones, and take time by the number of points and not of ticks.
// Returns none as soon as they're outside `allowed`, so that curves which part cost next to
// nothing.
pub inline fn Curve.lead_over(self, other: Curve, until: Tick, allowed: Band) -> Band? {
  require max(@from(), other.from()) < until <= min(@until(), other.until())
  claim if result is some(lead) {
    allowed.has(lead.low)
      and allowed.has(lead.high)
      and every both in max(@from(), other.from())..until { lead.has(@at(both) - other.at(both)) }
  }

  claim if result is some(lead) {
    @ever_leads_by(other, lead.low + 1, until) and @ever_leads_by(other, lead.high - 1, until)
  }

  claim if every both in max(@from(), other.from())..until {
    allowed.low < @at(both) - other.at(both) < allowed.high
  } {
    result is not none
  }

  var tick = max(@from(), other.from())
  var low = @at(tick) - other.at(tick), high = low
  while tick < until {
    mine = @ramp_at(tick)
    theirs = other.ramp_at(tick)
    stop = min(min(mine.to.tick, theirs.to.tick), until)
    first = mine.at(tick) - theirs.at(tick)
    last = mine.at(stop - 1) - theirs.at(stop - 1)
    low = min(low, min(first, last))
    high = max(high, max(first, last))
    proof follows_ramp(self, tick)
    proof follows_ramp(other, tick)
    if low <= allowed.low or high >= allowed.high { return none }

    prove every between in tick..stop {
      low - 1 <= mine.at(between) - theirs.at(between) <= high + 1
    } by {
      lead_is_bounded(mine, theirs, tick, between, stop - 1)
      lead_is_bounded(theirs, mine, tick, between, stop - 1)
    }

    tick = stop
  }

  // Between two ticks, the rounding of each ramp can take the difference one unit further.
  Band { low: low - 1, high: high + 1 }
}

pub spec fn Curve.ever_leads_by(self, other: Curve, lead: Int, until: Int) -> Bool {
  any both in max(@from(), other.from())..min(until, min(@until(), other.until())) {
    @at(both) - other.at(both) == lead
  }
}
