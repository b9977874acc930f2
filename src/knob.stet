// A control that acts on a whole channel, such as its bend or its volume, and the rule for which
// notes can live with one setting of it.
part proofs/knob

import ./curve { Band, Curve, Tick, Value }

pub type Setting = Int where -8192 <= it <= 8191

// What a note wants from a knob, in the units of its curve.
pub type Amount = Int where -1_000_000_000 <= it <= 1_000_000_000

// Each setting gives that many steps. A note may be as far as the tolerance from what it wants.
pub data Knob { step: Value, lowest: Setting, highest: Setting, tolerance: Value }
  where step >= 1, lowest <= highest, step <= 2 * tolerance

// What one note wants over time: its curve, less the part that its key supplies. It's heard until
// the curve ends, or sooner if its tail is cut.
pub data Demand { curve: read Curve, until: Tick, base: Value, is_essential: Bool }
  where curve.from() < until <= curve.until()

pub spec fn Demand.sounds_at(self, tick: Int) -> Bool { @curve.from() <= tick < @until }

pub fn Demand.at(self, tick: Tick) -> Amount {
  require @curve.from() <= tick < @curve.until()

  @curve.at(tick) - @base
}

// A bend has no setting for the very top of its range, so the step above the highest counts too.
pub spec fn Knob.has_in_range(self, wanted: Int) -> Bool {
  @lowest * @step <= wanted <= @highest * @step + min(@step, @tolerance)
}

pub spec fn Knob.can_reach(self, demand: Demand) -> Bool {
  every tick in demand.curve.from()..demand.until { @has_in_range(demand.at(tick)) }
}

pub fn Knob.suits(self, setting: Setting, wanted: Amount) -> Bool {
  claim result == (wanted - @tolerance <= setting * @step <= wanted + @tolerance)

  (setting * @step - wanted).abs() <= @tolerance
}

// The setting that's fairest to two notes, and so to any between them.
pub fn Knob.between(self, first: Amount, second: Amount) -> Setting {
  claim @lowest <= result <= @highest

  // No setting is nearer to their middle.
  claim every other in @lowest..=@highest {
    (2 * result * @step - first - second).abs() <= (2 * other * @step - first - second).abs()
  }

  nearest = (first + second + @step).floor_div(2 * @step)
  nearest.clamp(@lowest, @highest)
}

// At this tick, the setting that these two notes would get by themselves suits them both.
pub spec fn Knob.reconciles(self, a: Demand, b: Demand, tick: Tick) -> Bool {
  if not (a.sounds_at(tick) and b.sounds_at(tick)) { return true }

  setting = if a.is_essential == b.is_essential {
    @between(a.at(tick), b.at(tick))
  } else if a.is_essential {
    @between(a.at(tick), a.at(tick))
  } else {
    @between(b.at(tick), b.at(tick))
  }

  @suits(setting, a.at(tick)) and @suits(setting, b.at(tick))
}

pub spec fn stay_within(a: Demand, b: Demand, gap: Int) -> Bool {
  every tick in max(a.curve.from(), b.curve.from())..min(a.until, b.until) {
    (a.at(tick) - b.at(tick)).abs() <= gap
  }
}

// Two notes that have to be allowed to share. Steady ones may go right to the tolerance, but if one
// moves they have to stay a step short of it.
pub spec fn Knob.has_room_for(self, a: Demand, b: Demand) -> Bool {
  if a.curve.is_steady() and b.curve.is_steady() {
    every tick: Tick { @reconciles(a, b, tick) }
  } else if a.is_essential == b.is_essential {
    stay_within(a, b, 2 * @tolerance - @step - 1)
  } else {
    stay_within(a, b, (2 * @tolerance - @step) / 2 - 1)
  }
}

// If two notes that sound together can share the knob, returns about how far apart they get.
// Equals meet in the middle, but an essential note doesn't move for an ordinary one.
pub inline fn Knob.strain(self, a: Demand, b: Demand) -> Int? {
  require a.curve.from() < b.until, b.curve.from() < a.until
  claim if result is not none and @can_reach(a) and @can_reach(b) {
    every tick: Tick { @reconciles(a, b, tick) }
  }

  claim if @has_room_for(a, b) { result is not none }
  claim if result is some(widest) { widest >= 0 and stay_within(a, b, widest) }

  if a.curve.steady_value() is some(a_value) and b.curve.steady_value() is some(b_value) {
    a_wants: Amount = a_value - a.base
    b_wants: Amount = b_value - b.base
    setting = @between(
      if yields(a, b) { b_wants } else { a_wants },
      if yields(b, a) { a_wants } else { b_wants },
    )
    if not (@suits(setting, a_wants) and @suits(setting, b_wants)) { return none }
    return (a_wants - b_wants).abs()
  }

  // A moving note passes between the settings, so leave room for the worst rounding.
  slack = 2 * @tolerance - @step
  limit = if a.is_essential == b.is_essential { slack } else { slack / 2 }
  apart = a.base - b.base
  allowed = Band { low: apart - limit, high: apart + limit }
  lead = try a.curve.lead_over(b.curve, min(a.until, b.until), allowed)
  prove every tick in max(a.curve.from(), b.curve.from())..min(a.until, b.until) {
    if @can_reach(a) and @can_reach(b) { @reconciles(a, b, tick) }
  } by {
    rounding_fits(self, a.at(tick), b.at(tick))
    rounding_fits(self, b.at(tick), a.at(tick))
  }

  max(lead.high - apart, apart - lead.low)
}

// The slack is enough for two notes to meet in the middle, and half of it for one to stay put.
proof fn rounding_fits(knob: Knob, a: Amount, b: Amount) {
  require knob.has_in_range(a), knob.has_in_range(b)
  claim if (a - b).abs() <= 2 * knob.tolerance - knob.step {
    knob.suits(knob.between(a, b), a) and knob.suits(knob.between(a, b), b)
  }

  claim if (a - b).abs() <= (2 * knob.tolerance - knob.step) / 2 {
    knob.suits(knob.between(a, a), a) and knob.suits(knob.between(a, a), b)
  }
}

fn yields(demand: Demand, other: Demand) -> Bool { other.is_essential and not demand.is_essential }
