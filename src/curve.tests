type Gap = Int where 1 <= it <= 12
type Small = Int where 0 <= it <= 60

// A short curve, so that a test can look at each of its ticks.
type Sketch { from: Gap, first: Small, rest: List<(Gap, Small)> }

fn Sketch.curve(self) -> Curve {
  var points: List<Point> = [Point { tick: @from, value: @first }], tick: Int = @from
  for (gap, value) in @rest {
    tick += gap
    points.push(Point { tick, value })
  }

  Curve(@from, tick + 12, points)
}

test "a curve is straight between its points, and level outside them" {
  curve = Curve(0, 40, [Point { tick: 10, value: 100 }, Point { tick: 20, value: 50 }])
  expect [0, 10, 12, 19, 20, 39].map(tick => curve.at(tick)) == [100, 100, 90, 55, 50, 50]
  expect curve.extent() == Band { low: 50, high: 100 }
}

test "the longest and steepest ramp doesn't overflow" {
  until = 2 * max_score_tick
  curve =
    Curve(0, until, [Point { tick: 0, value: 1_000_000_000 }, Point { tick: until, value: 0 }])
  expect curve.at(max_score_tick) == 500_000_000
  expect curve.at(until - 1) == 0
}

test "leaves finds the first tick outside a band" (sketch: Sketch, low: Small, width: Small) {
  curve = sketch.curve()
  var tick = curve.from()
  while tick < curve.until() and low <= curve.at(tick) <= low + width { tick += 1 }
  expect curve.leaves(Band { low, high: low + width }, curve.from(), curve.until()) == tick
}

test "lead_over bounds the difference at every tick, and closely" (
  first: Sketch,
  second: Sketch,
  cut: Small,
  below: Small,
  above: Small,
) {
  a = first.curve()
  b = second.curve()
  from = max(a.from(), b.from())
  whole = min(a.until(), b.until())
  until = each(whole, min(from + 1 + cut, whole))
  var leads = List<Int>()
  for tick in from..until { leads.push(a.at(tick) - b.at(tick)) }

  band = a.lead_over(b, until, Band { low: -61, high: 61 }) else panic("any lead is allowed")
  expect leads.all(lead => band.has(lead))
  expect leads.any(lead => lead <= band.low + 1) and leads.any(lead => lead >= band.high - 1)

  // It gives up only if those bounds aren't allowed.
  allowed = Band { low: -below, high: above }
  is_allowed = allowed.has(band.low) and allowed.has(band.high)
  expect a.lead_over(b, until, allowed) == if is_allowed { band } else { none }
}
