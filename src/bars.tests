type Few = Int where 1 <= it <= 9

test "bar numbers agree with counting the bars one by one" (
  opening: Few,
  meters: List<(Few, Few)>,
) {
  var changes = Map<Count, Count>()
  for (bar, ticks) in meters { changes[bar] = ticks }
  bars = Bars(opening, changes)

  var tick = 0, length: Int = opening
  for bar in 1..=12 {
    length = changes.get(bar) else length
    for _ in 0..length {
      expect bars.at(tick) == bar
      tick += 1
    }
  }
}

test "a note that ends on a bar line isn't in the next bar" {
  bars = Bars(1920, Map())
  expect bars.covering(0, 1920).text() == "1"
  expect bars.covering(1919, 1921).text() == "1-2"
}

test "a meter too far away to reach changes nothing" {
  var changes = Map<Count, Count>()
  changes[max_score_tick] = 1
  expect Bars(max_score_tick, changes).at(2 * max_score_tick) == 3
}

test "merged ranges name the same bars, in order and apart" (pairs: List<(Few, Few)>) {
  ranges = pairs.map(((first, size)) => BarRange { first: 3 * first, last: 3 * first + size - 1 })
  joined = merged(ranges)
  for bar in 0..40 {
    expect joined.any(range => range.first <= bar <= range.last)
      == ranges.any(range => range.first <= bar <= range.last)
  }

  for i in 1..joined.size { expect joined[i].first > joined[i - 1].last + 1 }
}
