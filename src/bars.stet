// Bar numbers, from a score's meters.
import ./curve { Tick, max_score_tick }

// A bar's number, counted from 1, or its length in ticks.
pub type Count = Int where 1 <= it <= max_score_tick

// The bars from first to last, including both.
pub data BarRange { first: Int, last: Int }

pub fn BarRange.text(self) -> Text {
  if @first == @last { "{@first}" } else { "{@first}-{@last}" }
}

// A run of bars of one length, which lasts until the next section.
data Section { first_bar: Count, first_tick: Int, bar_ticks: Count }

pub type Bars { sections: List<Section> } where sections.size > 0

// `changes` gives the length of the bars from each of its keys on. Until the first, it's `opening`.
pub fn Bars.new(opening: Count, changes: Map<Count, Count>) -> Bars {
  var sections: List<Section> = [Section { first_bar: 1, first_tick: 0, bar_ticks: opening }]
  for change in changes.entry_list().sorted_by(change => change.key) {
    previous = sections[sections.size - 1]
    first_tick =
      i128(previous.first_tick) + i128(change.key - previous.first_bar) * previous.bar_ticks

    // No note can reach a later section.
    reachable = Tick.of(first_tick) else break
    sections.push(Section { first_bar: change.key, first_tick: reachable, bar_ticks: change.value })
  }

  Bars { sections }
}

pub fn Bars.at(self, tick: Tick) -> Int {
  section = @sections[@sections.partition_point(section => section.first_tick <= tick) - 1]
  section.first_bar + (tick - section.first_tick) / section.bar_ticks
}

// The bars that the ticks `from..until` are in.
pub fn Bars.covering(self, from: Tick, until: Tick) -> BarRange {
  require from < until

  BarRange { first: @at(from), last: @at(until - 1) }
}

// Sorts ranges, and joins those that overlap or touch.
pub fn merged(ranges: [BarRange]) -> List<BarRange> {
  var joined = List<BarRange>()
  for range in ranges.sorted_by(range => range.first) {
    if edit joined.last() is some(previous) and range.first <= previous.last + 1 {
      previous.last = max(previous.last, range.last)
    } else {
      joined.push(range)
    }
  }

  joined
}
