import ./events { Action }
import ./helpers { score_of, synth_of }

// One note on the first channel, which is held from 10 to 20 has to be heard until 25, and
// has faded by 30.
fn accepts(
  actions: [(Tick, Action)],
  note: Str = "ring 10 10 C4+50 swell 0:64",
  cut: Tick? = none,
) -> Bool {
  events = actions.map(((tick, action)) => Event { tick, channel: 0, action })
  is_faithful(
    synth_of(1),
    score_of([note], keep: 5).notes,
    [Seat { channel: 0, key: 60, cut }],
    events,
  )
}

const good: List<(Tick, Action)> = [
  (10, :bend(2048)),
  (10, :volume(64)),
  (10, :on(60, 80)),
  (20, :off(60)),
]

fn with_event(at: Size, tick: Tick, action: Action) -> List<(Tick, Action)> {
  var actions = good
  actions.insert(at, (tick, action))
  actions
}

test "every event is needed" {
  expect accepts(good)
  var actions = good
  _ = actions.remove(each(0..4))
  expect not accepts(actions)
}

test "a note has one start and one end, at its own ticks" {
  expect not accepts(good[..3] + [(each(19, 21), :off(60))])
  expect not accepts(good[..2] + [(11, :on(60, 80)), (20, :off(60))])
  expect not accepts(good[..2] + [(10, :on(60, 81)), (20, :off(60))])
  expect not accepts(with_event(3, 10, :on(60, 80)))
  expect not accepts(with_event(4, 20, :off(60)))
  expect not accepts(good + [(40, :on(61, 80))])
  expect not accepts(good + [(40, :on(61, 80)), (50, :off(61))])
}

test "a channel may be retuned only within the tolerance, until the tail has faded" {
  expect accepts(with_event(4, 29, :bend(each(2048 - 204, 2048 + 204))))
  expect not accepts(with_event(4, 29, :bend(each(2048 - 205, 2048 + 205))))
  expect accepts(with_event(4, 30, :bend(0)))
}

test "a note's volume is its own until the tail has faded" {
  expect not accepts(with_event(4, 29, :volume(each(63, 65))))
  expect accepts(with_event(4, 30, :volume(0)))
}

test "a slide that its channel doesn't follow is caught between events" {
  expect not accepts(good, "ring 10 10 C4+50 slide 5:C4+56 10:C4+50 swell 0:64")
}

test "the knobs are turned before the key is struck" {
  expect not accepts([good[0], good[2], good[1], good[3]])
}

test "a silence may cut only the part of a tail that needn't be kept" {
  tick = each(11..35)
  silenced = with_event(if tick < 20 { 3 } else { 4 }, tick, :silence)
  expect accepts(silenced, cut: tick) == (25 <= tick < 30)
  expect accepts(silenced) == (tick >= 30)
}

test "a tail that's said to be cut is silenced just then" {
  expect not accepts(good, cut: 26)
  expect not accepts(good + [(each(25, 27), :silence)], cut: 26)
}

test "a channel may be retuned from the silence on, and no sooner" {
  expect accepts(good + [(26, :silence), (26, :bend(0)), (26, :volume(0))], cut: 26)
  expect not accepts(good + [(25, each(:bend(0), :volume(0))), (26, :silence)], cut: 26)
}

test "a silence comes before the notes that start with it" {
  expect accepts(with_event(0, 10, :silence))
  expect not accepts(with_event(3, 10, :silence))
}
