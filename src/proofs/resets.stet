// Why a reset changes nothing but its own knob, from its own tick on.
part of resets

// `after` is `before`, with the knob at rest from this tick on.
spec fn rests_from(
  before: [Event],
  after: [Event],
  channel: Int,
  control: Control,
  from: Int,
) -> Bool {
  every other_channel: Channel {
    every other: Control {
      every tick: Tick {
        setting_at(after, other_channel, other, tick)
          == if other_channel == channel and other == control and from <= tick {
            resting_setting(control)
          } else {
            setting_at(before, other_channel, other, tick)
          }
      }
    }
  }
}

proof fn comes_to_rest(events: [Event], at: Int, reset: Event, control: Control) {
  require 0 <= at <= events.size
  require setting_of(reset, reset.channel, control) == resting_setting(control)
  require every later in at..events.size {
    setting_of(events[later], reset.channel, control) is none
  }

  spec after = events[..at] + [reset] + events[at..]
  claim rests_from(events, after, reset.channel, control, reset.tick)
}

spec fn adds_at_most(before: [Event], after: [Event], added: Event) -> Bool {
  after == before or any at in 0..=before.size { after == before[..at] + [added] + before[at..] }
}

proof fn reset_is_left_out(
  before: [Event],
  after: [Event],
  reset: Event,
  notes: [Note],
  seats: [Seat?],
) {
  about adds_at_most(before, after, reset), without_resets(after, notes, seats)

  require adds_at_most(before, after, reset), is_reset(reset, notes, seats)

  claim without_resets(after, notes, seats) == without_resets(before, notes, seats)
}

// Each is the latest tick until which one of the first `done` notes is heard on its channel.
spec fn are_endings(latest: [Tick?], notes: [Note], seats: [Seat?], done: Int) -> Bool {
  latest.size == max_channels
    and 0 <= done <= min(notes.size, seats.size)
    and (every at in 0..done {
      if seats[at] is some(seat) {
        latest[seat.channel] is some(tick) and seat.until(notes[at]) <= tick
      }
    })
    and every channel, ending in latest {
      ending is none or any at in 0..done {
        seats[at] is some(seat) and seat.channel == channel and ending == seat.until(notes[at])
      }
    }
}
