// Why a channel's history says all that matters about its events.
part of audit

spec fn are_in_order(turns: [Turn]) -> Bool {
  every late in 0..turns.size {
    every early in 0..late { turns[early].tick <= turns[late].tick }
  }
}

spec fn last_setting(turns: [Turn], tick: Int) -> Setting? {
  claim (result is none) == every turn in turns { turn.tick > tick }
  claim every at in 0..turns.size {
    if turns[at].tick <= tick and every later in at + 1..turns.size { turns[later].tick > tick } {
      result == turns[at].setting
    }
  }

  last = turns.last() else return none
  if last.tick <= tick { last.setting } else { last_setting(turns[..turns.size - 1], tick) }
}

spec fn is_close_at(
  curve: Curve,
  base: Int,
  step: Int,
  turns: [Turn],
  tolerance: Int,
  tick: Int,
) -> Bool {
  curve.from() <= tick < curve.until()
    and last_setting(turns, tick) is some(setting)
    and (base + setting * step - curve.at(tick)).abs() <= tolerance
}

// The turns are in order, and leave the control where these events do at every tick.
spec fn are_turns_of(turns: [Turn], events: [Event], channel: Int, control: Control) -> Bool {
  are_in_order(turns)
    and (every turn in turns {
      events.size > 0 and turn.tick <= events[events.size - 1].tick
    })
    and every tick: Tick {
      last_setting(turns, tick) == setting_at(events, channel, control, tick)
    }
}

spec fn History.has_turns_of(self, events: [Event], channel: Int) -> Bool {
  opaque
  are_turns_of(@bends, events, channel, :bend) and are_turns_of(@volumes, events, channel, :volume)
}

spec fn turned(turns: [Turn], event: Event, channel: Int, control: Control) -> [Turn] {
  setting = setting_of(event, channel, control) else return turns
  turns + [Turn { tick: event.tick, setting }]
}

proof fn next_turn(turns: [Turn], events: [Event], event: Event, channel: Int, control: Control) {
  require are_turns_of(turns, events, channel, control)
  require every earlier in events { may_follow(event, earlier) }
  claim are_turns_of(turned(turns, event, channel, control), events + [event], channel, control)
}

// The ticks are in order, and are just those at which these events silence the channel.
spec fn are_silences_on(ticks: [Tick], events: [Event], channel: Channel) -> Bool {
  ticks.is_sorted()
    and (every tick in ticks { events.has(silence_at(tick, channel)) })
    and every event in events {
      if event.action is :silence and event.channel == channel { ticks.has(event.tick) }
    }
}

proof fn first_silence_decides(note: Note, seat: Seat, ticks: [Tick], events: [Event]) {
  require are_silences_on(ticks, events, seat.channel)
  claim is_cut_as_seated(note, seat, events)
    == (seat.cut == first_silence_in(note, ticks) and seat.has_valid_cut(note))
}
