// Which notes a knob is sure to have room for.
part of knob

pub proof fn near_notes_have_room(knob: Knob, a: Demand, b: Demand) {
  spec gap = if a.is_essential == b.is_essential {
    2 * knob.tolerance - knob.step - 1
  } else {
    (2 * knob.tolerance - knob.step) / 2 - 1
  }

  require knob.can_reach(a), knob.can_reach(b), stay_within(a, b, gap)

  claim knob.has_room_for(a, b)

  prove every tick: Tick { knob.reconciles(a, b, tick) } by {
    if a.sounds_at(tick) and b.sounds_at(tick) {
      rounding_fits(knob, a.at(tick), b.at(tick))
      rounding_fits(knob, b.at(tick), a.at(tick))
    }
  }
}

pub proof fn suited_notes_are_reconciled(
  knob: Knob,
  a: Demand,
  b: Demand,
  setting: Setting,
  tick: Tick,
) {
  require a.sounds_at(tick), b.sounds_at(tick), knob.lowest <= setting <= knob.highest
  require knob.suits(setting, a.at(tick)), knob.suits(setting, b.at(tick))
  require a.is_essential == b.is_essential
    or (b.is_essential and 2 * (b.at(tick) - setting * knob.step).abs() < knob.step)
  claim knob.reconciles(a, b, tick)

  middle_is_best(knob, a.at(tick), b.at(tick), setting)
  middle_is_best(knob, b.at(tick), b.at(tick), setting)
}

proof fn middle_is_best(knob: Knob, a: Amount, b: Amount, setting: Setting) {
  require knob.lowest <= setting <= knob.highest, knob.suits(setting, a), knob.suits(setting, b)
  claim knob.suits(knob.between(a, b), a) and knob.suits(knob.between(a, b), b)
  claim if a == b and 2 * (a - setting * knob.step).abs() < knob.step {
    knob.between(a, b) == setting
  }
}
