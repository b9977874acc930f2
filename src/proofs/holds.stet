// Terms and lemmas for the proofs that a knob can follow its notes.
part of holds

// The first `started` demands have started by this tick, and `sounding` has those that still sound.
spec fn have_started(demands: [Demand], started: Int, sounding: [Demand], tick: Int) -> Bool {
  0 <= started <= demands.size
    and (every demand in sounding { demand.sounds_at(tick) and demands.has(demand) })
    and every at, demand in demands {
      if at < started {
        demand.until <= tick or sounding.has(demand)
      } else {
        tick <= demand.curve.from()
      }
    }
}

spec fn can_all_share(knob: Knob, sounding: [Demand], tick: Tick) -> Bool {
  every a in sounding {
    a.sounds_at(tick) and every b in sounding { knob.reconciles(a, b, tick) }
  }
}

proof fn middle_suits(knob: Knob, low: Amount, high: Amount, wanted: Amount) {
  require low <= high
  claim if knob.suits(knob.between(low, low), wanted)
      and knob.suits(knob.between(high, high), wanted) {
    knob.suits(knob.between(low, high), wanted)
  }

  prove knob.between(low, low) <= knob.between(low, high) <= knob.between(high, high)
}

proof fn silent_notes_have_no_say(
  knob: Knob,
  setting: Setting,
  sounding: [Demand],
  demands: [Demand],
  tick: Tick,
) {
  require is_left_to_essentials(knob, setting, sounding, tick)
  require every demand in sounding { demands.has(demand) }
  require every demand in demands { not demand.sounds_at(tick) or sounding.has(demand) }
  claim is_left_to_essentials(knob, setting, demands, tick)

  low = sounding.first_where(one => any other in sounding {
    chose(knob, setting, tick, one, other, sounding)
  }) else return

  high = sounding.first_where(other => chose(knob, setting, tick, low, other, sounding)) else return
  prove chose(knob, setting, tick, low, high, demands)
  prove demands.has(low) and demands.has(high)
}

// The later hold begins during the earlier one, when no essential note has yet moved past a stride.
proof fn compare_holds(
  knob: Knob,
  stride: Value,
  early_demands: [Demand],
  early: Hold,
  late_demands: [Demand],
  late: Hold,
  tick: Tick,
) {
  require early.serves(knob, stride, early_demands), late.serves(knob, stride, late_demands)
  require early.from <= late.from <= tick < min(early.until, late.until)
  require every demand in early_demands { not demand.is_essential or late_demands.has(demand) }
  require every demand in late_demands { not demand.is_essential or early_demands.has(demand) }
  require any demand in early_demands { leads_at(demand, tick) }
  claim (early.setting - late.setting).abs() * knob.step < stride + knob.step
  claim if every demand in early_demands {
    not leads_at(demand, tick) or demand.curve.is_steady()
  } {
    early.setting == late.setting
  }

  prove every demand in early_demands {
    leads_at(demand, early.from) == leads_at(demand, late.from)
      and leads_at(demand, early.from) == leads_at(demand, tick)
  }

  prove every demand in early_demands {
    if leads_at(demand, early.from) {
      (demand.at(late.from) - demand.at(early.from)).abs() <= stride
    }
  }

  early_low = early_demands.first_where(low => any high in early_demands {
    chose(knob, early.setting, early.from, low, high, early_demands)
  }) else return

  early_high = early_demands.first_where(
    high => chose(knob, early.setting, early.from, early_low, high, early_demands)
  ) else return
  late_low = late_demands.first_where(low => any high in late_demands {
    chose(knob, late.setting, late.from, low, high, late_demands)
  }) else return

  late_high = late_demands.first_where(
    high => chose(knob, late.setting, late.from, late_low, high, late_demands)
  ) else return
  middle_moves_as_far(
    knob,
    stride,
    early_low.at(early.from),
    early_high.at(early.from),
    late_low.at(late.from),
    late_high.at(late.from),
  )
  if every demand in early_demands { not leads_at(demand, tick) or demand.curve.is_steady() } {
    prove every demand in early_demands {
      if leads_at(demand, early.from) { demand.at(late.from) == demand.at(early.from) }
    } by {
      prove demand.curve.steady_value() is not none
    }
  }
}

proof fn middle_moves_as_far(
  knob: Knob,
  stride: Value,
  a: Amount,
  b: Amount,
  c: Amount,
  d: Amount,
) {
  require (a - c).abs() <= stride, (b - d).abs() <= stride
  claim (knob.between(a, b) - knob.between(c, d)).abs() * knob.step < stride + knob.step
}
