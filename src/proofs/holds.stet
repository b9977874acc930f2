// Terms and lemmas for the proofs that a knob can follow its notes.
part of holds

// The first `started` demands have started by this tick, and `sounding` has those that still sound.
spec fn have_started(demands: [Demand], started: Int, sounding: [Demand], tick: Int) -> Bool {
  0 <= started <= demands.size
    and (every demand in sounding { demand.sounds_at(tick) and demands.has(demand) })
    and every at, demand in demands {
      if at < started {
        demand.curve.until() <= tick or sounding.has(demand)
      } else {
        tick <= demand.curve.from()
      }
    }
}

spec fn can_all_share(knob: Knob, sounding: [Demand], tick: Tick) -> Bool {
  every a in sounding {
    a.sounds_at(tick) and every b in sounding { knob.reconciles(a, b, tick) }
  }
}

proof fn middle_suits(knob: Knob, low: Amount, high: Amount, wanted: Amount) {
  require low <= high
  claim if knob.suits(knob.between(low, low), wanted)
      and knob.suits(knob.between(high, high), wanted) {
    knob.suits(knob.between(low, high), wanted)
  }

  prove knob.between(low, low) <= knob.between(low, high) <= knob.between(high, high)
}
