// Works out how to turn one channel's knob, so that it follows the notes that were seated there.
import ./curve { Band, Tick, Value }
import ./knob { Amount, Demand, Knob, Setting }

// A stretch of time with one setting. No note starts, falls silent or turns a corner inside it.
pub data Hold { from: Tick, until: Tick, setting: Setting } where from < until

// Returns holds, in order, for all the time that any note sounds. The demands are in order of their
// starts, and every two can share the knob. It's set afresh whenever a note has moved more than
// `stride`, which keeps a slide smooth without an event at every tick.
pub fn follow(knob: Knob, stride: Value, demands: [Demand]) -> List<Hold> {
  var holds = List<Hold>(), sounding = List<Demand>(), started = 0, tick: Tick = 0
  while started < demands.size or not sounding.is_empty() {
    if sounding.is_empty() { tick = demands[started].curve.from() }
    while started < demands.size and demands[started].curve.from() == tick {
      sounding.push(demands[started])
      started += 1
    }

    setting = fairest_setting(knob, sounding, tick)
    var until = sounding[0].curve.until()
    if demands.get(started) is some(next) { until = min(until, next.curve.from()) }
    for demand in sounding {
      until = content_until(knob, stride, setting, demand, tick, until)
    }

    if until == tick {
      panic("notes that can share two by two are all suited by one setting")
    }

    holds.push(Hold { from: tick, until, setting })
    tick = until
    sounding.retain(demand => demand.curve.until() > tick)
  }

  holds
}

// While an essential note sounds, the ordinary ones have no say.
fn fairest_setting(knob: Knob, sounding: [Demand], tick: Tick) -> Setting {
  require not sounding.is_empty()

  // This is why the planner need only compare notes two by two.
  claim if can_all_share(knob, sounding, tick) {
    every demand in sounding { knob.suits(result, demand.at(tick)) }
  }

  // If the essential notes all want one thing, they get it.
  claim every lead in sounding {
    if lead.is_essential
        and (every other in sounding {
          not other.is_essential or other.at(tick) == lead.at(tick)
        }) {
      result == knob.between(lead.at(tick), lead.at(tick))
    }
  }

  has_essential = sounding.any(demand => demand.is_essential)
  voters = sounding.filter(demand => demand.is_essential == has_essential)
  lowest = voters.min_by(demand => demand.at(tick)) else panic("some note has a say")
  highest = voters.max_by(demand => demand.at(tick)) else panic("some note has a say")
  prove every demand in sounding {
    if can_all_share(knob, sounding, tick) {
      knob.suits(knob.between(lowest.at(tick), highest.at(tick)), demand.at(tick))
    }
  } by {
    middle_suits(knob, lowest.at(tick), highest.at(tick), demand.at(tick))
  }

  knob.between(lowest.at(tick), highest.at(tick))
}

spec fn can_all_share(knob: Knob, sounding: [Demand], tick: Tick) -> Bool {
  every a in sounding {
    a.sounds_at(tick) and every b in sounding { knob.reconciles(a, b, tick) }
  }
}

proof fn middle_suits(knob: Knob, low: Amount, high: Amount, wanted: Amount) {
  require low <= high
  claim if knob.suits(knob.between(low, low), wanted)
      and knob.suits(knob.between(high, high), wanted) {
    knob.suits(knob.between(low, high), wanted)
  }

  prove knob.between(low, low) <= knob.between(low, high) <= knob.between(high, high)
}

// The tick at which a note needs the setting looked at again, or `until` if that's sooner.
fn content_until(
  knob: Knob,
  stride: Value,
  setting: Setting,
  demand: Demand,
  from: Tick,
  until: Tick,
) -> Tick {
  ramp = demand.curve.ramp_at(from)
  value = ramp.at(from)
  played = demand.base + setting * knob.step
  band = Band {
    low: max(played - knob.tolerance, value - stride),
    high: min(played + knob.tolerance, value + stride),
  }

  demand.curve.leaves(band, from, min(until, ramp.to.tick))
}
