// Works out how to turn one channel's knob, so that it follows the notes that were seated there.
import ./curve { Band, Tick, Value }
import ./knob { Amount, Demand, Knob, Setting }

// A stretch of time with one setting. No note starts, falls silent or turns a corner inside it.
pub data Hold { from: Tick, until: Tick, setting: Setting } where from < until

// Returns holds, in order, for all the time that any note sounds. The demands are in order of their
// starts, and every two can share the knob. It's set afresh whenever a note has moved more than
// `stride`, which keeps a slide smooth without an event at every tick.
pub fn follow(knob: Knob, stride: Value, demands: [Demand]) -> List<Hold> {
  var holds = List<Hold>(), sounding = List<Demand>(), started = 0, tick: Tick = 0
  while started < demands.size or not sounding.is_empty() {
    if sounding.is_empty() { tick = demands[started].curve.from() }
    while started < demands.size and demands[started].curve.from() == tick {
      sounding.push(demands[started])
      started += 1
    }

    setting = fairest_setting(knob, sounding, tick)
    var until = sounding[0].curve.until()
    if demands.get(started) is some(next) { until = min(until, next.curve.from()) }
    for demand in sounding {
      until = content_until(knob, stride, setting, demand, tick, until)
    }

    if until == tick {
      panic("notes that can share two by two are all suited by one setting")
    }

    holds.push(Hold { from: tick, until, setting })
    tick = until
    sounding.retain(demand => demand.curve.until() > tick)
  }

  holds
}

// While an essential note sounds, the ordinary ones have no say.
fn fairest_setting(knob: Knob, sounding: [Demand], tick: Tick) -> Setting {
  leader = sounding.first_where(demand => demand.is_essential) else sounding[0]
  var lowest: Amount = leader.at(tick), highest = lowest
  for demand in sounding {
    if demand.is_essential != leader.is_essential { continue }
    wanted = demand.at(tick)
    lowest = min(lowest, wanted)
    highest = max(highest, wanted)
  }

  knob.between(lowest, highest)
}

// The tick at which a note needs the setting looked at again, or `until` if that's sooner.
fn content_until(
  knob: Knob,
  stride: Value,
  setting: Setting,
  demand: Demand,
  from: Tick,
  until: Tick,
) -> Tick {
  ramp = demand.curve.ramp_at(from)
  value = ramp.at(from)
  played = demand.base + setting * knob.step
  band = Band {
    low: max(played - knob.tolerance, value - stride),
    high: min(played + knob.tolerance, value + stride),
  }

  demand.curve.leaves(band, from, min(until, ramp.to.tick))
}
