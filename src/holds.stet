// Works out how to turn one channel's knob, so that it follows the notes that were seated there.
part proofs/holds

import ./curve { Band, Tick, Value, max_score_tick }
import ./knob { Amount, Demand, Knob, Setting }

// A stretch of time with one setting. No note starts, falls silent or turns a corner inside it.
pub data Hold { from: Tick, until: Tick, setting: Setting } where from < until

// Returns holds, in order, for all the time that any note sounds. It's set afresh whenever a note
// has moved more than `stride`, which keeps a slide smooth without an event at every tick.
pub fn follow(knob: Knob, stride: Value, demands: [Demand]) -> List<Hold> {
  proved require can_be_followed(knob, demands)
  claim never panics
  claim terminates
  claim are_in_order(result)
  claim every demand in demands { cover(result, demand.curve.from(), demand.until) }
  claim every hold in result { hold.serves(knob, stride, demands) }
  claim every hold in result {
    any demand in demands { hold.until <= demand.until }
  }

  var holds = List<Hold>(), sounding = List<Demand>(), started = 0, tick: Tick = 0
  while started < demands.size or not sounding.is_empty() {
    decreases 2 * max_score_tick - tick
    invariant have_started(demands, started, sounding, tick)

    // The holds so far are right, and cover all that sounds before `tick`.
    invariant every hold in holds { hold.until <= tick and hold.serves(knob, stride, demands) }
    invariant every demand in demands { cover(holds, demand.curve.from(), min(demand.until, tick)) }

    if sounding.is_empty() { tick = demands[started].curve.from() }
    while started < demands.size and demands[started].curve.from() == tick {
      invariant have_started(demands, started, sounding, tick)

      sounding.push(demands[started])
      started += 1
    }

    var limit = sounding[0].until
    if demands.get(started) is some(next) { limit = min(limit, next.curve.from()) }
    hold = longest_hold(knob, stride, sounding, tick, limit)
    proof silent_notes_have_no_say(knob, hold.setting, sounding, demands, tick)
    holds.push(hold)
    tick = hold.until
    sounding.retain(demand => demand.until > tick)
  }

  holds
}

// Sets the knob for the notes that sound at `from`, for as long as they're all content.
fn longest_hold(knob: Knob, stride: Value, sounding: [Demand], from: Tick, limit: Tick) -> Hold {
  require not sounding.is_empty(), from < limit
  proved require can_all_share(knob, sounding, from)
  claim never panics
  claim result.from == from and result.until <= limit
  claim is_left_to_essentials(knob, result.setting, sounding, from)
  claim every demand in sounding {
    is_content(knob, stride, result.setting, demand, from, result.until)
  }

  setting = fairest_setting(knob, sounding, from)
  var until = limit
  for done, demand in sounding {
    invariant from < until <= limit
    invariant every earlier in sounding[..done] {
      is_content(knob, stride, setting, earlier, from, until)
    }

    until = content_until(knob, stride, setting, demand, from, until)
  }

  Hold { from, until, setting }
}

// While an essential note sounds, the ordinary ones have no say.
fn fairest_setting(knob: Knob, sounding: [Demand], tick: Tick) -> Setting {
  require not sounding.is_empty()

  // This is why the planner need only compare notes two by two.
  claim if can_all_share(knob, sounding, tick) {
    every demand in sounding { knob.suits(result, demand.at(tick)) }
  }

  claim if every demand in sounding { demand.sounds_at(tick) } {
    is_left_to_essentials(knob, result, sounding, tick)
  }

  // If the essential notes all want one thing, they get it.
  claim every lead in sounding {
    if lead.is_essential
        and (every other in sounding {
          not other.is_essential or other.at(tick) == lead.at(tick)
        }) {
      result == knob.between(lead.at(tick), lead.at(tick))
    }
  }

  has_essential = sounding.any(demand => demand.is_essential)
  voters = sounding.filter(demand => demand.is_essential == has_essential)
  lowest = voters.min_by(demand => demand.at(tick)) else panic("some note has a say")
  highest = voters.max_by(demand => demand.at(tick)) else panic("some note has a say")
  prove every demand in sounding {
    if can_all_share(knob, sounding, tick) {
      knob.suits(knob.between(lowest.at(tick), highest.at(tick)), demand.at(tick))
    }
  } by {
    middle_suits(knob, lowest.at(tick), highest.at(tick), demand.at(tick))
  }

  prove if has_essential and (every demand in sounding { demand.sounds_at(tick) }) {
    chose(knob, knob.between(lowest.at(tick), highest.at(tick)), tick, lowest, highest, sounding)
  }

  knob.between(lowest.at(tick), highest.at(tick))
}

// The tick at which a note needs the setting looked at again, or `until` if that's sooner.
fn content_until(
  knob: Knob,
  stride: Value,
  setting: Setting,
  demand: Demand,
  from: Tick,
  until: Tick,
) -> Tick {
  require demand.curve.from() <= from < demand.until, from < until
  claim result <= until and is_content(knob, stride, setting, demand, from, result)
  claim if knob.suits(setting, demand.at(from)) { result > from }

  ramp = demand.curve.ramp_at(from)
  value = ramp.at(from)
  played = demand.base + setting * knob.step
  band = Band {
    low: max(played - knob.tolerance, value - stride),
    high: min(played + knob.tolerance, value + stride),
  }

  demand.curve.leaves(band, from, min(min(until, demand.until), ramp.to.tick))
}

// They're in order of their starts, and every two can share the knob.
pub spec fn can_be_followed(knob: Knob, demands: [Demand]) -> Bool {
  start_in_order(demands) and every a in demands {
    every b in demands {
      every tick: Tick { knob.reconciles(a, b, tick) }
    }
  }
}

pub spec fn start_in_order(demands: [Demand]) -> Bool {
  every late in 0..demands.size {
    every early in 0..late { demands[early].curve.from() <= demands[late].curve.from() }
  }
}

pub spec fn are_in_order(holds: [Hold]) -> Bool {
  every late in 0..holds.size {
    every early in 0..late { holds[early].until <= holds[late].from }
  }
}

// Each tick of `from..until` is in one of the holds.
pub spec fn cover(holds: [Hold], from: Int, until: Int) -> Bool {
  every tick in from..until {
    any hold in holds { hold.from <= tick < hold.until }
  }
}

// The same notes sound all through the hold, and they're all content with it. If any is essential,
// only those chose the setting.
pub spec fn Hold.serves(self, knob: Knob, stride: Int, demands: [Demand]) -> Bool {
  is_left_to_essentials(knob, @setting, demands, @from) and every demand in demands {
    if demand.sounds_at(@from) {
      is_content(knob, stride, @setting, demand, @from, @until)
    } else {
      demand.until <= @from or @until <= demand.curve.from()
    }
  }
}

// At each tick of `from..until`, the setting suits the note, and it has moved at most a stride.
pub spec fn is_content(
  knob: Knob,
  stride: Int,
  setting: Setting,
  demand: Demand,
  from: Tick,
  until: Tick,
) -> Bool {
  demand.sounds_at(from) and until <= demand.until and every tick in from..until {
    knob.suits(setting, demand.at(tick)) and (demand.at(tick) - demand.at(from)).abs() <= stride
  }
}

pub spec fn leads_at(demand: Demand, tick: Tick) -> Bool {
  demand.is_essential and demand.sounds_at(tick)
}

// If any essential notes sound, the setting is the middle of the lowest and the highest of those.
pub spec fn is_left_to_essentials(
  knob: Knob,
  setting: Setting,
  demands: [Demand],
  tick: Tick,
) -> Bool {
  (every demand in demands { not leads_at(demand, tick) }) or any low in demands {
    any high in demands { chose(knob, setting, tick, low, high, demands) }
  }
}

// These two are the lowest and the highest, and the setting is their middle.
pub spec fn chose(
  knob: Knob,
  setting: Setting,
  tick: Tick,
  low: Demand,
  high: Demand,
  demands: [Demand],
) -> Bool {
  leads_at(low, tick)
    and leads_at(high, tick)
    and setting == knob.between(low.at(tick), high.at(tick))
    and every demand in demands {
      not leads_at(demand, tick) or low.at(tick) <= demand.at(tick) <= high.at(tick)
    }
}

// Compares the holds that a channel has at one tick, with and without its ordinary notes. If an
// essential note sounds then, their settings differ by less than a stride and a step. If none of
// those that sound ever moves, they're the same.
pub proof fn ordinary_notes_only_shift_strides(
  knob: Knob,
  stride: Value,
  together: [Demand],
  first: Hold,
  second: Hold,
  tick: Tick,
) {
  require first.serves(knob, stride, together), first.from <= tick < first.until
  require second.serves(knob, stride, together.filter(demand => demand.is_essential)),
    second.from <= tick < second.until
  require any demand in together { leads_at(demand, tick) }
  claim (first.setting - second.setting).abs() * knob.step < stride + knob.step
  claim if every demand in together { not leads_at(demand, tick) or demand.curve.is_steady() } {
    first.setting == second.setting
  }

  alone = together.filter(demand => demand.is_essential)
  if first.from <= second.from {
    compare_holds(knob, stride, together, first, alone, second, tick)
  } else {
    compare_holds(knob, stride, alone, second, together, first, tick)
  }
}
