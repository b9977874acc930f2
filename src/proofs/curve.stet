// Lemmas that let a fact about two ticks of a ramp stand for all the ticks between them.
part of curve

proof fn follows_ramp(curve: Curve, tick: Tick) {
  require curve.from() <= tick < curve.until()
  claim curve.ramp_at(tick).from.tick <= tick < curve.ramp_at(tick).to.tick <= curve.until()
  claim every later in tick..curve.ramp_at(tick).to.tick {
    curve.at(later) == curve.ramp_at(tick).at(later)
  }
}

proof fn never_turns_back(ramp: Ramp, early: Tick, late: Tick) {
  require ramp.from.tick <= early <= late <= ramp.to.tick
  claim if ramp.from.value <= ramp.to.value {
    ramp.at(early) <= ramp.at(late)
  } else {
    ramp.at(early) >= ramp.at(late)
  }
}

proof fn lead_is_bounded(a: Ramp, b: Ramp, first: Tick, between: Tick, last: Tick) {
  require max(a.from.tick, b.from.tick) <= first <= between <= last <= min(a.to.tick, b.to.tick)
  claim a.at(between) - b.at(between) <= max(a.at(first) - b.at(first), a.at(last) - b.at(last)) + 1

  // The exact lead is a straight line, so it's greatest at one end.
  prove exact_lead(a, b, between) <= max(exact_lead(a, b, first), exact_lead(a, b, last)) by {
    lead_is_straight(a, b, first, between)
    lead_is_straight(a, b, between, last)
  }

  lead_is_near_exact(a, b, first)
  lead_is_near_exact(a, b, between)
  lead_is_near_exact(a, b, last)
}

// How far a is above b before rounding, times the lengths of both.
spec fn exact_lead(a: Ramp, b: Ramp, tick: Int) -> Int {
  a.scaled_height(tick) * b.length() - b.scaled_height(tick) * a.length()
}

spec fn lead_slope(a: Ramp, b: Ramp) -> Int {
  (a.to.value - a.from.value) * b.length() - (b.to.value - b.from.value) * a.length()
}

proof fn lead_is_straight(a: Ramp, b: Ramp, early: Tick, late: Tick) {
  claim exact_lead(a, b, late) - exact_lead(a, b, early) == lead_slope(a, b) * (late - early)
}

proof fn lead_is_near_exact(a: Ramp, b: Ramp, tick: Tick) {
  require max(a.from.tick, b.from.tick) <= tick <= min(a.to.tick, b.to.tick)
  claim (a.at(tick) - b.at(tick) - 1) * (a.length() * b.length()) < exact_lead(a, b, tick)
  claim exact_lead(a, b, tick) < (a.at(tick) - b.at(tick) + 1) * (a.length() * b.length())
}
