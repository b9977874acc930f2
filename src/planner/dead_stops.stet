// A reason for a silence isn't always a need for one. A note *stops dead* if it's cut just at its
// end, and then the last step of its slide or swell is never heard. So it may share with a tail
// that it couldn't share with whole, and no silence need come at its start.
//
// Counting on that is only a guess, so the seats that it leads to are checked like any others.
part of planner

// Which notes are counted on to stop dead.
type DeadStops =
  | nobody
  | newcomer(start: Tick)  // Just the note that's being placed.
  | anyone(start: Tick?)   // Those that are cut at their ends now, and any that start at this tick.

fn DeadStops.includes_others(self) -> Bool { self is :anyone(_) }

// Whether the notes that start at this tick are counted on, cut yet or not.
fn DeadStops.includes_starters(self, tick: Tick) -> Bool {
  match self {
    :nobody => false
    :newcomer(start) => start == tick
    :anyone(start) => start == tick
  }
}

// It's cut at its end already, or may be for a note that starts there.
fn Planner.may_stop_dead(self, tenant: Placement, tenants: [Placement]) -> Bool {
  proved require tenant.index < @notes.size and are_notes(@notes, tenants)

  note = @notes[tenant.index]
  note.may_be_cut_at(note.end)
    and (tenant.seat.cut == note.end or tenants.any(later => @notes[later.index].start == note.end))
}

// Whether the notes that start at this tick are compared with the tails as they're cut now, and not
// whole. That's only done to keep a tail from losing ticks, and never beside the newcomer.
fn Planner.compares_as_cut(
  self,
  dead_stops: DeadStops,
  tick: Tick,
  sounding: [Placement],
  starters: [Placement],
) -> Bool {
  proved require are_notes(@notes, sounding) and are_notes(@notes, starters)

  dead_stops.includes_others()
    and not (sounding.any(tail => @is_new(tail)) or starters.any(starter => @is_new(starter)))
    and sounding.any(tail => tick < tail.seat.until(@notes[tail.index]))
}
