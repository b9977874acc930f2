// A shortcut for `silences_in`, which changes no answer.
//
// Notes that are heard together now can share, so most starts need no look at all the tails. Only a
// *stranger* has to be compared with each starter: the newcomer, or a tail that's past its old cut.
part of planner

// What's known of the notes that have started on a channel.
data Watch {
  strangers: List<Placement>,
  old_cut: Tick?,  // The silence that stops them, as things are.
  earliest: Tick,  // They allow no silence before this.
}

fn Watch.new(stretch: Stretch) -> Watch {
  Watch { strangers: [], old_cut: none, earliest: stretch.from }
}

// If not, these starters call for no silence.
fn Watch.needs_look(self, planner: Planner, tick: Tick, starters: [Placement]) -> Bool {
  proved require are_notes(planner.notes, @strangers) and are_notes(planner.notes, starters)

  is_past_cut = @old_cut is some(cut) and cut <= tick
  is_past_cut or (tick >= @earliest and planner.may_clash(@strangers, starters))
}

// Starts again from the tails that a look at this tick has left sounding.
fn Watch.renew(edit self, planner: Planner, tick: Tick, tails: [Placement]) {
  proved require are_notes(planner.notes, tails)

  @strangers = tails.filter(tail => {
    planner.is_new(tail) or tail.seat.until(planner.notes[tail.index]) <= tick
  })

  @old_cut = tails.first_where(tail => tail.seat.cut is some(cut) and cut > tick)?.seat.cut
}

fn Watch.add(edit self, planner: Planner, stretch: Stretch, starter: Placement) {
  proved require starter.index < planner.notes.size

  if planner.is_new(starter) { @strangers.push(starter) }
  if starter.seat.cut is some(cut) { @old_cut = cut }

  note = planner.notes[starter.index]
  kept = if stretch.may_change(note) { note.kept_until } else { starter.seat.until(note) }
  @earliest = max(@earliest, kept)
}

// Whether any starter might not share with a tail, if both were whole.
fn Planner.may_clash(self, strangers: [Placement], starters: [Placement]) -> Bool {
  proved require are_notes(@notes, strangers) and are_notes(@notes, starters)

  starters.any(starter => {
    @is_new(starter)
      or starter.seat.cut == @notes[starter.index].end
      or strangers.any(tail => @clash(tail, starter, cut: none))
  })
}
