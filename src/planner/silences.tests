import ../manuscript { abrupt_ensemble, ringing_ensemble }

test "a channel's silences stay as they are while its notes do" (seed: u32) {
  written = abrupt_ensemble(seed)
  notes = written.score().notes
  seats = plan(written.synth(), notes)
  var planner = planner_with(written.synth(), notes, seats)
  for channel in 0..written.channel_count {
    stretch = Stretch {
      channel,
      from: 0,
      until: written.last_tick(),
      is_essential: false,
      dead_stops: :anyone(none),
    }

    expect planner.try_settling(stretch) and planner.seats == seats
  }
}

// Looks at all that sounds at every start.
fn Planner.slow_silences_in(self, stretch: Stretch, tenants: [Placement]) -> List<Tick> {
  var silences = List<Tick>(), sounding = List<Placement>()
  for starters in tenants.chunks_by(tenant => @notes[tenant.index].start) {
    tick = @notes[starters[0].index].start
    sounding.retain(tenant => tick < @notes[tenant.index].faded_at())
    if tick >= stretch.from and @calls_for_silence(stretch, tick, sounding, starters) {
      silences.push(tick)
      sounding.clear()
    }

    sounding.extend(starters)
  }

  silences
}

// Each ordinary note leaves its channel, and is offered to each one.
test "the starts that the search for silences skips call for none" (
  seed: u32,
  counts_on_others: Bool,
) {
  dead_stops: DeadStops = if counts_on_others { :anyone(none) } else { :nobody }
  written = each(abrupt_ensemble(seed), ringing_ensemble(seed))
  notes = written.score().notes
  var planner = planner_with(written.synth(), notes, plan(written.synth(), notes))
  for index, note in notes {
    if note.is_essential { continue }

    key = written.synth().keys_for(note).first() else continue
    seat = planner.seats[index]
    planner.unseat(index)
    for channel in 0..written.channel_count {
      until = written.last_tick()
      stretch = Stretch { channel, from: note.start, until, is_essential: false, dead_stops }
      others = planner.tenants(stretch)
      for tenants in [others, joined(others, Placement { index, seat: Seat { channel, key } })] {
        expect planner.silences_in(stretch, tenants) == planner.slow_silences_in(stretch, tenants)
      }
    }

    if seat is some(taken) { planner.seat(index, taken) }
  }
}
