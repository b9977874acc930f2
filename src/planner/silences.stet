// Decides where a channel is silenced.
//
// The seats say which tails are cut, and a channel is silenced at just those ticks. Whenever its
// notes change, its silences are decided afresh, so that none outlasts the reason for it.
part of planner

// The ticks of one channel whose silences are decided afresh. If that's for an ordinary note, the
// essential ones keep their cuts.
data Stretch {
  channel: Channel,
  from: Tick,
  until: Tick,
  is_essential: Bool,
  dead_stops: DeadStops,
}

fn Stretch.may_change(self, note: Note) -> Bool { @is_essential or not note.is_essential }

// The seats that change when a stretch's silences are decided afresh. A tail whose cut changes may
// have been the reason for a later silence, or may now need one, so the stretch grows to cover it.
fn Planner.changes_in(self, first: Stretch, newcomer: Placement?) -> List<Placement> {
  proved require if newcomer is some(added) { added.index < @notes.size }
  claim every change in result {
    change.index < @notes.size
      and (change.index == newcomer?.index
        or (@seats[change.index] is not none and first.may_change(@notes[change.index])))
  }

  claim if newcomer is some(added) and @seats[added.index] is none {
    any change in result { change.index == added.index }
  }

  var stretch = first
  loop {
    decreases 2 * max_score_tick - stretch.until

    var tenants = @tenants(stretch)
    if newcomer is some(added) { tenants = joined(tenants, added) }
    changes = @recut(tenants, stretch, @silences_in(stretch, tenants))
      .filter(tenant => @seats[tenant.index] != tenant.seat)
    var until = stretch.until
    for change in changes {
      if @seats[change.index]?.cut is not none {
        until = max(until, @notes[change.index].faded_at())
      }
    }

    if until == stretch.until { return changes }
    stretch.until = until
  }
}

// The notes that are heard in a stretch, or are cut just as it begins, in order of their starts.
fn Planner.tenants(self, stretch: Stretch) -> List<Placement> {
  claim every tenant in result {
    tenant.index < @notes.size and @seats[tenant.index] == tenant.seat
  }

  @heard_on(stretch.channel, max(stretch.from - 1, 0), stretch.until)
}

// Keeps them in order of their starts.
fn joined(take neighbors: List<Placement>, newcomer: Placement) -> List<Placement> {
  claim result.has(newcomer)
  claim every one in result { one == newcomer or (old neighbors).has(one) }

  neighbors.insert(neighbors.count(neighbor => neighbor.index < newcomer.index), newcomer)
  neighbors
}

// Gives each tenant of a stretch its cut. Whether they then all fit is left to the caller.
fn Planner.recut(
  self,
  tenants: [Placement],
  stretch: Stretch,
  silences: [Tick],
) -> List<Placement> {
  proved require are_notes(@notes, tenants)
  claim result.size == tenants.size and every at, tenant in tenants {
    result[at].index == tenant.index
      and (stretch.may_change(@notes[tenant.index]) or result[at] == tenant)
  }

  tenants.map(tenant => {
    note = @notes[tenant.index]
    cut = if stretch.may_change(note) {
      stretch.cut_of(note, tenant.seat, silences)
    } else {
      tenant.seat.cut
    }

    Placement { index: tenant.index, seat: Seat { ..tenant.seat, cut } }
  })
}

// The first of the stretch's silences that stops a note, or else the cut that it has beyond them.
fn Stretch.cut_of(self, note: Note, seat: Seat, silences: [Tick]) -> Tick? {
  if silences.get(silences.partition_point(tick => tick <= note.start)) is some(next)
      and next < note.faded_at() {
    return next
  }

  if seat.cut is some(tick) and tick >= @until { tick } else { none }
}

// The ticks of tail that are heard now, and wouldn't be in these seats. A note that has no seat yet
// counts as whole.
fn Planner.ticks_lost(self, changes: [Placement]) -> i128 {
  proved require are_notes(@notes, changes)

  changes.sum(change => {
    note = @notes[change.index]
    until = if @seats[change.index] is some(seat) { seat.until(note) } else { note.faded_at() }
    i128(max(until - change.seat.until(note), 0))
  })
}

// Goes through the starts in order, and silences the channel only at those that call for it.
fn Planner.silences_in(self, stretch: Stretch, tenants: [Placement]) -> List<Tick> {
  proved require are_notes(@notes, tenants)

  var silences = List<Tick>(), started = List<Placement>(), watch = Watch(stretch)
  started.reserve(tenants.size)
  for starters in tenants.chunks_by(tenant => @notes[tenant.index].start) {
    invariant are_notes(@notes, started) and are_notes(@notes, watch.strangers)

    prove not starters.is_empty() and are_notes(@notes, starters)
    tick = @notes[starters[0].index].start
    if watch.needs_look(self, tick, starters) {
      started.retain(tenant => tick < @notes[tenant.index].faded_at())
      if @calls_for_silence(stretch, tick, started, starters) {
        silences.push(tick)
        started.clear()
      }

      watch.renew(self, tick, started)
    }

    for starter in starters {
      started.push(starter)
      watch.add(self, stretch, starter)
    }
  }

  silences
}

// A silence stays if it cuts a note that can't be changed. Otherwise all that sounds has to allow
// it, and some note that starts has to be unable to share with one of those.
fn Planner.calls_for_silence(
  self,
  stretch: Stretch,
  tick: Tick,
  sounding: [Placement],
  starters: [Placement],
) -> Bool {
  proved require are_notes(@notes, sounding) and are_notes(@notes, starters)

  if sounding.first_where(tail => not stretch.may_change(@notes[tail.index])) is some(fixed) {
    return fixed.seat.cut == tick
  }

  if not sounding.all(tail => @notes[tail.index].may_be_cut_at(tick)) { return false }

  // Starters that are counted on get no new silence, but one that's there is judged as usual.
  if stretch.dead_stops.includes_starters(tick) and sounding.all(tail => tail.seat.cut != tick) {
    return false
  }

  is_as_cut = @compares_as_cut(stretch.dead_stops, tick, sounding, starters)
  sounding.any(tail => starters.any(starter => {
    @clash(tail, starter, cut: if is_as_cut { starter.seat.cut } else { none })
  }))
}

// The two notes couldn't share if both had this cut.
fn Planner.clash(self, a: Placement, b: Placement, cut: Tick?) -> Bool {
  require a.index < @notes.size, b.index < @notes.size

  a_seat = Seat { ..a.seat, cut }
  b_seat = Seat { ..b.seat, cut }
  @synth.strain(@notes[a.index], a_seat, @notes[b.index], b_seat) is none
}

fn Planner.is_new(self, tenant: Placement) -> Bool {
  require tenant.index < @notes.size

  @seats[tenant.index] is none
}
