// Saves a note by cutting tails short. Each seat makes its offers, and the cheapest is taken.
part of planner

// A seat that cuts would make room in, and the further ticks of tail that they'd lose. It's plain
// unless it spares a silence by counting on another note to stop dead.
data Offer { seat: Seat, stretch: Stretch, lost: i128, strain: Int, is_plain: Bool = true }

// Seats a note where the fewest ticks of tail are lost for it, without moving any other.
fn Planner.try_cutting(edit self, index: Size) -> Bool {
  require index < @notes.size

  // No tail is cut for a note that has room as things are.
  proved require has_no_room(@synth, @notes, @seats, @notes[index])
  claim if result {
    @has_cuttable_tail and adds_only(old @seats, @seats, index)
  } else {
    @seats == old @seats
  }

  claim if is_ordinary(@notes, index) { keeps_essentials(@notes, old @seats, @seats) }

  if not @has_cuttable_tail { return false }

  // Another note is only counted on to stop dead if that loses less.
  offers = @offers(index)
  for equals in offers.chunks_by(offer => offer.lost) {
    invariant @seats == old @seats

    for is_sparing in [false, true] {
      for offer in equals {
        if not (offer.is_plain or is_sparing) { continue }
        stretch = Stretch { ..offer.stretch, is_sparing }
        changes = @changes_in(stretch, Placement { index, seat: offer.seat })
        if @ticks_lost(changes) <= offer.lost and @try_reseating(changes) { return true }
      }
    }
  }

  false
}

// The least loss comes first, then the lowest channel, the least strain and the nearest key.
fn Planner.offers(self, index: Size) -> List<Offer> {
  require index < @notes.size
  claim every offer in result { offer.stretch.is_essential == @notes[index].is_essential }

  note = @notes[index]
  keys = @synth.keys_for(note)
  var found = List<Offer>()
  for channel, neighbors in @neighbors_by_channel(note) {
    invariant every offer in found { offer.stretch.is_essential == note.is_essential }

    for key in @distinct_keys(note, keys, neighbors) {
      invariant every offer in found { offer.stretch.is_essential == note.is_essential }

      newcomer = Placement { index, seat: Seat { channel, key } }
      until = @horizon(newcomer, neighbors)
      near = neighbors[..neighbors.partition_point(other => @notes[other.index].start < until)]
      if near.any(neighbor => @clash_when_kept(newcomer, neighbor)) { continue }

      stretch = Stretch { channel, from: note.start, until, is_essential: note.is_essential }
      found.append(@offers_in(stretch, newcomer, joined(near, newcomer)))
    }
  }

  found.sort_by(offer => (offer.lost, offer.seat.channel, offer.strain))
  found
}

// A note has to be cut by the start of any later one that it clashes with, so however long its tail
// is, nothing from this tick on has a say in its offer.
fn Planner.horizon(self, newcomer: Placement, neighbors: [Placement]) -> Tick {
  proved require newcomer.index < @notes.size and are_notes(@notes, neighbors)

  note = @notes[newcomer.index]
  for neighbor in neighbors {
    other = @notes[neighbor.index]
    if other.start > note.start and @clash(newcomer, neighbor, cut: other.kept_until) {
      return other.start + 1
    }
  }

  note.faded_at()
}

// The first offer takes each silence that has a reason, until the newcomer is cut. That's one at
// its start and one in its tail at most, and either may be needless if a note there can stop dead.
fn Planner.offers_in(
  self,
  stretch: Stretch,
  newcomer: Placement,
  tenants: [Placement],
) -> List<Offer> {
  proved require newcomer.index < @notes.size and are_notes(@notes, tenants)
  claim every offer in result { offer.stretch.is_essential == stretch.is_essential }

  var found = List<Offer>()
  silences = @silences_in(stretch, tenants)
  if @offer(stretch, newcomer, tenants, silences) is some(offer) { found.push(offer) }
  for tick in silences.first_items(2) {
    stoppers = tenants.filter(
      tenant => @notes[tenant.index].start == tick and @may_stop_dead(tenant, tenants)
    )
    if stoppers.is_empty() { continue }

    sparing = Stretch { ..stretch, spared: tick }
    offer = @offer(sparing, newcomer, tenants, @silences_in(sparing, tenants)) else continue
    found.push(Offer { ..offer, is_plain: stoppers.has(newcomer) })
  }

  found
}

// It's cut at its end already, or may be for a note that starts there.
fn Planner.may_stop_dead(self, tenant: Placement, tenants: [Placement]) -> Bool {
  proved require tenant.index < @notes.size and are_notes(@notes, tenants)

  note = @notes[tenant.index]
  note.may_be_cut_at(note.end)
    and (tenant.seat.cut == note.end or tenants.any(later => @notes[later.index].start == note.end))
}

fn Planner.offer(
  self,
  stretch: Stretch,
  newcomer: Placement,
  tenants: [Placement],
  silences: [Tick],
) -> Offer? {
  proved require newcomer.index < @notes.size and are_notes(@notes, tenants)
  claim if result is some(offer) { offer.stretch == stretch }

  note = @notes[newcomer.index]
  var others = @recut(tenants, stretch, silences)
  lost = @ticks_lost(others)
  own = others.remove(try others.find_where(other => other.index == newcomer.index))
  if not own.seat.has_valid_cut(note) { return none }
  Offer { seat: newcomer.seat, stretch, lost, strain: try @strain_among(note, own.seat, others) }
}

// No silence could come between the two notes, or soon enough to let them share. This rules out
// most seats in a crowded passage, for far less work than an offer.
fn Planner.clash_when_kept(self, a: Placement, b: Placement) -> Bool {
  require a.index < @notes.size, b.index < @notes.size

  first = @notes[a.index]
  second = @notes[b.index]
  first.start < second.kept_until
    and second.start < first.kept_until
    and @clash(a, b, cut: max(first.kept_until, second.kept_until))
}
