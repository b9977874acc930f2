// Saves a note by cutting tails short. Each seat makes its offers, and the cheapest is taken.
part of planner

// A seat that cuts would make room in, and the most further ticks of tail that they may lose.
data Offer { seat: Seat, stretch: Stretch, lost: i128, strain: Int }

// The offer with the lowest rank wins. That's the one that loses least, then one that counts on no
// other note to stop dead, then the lowest channel, and then the least strain.
fn Offer.rank(self) -> (i128, Bool, Channel, Int) {
  (@lost, @stretch.dead_stops.includes_others(), @seat.channel, @strain)
}

// The same seat for the same loss, which it may or may not be able to keep to.
fn Offer.counting_on(self, dead_stops: DeadStops) -> Offer {
  Offer { ..self, stretch: Stretch { ..@stretch, dead_stops } }
}

// Seats a note where the fewest ticks of tail are lost for it, without moving any other.
fn Planner.try_cutting(edit self, index: Size) -> Bool {
  require index < @notes.size

  // No tail is cut for a note that has room as things are.
  proved require has_no_room(@synth, @notes, @seats, @notes[index])
  claim if result {
    @has_cuttable_tail and adds_only(old @seats, @seats, index)
  } else {
    @seats == old @seats
  }

  claim if is_ordinary(@notes, index) { keeps_essentials(@notes, old @seats, @seats) }

  if not @has_cuttable_tail { return false }

  for offer in @offers(index) {
    invariant @seats == old @seats

    changes = @changes_in(offer.stretch, Placement { index, seat: offer.seat })
    if @ticks_lost(changes) <= offer.lost and @try_reseating(changes) { return true }
  }

  false
}

// In order of rank, and of equals the nearest key first.
fn Planner.offers(self, index: Size) -> List<Offer> {
  require index < @notes.size
  claim every offer in result { offer.stretch.is_essential == @notes[index].is_essential }

  note = @notes[index]
  keys = @synth.keys_for(note)
  var found = List<Offer>()
  for channel, neighbors in @neighbors_by_channel(note) {
    invariant every offer in found { offer.stretch.is_essential == note.is_essential }

    for key in @distinct_keys(note, keys, neighbors) {
      invariant every offer in found { offer.stretch.is_essential == note.is_essential }

      newcomer = Placement { index, seat: Seat { channel, key } }
      until = @horizon(newcomer, neighbors)
      near = neighbors[..neighbors.partition_point(other => @notes[other.index].start < until)]
      if near.any(neighbor => @clash_when_kept(newcomer, neighbor)) { continue }

      stretch = Stretch {
        channel,
        from: note.start,
        until,
        is_essential: note.is_essential,
        dead_stops: :anyone(none),
      }

      found.append(@offers_in(stretch, newcomer, joined(near, newcomer)))
    }
  }

  found.sort_by(offer => offer.rank())
  found
}

// A note has to be cut by the start of any later one that it clashes with, so however long its tail
// is, nothing from this tick on has a say in its offer.
fn Planner.horizon(self, newcomer: Placement, neighbors: [Placement]) -> Tick {
  proved require newcomer.index < @notes.size and are_notes(@notes, neighbors)

  note = @notes[newcomer.index]
  for neighbor in neighbors {
    other = @notes[neighbor.index]
    if other.start > note.start and @clash(newcomer, neighbor, cut: other.kept_until) {
      return other.start + 1
    }
  }

  note.faded_at()
}

// The first offer takes each silence that has a reason, until the newcomer is cut. That's one at
// its start and one in its tail at most, and either may be needless if a note there can stop dead.
//
// Each loss is worked out with other notes counted on. Unless a silence is left out just for those,
// the same loss is also offered without them.
fn Planner.offers_in(
  self,
  stretch: Stretch,
  newcomer: Placement,
  tenants: [Placement],
) -> List<Offer> {
  proved require newcomer.index < @notes.size and are_notes(@notes, tenants)
  claim every offer in result { offer.stretch.is_essential == stretch.is_essential }

  var found = List<Offer>()
  silences = @silences_in(stretch, tenants)
  if @offer(stretch, newcomer, tenants, silences) is some(offer) {
    found.extend([offer, offer.counting_on(:nobody)])
  }

  for tick in silences.first_items(2) {
    stoppers = tenants.filter(
      tenant => @notes[tenant.index].start == tick and @may_stop_dead(tenant, tenants)
    )
    if stoppers.is_empty() { continue }

    skipping = Stretch { ..stretch, dead_stops: :anyone(tick) }
    offer = @offer(skipping, newcomer, tenants, @silences_in(skipping, tenants)) else continue
    found.push(offer)
    if stoppers.has(newcomer) { found.push(offer.counting_on(:newcomer(tick))) }
  }

  found
}

fn Planner.offer(
  self,
  stretch: Stretch,
  newcomer: Placement,
  tenants: [Placement],
  silences: [Tick],
) -> Offer? {
  proved require newcomer.index < @notes.size and are_notes(@notes, tenants)
  claim if result is some(offer) { offer.stretch == stretch }

  note = @notes[newcomer.index]
  var others = @recut(tenants, stretch, silences)
  lost = @ticks_lost(others)
  own = others.remove(try others.find_where(other => other.index == newcomer.index))
  if not own.seat.has_valid_cut(note) { return none }
  Offer { seat: newcomer.seat, stretch, lost, strain: try @strain_among(note, own.seat, others) }
}

// No silence could come between the two notes, or soon enough to let them share. This rules out
// most seats in a crowded passage, for far less work than an offer.
fn Planner.clash_when_kept(self, a: Placement, b: Placement) -> Bool {
  require a.index < @notes.size, b.index < @notes.size

  first = @notes[a.index]
  second = @notes[b.index]
  first.start < second.kept_until
    and second.start < first.kept_until
    and @clash(a, b, cut: max(first.kept_until, second.kept_until))
}
