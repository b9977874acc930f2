// Finds the notes that sound during a stretch of time, without looking at the rest of the score.
import ./curve { Tick }

// A binary tree whose leaves are the notes, in order of their starts. Each node holds the latest
// tick until which a note below it sounds. Node 1 is the root, and node n has children 2n and 2n+1.
pub type Timeline { starts: List<Tick>, first_leaf: Size, latest: List<Tick> }

// Takes the start of every note. None of them sounds until it's added.
pub fn Timeline.new(take starts: List<Tick>) -> Timeline {
  require starts.is_sorted()

  var first_leaf: Size = 1
  while first_leaf < starts.size { first_leaf *= 2 }
  Timeline { starts, first_leaf, latest: List.filled(2 * first_leaf, Tick(0)) }
}

pub fn Timeline.add(edit self, note: Size, until: Tick) {
  var node = @first_leaf + note
  @latest[node] = until
  while node > 1 {
    node /= 2
    @latest[node] = max(@latest[2 * node], @latest[2 * node + 1])
  }
}

pub fn Timeline.remove(edit self, note: Size) { @add(note, 0) }

// Returns the notes that sound at some tick of `from..until`, in order.
pub fn Timeline.sounding(self, from: Tick, until: Tick) -> List<Size> {
  var found = List<Size>()
  started = @starts.partition_point(start => start < until)
  @collect(1, @first_leaf, from, started, edit found)
  found
}

// Searches the `width` leaves below a node, among the notes before `started`.
fn Timeline.collect(
  self,
  node: Size,
  width: Size,
  from: Tick,
  started: Size,
  edit found: List<Size>,
) {
  first_note = node * width - @first_leaf
  if first_note >= started or @latest[node] <= from { return }

  if width == 1 {
    found.push(first_note)
  } else {
    @collect(2 * node, width / 2, from, started, edit found)
    @collect(2 * node + 1, width / 2, from, started, edit found)
  }
}
