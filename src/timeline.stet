// Finds the notes that sound during a stretch of time, without looking at the rest of the score.
part proofs/timeline

import ./curve { Tick }

// A binary tree whose leaves are the notes, in order of their starts. Each node holds the latest
// tick until which a note below it sounds. Node 1 is the root, and node n has children 2n and 2n+1.
pub type Timeline { pub readonly starts: List<Tick>, first_leaf: Size, latest: List<Tick> }
  claim is_power_of_two(@first_leaf) and @starts.size <= @first_leaf
  claim @latest.size == 2 * @first_leaf
  claim every node in 1..@first_leaf { covers_children(@latest, node) }
  claim every late in 0..@starts.size {
    every early in 0..late { @starts[early] <= @starts[late] }
  }

spec fn is_power_of_two(number: Int) -> Bool {
  claim if result { number >= 1 }

  number == 1 or (number > 1 and number % 2 == 0 and is_power_of_two(number / 2))
}

spec fn covers_children(latest: [Tick], node: Int) -> Bool {
  0 <= node
    and 2 * node + 1 < latest.size
    and latest[node] >= max(latest[2 * node], latest[2 * node + 1])
}

// The tick that a note was added with, or 0 if it's not there.
pub spec fn Timeline.until_of(self, note: Int) -> Int { @latest.get(@first_leaf + note) else 0 }

// Takes the start of every note. None of them sounds until it's added.
pub fn Timeline.new(take starts: List<Tick>) -> Timeline {
  require starts.is_sorted()
  claim result.starts == old starts
  claim every note in 0..result.starts.size { result.until_of(note) == 0 }

  var first_leaf: Size = 1
  while first_leaf < starts.size { first_leaf *= 2 }

  Timeline { starts, first_leaf, latest: List.filled(2 * first_leaf, Tick(0)) }
}

pub fn Timeline.add(edit self, note: Size, until: Tick) {
  require note < @starts.size
  claim @starts == old @starts
  claim every other in 0..@starts.size {
    @until_of(other) == if other == note { until } else { (old self).until_of(other) }
  }

  var node = @first_leaf + note
  @latest[node] = until
  while node > 1 {
    invariant every other in 1..@first_leaf { other == node / 2 or covers_children(@latest, other) }

    node /= 2
    latest = max(@latest[2 * node], @latest[2 * node + 1])
    if @latest[node] == latest { return }  // Then nothing above it changes either.
    @latest[node] = latest
  }
}

pub fn Timeline.remove(edit self, note: Size) {
  require note < @starts.size

  @add(note, 0)
}

// Returns the notes that sound at some tick of `from..until`, in order.
pub fn Timeline.sounding(self, from: Tick, until: Tick) -> List<Size> {
  claim every note in result {
    note < @starts.size and @starts[note] < until and from < @until_of(note)
  }

  claim every note in 0..@starts.size {
    if @starts[note] < until and from < @until_of(note) { result.has(note) }
  }

  var found = List<Size>()
  started = @starts.partition_point(start => start < until)
  @collect(1, @first_leaf, from, started, edit found)
  found
}

// Searches the `width` leaves below a node, among the notes before `started`.
fn Timeline.collect(
  self,
  node: Size,
  width: Size,
  from: Tick,
  started: Size,
  edit found: List<Size>,
) {
  proved require @spans(node, width)
  claim every note in found {
    (old found).has(note) or (note < started and from < @until_of(note))
  }

  claim every note in old found { found.has(note) }
  claim every note in 0..started {
    if node * width <= @first_leaf + note < node * width + width and from < @until_of(note) {
      found.has(note)
    }
  }

  first_note = node * width - @first_leaf
  proof covers_leaves(self, node, width)
  if first_note >= started or @latest[node] <= from { return }

  if width == 1 {
    found.push(first_note)
  } else {
    @collect(2 * node, width / 2, from, started, edit found)
    @collect(2 * node + 1, width / 2, from, started, edit found)
  }
}

// Whether that many leaves are below the node.
spec fn Timeline.spans(self, node: Int, width: Int) -> Bool {
  is_power_of_two(width)
    and node >= 1
    and @first_leaf <= node * width
    and node * width + width <= 2 * @first_leaf
}
