// Lemmas about the leaves that are below a node.
part of timeline

proof fn halves(timeline: Timeline, node: Int, width: Int) {
  require timeline.spans(node, width), width != 1
  claim node < timeline.first_leaf
  claim 2 * node * (width / 2) == node * width
  claim (2 * node + 1) * (width / 2) == node * width + width / 2
  claim width == 2 * (width / 2)
  claim timeline.spans(2 * node, width / 2) and timeline.spans(2 * node + 1, width / 2)
}

proof fn covers_leaves(timeline: Timeline, node: Int, width: Int) {
  require timeline.spans(node, width)
  decreases width
  claim node < timeline.latest.size
  claim every leaf in node * width..node * width + width {
    timeline.latest[leaf] <= timeline.latest[node]
  }

  if width != 1 {
    halves(timeline, node, width)
    covers_leaves(timeline, 2 * node, width / 2)
    covers_leaves(timeline, 2 * node + 1, width / 2)
  }
}
