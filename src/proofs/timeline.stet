// Lemmas about the leaves that are below a node.
part of timeline

proof fn covers_leaves(timeline: Timeline, node: Int, width: Int) {
  require timeline.spans(node, width)
  decreases width
  claim node < timeline.latest.size
  claim every leaf in node * width..node * width + width {
    timeline.latest[leaf] <= timeline.latest[node]
  }

  if width != 1 {
    covers_leaves(timeline, 2 * node, width / 2)
    covers_leaves(timeline, 2 * node + 1, width / 2)
  }
}
