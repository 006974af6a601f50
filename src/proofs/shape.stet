part of shape

proof fn transposed_edges(outlines: [Outline], turned: [Outline]) {
  require turned.size == outlines.size
  require every i in 0..outlines.size {
    turned[i].edges == outlines[i].edges.map(edge => edge.transposed())
  }

  claim edges_of(turned) == edges_of(outlines).map(edge => edge.transposed())

  if outlines.size > 0 {
    transposed_edges(outlines[..outlines.size - 1], turned[..turned.size - 1])
  }
}

// Outlines are closed, so as many edges begin in any set of points as end there.
pub proof fn starts_match_ends(outlines: [Outline], is_counted: fn(Point) -> Bool) {
  claim edges_of(outlines).count(edge => is_counted(edge.from))
    == edges_of(outlines).count(edge => is_counted(edge.to))

  if outlines.last() is some(last) {
    starts_match_ends(outlines[..outlines.size - 1], is_counted)
    along_path(last.edges, is_counted)
  }
}

proof fn along_path(edges: [Edge], is_counted: fn(Point) -> Bool) {
  require edges.size > 0, is_path(edges)
  claim edges.count(edge => is_counted(edge.from)) + Int(is_counted(edges[edges.size - 1].to))
    == edges.count(edge => is_counted(edge.to)) + Int(is_counted(edges[0].from))

  if edges.size > 1 { along_path(edges[..edges.size - 1], is_counted) }
}
