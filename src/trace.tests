import ./samples { Edge, Node, file_count, reached_from, site_of }

fn roots_of(entries: [Node], kept: [Node] = []) -> Roots {
  Roots { entries: entries.map(n => Size(n)), kept: kept.map(n => Size(n)) }
}

fn verdicts(edges: [Edge], entries: [Node], kept: [Node] = []) -> List<Verdict> {
  trace(site_of(edges), roots_of(entries, kept)).map(mark => mark.verdict)
}

test "orphans that refer to each other, and to a page in use, stay orphans" {
  edges = [Edge { from: 1, to: 2 }, Edge { from: 2, to: 1 }, Edge { from: 2, to: 0 }]
  expect verdicts(edges, [0])[..3] == [:reachable, :orphaned, :orphaned]
}

test "what an uncertain file uses is uncertain, unless it's also reached for certain" {
  edges = [
    Edge { from: 0, to: 1, also_to: 3, is_certain: false },
    Edge { from: 1, to: 2 },
    Edge { from: 0, to: 3 },
  ]
  expect verdicts(edges, [0])[..4] == [:reachable, :uncertain, :uncertain, :reachable]
}

test "verdicts match a slow model" (edges: List<Edge>, entry: Node, kept: Node?) {
  all_kept: List<Node> = if kept is some(node) { [node] } else { [] }
  is_certain = reached_from([entry], edges.filter(edge => edge.is_certain))
  is_possible = reached_from(all_kept + [entry], edges)
  expected = List.filled_by(file_count, n => if is_certain[n] {
    Verdict.reachable
  } else if is_possible[n] {
    :uncertain
  } else {
    :orphaned
  })

  expect verdicts(edges, [entry], all_kept) == expected
}
