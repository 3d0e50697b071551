import ./samples { Edge, Node, file_count, reached_from, site_of }
import ./trace { Roots }

// File 0 is the entry page.
fn islands_of(edges: [Edge], sizes: [u8; file_count]) -> List<Island> {
  site = site_of(edges, sizes)
  find(site, trace.trace(site, Roots { entries: [0] }))
}

test "orphans that share an orphan are one island, and those that share a survivor aren't" {
  edges = [
    Edge { from: 1, to: 3 },
    Edge { from: 2, to: 3 },
    Edge { from: 1, to: 0 },
    Edge { from: 4, to: 0 },
    Edge { from: 5, to: 0 },
  ]
  expect islands_of(edges, [99, 1, 2, 3, 7, 6, 0]) == [
    Island { files: [4], bytes: 7 },
    Island { files: [1, 2, 3], bytes: 6 },
    Island { files: [5], bytes: 6 },
    Island { files: [6], bytes: 0 },
  ]
}

test "islands match a slow model" (edges: List<Edge>, sizes: [u8; file_count]) {
  is_kept = reached_from([0], edges)
  var both_ways = List<Edge>()
  for edge in edges {
    for to in 0..file_count {
      if edge.leads_to(to) and not is_kept[edge.from] and not is_kept[to] {
        both_ways.extend([Edge { from: edge.from, to }, Edge { from: to, to: edge.from }])
      }
    }
  }

  var expected = List<Island>()
  for start in 0..file_count {
    if is_kept[start] { continue }
    var island = Island { files: [], bytes: 0 }
    for file, is_member in reached_from([start], both_ways) {
      if is_member {
        island = Island { files: island.files + [file], bytes: island.bytes + sizes[file] }
      }
    }

    expected.push_unique(island)
  }

  expect islands_of(edges, sizes) == expected.sorted_by(island => (-island.bytes, island.files[0]))
}
