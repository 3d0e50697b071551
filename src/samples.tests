// Small sites for generated tests, and a slow model of what can be reached in one.
import ./folder { File }
import ./site { Reference, Site }

pub const file_count = 7
pub type Node = Int where 0 <= it < file_count

// A reference to one file, or to a group of two.
pub data Edge { from: Node, to: Node, also_to: Node? = none, is_certain: Bool = true }

pub fn Edge.leads_to(self, node: Int) -> Bool { @to == node or @also_to == node }

// File n has sizes[n] bytes. Edges that have the same targets share a group.
pub fn site_of(edges: [Edge], sizes: [u8; file_count] = [1; file_count]) -> Site {
  var references = List.filled(file_count, List<Reference>()), groups = List<List<Size>>()
  for edge in edges {
    var members: List<Size> = [edge.to]
    if edge.also_to is some(other) { members.push(other) }
    groups.push_unique(members)
    group = groups.find(members) else panic("it was just added")
    references[edge.from].push(Reference {
      group,
      relation: if edge.is_certain { :address } else { :script_string },
    })
  }

  files = List.filled_by(file_count, n => File { path: "{n}.html", bytes: Int(sizes[n]) })
  Site { files, references, groups }
}

// Goes over every edge again and again, until nothing more can have been missed.
pub fn reached_from(starts: [Node], edges: [Edge]) -> List<Bool> {
  var is_reached = List.filled_by(file_count, n => starts.any(start => start == n))
  for _ in 0..file_count {
    for edge in edges {
      for node in 0..file_count {
        if is_reached[edge.from] and edge.leads_to(node) { is_reached[node] = true }
      }
    }
  }

  is_reached
}
