// A site as a graph: its files, and the references between them. A file is known by its position in
// the list of files.
import ./folder { File }

// The ways in which one file can need another. `verb` goes between the two in an explanation.
pub table Relation | is_certain: Bool | verb: Str {
  address          | true             | "refers to"
  decision         | true             | "refers to"
  link             | true             | "is a link to"
  folder_link      | false            | "is a link that might lead to"
  family           | true             | "is another size of"
  script_string    | false            | "has a string that might name"
  text             | false            | "mentions"
  companion        | false            | "might be served as, or with,"
  template         | false            | "has a template that might name"
  broken_address   | false            | "has an address that leads to no file, and might mean"
  other_host       | false            | "has an address on another host, which might serve"
  include          | false            | "includes"
  included_address | false            | "has an address that might lead to"
}

// Whether an Uncertain heading could quote it, so that a decision can cover it.
pub fn Relation.is_guess(self) -> Bool { not @is_certain and self != :companion }

// A decision that covers an include can add files, but takes none away.
pub fn Relation.can_be_dropped(self) -> Bool {
  @is_guess() and self is not :include | :included_address
}

// A reference leads to a group of files. Most groups have one member, but a string such as
// name + ".png" might name thousands, and every page that has that string shares its group.
pub data Reference {
  group: Size,
  relation: Relation,
  text: Text = "",  // as it's written in the file
  line: Int? = none,
  through: Size? = none,  // the included file that has the address, if the text is an include
}

pub data Site {
  files: List<File>,
  references: List<List<Reference>>,  // those that each file makes
  groups: List<List<Size>>,
}
  where references.size == files.size,
    every made in references {
      every reference in made { reference.group < groups.size }
    },
    every group in groups {
      every member in group { member < files.size }
    }
