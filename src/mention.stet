// What the scanners find in a file: pieces of text that name, or might name, other files.

pub type Kind =
  | address                           // a browser would load it or go to it
  | script_string                     // a script might use it, whole or in part
  | embedded                          // it's a script's string, and may itself be JSON or code
  | text                              // it isn't code, but may have the names of files in it
  | loader_string                     // a loader is given it, for a module or a plugin's files
  | folder_name                       // it's a word in a server's code that lists some folder
  | replacement(Frozen<Replacement>)  // a script might make it in any path

// What a call such as replace("off", "on") does. It goes behind a pointer, so that all the other
// mentions stay small.
pub data Replacement { from: Text, to: Text }

pub data Mention { kind: Kind, text: Text, line: Int }

// A file that a server puts into a page. `quote` is the text around its name that a report shows.
// The name `is_from_own_folder` if it's added to PHP's __DIR__, even if it begins with a slash.
pub data Include { name: Text, quote: Text, line: Int, is_from_own_folder: Bool = false }

// Gives the line numbers of offsets in a text. It's quick if they're asked for roughly in order.
pub type Lines { source: [u8], at: Size = 0, line: Int }

// `first_line` is where the text begins in its file, as a page's own style sheet does partway down.
pub fn Lines.new(source: [u8], first_line: Int) -> Lines { Lines { source, line: first_line } }

pub fn Lines.line_at(edit self, offset: Size) -> Int {
  breaks = @source[min(@at, offset)..max(@at, offset)].count(c => c == '\n')
  @line += if offset >= @at { breaks } else { -breaks }
  @at = offset
  @line
}

test "lines are counted forward and back" {
  var lines = Lines("a\nb\r\nc", 10)
  expect lines.line_at(0) == 10 and lines.line_at(5) == 12 and lines.line_at(2) == 11
}
