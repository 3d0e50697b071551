// A pattern for whole paths, in exact case. A * stands for any characters or none, even slashes.

// `inner` has the pieces between its stars, and `end` is none if it has no star.
pub type Pattern { start: Text, inner: List<Text>, end: Text? }

pub fn Pattern.new(written: Str) -> Pattern {
  var pieces = written.split('*').map(piece => Text(piece))
  start = pieces.remove(0)
  end = pieces.pop()
  Pattern { start, inner: pieces, end }
}

// Each pattern is tried on every file, so this rules most out by their ends alone.
pub fn Pattern.matches(self, path: Str) -> Bool {
  end = @end else return path == @start
  var rest = path.strip_prefix(@start)?.strip_suffix(end) else return false
  for piece in @inner { rest = rest.cut_text(piece).1 else return false }
  true
}
