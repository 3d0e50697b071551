// An island or an Uncertain section as the report shows it: a heading with a tally, and then lines.
import ./display { shown }
import ./folder { File }
import ./totals { Tally, bytes_in }

// `files` are those that the line stands for.
pub data Line { name: Text, bytes: Int, files: List<Size> }

// `remark` goes after the tally in the heading.
pub data Section { title: Text, tally: Tally, remark: Text, files: List<Size>, lines: List<Line> }

// Whether a line has one file's path, or else a hidden folder that its files are in, and their
// bytes.
pub spec fn Line.is_true(self, files: [File]) -> Bool {
  @files.size > 0 and @bytes == bytes_in(files, @files) and every at in @files {
    at < files.size
      and ((@files.size == 1 and @name == files[at].path) or is_hidden_in(files[at].path, @name))
  }
}

pub spec fn is_hidden_in(path: [u8], name: [u8]) -> Bool {
  name.size > 0 and name[0] == '.' and name[name.size - 1] == '/' and name.is_prefix_of(path)
}

// Whether the lines stand for just the section's files, each once, and add up to its heading.
pub spec fn Section.is_true(self, files: [File]) -> Bool {
  @lines.flat_map(line => line.files) == @files
    and (every line in @lines { line.is_true(files) })
    and @tally.files == @files.size
    and @tally.bytes == @lines.sum(line => line.bytes)
}

// With `folds`, a hidden folder at the top, such as .git, takes one line and not thousands.
pub fn lines_of(files: [File], listed: [Size], folds: Bool) -> List<Line> {
  claim result.flat_map(line => line.files) == listed
  claim every line in result { line.is_true(files) }
  claim result.sum(line => line.bytes) == bytes_in(files, listed)

  var lines = List<Line>(), open: Str? = none
  for done, at in listed {
    invariant lines.flat_map(line => line.files) == listed[..done]
    invariant lines.sum(line => line.bytes) == bytes_in(files, listed[..done])
    invariant every line in lines { line.is_true(files) }
    invariant if open is some(name) {
      lines.size > 0
        and lines[lines.size - 1].name == name
        and every earlier in lines[lines.size - 1].files { is_hidden_in(files[earlier].path, name) }
    }

    file = files[at]
    hidden: Str? = if folds { hidden_folder(file.path) } else { none }
    var line = Line { name: hidden else file.path, bytes: 0, files: [] }
    if hidden is not none and hidden == open { line = lines.pop() else panic("it's the folder's") }
    line.bytes += file.bytes
    line.files.push(at)
    lines.push(line)
    open = hidden
  }

  lines
}

fn hidden_folder(path: Str) -> Str? {
  claim if result is some(name) { is_hidden_in(path, name) }

  if path.get(0) == '.' { path[..try path.find('/') + 1] } else { none }
}

pub spec fn Section.spelled(self) -> [u8] {
  @heading().bytes + @lines.flat_map(line => line.text().bytes)
}

pub fn Section.text(self) -> Text {
  claim result == @spelled()

  var text = @heading()
  for line in @lines { text.add(line.text()) }
  text
}

pub fn Section.heading(self) -> Text {
  "\n{@title}: {@tally.files.with_noun("file")}, {@tally.bytes.with_noun("byte")}{@remark}\n"
}

pub fn Line.text(self) -> Text { "{@bytes.with_commas().pad_start(13)}  {shown(@name)}\n" }
