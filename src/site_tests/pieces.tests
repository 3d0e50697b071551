// What the generated tests of several subjects draw from.
import ../linker { kept_by_page }

// There are few folders, so that one file's path is often the end of another's.
pub table Nest | text: Str {
  top          | ""
  blog         | "blog/"
  img          | "img/"
  old          | "old/"
}

pub fn nested(folders: [Nest]) -> Text { folders.map(folder => folder.text).join("") }

// Code that a scanner could lose its place in.
pub table Hurdle | code: Str {
  nothing        | ""
  comment        | "# it's\n"
  quotes         | `f("it's", '"', '\'', '\\');`
  closer         | "f('?>');"
  lines          | "f('\n// ');"
  heredoc        | "f(<<<END\nIt's ?> /*\n  END);"
  nowdoc         | "f(<<<'END'\nENDS \"\nEND\n);"
  markup         | "?> It's // <?php"
}

// The places where code is read. The code that goes in them has only single quotes.
pub table Place | path: Str   | before: Str            | after: Str {
  script        | "code.js"   | ""                     | ""
  element       | "code.html" | "<script>"             | "</script>"
  handler       | "code.html" | `<a onclick="`         | `">`
  link          | "code.html" | `<a href="javascript:` | `">`
  php           | "code.php"  | "<?php "               | " ?>"
  asp           | "code.asp"  | "<% "                  | " %>"
}

// How the entry page leads to the code's file. An orphan's code is never run.
pub type Standing = linked | guessed | orphaned

pub data Setting { place: Place, standing: Standing }

// What `kept_by_page` gives, if the code is in this setting.
pub fn Setting.kept_by(self, code: Str, paths: [Text]) -> Set<Text> {
  entry = match @standing {
    :linked => "<a href={@place.path}>"
    :guessed => "<script>f('{@place.path}')</script>"
    :orphaned => ""
  }

  source = @place.before + code + @place.after
  Set.of(kept_by_page("start.html", entry, paths, [(@place.path, source[..])]))
}
