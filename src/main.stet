// orphans FOLDER ENTRY... [--url URL] [--decisions FILE] [--list FILE] [--why FILE]...
import cli
import file_changes
import io
import system
import ./address
import ./customs
import ./decisions { Decisions, Mistake }
import ./explain { Reasons }
import ./folder { NotSaved, NotSynced }
import ./linker
import ./lookup { NoSuchFile }
import ./orphan_list { OrphanList }
import ./report
import ./settle
import ./site { Site }
import ./trace { Mark, Roots }

// Finds the files in a website's folder that nothing reachable from its entry pages uses.
data Options {
  folder: cli.File,      // the top of the site
  entries: Entries,      // the pages that visitors start from, such as index.html
  why: List<Text>,       // explain why this file is needed, in place of the report
  url: Home = "/",       // where the folder is served, such as https://example.com/
  decisions: cli.File?,  // says which files to keep, and what the guesses mean
  list: cli.File?,       // save the orphans' paths in this file, outside the folder
}

type Entries = List<Text> where it.size > 0

type Home = Text where address.home(it) is not none, "must begin with https://, http:// or /"

Options is cli.Cli {
  folder as "FOLDER",
  entries as "ENTRY",
  why as "--why FILE",
  url as "--url URL",
  decisions as "--decisions FILE",
  list as "--list FILE"
}

// Nothing in the folder is ever changed. Only the list is saved, and that has to be outside it.
claim never uses files except [files.read, folder.save_outside]
claim never uses folder.save_outside except [save_list]
claim never uses programs

fn run(options: Options) -> Text {
  // The files that are traced are the folder's, each once and with its size.
  claim before folder.open(path) { path == options.folder.path() }
  claim before answer(site, _, _, _, _) {
    any folder.list_all(_) returned entries { folder.are_files_of(site.files, entries) }
  }

  // The trace is of the site as the decisions settle it, and starts from each file that they keep.
  claim before answer(site, roots, _, reasons, _) {
    (any settle.settle(_, meanings) returned settled {
      site == settled.site and meanings == reasons.decisions.meanings
    }) and every file, _ in reasons.decisions.kept { roots.entries.has(file) }
  }

  // The answer has the verdicts that a trace of the whole site from its roots gives.
  claim before answer(site, roots, marks, _, _) { marks == trace.trace(site, roots) }

  // The list has the same verdicts as the answer, and is saved just if it was asked for.
  claim before save_list(file, given, site, marks) {
    options.list == file
      and given == options
      and any answer(answered, _, used, _, _) returned _ { answered == site and used == marks }
  }

  claim if succeeds and options.list is not none { save_list returned _ }

  claim if succeeds {
    any answer(_, _, _, _, _) returned text { text == result }
  }

  top = folder.open(options.folder.path())
  entries = options.entries.flat_map(name => lookup.find(top.files, "{options.folder}", name))
  for entry in entries {
    // Nothing could be traced from such an entry, so the whole site would seem to be orphaned.
    if not top.is_readable(top.files[entry]) { fail NoSuchFile { name: top.files[entry].path } }
  }

  asked = options.why.map(name => lookup.find(top.files, "{options.folder}", name)[0])
  home = address.home(options.url) else panic("its type checks it")
  var decided = Decisions {}
  if options.decisions is some(file) {
    decided = decisions.parse(file.text(), folder.read_decisions(file.path()), top.files)
  }

  site = linker.link(top.files, home, decided.meanings, (file, limit) => top.read(file, limit))
  settled = settle.settle(site, decided.meanings)
  for place in settled.check(decided) {
    Log.line("orphans: {system.unquoted_line(place)}: warning: this line covers no guess")
  }

  roots = Roots { entries: entries + decided.kept.keys(), kept: customs.kept(top.files) }
  reasons = Reasons { entry_pages: entries, decisions: decided, dropped: settled.dropped }
  marks = trace.trace(settled.site, roots)
  output = answer(settled.site, roots, marks, reasons, asked)

  // This comes last, so that a run that fails leaves the old list.
  if options.list is some(file) { save_list(file, options, settled.site, marks) }
  output
}

fn answer(site: Site, roots: Roots, marks: [Mark], reasons: Reasons, asked: [Size]) -> Text {
  require every file in asked { file < site.files.size }
  proved require trace.are_justified(site, roots, marks)
  claim if asked.is_empty() { result == report.report(site, marks) }

  if asked.is_empty() { return report.report(site, marks) }
  asked.map(file => explain.explain(site, roots, marks, reasons, file)).join("\n")
}

fn save_list(file: cli.File, options: Options, site: Site, marks: [Mark]) {
  // What's saved is the whole list, after a warning for each orphan that it leaves out.
  claim before folder.save_outside(top, _, path, bytes) {
    top == options.folder.path()
      and path == file.path()
      and any OrphanList.new(listed, used) returned list {
        listed == site
          and used == marks
          and bytes == list.bytes
          and every left in list.left_out { warn_of_left_out(left) called }
      }
  }

  claim if succeeds { folder.save_outside returned _ }

  list = OrphanList(site, marks)
  for done, path in list.left_out {
    invariant every left in list.left_out[..done] { warn_of_left_out(left) called }

    warn_of_left_out(path)
  }

  folder.save_outside(options.folder.path(), options.decisions?.path(), file.path(), list.bytes)
}

fn warn_of_left_out(path: Str) {
  name = system.unquoted_line(path)
  Log.line("orphans: {name}: warning: this orphan isn't in the list, as its path has a line feed")
}

fn main() -> u8 {
  // If it exits with 0 after a run, it has printed the whole answer and nothing else.
  claim every run(_) returned text {
    if result == 0 { io.printed() == text.bytes }
  }

  // It only skips the run to answer the command line itself, as for --help.
  claim if result == 0 { run(_) returned _ or cli.report(_) called }

  // It doesn't exit with 2 once the list has been replaced.
  claim if result == 2 { file_changes.save_by_writer never returned _ }

  options = cli.read<Options>("orphans") catch e { return cli.report(e) }
  output = run(options) catch e {
    return match e {
      NoSuchFile(missing) => io.report(2, "orphans: {missing.name} isn't a file in the folder")
      Mistake(mistake) => io.report(
        2,
        "orphans: {system.unquoted_line("{mistake.place}: {mistake.problem.message}")}",
      )
      NotSaved(failure) => io.report(2, "orphans: {failure}")
      NotSynced(late) => io.report(3, "orphans: the new list may be lost: {late.cause}")
      io.Error(failure) => io.report(2, "orphans: {failure}")
    }
  }

  io.with_stdout(add => add(output)) catch e {
    return io.report(3, "orphans: output was lost: {e}")
  }

  0
}
