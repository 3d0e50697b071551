// orphans FOLDER ENTRY...
import cli
import io
import ./folder
import ./linker
import ./report
import ./roots { NoSuchFile }
import ./trace { Roots }

// Finds the files in a website's folder that nothing reachable from its entry pages uses.
data Options {
  folder: cli.File,  // the top of the site
  entries: Entries,  // the pages that visitors start from, such as index.html
}

type Entries = List<Text> where it.size > 0

Options is cli.Cli { folder as "FOLDER", entries as "ENTRY" }

fn run(options: Options) -> Text {
  top = folder.open(options.folder.path())
  entries = options.entries.map(name => roots.find(top.files, "{options.folder}", name))
  site = linker.link(top.files, file => top.read(file))
  report.report(site, trace.trace(site, Roots { entries }))
}

fn main() -> u8 {
  options = cli.read<Options>("orphans") catch e { return cli.report(e) }
  output = run(options) catch e {
    return match e {
      NoSuchFile(missing) => io.report(2, "orphans: {missing.name} isn't a file in the folder")
      io.Error(failure) => io.report(2, "orphans: {failure}")
    }
  }

  io.with_stdout(add => add(output)) catch e {
    return io.report(3, "orphans: output was lost: {e}")
  }

  0
}
