// orphans FOLDER
import cli
import io
import ./folder

// Finds the files in a website's folder that nothing reachable uses.
data Options {
  folder: cli.File,  // the top of the site
}

Options is cli.Cli { folder as "FOLDER" }

fn main() -> u8 {
  options = cli.read<Options>("orphans") catch e { return cli.report(e) }
  files = folder.list(options.folder.path()) catch e { return io.report(2, "orphans: {e}") }
  bytes = files.sum(file => Int(file.bytes))
  Console.print("{files.size.with_noun("file", "files")}, {bytes.with_commas()} bytes")
  0
}
