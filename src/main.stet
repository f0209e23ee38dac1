// shelves LIBRARY COMMAND
import cli
import io
import ./library

// Keeps the catalog of an e-reader's library, so that a flat battery costs only a small recheck.
data Options { library: cli.File, command: Command }

type Command =
  | scan  // read every book and print what's found, without changing anything

Options is cli.Cli { library as "LIBRARY", command as "COMMAND" }

fn run(options: Options) {
  path = options.library.path()
  match options.command {
    :scan => io.write_stdout(library.scan(io.Folder.open_to_read(path)).listing())
  }
}

fn main() -> u8 {
  options = cli.read<Options>("shelves") catch e { return cli.report(e) }
  run(options) catch e { return io.report(1, "shelves: {e}") }
  0
}
