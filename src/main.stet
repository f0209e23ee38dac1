// shelves LIBRARY COMMAND
import cli
import error
import io
import ./catalog { Catalog }
import ./destination
import ./incoming
import ./keeper { Keeper }
import ./library
import ./places
import ./session
import ./store

// Books are changed only by the functions whose claims say that they're marked first.
claim never uses library.carry_out except [keeper.Keeper.carry_out]
claim never uses keeper.Keeper.carry_out except [keeper.Keeper.make]

// Nothing else is written but the keeper's own files.
claim never uses files except [
  files.read,
  library.carry_out,
  library.sync_folders,
  library.sync_everything,
  incoming.receive,
  incoming.discard,
  destination.try_names,
  store.lock,
  store.hold_off_scans,
  store.hold_off_changes,
  store.sync,
  store.write_costs,
  store.write_catalog,
  store.write_marks,
  io.Folder.open_to_edit,
]

// The marks and the catalog are written only by the functions whose claims say when.
claim never uses store.write_marks except [keeper.Keeper.mark, keeper.Keeper.rescan]

claim never uses store.write_catalog except [keeper.Keeper.save_catalog, keeper.Keeper.rescan]

// Keeps the catalog of an e-reader's library, so that a flat battery costs only a small recheck.
data Options { library: cli.File, command: Command }

type Command =
  | init(Init)  // set the energy costs, and make the catalog by reading every book
  | keep(Keep)  // add, move and remove books, by a request on each line of standard input
  | recover  // recheck what's marked, save the catalog and clear the marks
  | marks  // print the marks that are on the disk
  | report  // compare the estimated energy spent on marks, saves and recovery
  | list  // print the catalog
  | rescan(folder: Text?)  // read a folder or the whole library, after others have changed it
  | scan  // read every book and print what's found, without using or changing the catalog

data Init {
  costs: cli.File,  // a JSON file of energy costs
}

data Keep {
  inbox: cli.File?,  // the folder that new books are copied from
}

Options is cli.Cli { library as "LIBRARY", command as "COMMAND" }
Init is cli.Cli { costs as "--costs FILE" }
Keep is cli.Cli { inbox as "--inbox FOLDER" }

const some_request_not_done = 3

fn with_lock<R: Owned, E>(path: Path, work: fn(io.Folder) -> R fails E) -> R {
  top = io.Folder.open_to_edit(path)
  _lock = store.lock(top)
  work(top)
}

fn print_recovery(keeper: Keeper) { io.write_stdout("{keeper.recovery.message()}\n") }

// This needs no lock, so it works while a keeper is running.
fn read_marks(path: Path) -> store.MarksFile {
  top = io.Folder.open_to_read(path)
  _ = store.read_costs(top)
  store.read_marks(top) else fail error.other("the marks are missing or damaged, so run recover")
}

// A book that was moved in the middle of a scan could be missed, or found twice.
fn scan(path: Path) -> Catalog {
  top = io.Folder.open_to_read(path)
  _lock = store.hold_off_changes(top)
  library.scan(top)
}

fn run(options: Options) -> u8 {
  path = options.library.path()
  match options.command {
    :init(init) => with_lock(path, top => {
      store.write_costs(top, store.parse_costs(init.costs.text(), io.read(init.costs.path())))
      print_recovery(Keeper.rescan(top))
    })
    :keep(keep) => {
      inbox = keep.inbox.map(folder => io.Folder.open_to_read(folder.path()))
      if not with_lock(path, top => session.run(top, inbox)) { return some_request_not_done }
    }
    :recover => with_lock(path, top => {
      keeper = Keeper.restart(top)
      if keeper.why_unsaved is some(problem) { fail problem }
      print_recovery(keeper)
    })
    :marks => io.write_stdout(read_marks(path).marks.listing())
    :report => io.write_stdout(read_marks(path).ledger.report())
    :list => with_lock(path, top => {
      keeper = Keeper.restart(top)
      keeper.warn_if_unsaved()
      io.write_stdout(keeper.priced.catalog.listing())
    })
    :rescan(folder) => with_lock(path, top => {
      print_recovery(Keeper.rescan(top, places.parse_folder(folder else ".")))
    })
    :scan => io.write_stdout(scan(path).listing())
  }

  0
}

fn main() -> u8 {
  options = cli.read<Options>("shelves") catch e { return cli.report(e) }
  run(options) catch e { io.report(1, "shelves: {e}") }
}
