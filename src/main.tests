// These tests run the real main on a simulated machine, whose library is the folder lib.
import io
import json
import server/scenarios { CommandResult, main_host, power_loss, run_command, write_file }
import ./energy { Costs }
import ./ledger { Ledger }
import ./marks { Marks }
import ./outages { FailingDisk, OutagePlan, Outages }
import ./samples { folder_at, plain_costs }
import ./scenes/helpers/commands { ask, book_line, expect_refusal, keep, no_folder, start_keeper }
import ./scenes/helpers/disk { leave_marks, state_of_disk }
import ./scenes/helpers/rules { expect_exact_recovery, is_under }

// A machine's files, each with its path and its contents.
pub type Files = [(Str, [u8])]

// The library that a test has unless it asks for another.
pub const classics: Files = [
  ("inbox/new.epub", "a new book"),
  ("lib/guide.txt", "guide"),
  ("lib/Fiction/Austen/emma.epub", "emma"),
  ("lib/Fiction/Austen/persuasion.epub", "persuasion"),
  ("lib/Fiction/Verne/moon.epub", "moon"),
  ("lib/Poetry/odes.epub", "odes"),
]

// One book's name is the beginning of another's, so a request that's cut short would make sense.
pub const two_shelves: Files = [
  ("inbox/n", "new\n"),
  ("lib/A/a.epub", "one\n"),
  ("lib/A/a.epub.bak", "two\n"),
  ("lib/B/b.epub", "b\n"),
]

// One folder, which costs more to recheck than `round_costs` allow.
pub const docs: Files = [
  ("inbox/n", "new\n"),
  ("lib/docs/a", "book a\n"),
  ("lib/docs/b", "book b\n"),
  ("lib/docs/c", "book c\n"),
  ("lib/docs/d", "book d\n"),
  ("lib/docs/e", "book e\n"),
  ("lib/docs/f", "book f\n"),
]

// Rechecking a small book costs 110, and a folder 5.
pub const round_costs = Costs {
  write_marks: 100,
  save_catalog: 1000,
  save_entry: 10,
  scan_folder: 5,
  scan_book: 100,
  scan_kib: 10,
  recheck_limit: 400,
  power_loss_percent: 10,
}

pub const example_costs_file: [u8] = embed "../costs.example.json"

pub fn example_costs() -> Costs { store.parse_costs("costs.example.json", example_costs_file) }

with Outages = OutagePlan {}

fn main_with_outages() -> u8 {
  with Fs = FailingDisk {}, Disk = FailingDisk {}, FileControl = FailingDisk {} { main() }
}

// Plays a scene on a machine whose library isn't set up yet. Its disk obeys `Outages` only if
// `has_outages`, since that makes each simulation slower.
pub fn with_files(files: Files = classics, has_outages: Bool = false, scene: fn()) {
  if has_outages {
    scenarios.run(main_with_outages, autostart: false, files: files, scene)
  } else {
    scenarios.run(main, autostart: false, files: files, scene)
  }
}

// Runs a command that has to succeed, and returns what it printed.
pub fn shelves(arguments: Str) -> Text {
  result = run_command("lib {arguments}")
  expect (result.exit_code, result.stderr) == (0, "")
  result.stdout
}

pub fn set_up(costs: Costs) {
  write_file("costs.json", json.encode(costs))
  _ = shelves("init --costs costs.json")
}

// Plays a scene once `init` has set the library up.
pub fn with_library(costs: Costs, files: Files = classics, has_outages: Bool = false, scene: fn()) {
  with_files(files, has_outages, () => {
    set_up(costs)
    scene()
  })
}

test "a name is recorded as a scan would spell it, even if quotes split a letter" with scenarios {
  with_library(plain_costs, () => {
    request = concat(["add new.epub caf", [0xc3], "''", [0xa9], "\n"])
    expect run_command(keep, input: request) == CommandResult { stdout: "ok\n" }
    expect shelves("list") == shelves("scan")
    expect run_command(keep, input: "remove café\n") == CommandResult { stdout: "ok\n" }
  })
}

test "a name that isn't UTF-8 is listed and asked for by its own bytes" with scenarios {
  with_library(plain_costs, () => {
    expect run_command(keep, input: concat(["add new.epub caf", [0xe9], "\n"])).stdout == "ok\n"
    expect shelves("list").contains(book_line(`$'caf\xe9'`, "a new book"))
    path = each(`$'caf\xe9'`, `'caf'$'\351'`)
    expect run_command(keep, input: "remove {path}\n").stdout == "ok\n"
  })
}

test "a disk that ignores case can't give a folder two names" with scenarios {
  with_library(plain_costs, () => {
    main_host().edit_disk(disk => disk.ignores_case = true)
    expect_refusal("move guide.txt poetry/guide.txt", "the name poetry/ is taken")
  })
}

test "recovery is exact where a marked name has changed its case, or become a folder"
    with scenarios {
  with_library(round_costs, docs, () => {
    main_host().edit_disk(disk => disk.ignores_case = true)
    _ = start_keeper(["remove docs/a", "add n docs/A", "remove docs/b", "add n docs/b/x"])
    power_loss()
    expect shelves("recover") == "rechecked 2 books in 2 folders\n"
    books = shelves("list")
    expect books == shelves("scan")
    expect books.contains("docs/A\t") and books.contains("docs/b/x\t")
    expect not books.contains("docs/a\t") and not books.contains("docs/b\t")
  })
}

test "a mark on a folder that was never made doesn't list it under a second spelling"
    with scenarios {
  with_library(round_costs, docs, has_outages: true, () => {
    main_host().edit_disk(disk => disk.ignores_case = true)

    // A keeper was killed before it made the folder, and the next one can't save at first.
    leave_marks(each(Marks {}.covering([["docs", "Été"]]), Marks {}.widened(["docs", "Été"])))
    Outages.too_large = ["catalog"]
    process = start_keeper(["remove docs/a"])
    Outages.too_large = []
    expect ask(process, each("add n docs/été/n", "move docs/b docs/été/b")) == "ok\n"
    power_loss()
    expect_exact_recovery()
  })
}

// Few enough that changes and rescans often meet. One name is the beginning of another.
table Nook  | path: Str {
  fiction   | "Fiction"
  austen    | "Fiction/Austen"
  emma      | "Fiction/Austen/emma.epub"
  wells     | "Fiction/Wells"
  early     | "Fiction/Wells/Early"
  fictional | "Fictional"
  guide     | "guide.txt"
  index     | "guide.txt/index"
}

// The first three are another program's doing, and replace whatever is in their way. A killed
// keeper leaves a mark, in place of any others.
type Event =
  | put_book(Nook, u8)
  | make_folder(Nook)
  | delete(Nook)
  | leave_shelf(Nook)
  | leave_tree(Nook)
  | recover
  | rescan(Nook)

type Events = List<Event> where it.size <= 10

// Returns the folders on the way to this one, outermost first, and then itself. Each ends in a
// slash.
fn Nook.trail(self) -> List<Text> {
  names = folder_at(@path)
  List.filled_by(names.size, at => "{names[..at + 1].join("/")}/")
}

fn Nook.clear(self, top: io.Folder) {
  for folder in @trail() {
    path = folder.trim_suffix("/")
    if top.stat(path)?.kind is some(:file) { top.remove(path) }
  }

  if top.exists(@path) { top.remove_tree(@path) }
}

fn is_line_under(marks: Marks, line: Str) -> Bool {
  is_under(marks, folder_at(if line.cut_last('/') is (path, some(_)) { path } else { "" }))
}

// A plain model of a rescan, on the lines of the saved catalog and of a scan. Returns what `list`
// should show and what the rescan should print, or none if there's no such folder.
fn Nook.rescanned(self, saved: Text, marks: Marks, scanned: Text) -> (Set<Text>, Text)? {
  (before, actual) =
    (saved.lines().map(line => Text(line)), scanned.lines().map(line => Text(line)))
  named = "{@path}/"
  if not (before + actual).any(line => line.starts_with(named)) { return none }
  start =
    @trail().first_where(folder => not before.has(folder) or not actual.has(folder)) else named
  rechecked = before.filter(line => not is_line_under(marks, line))
    + actual.filter(line => is_line_under(marks, line))
  found = actual.filter(line => line.starts_with(start))
  namesake = "{start.trim_suffix("/")}\t"
  kept = rechecked.filter(line => {
    not line.starts_with(start) and not (actual.has(start) and line.starts_with(namesake))
  })

  folders = found.count(line => line.ends_with("/"))
  books = (found.size - folders).with_noun("book", "books")
  (Set.of(kept + found), "scanned {books} in {folders.with_noun("folder", "folders")}\n")
}

test "whatever is changed or marked, a rescan of a folder matches a plain model" (events: Events)
    with scenarios {
  set_time_limit(300s)
  compare_with_model(events)
}

// Random events seldom line these three up.
test "each mark, change and rescan together match that model" with scenarios {
  set_time_limit(300s)
  marked = each(Nook.fiction, :wells, :early, :guide)
  change: Event =
    each(:make_folder(:early), :put_book(:early, 0), :make_folder(:index), :delete(:fiction))
  compare_with_model([
    each(:leave_shelf(marked), :leave_tree(marked)),
    change,
    :rescan(each(Nook.all)),
  ])
}

fn compare_with_model(events: [Event]) {
  // A rescan ignores the limit.
  with_library(Costs { ..plain_costs, recheck_limit: 0 }, () => {
    for event in events {
      if event is :recover { _ = shelves("recover") }
      :rescan(nook) = event else {
        main_host().run_function(() => event.happen(io.Folder.open_to_edit("lib")))
        continue
      }

      (saved, marks, _) = state_of_disk()
      scanned = shelves("scan")
      result = run_command("lib rescan {nook.path}")
      if nook.rescanned(saved.listing(), marks, scanned) is some((lines, message)) {
        expect result == CommandResult { stdout: message }
        expect Set.of(shelves("list").lines().map(line => Text(line))) == lines
      } else {
        expect result == no_folder("{nook.path}/")
        expect state_of_disk() is (catalog, left, _) and (catalog, left) == (saved, marks)
      }

      expect shelves("scan") == scanned
    }
  })
}

fn Event.happen(self, top: io.Folder) {
  match self {
    :put_book(nook, contents) => {
      nook.clear(top)
      if nook.path.cut_last('/') is (parent, some(_)) { top.make_folders(parent) }
      top.save(nook.path, [contents])
    }
    :make_folder(nook) => {
      nook.clear(top)
      top.make_folders(nook.path)
    }
    :delete(nook) => nook.clear(top)
    :leave_shelf(nook) =>
      store.write_marks(top, Marks {}.covering([folder_at(nook.path)]), Ledger {})
    :leave_tree(nook) => store.write_marks(top, Marks {}.widened(folder_at(nook.path)), Ledger {})
    :recover | :rescan(_) => {}
  }
}

test "a rescan follows a folder whose name has changed its case" with scenarios {
  with_library(plain_costs, () => {
    ignores_case = each(true, false)
    if each(true, false) { leave_marks(Marks {}.widened(["Fiction", "Verne"])) }
    main_host().run_function(() => io.rename("lib/Fiction", "lib/fiction"))
    main_host().edit_disk(disk => disk.ignores_case = ignores_case)

    if each(true, false) {
      expect shelves("rescan {each("Fiction", "Fiction/Austen")}")
        == "scanned 0 books in 0 folders\n"
      expect not shelves("list").contains("iction/")
    }

    was_listed = shelves("marks") != "" or shelves("list").contains("Fiction/")
    expect shelves("rescan fiction/Austen") == "scanned 3 books in 3 folders\n"

    // Where case counts, these are two folders, and only one has been rescanned.
    if was_listed and not ignores_case {
      expect shelves("list").contains("Fiction/Austen/emma.epub")
      _ = shelves("rescan Fiction")
    }

    expect shelves("list") == shelves("scan")
  })
}

test "a rescan replaces an older spelling that's left only in the folders below it" with scenarios {
  with_library(plain_costs, () => {
    leave_marks(Marks {}.covering([["Fiction"]]))
    main_host().run_function(() => io.rename("lib/Fiction", "lib/Novels"))
    _ = shelves("recover")
    main_host().run_function(() => io.rename("lib/Novels", "lib/fiction"))
    main_host().edit_disk(disk => disk.ignores_case = true)
    expect shelves("rescan fiction") == "scanned 3 books in 3 folders\n"
    expect shelves("list") == shelves("scan")
  })
}

test "a folder that's listed only as an old mark spells it can be rescanned" with scenarios {
  with_library(plain_costs, has_outages: true, () => {
    main_host().edit_disk(disk => disk.ignores_case = true)
    leave_marks(Marks {}.widened(["Drama"]))
    write_file("lib/drama/Greek/medea.epub", "medea")
    Outages.too_large = ["catalog"]
    expect run_command("lib list").stdout.contains("Drama/Greek/medea.epub")
    Outages.too_large = []
    expect run_command("lib rescan fiction") == no_folder("fiction/")
    expect shelves("rescan {each("Drama", "Drama/Greek")}") == "scanned 0 books in 0 folders\n"
    expect not shelves("list").contains("Drama/")
  })
}

test "a rescan doesn't list its folder again as an old mark spells it" with scenarios {
  with_library(plain_costs, () => {
    main_host().edit_disk(disk => disk.ignores_case = true)

    // A keeper was killed before it made the folder.
    leave_marks(
      each(Marks {}.covering([["Drama"], ["Drama", "Greek"]]), Marks {}.widened(["Drama"]))
    )
    write_file("lib/drama/Greek/medea.epub", "medea")
    expect shelves("rescan drama/Greek") == "scanned 1 book in 2 folders\n"
    expect shelves("list") == shelves("scan")
  })
}
