// Rescans after random changes and marks, beside a plain model.
import io
import server/scenarios { CommandResult, main_host, run_command }
import /src/energy { Costs }
import /src/ledger { Ledger }
import /src/main { shelves, with_library }
import /src/marks { Marks }
import /src/samples { folder_at, plain_costs }
import /src/store
import ./helpers/commands { no_folder }
import ./helpers/disk { state_of_disk }
import ./helpers/rules { is_under }

// Few enough that changes and rescans often meet. One name is the beginning of another.
table Nook  | path: Str {
  fiction   | "Fiction"
  austen    | "Fiction/Austen"
  emma      | "Fiction/Austen/emma.epub"
  wells     | "Fiction/Wells"
  early     | "Fiction/Wells/Early"
  fictional | "Fictional"
  guide     | "guide.txt"
  index     | "guide.txt/index"
}

// The first three are another program's doing, and replace whatever is in their way. A killed
// keeper leaves a mark, in place of any others.
type Event =
  | put_book(Nook, u8)
  | make_folder(Nook)
  | delete(Nook)
  | leave_shelf(Nook)
  | leave_tree(Nook)
  | recover
  | rescan(Nook)

type Events = List<Event> where it.size <= 10

// Returns the folders on the way to this one, outermost first, and then itself. Each ends in a
// slash.
fn Nook.trail(self) -> List<Text> {
  names = folder_at(@path)
  List.filled_by(names.size, at => "{names[..at + 1].join("/")}/")
}

fn Nook.clear(self, top: io.Folder) {
  for folder in @trail() {
    path = folder.trim_suffix("/")
    if top.stat(path)?.kind is some(:file) { top.remove(path) }
  }

  if top.exists(@path) { top.remove_tree(@path) }
}

fn Event.happen(self, top: io.Folder) {
  match self {
    :put_book(nook, contents) => {
      nook.clear(top)
      if nook.path.cut_last('/') is (parent, some(_)) { top.make_folders(parent) }
      top.save(nook.path, [contents])
    }
    :make_folder(nook) => {
      nook.clear(top)
      top.make_folders(nook.path)
    }
    :delete(nook) => nook.clear(top)
    :leave_shelf(nook) =>
      store.write_marks(top, Marks {}.with_shelves([folder_at(nook.path)]), Ledger {})
    :leave_tree(nook) => store.write_marks(top, Marks {}.with_tree(folder_at(nook.path)), Ledger {})
    :recover | :rescan(_) => {}
  }
}

fn is_line_under(marks: Marks, line: Str) -> Bool {
  is_under(marks, folder_at(if line.cut_last('/') is (path, some(_)) { path } else { "" }))
}

// A plain model of a rescan, on the lines of the saved catalog and of a scan. Returns what `list`
// should show and what the rescan should print, or none if there's no such folder.
fn Nook.rescanned(self, saved: Text, marks: Marks, scanned: Text) -> (Set<Text>, Text)? {
  (before, actual) =
    (saved.lines().map(line => Text(line)), scanned.lines().map(line => Text(line)))
  named = "{@path}/"
  if not (before + actual).any(line => line.starts_with(named)) { return none }
  start =
    @trail().first_where(folder => not before.has(folder) or not actual.has(folder)) else named
  rechecked = before.filter(line => not is_line_under(marks, line))
    + actual.filter(line => is_line_under(marks, line))
  found = actual.filter(line => line.starts_with(start))
  namesake = "{start.trim_suffix("/")}\t"
  kept = rechecked.filter(line => {
    not line.starts_with(start) and not (actual.has(start) and line.starts_with(namesake))
  })

  folders = found.count(line => line.ends_with("/"))
  books = (found.size - folders).with_noun("book", "books")
  (Set.of(kept + found), "scanned {books} in {folders.with_noun("folder", "folders")}\n")
}

fn compare_with_model(events: [Event]) {
  // A rescan ignores the limit.
  with_library(Costs { ..plain_costs, recheck_limit: 0 }, () => {
    for event in events {
      if event is :recover { _ = shelves("recover") }
      :rescan(nook) = event else {
        main_host().run_function(() => event.happen(io.Folder.open_to_edit("lib")))
        continue
      }

      (saved, marks, _) = state_of_disk()
      scanned = shelves("scan")
      result = run_command("lib rescan {nook.path}")
      if nook.rescanned(saved.listing(), marks, scanned) is some((lines, message)) {
        expect result == CommandResult { stdout: message }
        expect Set.of(shelves("list").lines().map(line => Text(line))) == lines
      } else {
        expect result == no_folder("{nook.path}/")
        expect state_of_disk() is (catalog, left, _) and (catalog, left) == (saved, marks)
      }

      expect shelves("scan") == scanned
    }
  })
}

test "whatever is changed or marked, a rescan of a folder matches a plain model" (events: Events)
    with scenarios {
  set_time_limit(300s)
  compare_with_model(events)
}

// Random events seldom line these three up.
test "each mark, change and rescan together match that model" with scenarios {
  set_time_limit(300s)
  marked = each(Nook.fiction, :wells, :early, :guide)
  change: Event =
    each(:make_folder(:early), :put_book(:early, 0), :make_folder(:index), :delete(:fiction))
  compare_with_model([
    each(:leave_shelf(marked), :leave_tree(marked)),
    change,
    :rescan(each(Nook.all)),
  ])
}
