// These tests run a keeper on a fake disk, where they can see each call that it makes.
import file_details
import system { FakeDisk }
import ./energy { Costs }
import ./samples { book_marks, folder_at, plain_costs }

// Each size is a different power of ten, so a total of bytes shows how often each book was read.
const book_sizes: [(Str, Size)] = [
  ("guide", 1),
  ("Fiction/tales", 10),
  ("Fiction/Austen/emma", 100),
  ("Fiction/Austen/Early/susan", 1000),
  ("Fictional/atlas", 10_000),
]

const new_book: Text = "new ".repeat(5000)

fn disk_with_books() -> FakeDisk {
  var disk = FakeDisk.new()
  disk.files["inbox/new"] = new_book.bytes
  for (path, size) in book_sizes { disk.files["lib/{path}"] = List.filled(size, u8(0)) }
  disk
}

with Fs, Disk, FileInfo, FileControl = disk_with_books()

fn set_up(costs: Costs) -> io.Folder {
  top = io.Folder.open_to_edit("lib")
  store.write_costs(top, costs)
  _ = Keeper.rescan(top)
  top
}

fn Keeper.add_new_book(edit self, to: Str) {
  @add(io.Folder.open_to_read("inbox"), "new", Place.parse(to))
}

fn folders_listed() -> Int { Fs.list.calls.size + Fs.list_with_stat.calls.size }

// The keeper's own files are read whole, by another operation, so they aren't counted.
fn book_bytes_read() -> Int {
  Disk.read_at.calls.sum(call => if call.result is some(:ok(count)) { count } else { 0 })
    + Disk.read_at_yielding.calls.sum(call => if call.result is some(:ok(count)) {
      count
    } else {
      0
    })
}

test "a restart reads each marked folder and book once, and no others" {
  (trees, shelves, folders, bytes): (List<Str>, List<Str>, Int, Int) = each(
    ([], [], 0, 0),
    ([], ["", "Fiction/Austen"], 2, 101),
    (["Fiction"], [], 3, 1110),
    (["Fiction/Austen", "Fictional"], ["Fiction"], 4, 11_110),
    (["Never", "guide"], ["Fiction/Never"], 0, 0),
    ([""], [], 5, 11_111),
  )

  top = set_up(plain_costs)
  var marks = Marks {}.with_shelves(shelves.map(folder_at))
  for tree in trees { marks = marks.with_tree(folder_at(tree)) }
  store.write_marks(top, marks, Ledger {})

  (folders_before, bytes_before) = (folders_listed(), book_bytes_read())
  keeper = Keeper.restart(top)
  expect (folders_listed() - folders_before, book_bytes_read() - bytes_before) == (folders, bytes)
  expect keeper.priced.catalog == library.scan(top)
}

test "a restart lists a folder with book marks once, and reads just those books" {
  top = set_up(plain_costs)
  top.save("Fiction/Austen/new", new_book)
  (paths, folders, bytes): (List<Str>, Int, Int) = each(
    (["Fiction/Austen/new"], 1, 20_000),
    (["Fiction/Austen/new", "Fiction/Austen/emma", "guide"], 2, 20_101),
    (["Fiction/Austen/new", "Fiction/Austen/Early", "Fiction/gone", "Never/made"], 2, 20_000),
  )

  store.write_marks(top, book_marks(paths), Ledger {})
  (folders_before, bytes_before) = (folders_listed(), book_bytes_read())
  keeper = Keeper.restart(top)
  expect (folders_listed() - folders_before, book_bytes_read() - bytes_before) == (folders, bytes)
  expect keeper.priced.catalog == library.scan(top)
}

test "an add doesn't write over a book that a leftover copy is a second name of" {
  top = set_up(plain_costs)
  var keeper = Keeper.restart(top)
  file_details.make_hard_link("lib/guide", "lib/.shelves/incoming")
  keeper.add_new_book("new")
  expect top.read("guide") == [0] and top.read_text("new") == new_book
}

// Linux answers so on a read-only disk even if there's no such file.
test "a library with no marks can be listed on a read-only disk" {
  top = set_up(plain_costs)
  FileControl.remove_in.answer_next(:failed(:read_only))
  expect Keeper.restart(top).priced.catalog == library.scan(top)
}

test "a keeper that has no marks and makes no change doesn't need to write" {
  top = set_up(plain_costs)
  if each(true, false) { top.save(incoming.file, "half a book") }
  for _ in 0..2 { FileControl.remove_in.answer_next(:failed(:read_only)) }
  changes_before = Fs.changes_tried

  var keeper = Keeper.restart(top)
  keeper.save()
  keeper.recover()
  expect keeper.priced.catalog == library.scan(top) and Fs.changes_tried == changes_before
}

test "an add has to leave the catalog's size and 1 MiB free" {
  top = set_up(plain_costs)
  var keeper = Keeper.restart(top)

  // What's been saved counts only as part of the catalog's size.
  keeper.add_new_book("first")
  keeper.save()

  entry_bytes = 64 + "second".size
  needed = new_book.size + top.read(".shelves/catalog").size + 2 * entry_bytes + 1024 * 1024
  Fs.free_bytes = needed - 1
  expect keeper.add_new_book("second") fails Refusal.not_copied(io.Error { reason: :full, .. })
  Fs.free_bytes = needed
  expect keeper.add_new_book("second") succeeds
}

test "a move has to leave 512 KiB, and each new folder counts as a block" {
  top = set_up(plain_costs)
  var keeper = Keeper.restart(top)
  (from, to) = (Place.parse("guide"), Place.parse("a/b/c"))
  needed = 2 * 4096
    + top.read(".shelves/catalog").size
    + 2 * store.gain_in_bytes(keeper.priced.catalog, to)

  Fs.free_bytes = needed + new_book.size + 1024 * 1024 - 1
  expect keeper.add_new_book("a/b/c") fails Refusal.not_copied(io.Error { reason: :full, .. })
  Fs.free_bytes = needed + 512 * 1024 - 1
  expect keeper.move(from, to) fails Refusal.no_room
  Fs.free_bytes += 1
  expect keeper.move(from, to) succeeds
}

test "a disk that can't tell its free space still takes books" {
  top = set_up(plain_costs)
  var keeper = Keeper.restart(top)
  Disk.free_space.answer_next(:failed(:unsupported))
  expect keeper.add_new_book("new") succeeds
}

test "a disk that adds have filled has room to recover, however much the catalog has gained" {
  set_time_limit(120s)
  top = set_up(Costs { ..plain_costs, recheck_limit: 1_000_000 })
  var keeper = Keeper.restart(top)
  Fs.free_bytes = each(1_500_000, 2_000_000, 4_000_000)

  // With these long paths, each add gains as much as a thousand ordinary ones would.
  folders = "{"x".repeat(250)}/".repeat(25)
  var added = 0
  loop {
    keeper.add_new_book("{added}/{folders}new") catch Refusal(_) { break }
    added += 1
  }

  keeper.recover()
  keeper.remove(Place.parse("0/{folders}new"))
  keeper.save()
  expect store.read_catalog(top) == library.scan(top)
}

test "moves into new folders leave room to recover" {
  top = set_up(Costs { ..plain_costs, write_marks: 0, recheck_limit: 1_000_000 })
  var keeper = Keeper.restart(top)
  Fs.free_bytes = 700_000

  folders = "{"x".repeat(250)}/".repeat(25)
  var place = Place.parse("guide")
  for number in 0..10 {
    to = Place.parse("{number}/{folders}guide")
    keeper.move(place, to) catch Refusal(_) { break }
    place = to
  }

  keeper.recover()
  keeper.remove(place)
  keeper.save()
  expect store.read_catalog(top) == library.scan(top)
}

// The least of these is enough to recover the starting library.
type FreeKib = Int where 8 <= it <= 1200
type Depth = Int where 0 <= it <= 12

// A book arrives by an add or a move, this many new folders down.
data Arrival { is_add: Bool, depth: Depth }
type Arrivals = List<Arrival> where it.size <= 6

test "whatever changes are accepted, there's still room to recover and remove a book" (
  free_kib: FreeKib,
  arrivals: Arrivals,
) {
  set_time_limit(120s)
  top = set_up(Costs { ..plain_costs, recheck_limit: 1_000_000 })
  var keeper = Keeper.restart(top), place = Place.parse("guide")
  Fs.free_bytes = free_kib * 1024
  for number, arrival in arrivals {
    to = "{"{number}{"x".repeat(250)}/".repeat(arrival.depth)}{number}"
    if arrival.is_add {
      keeper.add_new_book(to) catch Refusal(_) { continue }
    } else {
      keeper.move(place, Place.parse(to)) catch Refusal(_) { continue }
    }

    // The fake disk gives its folders no room, while a real one gives each a block.
    Fs.free_bytes = max(Fs.free_bytes - arrival.depth * 4096, 0)
    place = Place.parse(to)
  }

  keeper.recover()
  keeper.remove(place)
  keeper.save()
  expect store.read_catalog(top) == library.scan(top)
}

test "the room that's kept counts what a restart found and couldn't save" {
  top = set_up(plain_costs)
  (from, to) = (Place.parse("guide"), Place.parse("moved"))
  var first = Keeper.restart(top)
  first.add_new_book("a/b/c")
  needed = first.room_needed(to) + move_margin_bytes

  Fs.free_bytes = 0
  var keeper = Keeper.restart(top)
  Fs.free_bytes = needed - 1
  expect keeper.move(from, to) fails Refusal.no_room
  Fs.free_bytes += 1
  expect keeper.move(from, to) succeeds
}

test "a rescan reads each book in its folder or under a mark once, and no others" {
  // It also lists the two folders on the way.
  (marks, folders, bytes): (Marks, Int, Int) = each(
    (Marks {}, 2, 1100),
    (book_marks(["guide", "Fiction/Austen/emma"]), 3, 1101),
    (Marks {}.with_shelves([["Fiction"], ["Fiction", "Austen", "Early"]]), 3, 1110),
    (Marks {}.with_tree(["Fiction", "Austen"]), 2, 1100),
    (Marks {}.with_tree(["Fiction"]), 3, 1110),
  )

  top = set_up(plain_costs)
  store.write_marks(top, marks, Ledger {})
  (folders_before, bytes_before) = (folders_listed(), book_bytes_read())
  keeper = Keeper.rescan(top, ["Fiction", "Austen"])
  expect (folders_listed() - folders_before, book_bytes_read() - bytes_before)
    == (2 + folders, bytes)
  expect keeper.priced.catalog == library.scan(top)
}
