// These tests run a keeper on a fake disk, where they can see each call that it makes.
import file_details
import system { FakeDisk }
import ./samples { folder_at, plain_costs }

// Each size is a different power of ten, so a total of bytes shows how often each book was read.
const book_sizes: [(Str, Size)] = [
  ("guide", 1),
  ("Fiction/tales", 10),
  ("Fiction/Austen/emma", 100),
  ("Fiction/Austen/Early/susan", 1000),
  ("Fictional/atlas", 10_000),
]

fn disk_with_books() -> FakeDisk {
  var disk = FakeDisk.new()
  for (path, size) in book_sizes { disk.files["lib/{path}"] = List.filled(size, u8(0)) }
  disk
}

with Fs, Disk, FileInfo, FileControl = disk_with_books()

fn set_up(costs: Costs) -> io.Folder {
  top = io.Folder.open_to_edit("lib")
  store.write_costs(top, costs)
  _ = Keeper.rescan(top)
  top
}

fn folders_listed() -> Int { Fs.list.calls.size + Fs.list_with_stat.calls.size }

// The keeper's own files are read whole, by another operation, so they aren't counted.
fn book_bytes_read() -> Int {
  Disk.read_at.calls.sum(call => if call.result is some(:ok(count)) { count } else { 0 })
    + Disk.read_at_yielding.calls.sum(call => if call.result is some(:ok(count)) {
      count
    } else {
      0
    })
}

test "a restart reads each marked folder and book once, and no others" {
  (trees, shelves, folders, bytes): (List<Str>, List<Str>, Int, Int) = each(
    ([], [], 0, 0),
    ([], ["", "Fiction/Austen"], 2, 101),
    (["Fiction"], [], 3, 1110),
    (["Fiction/Austen", "Fictional"], ["Fiction"], 4, 11_110),
    (["Never", "guide"], ["Fiction/Never"], 0, 0),
    ([""], [], 5, 11_111),
  )

  top = set_up(plain_costs)
  var marks = Marks {}.covering(shelves.map(folder_at))
  for tree in trees { marks = marks.widened(folder_at(tree)) }
  store.write_marks(top, marks, Ledger {})

  (folders_before, bytes_before) = (folders_listed(), book_bytes_read())
  keeper = Keeper.restart(top)
  expect (folders_listed() - folders_before, book_bytes_read() - bytes_before) == (folders, bytes)
  expect keeper.catalog == library.scan(top)
}

test "an add doesn't write over a book that a leftover copy is a second name of" {
  top = set_up(plain_costs)
  var keeper = Keeper.restart(top)
  file_details.make_hard_link("lib/guide", "lib/.shelves/incoming")
  Fs.files["inbox/new"] = "a new book".bytes
  keeper.add(io.Folder.open_to_read("inbox"), "new", Place.parse("new"))
  expect top.read("guide") == [0] and top.read_text("new") == "a new book"
}
