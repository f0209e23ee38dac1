// Small catalogs and round costs, for tests.
import ./catalog { Book, Catalog, Shelf }
import ./energy { Costs }
import ./marks { Marks }
import ./places { Folder, Place }

// Rechecking a folder costs 1, and 10 for each book.
pub const plain_costs = Costs {
  write_marks: 5,
  save_catalog: 100,
  save_entry: 0,
  scan_folder: 1,
  scan_book: 10,
  scan_kib: 0,
  recheck_limit: 100,
  power_loss_percent: 0,
}

pub fn book_of(size: Size) -> Book { Book { size, sha256: [0; 32] } }

pub fn folder_at(path: Str) -> Folder {
  if path == "" { [] } else { path.split('/').map(name => Text(name)) }
}

pub fn book_marks(paths: [Str]) -> Marks {
  Marks {}.with_books(paths.map(path => Place.parse(path) catch _ { panic("it's a path") }))
}

// Takes each folder's path and its number of books, which are named 0, 1 and so on.
pub fn catalog_of(counts: [(Str, Size)]) -> Catalog {
  var catalog = Catalog {}
  for (path, count) in counts {
    var shelf: Shelf = Map()
    for number in 0..count { shelf["{number}"] = book_of(1500) }
    catalog.shelves[folder_at(path)] = shelf
  }

  catalog
}
