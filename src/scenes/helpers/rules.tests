// Checks the rules that must always hold, without the program's own code for marks and costs.
import server/scenarios { power_loss }
import /src/catalog { Catalog }
import /src/energy { Costs }
import /src/main { shelves }
import /src/marks { Marks }
import /src/places { Folder }
import ./disk { state_of_disk }

// What README.md says that it costs to open a book of this many bytes, and read it.
fn reading_cost(costs: Costs, size: Int) -> Int {
  costs.scan_book + (size + 1023) / 1024 * costs.scan_kib
}

// These stand in for the code's own `covers_folder`, `covers_book` and costs.
pub fn is_under(marks: Marks, folder: Folder) -> Bool {
  path = "/{folder.join("/")}/"
  marks.shelves.has(folder)
    or marks.trees.any(tree => tree.is_empty() or path.starts_with("/{tree.join("/")}/"))
}

pub fn is_book_under(marks: Marks, folder: Folder, name: Str) -> Bool {
  is_under(marks, folder) or marks.books.get(folder)?.has(name) == true
}

pub fn recheck_cost(costs: Costs, marks: Marks, actual: Catalog) -> Int {
  var total = 0
  for folder, shelf in actual.shelves {
    if is_under(marks, folder) or marks.books.has(folder) { total += costs.scan_folder }
    for name, book in shelf {
      if is_book_under(marks, folder, name) { total += reading_cost(costs, book.size) }
    }
  }

  total
}

// Checks that the marks on the disk cover all that differs from the saved catalog, and that
// rechecking them would cost no more than the limit.
pub fn expect_marks_suffice(costs: Costs) {
  (saved, marks, actual) = state_of_disk()
  for folder in Set.of(saved.shelves.keys() + actual.shelves.keys()) {
    if is_under(marks, folder) { continue }
    expect saved.shelves.has(folder) and actual.shelves.has(folder)
    (before, now) = (saved.shelves[folder], actual.shelves[folder])
    for name in before.keys() + now.keys() {
      expect is_book_under(marks, folder, name) or before.get(name) == now.get(name)
    }
  }

  expect not marks.books.any((folder, _) => is_under(marks, folder))
  expect recheck_cost(costs, marks, actual) <= costs.recheck_limit
}

// Checks that a restart gives the catalog that a full scan would, and does so again if the power
// fails right after it. That may bring back marks whose clearing wasn't synced, which only costs
// their recheck again.
pub fn expect_exact_recovery() {
  expect shelves("list") == shelves("scan")
  power_loss()
  expect shelves("list") == shelves("scan")
  expect shelves("marks") == ""
}
