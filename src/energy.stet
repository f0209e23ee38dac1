// Estimates of energy, from the costs that the user supplies. All amounts are in microjoules.
import json { Json }
import ./catalog { Book, Catalog, Shelf }
import ./changes { Change }
import ./marks { Marks }

// These ranges are far beyond any battery, and keep a library's totals within an Int.
pub type Price = Int where 0 <= it <= 1_000_000_000
pub type PricePerKib = Int where 0 <= it <= 1_000_000
pub type Limit = Int where 0 <= it <= 1_000_000_000_000_000
pub type Percent = Int where 0 <= it <= 100

pub data Costs {
  write_marks: Price,           // writing the file of marks once
  save_catalog: Price,          // saving the catalog, whatever its size
  save_entry: Price,            // and for each folder and book in it
  scan_folder: Price,           // listing a folder
  scan_book: Price,             // opening a book
  scan_kib: PricePerKib,        // and reading 1,024 bytes of it
  recheck_limit: Limit,         // the most that rechecking all the marks may cost
  power_loss_percent: Percent,  // how likely the battery is to die before a mark is cleared
}

pub Costs is Json { is_saved = true }

pub fn Costs.of_book(self, book: Book) -> Int { @scan_book + book.size.ceil_div(1024) * @scan_kib }

pub fn Costs.of_shelf(self, shelf: Shelf) -> Int {
  var total: Int = @scan_folder
  for _, book in shelf { total += @of_book(book) }
  total
}

// What a restart would spend on the marked folders.
pub fn Costs.of_recheck(self, marks: Marks, catalog: Catalog) -> Int {
  var total = 0
  for folder, shelf in catalog.shelves {
    if marks.covers(folder) { total += @of_shelf(shelf) }
  }

  total
}

// The most that a change can add to a recheck. A move gets no credit for the place that it leaves,
// since a power cut in the middle may leave the book in both.
pub fn Costs.of_growth(self, catalog: Catalog, change: Change) -> Int {
  match change {
    :add(book, to) | :move(book, _, to) =>
      @of_book(book) + catalog.missing_folders(to.folder).size * @scan_folder
    :remove(_) => 0
  }
}

pub fn Costs.of_full_scan(self, catalog: Catalog) -> Int {
  @of_recheck(Marks {}.widened([]), catalog)
}

pub fn Costs.of_save(self, catalog: Catalog) -> Int {
  var total: Int = @save_catalog
  for _, shelf in catalog.shelves { total += (1 + shelf.size) * @save_entry }
  total
}
