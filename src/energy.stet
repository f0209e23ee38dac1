// Estimates of energy, from the costs that the user supplies. All amounts are in microjoules.
//
// The spec functions say in claims what each estimate is. Code asks `Costs` about one book or
// folder, and a `PricedCatalog` about anything larger.
import json { Json }
import ./catalog { Book, Catalog, Shelf }
import ./changes { Change }
import ./marks { Marks, has_book_mark, is_folder_covered }
import ./places { Folder, Place }

// These ranges are far beyond any battery, and keep a library's totals within an Int.
pub type Price = Int where 0 <= it <= 1_000_000_000
pub type PricePerKib = Int where 0 <= it <= 1_000_000
pub type Limit = Int where 0 <= it <= 1_000_000_000_000_000
pub type Percent = Int where 0 <= it <= 100

pub data Costs {
  write_marks: Price,           // writing the file of marks once
  save_catalog: Price,          // saving the catalog, whatever its size
  save_entry: Price,            // and for each folder and book in it
  scan_folder: Price,           // listing a folder
  scan_book: Price,             // opening a book
  scan_kib: PricePerKib,        // and reading 1,024 bytes of it
  recheck_limit: Limit,         // the most that rechecking all the marks may cost
  power_loss_percent: Percent,  // how likely the battery is to die before a mark is cleared
}

pub Costs is Json { is_saved = true }

// What the limit is a limit on.
pub spec fn recheck_energy(costs: Costs, marks: Marks, catalog: Catalog) -> Int {
  catalog.shelves.entry_list().sum(entry => folder_energy(costs, marks, entry.key, entry.value))
}

// What it costs to recheck `top` and all below it.
pub spec fn tree_energy(costs: Costs, catalog: Catalog, top: Folder) -> Int {
  catalog.shelves.entry_list()
    .sum(entry => if entry.key.starts_with(top) { shelf_energy(costs, entry.value) } else { 0 })
}

pub spec fn save_energy(costs: Costs, catalog: Catalog) -> Int {
  costs.save_catalog + catalog.shelves.values().sum(shelf => (1 + shelf.size) * costs.save_entry)
}

// What it costs to list those of these folders that are at or below `top`.
pub spec fn new_folders_energy(costs: Costs, folders: [Folder], top: Folder) -> Int {
  folders.sum(folder => if folder.starts_with(top) { Int(costs.scan_folder) } else { 0 })
}

// What a book at this place adds to the tree at `top`.
pub spec fn book_energy_within(costs: Costs, book: Book?, place: Place, top: Folder) -> Int {
  if book is some(found) and place.folder.starts_with(top) { book_energy(costs, found) } else { 0 }
}

pub spec fn folder_energy(costs: Costs, marks: Marks, folder: Folder, shelf: Shelf) -> Int {
  claim result >= 0

  if is_folder_covered(marks, folder) { return shelf_energy(costs, shelf) }
  names = marks.books.get(folder) else return 0
  costs.scan_folder + named_energy(costs, names, shelf)
}

pub spec fn named_energy(costs: Costs, names: Set<Text>, shelf: Shelf) -> Int {
  claim result >= 0

  shelf.entry_list()
    .sum(entry => if names.has(entry.key) { book_energy(costs, entry.value) } else { 0 })
}

pub spec fn shelf_energy(costs: Costs, shelf: Shelf) -> Int {
  claim result >= 0

  costs.scan_folder + shelf.values().sum(book => book_energy(costs, book))
}

pub spec fn book_energy(costs: Costs, book: Book) -> Int {
  claim result >= 0

  costs.scan_book + (book.size + 1023) / 1024 * costs.scan_kib
}

pub spec fn growth_energy(costs: Costs, catalog: Catalog, change: Change) -> Int {
  match change {
    :add(book, to) | :move(book, _, to) => arrival_energy(costs, catalog, to, book)
    :remove(_) => 0
  }
}

pub spec fn arrival_energy(costs: Costs, catalog: Catalog, to: Place, book: Book) -> Int {
  book_energy(costs, book) + catalog.missing_folders(to.folder).size * costs.scan_folder
}

// What it costs to list a place's folder and read the book that's there, if one is.
pub spec fn place_energy(costs: Costs, catalog: Catalog, place: Place) -> Int {
  claim result >= 0

  costs.scan_folder
    + if catalog.book_at(place) is some(book) { book_energy(costs, book) } else { 0 }
}

// A bound on what a change needs, in which no book counts but its own.
pub spec fn own_energy(costs: Costs, catalog: Catalog, change: Change) -> Int {
  growth_energy(costs, catalog, change) + match change {
    :add(_, place) | :remove(place) => place_energy(costs, catalog, place)
    :move(_, from, to) => place_energy(costs, catalog, from) + place_energy(costs, catalog, to)
  }
}

// Marks that cover at most two places, and no whole folder that exists, cost no more than those do.
pub proof fn other_books_cost_nothing(
  costs: Costs,
  marks: Marks,
  catalog: Catalog,
  a: Place,
  b: Place,
) {
  require every folder, _ in catalog.shelves { not is_folder_covered(marks, folder) }
  require every folder, _ in marks.books { folder == a.folder or folder == b.folder }
  require every place: Place {
    if has_book_mark(marks, place) { place == a or place == b }
  }

  claim recheck_energy(costs, marks, catalog)
    <= place_energy(costs, catalog, a) + if a == b { 0 } else { place_energy(costs, catalog, b) }

  first = place_energy(costs, catalog, a)
  second = if a == b { 0 } else { place_energy(costs, catalog, b) }
  entries = catalog.shelves.entry_list()
  prove every entry in entries {
    folder_energy(costs, marks, entry.key, entry.value)
      <= (if entry.key == a.folder { first } else { 0 })
        + (if entry.key == b.folder { second } else { 0 })
  } by {
    if marks.books.get(entry.key) is some(names) {
      prove every name in names { has_book_mark(marks, Place { folder: entry.key, name }) }
      two_names(
        costs,
        names,
        entry.value,
        if entry.key == a.folder { some(a.name) } else { none },
        if entry.key == b.folder and a != b { some(b.name) } else { none },
      )
    }
  }

  prove entries.sum(entry => if entry.key == a.folder { first } else { 0 }) <= first
  prove entries.sum(entry => if entry.key == b.folder { second } else { 0 }) <= second
}

spec fn name_energy(costs: Costs, shelf: Shelf, name: Text?) -> Int {
  if name is some(key) and shelf.get(key) is some(book) { book_energy(costs, book) } else { 0 }
}

proof fn two_names(costs: Costs, names: Set<Text>, shelf: Shelf, a: Text?, b: Text?) {
  require every name in names { a == name or b == name }

  claim named_energy(costs, names, shelf)
    <= name_energy(costs, shelf, a) + name_energy(costs, shelf, b)
}

pub fn Costs.of_book(self, book: Book) -> Int {
  claim result == book_energy(self, book)

  @scan_book + book.size.ceil_div(1024) * @scan_kib
}

pub fn Costs.of_shelf(self, shelf: Shelf) -> Int {
  claim result == shelf_energy(self, shelf)

  var total: Int = @scan_folder
  for _, book in shelf { total += @of_book(book) }
  total
}

// What it costs to list a folder, and read just the books that have these names.
pub fn Costs.of_named(self, names: Set<Text>, shelf: Shelf) -> Int {
  claim result == @scan_folder + named_energy(self, names, shelf)

  var total: Int = @scan_folder
  for name in names {
    invariant total
      == @scan_folder + shelf.entry_list().sum(entry => {
        if names.has(entry.key) and not _rest.has(entry.key) {
          book_energy(self, entry.value)
        } else {
          0
        }
      })

    if shelf.get(name) is some(book) { total += @of_book(book) }
  }

  total
}
