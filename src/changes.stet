// The changes that the keeper makes, and what they do to the catalog.
import ./catalog { Book, Catalog, is_reached }
import ./energy { Costs, growth_energy, recheck_energy }
import ./marks { Marks }
import ./places { Folder, Place }

pub type Change =
  | add(book: Book, to: Place)
  | move(book: Book, from: Place, to: Place)
  | remove(from: Place)

// Whether the change alters or creates this folder.
pub spec fn affects(change: Change, catalog: Catalog, folder: Folder) -> Bool {
  match change {
    :add(_, to) => is_reached(catalog, to, folder)
    :move(_, from, to) => folder == from.folder or is_reached(catalog, to, folder)
    :remove(from) => folder == from.folder
  }
}

pub fn Change.affected_folders(self, catalog: Catalog) -> List<Folder> {
  claim every folder: Folder { result.has(folder) == affects(self, catalog, folder) }

  match self {
    :add(_, to) => catalog.missing_folders(to.folder) + [to.folder]
    :move(_, from, to) => catalog.missing_folders(to.folder) + [to.folder, from.folder]
    :remove(from) => [from.folder]
  }
}

// What's at `place` once the change has been made.
pub spec fn book_after(change: Change, catalog: Catalog, place: Place) -> Book? {
  match change {
    :move(_, from, _) | :remove(from) if place == from => none
    :add(book, to) | :move(book, _, to) if place == to => book
    else => catalog.book_at(place)
  }
}

pub fn Change.apply(self, edit catalog: Catalog) {
  // The book arrives or leaves, and every other book stays as it was.
  claim every place: Place {
    catalog.book_at(place) == book_after(self, old catalog, place)
  }

  // No folder goes, and the new ones are those on the way to the book.
  claim every folder: Folder {
    catalog.shelves.has(folder)
      == ((old catalog).shelves.has(folder)
        or (self is :add(_, to) | :move(_, _, to) and to.folder.starts_with(folder)))
  }

  // No other folder changes, so marks on the affected ones are enough.
  claim every folder: Folder {
    affects(self, old catalog, folder)
      or identical(catalog.shelves.get(folder), (old catalog).shelves.get(folder))
  }

  // A recheck grows by no more than the room that was left for this change.
  claim every costs: Costs, marks: Marks {
    recheck_energy(costs, marks, catalog)
      <= recheck_energy(costs, marks, old catalog) + growth_energy(costs, old catalog, self)
  }

  match self {
    :add(book, to) => catalog.put(to, book)
    :move(book, from, to) => {
      catalog.put(to, book)
      catalog.remove(from)
    }
    :remove(from) => catalog.remove(from)
  }
}

test "a move into a new folder affects each folder that it creates" {
  var catalog = Catalog { shelves: Map.of_pairs([([], Map()), (["a"], Map())]) }
  book = Book { size: 1, sha256: [0; 32] }
  from = Place { folder: [], name: "x" }
  Change.add(book, from).apply(edit catalog)

  move = Change.move(book, from, Place { folder: ["a", "b", "c"], name: "y" })
  expect move.affected_folders(catalog).map(folder => places.path_of(folder)).sorted()
    == ["", "a/b", "a/b/c", "a/b/c"]

  move.apply(edit catalog)
  expect catalog.summary() == "1 book in 4 folders" and catalog.book_at(from) is none
}
