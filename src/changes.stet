// The changes that the keeper makes, and what they do to the catalog.
import ./catalog { Book, Catalog }
import ./energy {
  Costs, book_energy_within, growth_energy, new_folders_energy, recheck_energy, save_energy,
  tree_energy,
}
import ./marks { Marks, has_no_overlap, is_book_covered, is_folder_covered }
import ./places { Folder, Place }

pub type Change =
  | add(book: Book, to: Place)
  | move(book: Book, from: Place, to: Place)
  | remove(from: Place)

// Whether the change creates this folder.
pub spec fn makes(change: Change, catalog: Catalog, folder: Folder) -> Bool {
  change is :add(_, to) | :move(_, _, to)
    and to.folder.starts_with(folder)
    and not catalog.shelves.has(folder)
}

// Whether the change fills or empties this place.
pub spec fn touches(change: Change, place: Place) -> Bool {
  match change {
    :add(_, to) => place == to
    :move(_, from, to) => place == from or place == to
    :remove(from) => place == from
  }
}

// Each folder that the change makes is under these marks, and so is each place that it touches.
pub spec fn is_covered(change: Change, catalog: Catalog, marks: Marks) -> Bool {
  (every folder: Folder {
    if makes(change, catalog, folder) { is_folder_covered(marks, folder) }
  })
    and every place: Place {
      if touches(change, place) { is_book_covered(marks, place) }
    }
}

// Returns the folders that the change makes, outermost first.
pub fn Change.new_folders(self, catalog: Catalog) -> List<Folder> {
  claim every folder: Folder { result.has(folder) == makes(self, catalog, folder) }

  match self {
    :add(_, to) | :move(_, _, to) => catalog.missing_folders(to.folder)
    :remove(_) => []
  }
}

// Returns the places that the change fills or empties, with its destination first.
pub fn Change.places(self) -> List<Place> {
  claim every place: Place { result.has(place) == touches(self, place) }

  match self {
    :add(_, to) => [to]
    :move(_, from, to) => [to, from]
    :remove(from) => [from]
  }
}

// Returns `marks`, with the narrowest that the change needs besides.
pub fn Change.added_to(self, marks: Marks, catalog: Catalog) -> Marks {
  claim every folder: Folder {
    is_folder_covered(result, folder)
      == (is_folder_covered(marks, folder) or makes(self, catalog, folder))
  }

  claim every place: Place {
    is_book_covered(result, place)
      == (is_book_covered(marks, place)
        or makes(self, catalog, place.folder)
        or touches(self, place))
  }

  claim every folder, _ in result.books {
    marks.books.has(folder) or any place in @places() { place.folder == folder }
  }

  claim identical(result.trees, marks.trees)
  claim if is_covered(self, catalog, marks) { identical(result, marks) }
  claim if has_no_overlap(marks) { has_no_overlap(result) }

  marks.with_shelves(@new_folders(catalog)).with_books(@places())
}

// Returns the folders in which the change needs a mark besides these.
pub fn Change.unmarked_folders(self, marks: Marks, catalog: Catalog) -> List<Folder> {
  claim if result.is_empty() { is_covered(self, catalog, marks) }
  claim every folder in result { not is_folder_covered(marks, folder) }

  @new_folders(catalog).filter(folder => not marks.covers_folder(folder))
    + @places().filter(place => not marks.covers_book(place)).map(place => place.folder)
}

// What's at `place` once the change has been made.
pub spec fn book_after(change: Change, catalog: Catalog, place: Place) -> Book? {
  match change {
    :move(_, from, _) | :remove(from) if place == from => none
    :add(book, to) | :move(book, _, to) if place == to => book
    else => catalog.book_at(place)
  }
}

// The book that leaves is there, and the place that it goes to is free.
pub spec fn is_possible(change: Change, catalog: Catalog) -> Bool {
  (if change is :add(_, to) | :move(_, _, to) { catalog.book_at(to) is none })
    and if change is :move(_, from, _) | :remove(from) { catalog.book_at(from) is not none }
}

// How much more it costs, after the change, to recheck `top` and all below it.
pub spec fn tree_gain(costs: Costs, catalog: Catalog, change: Change, top: Folder) -> Int {
  new_folders_energy(costs, change.new_folders(catalog), top) + match change {
    :add(book, to) => book_energy_within(costs, book, to, top)
    :move(book, from, to) => book_energy_within(costs, book, to, top)
      - book_energy_within(costs, catalog.book_at(from), from, top)
    :remove(from) => -book_energy_within(costs, catalog.book_at(from), from, top)
  }
}

// How much more it costs to save the catalog.
pub spec fn save_gain(costs: Costs, catalog: Catalog, change: Change) -> Int {
  change.new_folders(catalog).size * costs.save_entry + match change {
    :add(_, _) => Int(costs.save_entry)
    :move(_, _, _) => 0
    :remove(_) => -Int(costs.save_entry)
  }
}

pub fn Change.apply(self, edit catalog: Catalog) {
  // The book arrives or leaves, and every other book stays as it was.
  claim every place: Place {
    catalog.book_at(place) == book_after(self, old catalog, place)
  }

  // No folder goes, and the new ones are those on the way to the book.
  claim every folder: Folder {
    catalog.shelves.has(folder)
      == ((old catalog).shelves.has(folder)
        or (self is :add(_, to) | :move(_, _, to) and to.folder.starts_with(folder)))
  }

  // A recheck grows by no more than the room that was left for this change.
  claim every costs: Costs, marks: Marks {
    recheck_energy(costs, marks, catalog)
      <= recheck_energy(costs, marks, old catalog) + growth_energy(costs, old catalog, self)
  }

  claim every costs: Costs, top: Folder {
    if is_possible(self, old catalog) {
      tree_energy(costs, catalog, top)
        == tree_energy(costs, old catalog, top) + tree_gain(costs, old catalog, self, top)
    }
  }

  claim every costs: Costs {
    if is_possible(self, old catalog) {
      save_energy(costs, catalog)
        == save_energy(costs, old catalog) + save_gain(costs, old catalog, self)
    }
  }

  match self {
    :add(book, to) => catalog.put(to, book)
    :move(book, from, to) => {
      catalog.put(to, book)
      catalog.remove(from)
    }
    :remove(from) => catalog.remove(from)
  }
}

test "a move needs a mark for each folder that it creates, and for the name that it empties" {
  var catalog = Catalog { shelves: Map.of_pairs([([], Map()), (["a"], Map())]) }
  book = Book { size: 1, sha256: [0; 32] }
  from = Place { folder: [], name: "x" }
  Change.add(book, from).apply(edit catalog)

  move = Change.move(book, from, Place { folder: ["a", "b", "c"], name: "y" })
  expect move.added_to(Marks {}, catalog).listing() == "shelf a/b/\nshelf a/b/c/\nbook x\n"

  move.apply(edit catalog)
  expect catalog.summary() == "1 book in 4 folders" and catalog.book_at(from) is none
}
