// What a scan of the library finds.
import bytes { Bytes }
import codec
import ./energy {
  Costs, arrival_energy, book_energy_within, new_folders_energy, recheck_energy, save_energy,
  tree_energy,
}
import ./marks { Marks, has_book_mark, is_book_covered, is_any_covered_in, is_folder_covered }
import ./places { Folder, Place }

pub data Book { size: Size, sha256: [u8; 32] }

// The books that are directly in one folder, by name.
pub type Shelf = Map<Text, Book>

// Has a shelf for every folder, even an empty one.
pub data Catalog { shelves: Map<Folder, Shelf> = Map() }

pub Catalog is Bytes { is_saved = true }

pub fn Catalog.book_at(self, place: Place) -> Book? {
  (try @shelves.get(place.folder)).get(place.name)
}

// Returns the folders that have to be made for this one to exist, outermost first.
pub fn Catalog.missing_folders(self, folder: Folder) -> List<Folder> {
  claim every other: Folder {
    result.has(other) == (folder.starts_with(other) and not @shelves.has(other))
  }

  claim every at in 0..result.size { not result[..at].has(result[at]) }

  var missing = List<Folder>()
  for depth in 0..folder.size + 1 {
    invariant every other: Folder {
      missing.has(other)
        == (other.size < depth and folder.starts_with(other) and not @shelves.has(other))
    }

    if not @shelves.has(folder[..depth]) { missing.push(folder[..depth]) }
  }

  missing
}

// Whether a book that's put at `place` goes into this folder, or needs it to be made.
pub spec fn is_reached(catalog: Catalog, place: Place, folder: Folder) -> Bool {
  folder == place.folder or (place.folder.starts_with(folder) and not catalog.shelves.has(folder))
}

pub fn Catalog.put(edit self, place: Place, book: Book) {
  claim every costs: Costs, marks: Marks {
    recheck_energy(costs, marks, self)
      <= recheck_energy(costs, marks, old self) + arrival_energy(costs, old self, place, book)
  }

  claim every other: Folder {
    is_reached(old self, place, other) or identical(@shelves.get(other), (old @shelves).get(other))
  }

  claim every other: Place {
    @book_at(other) == if other == place { some(book) } else { (old self).book_at(other) }
  }

  claim every other: Folder {
    @shelves.has(other) == ((old @shelves).has(other) or place.folder.starts_with(other))
  }

  claim every costs: Costs, top: Folder {
    if (old self).book_at(place) is none {
      tree_energy(costs, self, top)
        == tree_energy(costs, old self, top)
          + new_folders_energy(costs, (old self).missing_folders(place.folder), top)
          + book_energy_within(costs, book, place, top)
    }
  }

  claim every costs: Costs {
    if (old self).book_at(place) is none {
      save_energy(costs, self)
        == save_energy(costs, old self)
          + ((old self).missing_folders(place.folder).size + 1) * costs.save_entry
    }
  }

  missing = @missing_folders(place.folder)
  for made, folder in missing {
    invariant every costs: Costs, top: Folder {
      tree_energy(costs, self, top)
        == tree_energy(costs, old self, top) + new_folders_energy(costs, missing[..made], top)
    }

    invariant every costs: Costs {
      save_energy(costs, self) == save_energy(costs, old self) + made * costs.save_entry
    }

    invariant every costs: Costs, marks: Marks {
      recheck_energy(costs, marks, self)
        <= recheck_energy(costs, marks, old self) + made * costs.scan_folder
    }

    invariant every other: Folder {
      if missing[..made].has(other) {
        @shelves.get(other) is some(shelf) and shelf.is_empty()
      } else {
        identical(@shelves.get(other), (old @shelves).get(other))
      }
    }

    @shelves[folder] = Map()
  }

  @shelves[place.folder][place.name] = book
}

// The book's folder stays, even if it's now empty.
pub fn Catalog.remove(edit self, place: Place) {
  claim every costs: Costs, marks: Marks {
    recheck_energy(costs, marks, self) <= recheck_energy(costs, marks, old self)
  }

  claim every other: Place {
    @book_at(other) == if other == place { none } else { (old self).book_at(other) }
  }

  claim every costs: Costs, top: Folder {
    tree_energy(costs, self, top)
      == tree_energy(costs, old self, top)
        - book_energy_within(costs, (old self).book_at(place), place, top)
  }

  claim every costs: Costs {
    save_energy(costs, self)
      == save_energy(costs, old self)
        - if (old self).book_at(place) is none { 0 } else { costs.save_entry }
  }

  if edit @shelves.get(place.folder) is some(shelf) { shelf.swap_remove(place.name) }
}

// Removes a folder, and all that's below it.
pub fn Catalog.remove_tree(edit self, tree: Folder) {
  claim every folder: Folder {
    identical(
      @shelves.get(folder),
      if folder.starts_with(tree) { none } else { (old @shelves).get(folder) },
    )
  }

  @shelves.retain((folder, _) => not folder.starts_with(tree))
}

// Whether two catalogs have the same folders, with the same books in each.
pub spec fn is_same(a: Catalog, b: Catalog) -> Bool {
  (every folder: Folder { a.shelves.has(folder) == b.shelves.has(folder) })
    and every place: Place { a.book_at(place) == b.book_at(place) }
}

// Whether they're the same at and below `tree`.
pub spec fn is_same_within(a: Catalog, b: Catalog, tree: Folder) -> Bool {
  (every folder: Folder {
    if folder.starts_with(tree) { a.shelves.has(folder) == b.shelves.has(folder) }
  })
    and every place: Place {
      if place.folder.starts_with(tree) { a.book_at(place) == b.book_at(place) }
    }
}

// Each folder that only one of them has is marked, and so is each book in which they differ.
pub spec fn differs_only_under(marks: Marks, saved: Catalog, actual: Catalog) -> Bool {
  (every folder: Folder {
    is_folder_covered(marks, folder) or saved.shelves.has(folder) == actual.shelves.has(folder)
  })
    and every place: Place {
      is_book_covered(marks, place) or saved.book_at(place) == actual.book_at(place)
    }
}

// `part` has just the folders of `whole` that a restart lists, and just its marked books.
pub spec fn is_marked_part(part: Catalog, marks: Marks, whole: Catalog) -> Bool {
  (every folder: Folder {
    part.shelves.has(folder) == (is_any_covered_in(marks, folder) and whole.shelves.has(folder))
  })
    and every place: Place {
      part.book_at(place) == if is_book_covered(marks, place) { whole.book_at(place) } else { none }
    }
}

// Replaces the marked folders and books with what a recheck found of them.
pub fn Catalog.rechecked(take self, marks: Marks, found: Catalog) -> Catalog {
  // Take any library that differs from this catalog only under the marks. If `found` is its marked
  // part, the result is that library's whole catalog.
  claim every actual: Catalog {
    if differs_only_under(marks, old self, actual) and is_marked_part(found, marks, actual) {
      is_same(result, actual)
    }
  }

  // Whatever was found, the marks still cover all that differs from this catalog.
  claim differs_only_under(marks, old self, result)

  // A folder that's marked is as it was found, even if the library differs elsewhere too.
  claim every folder: Folder {
    if is_folder_covered(marks, folder) { result.shelves.has(folder) == found.shelves.has(folder) }
  }

  claim every place: Place {
    if is_book_covered(marks, place) and result.shelves.has(place.folder) {
      result.book_at(place) == found.book_at(place)
    }
  }

  var catalog = self
  catalog.replace_marked_folders(marks, found)
  for folder, names in marks.books {
    invariant every other: Folder {
      catalog.shelves.has(other)
        == if is_folder_covered(marks, other) {
          found.shelves.has(other)
        } else {
          (old @shelves).has(other)
        }
    }

    invariant every place: Place {
      is_replaced = is_folder_covered(marks, place.folder)
        or (has_book_mark(marks, place)
          and not _rest.has(place.folder)
          and catalog.shelves.has(place.folder))
      catalog.book_at(place)
        == if is_replaced { found.book_at(place) } else { (old self).book_at(place) }
    }

    catalog.replace_books(folder, names, found)
  }

  catalog
}

fn Catalog.replace_marked_folders(edit self, marks: Marks, found: Catalog) {
  claim every folder: Folder {
    identical(
      @shelves.get(folder),
      if is_folder_covered(marks, folder) {
        found.shelves.get(folder)
      } else {
        (old @shelves).get(folder)
      },
    )
  }

  @shelves.retain((folder, _) => not marks.covers_folder(folder))
  spec unmarked = @shelves
  for folder, shelf in found.shelves {
    invariant every other: Folder {
      identical(
        @shelves.get(other),
        if is_folder_covered(marks, other) and found.shelves.has(other) and not _rest.has(other) {
          found.shelves.get(other)
        } else {
          unmarked.get(other)
        },
      )
    }

    if marks.covers_folder(folder) { @shelves[folder] = shelf }
  }
}

// A book mark doesn't cover its folder's own existence, so this makes and removes no folder.
fn Catalog.replace_books(edit self, folder: Folder, names: Set<Text>, found: Catalog) {
  claim every other: Folder { @shelves.has(other) == (old @shelves).has(other) }
  claim every place: Place {
    is_replaced = place.folder == folder and names.has(place.name) and @shelves.has(folder)
    @book_at(place) == if is_replaced { found.book_at(place) } else { (old self).book_at(place) }
  }

  edit shelf = @shelves.get(folder) else return
  found_shelf = found.shelves.get(folder)
  spec earlier = shelf
  for name in names {
    invariant every other: Text {
      shelf.get(other)
        == if names.has(other) and not _rest.has(other) {
          found_shelf?.get(other)
        } else {
          earlier.get(other)
        }
    }

    if found_shelf?.get(name) is some(book) { shelf[name] = book } else { shelf.swap_remove(name) }
  }
}

// Whether it has this folder, or any below it. A recheck of a shelf that's gone drops just that
// folder, so a catalog may have a folder and lack the one above.
pub fn Catalog.has_within(self, tree: Folder) -> Bool {
  claim result == any folder, _ in @shelves { folder.starts_with(tree) }

  @shelves.any((folder, _) => folder.starts_with(tree))
}

// Returns the part that's at or below `tree`.
pub fn Catalog.within(self, tree: Folder) -> Catalog {
  Catalog { shelves: @shelves.filter((folder, _) => folder.starts_with(tree)) }
}

// Returns words such as "3 books in 2 folders".
pub fn Catalog.summary(self) -> Text {
  var books = 0
  for _, shelf in @shelves { books += shelf.size }
  "{books.with_noun("book", "books")} in {@shelves.size.with_noun("folder", "folders")}"
}

// Returns a line for each folder, followed by one for each of its books, sorted by name.
pub fn Catalog.listing(self) -> Text {
  var text = ""
  for folder in @shelves.keys().sorted() {
    text.add("{places.label_of(folder)}\n")
    shelf = @shelves[folder]
    for name in shelf.keys().sorted() {
      book = shelf[name]
      text.add("{Place { folder, name }.label()}\t{book.size}\t{codec.hex(book.sha256)}\n")
    }
  }

  text
}
