// Marks say which folders and books may differ from the saved catalog. From narrowest to widest, a
// mark is on a book, a shelf or a tree.
//
// Each `covers_` method has a spec function for claims, as `covers_book` has `is_book_covered`.
import ./places { Folder, Place }

pub data Marks {
  shelves: Set<Folder> = Set(),           // Each covers a folder, and the books directly in it.
  trees: Set<Folder> = Set(),             // Each covers a folder, and all that's below it.
  books: Map<Folder, Set<Text>> = Map(),  // Each covers one name, whether or not a book is there.
}

// A tree mark on the library's top.
pub fn Marks.whole_library() -> Marks { Marks {}.with_tree([]) }

pub fn Marks.is_empty(self) -> Bool {
  @shelves.is_empty() and @trees.is_empty() and @books.is_empty()
}

// The folder is under a shelf or a tree mark, with all of its books.
pub spec fn is_folder_covered(marks: Marks, folder: Folder) -> Bool {
  marks.shelves.has(folder) or any tree in marks.trees { folder.starts_with(tree) }
}

pub spec fn has_book_mark(marks: Marks, place: Place) -> Bool {
  marks.books.get(place.folder) is some(names) and names.has(place.name)
}

pub spec fn is_book_covered(marks: Marks, place: Place) -> Bool {
  is_folder_covered(marks, place.folder) or has_book_mark(marks, place)
}

// The folder is covered, or some of the books directly in it are. A restart lists such a folder.
pub spec fn is_any_covered_in(marks: Marks, folder: Folder) -> Bool {
  is_folder_covered(marks, folder) or marks.books.has(folder)
}

// Whatever `earlier` covers, `later` does too.
pub spec fn is_still_covered(earlier: Marks, later: Marks) -> Bool {
  (every folder: Folder {
    if is_folder_covered(earlier, folder) { is_folder_covered(later, folder) }
  })
    and every place: Place {
      if is_book_covered(earlier, place) { is_book_covered(later, place) }
    }
}

// No mark is under a wider one. The limit counts each folder once, while a restart may read it once
// for each mark that covers it, so the two agree only for marks like these.
pub spec fn has_no_overlap(marks: Marks) -> Bool {
  (every folder, _ in marks.books { not is_folder_covered(marks, folder) })
    and every tree in marks.trees {
      (every shelf in marks.shelves { not shelf.starts_with(tree) })
        and (every other in marks.trees { other == tree or not other.starts_with(tree) })
    }
}

pub proof fn no_folder_is_under_two_marks(marks: Marks, folder: Folder, tree: Folder) {
  require has_no_overlap(marks), marks.trees.has(tree), folder.starts_with(tree)

  claim not marks.shelves.has(folder)
  claim every other in marks.trees { other == tree or not folder.starts_with(other) }
}

pub proof fn no_book_is_under_two_marks(marks: Marks, place: Place) {
  require has_no_overlap(marks), has_book_mark(marks, place)

  claim not is_folder_covered(marks, place.folder)
}

// Whether there's a tree mark on this folder, or on one above it.
fn Marks.has_tree_over(self, folder: Folder) -> Bool {
  claim result == any tree in @trees { folder.starts_with(tree) }

  // There may be thousands of marks, but a folder has only a few others above it.
  for depth in 0..folder.size + 1 {
    invariant every tree in @trees { not folder.starts_with(tree) or tree.size >= depth }

    if @trees.has(folder[..depth]) { return true }
  }

  false
}

pub fn Marks.covers_folder(self, folder: Folder) -> Bool {
  claim result == is_folder_covered(self, folder)

  @has_tree_over(folder) or @shelves.has(folder)
}

pub fn Marks.covers_book(self, place: Place) -> Bool {
  claim result == is_book_covered(self, place)

  @covers_folder(place.folder)
    or (@books.get(place.folder) is some(names) and names.has(place.name))
}

pub fn Marks.covers_any_in(self, folder: Folder) -> Bool {
  claim result == is_any_covered_in(self, folder)

  @covers_folder(folder) or @books.has(folder)
}

pub fn Marks.has_overlap(self) -> Bool {
  claim result or has_no_overlap(self)

  @shelves.any(shelf => @has_tree_over(shelf))
    or @trees.any(tree => not tree.is_empty() and @has_tree_over(tree[..tree.size - 1]))
    or @books.any((folder, _) => @covers_folder(folder))
}

// Adds a shelf mark for each of these folders that isn't covered yet, in place of its book marks.
pub fn Marks.with_shelves(self, folders: [Folder]) -> Marks {
  claim every folder: Folder {
    is_folder_covered(result, folder) == (is_folder_covered(self, folder) or folders.has(folder))
  }

  claim every folder: Folder {
    is_folder_covered(result, folder) or identical(result.books.get(folder), @books.get(folder))
  }

  claim every folder, _ in result.books { @books.has(folder) }
  claim identical(result.trees, @trees)
  claim if every folder in folders { is_folder_covered(self, folder) } { identical(result, self) }
  claim if has_no_overlap(self) { has_no_overlap(result) }

  var marks = copy self
  for folder in folders {
    if marks.covers_folder(folder) { continue }
    marks.shelves.add(folder)
    marks.books.swap_remove(folder)
  }

  marks
}

// Adds a book mark for each of these places that isn't covered yet.
pub fn Marks.with_books(take self, wanted: [Place]) -> Marks {
  claim every place: Place {
    is_book_covered(result, place) == (is_book_covered(old self, place) or wanted.has(place))
  }

  claim identical(result.trees, old @trees) and identical(result.shelves, old @shelves)
  claim if has_no_overlap(old self) { has_no_overlap(result) }
  claim if every place in wanted { is_book_covered(old self, place) } {
    identical(result, old self)
  }

  claim every folder, _ in result.books {
    (old @books).has(folder) or any place in wanted { place.folder == folder }
  }

  var marks = self
  for done, place in wanted {
    invariant every other: Place {
      is_book_covered(marks, other)
        == (is_book_covered(old self, other) or wanted[..done].has(other))
    }

    if not marks.covers_book(place) {
      marks.books.get_or_insert(place.folder, Set()).add(place.name)
    }
  }

  marks
}

// Returns how many folders at or below `top` have a mark, or have book marks in them.
pub fn Marks.count_folders_within(self, top: Folder) -> Int {
  @shelves.count(shelf => shelf.starts_with(top))
    + @trees.count(tree => tree.starts_with(top))
    + @books.count((folder, _) => folder.starts_with(top))
}

// Adds a tree mark on `top`, in place of all the marks at or below it, unless a tree covers it.
pub fn Marks.with_tree(self, top: Folder) -> Marks {
  claim every folder: Folder {
    is_folder_covered(result, folder)
      == (is_folder_covered(self, folder) or folder.starts_with(top))
  }

  claim is_still_covered(self, result)
  claim if has_no_overlap(self) { has_no_overlap(result) }

  if @has_tree_over(top) { return self }
  var trees = @trees.filter(tree => not tree.starts_with(top))
  trees.add(top)
  Marks {
    shelves: @shelves.filter(shelf => not shelf.starts_with(top)),
    trees,
    books: @books.filter((folder, _) => not folder.starts_with(top)),
  }
}

// Returns a line for each mark.
pub fn Marks.listing(self) -> Text {
  var text = ""
  for tree in @trees.keys().sorted() { text.add("tree {places.label_of(tree)}\n") }
  for shelf in @shelves.keys().sorted() { text.add("shelf {places.label_of(shelf)}\n") }
  for folder in @books.keys().sorted() {
    for name in @books[folder].keys().sorted() {
      text.add("book {Place { folder, name }.label()}\n")
    }
  }

  text
}
