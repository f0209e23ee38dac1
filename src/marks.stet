// Marks say which folders and books may differ from the saved catalog.
import ./places { Folder, Place }

pub data Marks {
  shelves: Set<Folder> = Set(),           // Each covers a folder, and the books directly in it.
  trees: Set<Folder> = Set(),             // Each is wide: it covers every folder below it too.
  books: Map<Folder, Set<Text>> = Map(),  // Each covers one name, whether or not a book is there.
}

// All of one folder's book marks count as one.
pub fn Marks.count(self) -> Int { @shelves.size + @trees.size + @books.size }

// What `covers` means: the folder is marked, with all of its books.
pub spec fn is_marked(marks: Marks, folder: Folder) -> Bool {
  marks.shelves.has(folder) or any tree in marks.trees { folder.starts_with(tree) }
}

pub spec fn has_book_mark(marks: Marks, place: Place) -> Bool {
  marks.books.get(place.folder) is some(names) and names.has(place.name)
}

// What `covers_book` means.
pub spec fn is_book_marked(marks: Marks, place: Place) -> Bool {
  is_marked(marks, place.folder) or has_book_mark(marks, place)
}

// What `reaches` means: a restart lists the folder, for all of its books or for some.
pub spec fn is_listed(marks: Marks, folder: Folder) -> Bool {
  is_marked(marks, folder) or marks.books.has(folder)
}

// Whatever's under `narrow` is under `wide`.
pub spec fn is_within(narrow: Marks, wide: Marks) -> Bool {
  (every folder: Folder {
    if is_marked(narrow, folder) { is_marked(wide, folder) }
  })
    and every place: Place {
      if is_book_marked(narrow, place) { is_book_marked(wide, place) }
    }
}

// No mark is under a wider one. The limit counts each folder once, while a restart may read it once
// for each mark that covers it, so the two agree only for marks like these.
pub spec fn are_apart(marks: Marks) -> Bool {
  (every folder, _ in marks.books { not is_marked(marks, folder) }) and every tree in marks.trees {
    (every shelf in marks.shelves { not shelf.starts_with(tree) })
      and (every other in marks.trees { other == tree or not other.starts_with(tree) })
  }
}

pub proof fn no_folder_is_under_two_marks(marks: Marks, folder: Folder, tree: Folder) {
  require are_apart(marks), marks.trees.has(tree), folder.starts_with(tree)

  claim not marks.shelves.has(folder)
  claim every other in marks.trees { other == tree or not folder.starts_with(other) }
}

pub proof fn no_book_is_under_two_marks(marks: Marks, place: Place) {
  require are_apart(marks), has_book_mark(marks, place)

  claim not is_marked(marks, place.folder)
}

pub fn Marks.covers(self, folder: Folder) -> Bool {
  claim result == is_marked(self, folder)

  // There may be thousands of marks, but a folder has only a few others above it.
  for depth in 0..folder.size + 1 {
    invariant every tree in @trees { not folder.starts_with(tree) or tree.size >= depth }

    if @trees.has(folder[..depth]) { return true }
  }

  @shelves.has(folder)
}

pub fn Marks.covers_book(self, place: Place) -> Bool {
  claim result == is_book_marked(self, place)

  @covers(place.folder) or (@books.get(place.folder) is some(names) and names.has(place.name))
}

pub fn Marks.reaches(self, folder: Folder) -> Bool {
  claim result == is_listed(self, folder)

  @covers(folder) or @books.has(folder)
}

pub fn Marks.overlap(self) -> Bool {
  claim result or are_apart(self)

  wide = Marks { trees: @trees }
  @shelves.any(shelf => wide.covers(shelf))
    or @trees.any(tree => not tree.is_empty() and wide.covers(tree[..tree.size - 1]))
    or @books.any((folder, _) => @covers(folder))
}

// Adds a shelf mark for each of these folders that isn't covered yet, in place of its book marks.
pub fn Marks.covering(self, folders: [Folder]) -> Marks {
  claim every folder: Folder {
    is_marked(result, folder) == (is_marked(self, folder) or folders.has(folder))
  }

  claim every folder: Folder {
    is_marked(result, folder) or identical(result.books.get(folder), @books.get(folder))
  }

  claim every folder, _ in result.books { @books.has(folder) }
  claim identical(result.trees, @trees)
  claim if every folder in folders { is_marked(self, folder) } { identical(result, self) }
  claim if are_apart(self) { are_apart(result) }

  var marks = copy self
  for folder in folders {
    if marks.covers(folder) { continue }
    marks.shelves.add(folder)
    marks.books.swap_remove(folder)
  }

  marks
}

// Adds a book mark for each of these places that isn't covered yet.
pub fn Marks.covering_books(take self, wanted: [Place]) -> Marks {
  claim every place: Place {
    is_book_marked(result, place) == (is_book_marked(old self, place) or wanted.has(place))
  }

  claim identical(result.trees, old @trees) and identical(result.shelves, old @shelves)
  claim if are_apart(old self) { are_apart(result) }
  claim if every place in wanted { is_book_marked(old self, place) } { identical(result, old self) }
  claim every folder, _ in result.books {
    (old @books).has(folder) or any place in wanted { place.folder == folder }
  }

  var marks = self
  for done, place in wanted {
    invariant every other: Place {
      is_book_marked(marks, other) == (is_book_marked(old self, other) or wanted[..done].has(other))
    }

    if not marks.covers_book(place) {
      marks.books.get_or_insert(place.folder, Set()).add(place.name)
    }
  }

  marks
}

// Returns how many marks are at or below `top`, counted as `count` does.
pub fn Marks.count_within(self, top: Folder) -> Int {
  @shelves.count(shelf => shelf.starts_with(top))
    + @trees.count(tree => tree.starts_with(top))
    + @books.count((folder, _) => folder.starts_with(top))
}

// Replaces all the marks at or below `top` with one wide mark.
pub fn Marks.widened(self, top: Folder) -> Marks {
  claim every folder: Folder {
    is_marked(result, folder) == (is_marked(self, folder) or folder.starts_with(top))
  }

  claim is_within(self, result)
  claim if are_apart(self) and every tree in @trees { not top.starts_with(tree) } {
    are_apart(result)
  }

  var trees = @trees.filter(tree => not tree.starts_with(top))
  trees.add(top)
  Marks {
    shelves: @shelves.filter(shelf => not shelf.starts_with(top)),
    trees,
    books: @books.filter((folder, _) => not folder.starts_with(top)),
  }
}

// Returns a line for each mark.
pub fn Marks.listing(self) -> Text {
  var text = ""
  for tree in @trees.keys().sorted() { text.add("tree {places.label_of(tree)}\n") }
  for shelf in @shelves.keys().sorted() { text.add("shelf {places.label_of(shelf)}\n") }
  for folder in @books.keys().sorted() {
    for name in @books[folder].keys().sorted() {
      text.add("book {Place { folder, name }.label()}\n")
    }
  }

  text
}
