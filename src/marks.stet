// Marks say which folders may differ from the saved catalog.
import ./places { Folder }

// A mark in `shelves` covers one folder's own books. One in `trees` is wide: it covers that folder
// and every folder below it.
pub data Marks { shelves: Set<Folder> = Set(), trees: Set<Folder> = Set() }

pub fn Marks.count(self) -> Int { @shelves.size + @trees.size }

// What `covers` means.
pub spec fn is_marked(marks: Marks, folder: Folder) -> Bool {
  marks.shelves.has(folder) or any tree in marks.trees { folder.starts_with(tree) }
}

// No mark is under a wide one. The limit counts each folder once, while a restart reads it once for
// each mark that covers it, so the two agree only for marks like these.
pub spec fn are_apart(marks: Marks) -> Bool {
  every tree in marks.trees {
    (every shelf in marks.shelves { not shelf.starts_with(tree) })
      and (every other in marks.trees { other == tree or not other.starts_with(tree) })
  }
}

pub proof fn no_folder_is_under_two_marks(marks: Marks, folder: Folder, tree: Folder) {
  require are_apart(marks), marks.trees.has(tree), folder.starts_with(tree)

  claim not marks.shelves.has(folder)
  claim every other in marks.trees { other == tree or not folder.starts_with(other) }
}

pub fn Marks.covers(self, folder: Folder) -> Bool {
  claim result == is_marked(self, folder)

  // There may be thousands of marks, but a folder has only a few others above it.
  for depth in 0..folder.size + 1 {
    invariant every tree in @trees { not folder.starts_with(tree) or tree.size >= depth }

    if @trees.has(folder[..depth]) { return true }
  }

  @shelves.has(folder)
}

pub fn Marks.overlap(self) -> Bool {
  claim result or are_apart(self)

  wide = Marks { trees: @trees }
  @shelves.any(shelf => wide.covers(shelf))
    or @trees.any(tree => not tree.is_empty() and wide.covers(tree[..tree.size - 1]))
}

// Adds a mark for each of these folders that isn't covered yet.
pub fn Marks.covering(self, folders: [Folder]) -> Marks {
  claim every folder: Folder {
    is_marked(result, folder) == (is_marked(self, folder) or folders.has(folder))
  }

  claim identical(result.trees, @trees)
  claim if are_apart(self) { are_apart(result) }

  var marks = copy self
  for folder in folders {
    if not marks.covers(folder) { marks.shelves.add(folder) }
  }

  marks
}

// Returns how many marks are at or below `top`.
pub fn Marks.count_within(self, top: Folder) -> Int {
  @shelves.count(shelf => shelf.starts_with(top)) + @trees.count(tree => tree.starts_with(top))
}

// Replaces all the marks at or below `top` with one wide mark.
pub fn Marks.widened(self, top: Folder) -> Marks {
  claim every folder: Folder {
    is_marked(result, folder) == (is_marked(self, folder) or folder.starts_with(top))
  }

  claim if are_apart(self) and every tree in @trees { not top.starts_with(tree) } {
    are_apart(result)
  }

  var trees = @trees.filter(tree => not tree.starts_with(top))
  trees.add(top)
  Marks { shelves: @shelves.filter(shelf => not shelf.starts_with(top)), trees }
}

// Returns a line for each mark.
pub fn Marks.listing(self) -> Text {
  var text = ""
  for tree in @trees.keys().sorted() { text.add("tree {places.label_of(tree)}\n") }
  for shelf in @shelves.keys().sorted() { text.add("shelf {places.label_of(shelf)}\n") }
  text
}
