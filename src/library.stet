// The books and folders on the disk.
import io
import sha256
import ./catalog { Book, Catalog, Shelf, is_marked_part, is_same }
import ./changes { Change }
import ./incoming
import ./marks { Marks, is_book_covered, is_any_covered_in, is_folder_covered }
import ./places { Folder, Place }

// What the proofs assume of the disk: each look at a folder has agreed with the library `actual`.
pub spec fn holds(actual: Catalog) -> Bool {
  (every is_folder(_, folder) returned exists { has_folder(actual, folder, exists) })
    and (every read_folder(_, folder) returned seen {
      has_contents(actual, folder, seen.0, seen.1)
    })
    and (every read_named(_, folder, names) returned books {
      has_named(actual, folder, names, books)
    })
    and (every is_spelled_so(_, folder) returned exists {
      has_folder(actual, folder, exists) and (not exists or has_no_book_at(actual, folder))
    })
}

spec fn has_folder(actual: Catalog, folder: Folder, exists: Bool) -> Bool {
  if exists {
    actual.shelves.has(folder)
  } else {
    every other: Folder {
      not (actual.shelves.has(other) and other.starts_with(folder))
    }
  }
}

// No book has this folder's path.
spec fn has_no_book_at(actual: Catalog, folder: Folder) -> Bool {
  folder.size > 0 and actual.book_at(places.place_of(folder)) is none
}

// The folder has just these books, and all that's below it is in one of these subfolders.
spec fn has_contents(actual: Catalog, folder: Folder, books: Shelf, subfolders: [Text]) -> Bool {
  identical(actual.shelves.get(folder), some(books)) and every other: Folder {
    if actual.shelves.has(other) and other.starts_with(folder) and other.size > folder.size {
      subfolders.has(other[folder.size])
    }
  }
}

// Of the books that have these names, the folder has just these.
spec fn has_named(actual: Catalog, folder: Folder, names: Set<Text>, books: Shelf) -> Bool {
  every name: Text {
    books.get(name) == if names.has(name) { actual.book_at(Place { folder, name }) } else { none }
  }
}

// Reads every book in the library.
pub fn scan(top: io.Folder) -> Catalog {
  claim every actual: Catalog {
    if succeeds and holds(actual) { is_same(result, actual) }
  }

  var found = Catalog {}
  scan_tree(top, [], edit found)
  found
}

// Reads the marked books, and no others.
pub fn scan_marked(top: io.Folder, marks: Marks) -> Catalog {
  // It looks at no folder that has no mark, and reads one whole only if all of it is marked.
  claim never uses files except [is_folder, read_folder, read_named]
  claim before is_folder(_, folder) { is_any_covered_in(marks, folder) }
  claim before read_named(_, folder, _) { is_any_covered_in(marks, folder) }
  claim before read_folder(_, folder) { is_folder_covered(marks, folder) }

  // It opens no book that isn't marked.
  claim never uses io.Folder.open except [open_book]
  claim before open_book(_, place) { is_book_covered(marks, place) }

  // It finds all that's under the marks, and nothing else.
  claim every folder: Folder {
    if succeeds and result.shelves.has(folder) { is_any_covered_in(marks, folder) }
  }

  claim every actual: Catalog {
    if succeeds and holds(actual) { is_marked_part(result, marks, actual) }
  }

  var found = scan_marked_folders(top, marks)
  for folder, names in marks.books {
    invariant every other, _ in found.shelves { is_any_covered_in(marks, other) }
    invariant every actual: Catalog, other: Folder {
      if holds(actual) {
        if is_folder_covered(marks, other) {
          identical(found.shelves.get(other), actual.shelves.get(other))
        } else if marks.books.get(other) is some(wanted)
            and not _rest.has(other)
            and actual.shelves.has(other) {
          found.shelves.get(other) is some(books) and has_named(actual, other, wanted, books)
        } else {
          not found.shelves.has(other)
        }
      }
    }

    if not marks.covers_folder(folder) and is_folder(top, folder) {
      found.shelves[folder] = read_named(top, folder, names)
    }
  }

  found
}

// Reads the folders that are under a shelf or a tree. A mark is saved before its folder is made, so
// the folder may not be there.
fn scan_marked_folders(top: io.Folder, marks: Marks) -> Catalog {
  claim before is_folder(_, folder) { is_folder_covered(marks, folder) }
  claim before read_folder(_, folder) { is_folder_covered(marks, folder) }
  claim before open_book(_, place) { is_folder_covered(marks, place.folder) }
  claim every folder: Folder {
    if succeeds and result.shelves.has(folder) { is_folder_covered(marks, folder) }
  }

  claim every actual: Catalog, folder: Folder {
    if succeeds and holds(actual) and is_folder_covered(marks, folder) {
      identical(result.shelves.get(folder), actual.shelves.get(folder))
    }
  }

  var found = Catalog {}
  for tree in marks.trees {
    invariant every other, _ in found.shelves { is_folder_covered(marks, other) }
    invariant every actual: Catalog, other: Folder {
      if holds(actual) {
        is_read = any done in marks.trees { not _rest.has(done) and other.starts_with(done) }
        identical(found.shelves.get(other), if is_read { actual.shelves.get(other) } else { none })
      }
    }

    if is_folder(top, tree) { scan_tree(top, tree, edit found) }
  }

  for folder in marks.shelves {
    invariant every other, _ in found.shelves { is_folder_covered(marks, other) }
    invariant every actual: Catalog, other: Folder {
      if holds(actual) {
        is_read = (marks.shelves.has(other) and not _rest.has(other))
          or any tree in marks.trees { other.starts_with(tree) }
        identical(found.shelves.get(other), if is_read { actual.shelves.get(other) } else { none })
      }
    }

    if is_folder(top, folder) { found.shelves[folder] = read_folder(top, folder).0 }
  }

  found
}

// Returns the longest beginning of this path that's a folder of the library.
pub fn existing_part(top: io.Folder, folder: Folder) -> Folder {
  claim if succeeds { folder.starts_with(result) }
  claim every actual: Catalog, other: Folder {
    if succeeds and holds(actual) and other.size > 0 and result.starts_with(other) {
      actual.shelves.has(other) and has_no_book_at(actual, other)
    }
  }

  claim every actual: Catalog, other: Folder {
    if succeeds
        and holds(actual)
        and result != folder
        and other.starts_with(folder[..result.size + 1]) {
      not actual.shelves.has(other)
    }
  }

  for depth in 0..folder.size {
    if not is_spelled_so(top, copy folder[..depth + 1]) { return folder[..depth] }
  }

  folder
}

// Whether the disk finds a folder by this path, though a scan would spell it another way.
pub fn is_misspelled(top: io.Folder, folder: Folder) -> Bool {
  // The proofs take a folder to have only one spelling.
  claim every actual: Catalog {
    if succeeds and holds(actual) { not result }
  }

  is_folder(top, folder) and existing_part(top, folder) != folder
}

// Whether this is a folder, by the listing of the one above. A disk that ignores case would also
// find it by another spelling.
fn is_spelled_so(top: io.Folder, folder: Folder) -> Bool {
  require not folder.is_empty()

  place = places.place_of(folder)
  top.list_names(places.path_of(place.folder)).has(place.name) and is_folder(top, folder)
}

// Makes the change, durably. It never replaces a book.
pub fn carry_out(top: io.Folder, change: Change) {
  // It uses no call that can replace a file, and deletes only the book that it's asked to remove.
  claim never uses files except [
    files.read,
    io.Folder.make_folders,
    io.Folder.rename_new,
    io.Folder.remove,
  ]
  claim before io.Folder.remove(_, path, _) { change is :remove(from) and path == from.path() }

  // It succeeds only if its calls to the disk did, with the paths that the change names.
  claim if succeeds {
    io.Folder.make_folders never failed _ and match change {
      :add(_, to) => was_renamed(incoming.file, to.path())
      :move(_, from, to) => was_renamed(from.path(), to.path())
      :remove(_) => io.Folder.remove returned _
    }
  }

  match change {
    :add(_, to) => move_file(top, incoming.file, to)
    :move(_, from, to) => move_file(top, from.path(), to)
    :remove(from) => top.remove(from.path())
  }
}

spec fn was_renamed(from: Str, to: Str) -> Bool {
  last io.Folder.rename_new(_, source, target, _, _) returned _ and source == from and target == to
}

fn move_file(top: io.Folder, file: Str, to: Place) {
  if not is_folder(top, to.folder) { top.make_folders(places.path_of(to.folder)) }
  top.rename_new(file, to.path())
}

// Makes these folders durable, and the names in them. A keeper that was killed may have left a
// change that a scan can see and a power cut could still undo.
pub fn sync_folders(top: io.Folder, folders: [Folder]) {
  claim never uses files except [files.read, io.Folder.sync_all]

  var paths = Set<Text>()
  for folder in folders {
    // The catalog keeps a folder that has book marks, even if another program has removed it.
    if not is_folder(top, folder) { continue }
    paths.add(places.path_of(folder))
    if not folder.is_empty() { paths.add(places.path_of(folder[..folder.size - 1])) }
  }

  top.sync_all(paths.keys())
}

// Makes each folder and book of the catalog durable.
pub fn sync_everything(top: io.Folder, catalog: Catalog) {
  claim never uses files except [io.Folder.sync_all]

  var paths = List<Text>()
  for folder, shelf in catalog.shelves {
    paths.push(places.path_of(folder))
    for name, _ in shelf { paths.push(places.path_of(places.child(folder, name))) }
  }

  top.sync_all(paths)
}

pub fn is_folder(top: io.Folder, folder: Folder) -> Bool {
  // A name that's invalid, as one that's too long is, can be asked for but never made.
  found = top.stat(places.path_of(folder)) catch io.Error { reason: :link | :invalid, .. } {
    return false
  }

  found?.kind is some(:folder)
}

// Each folder of `found` is as it was in `earlier`, or is in `tree` and is as `actual` has it.
spec fn has_gained_only(found: Catalog, earlier: Catalog, actual: Catalog, tree: Folder) -> Bool {
  every other: Folder {
    identical(found.shelves.get(other), earlier.shelves.get(other))
      or (other.starts_with(tree)
        and identical(found.shelves.get(other), actual.shelves.get(other)))
  }
}

fn scan_tree(top: io.Folder, tree: Folder, edit found: Catalog) {
  claim before read_folder(_, folder) { folder.starts_with(tree) }
  claim before open_book(_, place) { place.folder.starts_with(tree) }
  claim every other, _ in found.shelves {
    (old found).shelves.has(other) or other.starts_with(tree)
  }

  claim every actual: Catalog, other: Folder {
    if succeeds and holds(actual) and other.starts_with(tree) and actual.shelves.has(other) {
      found.shelves.has(other)
    }
  }

  claim every actual: Catalog {
    if holds(actual) { has_gained_only(found, old found, actual, tree) }
  }

  var waiting: List<Folder> = [tree]
  while waiting.pop() is some(folder) {
    invariant every next in waiting { next.starts_with(tree) }
    invariant every other, _ in found.shelves {
      (old found).shelves.has(other) or other.starts_with(tree)
    }

    invariant every actual: Catalog {
      if holds(actual) { has_gained_only(found, old found, actual, tree) }
    }

    invariant every actual: Catalog, other: Folder {
      if holds(actual) and other.starts_with(tree) and actual.shelves.has(other) {
        found.shelves.has(other) or any next in waiting { other.starts_with(next) }
      }
    }

    (shelf, subfolders) = read_folder(top, folder)
    spec earlier = waiting
    for at, name in subfolders {
      invariant every next in earlier { waiting.has(next) }
      invariant every other: Folder {
        if other.starts_with(folder)
            and other.size > folder.size
            and subfolders[..at].has(other[folder.size]) {
          any next in waiting { other.starts_with(next) }
        }
      }

      waiting.push(places.child(folder, name))
    }

    found.shelves[folder] = shelf
  }
}

// Returns a folder's books, and the names of its subfolders. Links, pipes and devices are neither.
fn read_folder(top: io.Folder, folder: Folder) -> (Shelf, List<Text>) {
  claim before open_book(_, place) { place.folder == folder }

  var shelf: Shelf = Map(), subfolders = List<Text>()
  for name in top.list_names(places.path_of(folder)) {
    // What's hidden isn't even looked at, since it may be damaged.
    if places.is_hidden(name) { continue }
    path = places.path_of(places.child(folder, name))
    kind = top.stat(path)?.kind
    if kind is some(:folder) { subfolders.push(name) }
    if kind is some(:file) {
      shelf[name] = open_book(top, Place { folder: copy folder, name })
    }
  }

  (shelf, subfolders)
}

// Returns those of a folder's books that have these names. It goes by the folder's listing, since a
// disk that ignores case would also open a book by a spelling that isn't its own.
fn read_named(top: io.Folder, folder: Folder, names: Set<Text>) -> Shelf {
  claim before open_book(_, place) { place.folder == folder and names.has(place.name) }

  var shelf: Shelf = Map()
  for name in top.list_names(places.path_of(folder)) {
    if not names.has(name) { continue }
    place = Place { folder: copy folder, name }
    if top.stat(place.path())?.kind is some(:file) { shelf[name] = open_book(top, place) }
  }

  shelf
}

fn open_book(top: io.Folder, place: Place) -> Book {
  claim before io.Folder.open(_, path) { path == place.path() }

  read_book(top.open(place.path()), _ => {})
}

// Reads a book once, and passes each piece of it to `also`.
pub fn read_book<E>(file: io.File, also: fn([u8]) fails E) -> Book {
  var hash = sha256.Sha256.new(), size: Size = 0
  file.read_with(chunk => {
    also(chunk)
    hash.add(chunk)
    size += chunk.size
  })

  Book { size, sha256: hash.digest() }
}
