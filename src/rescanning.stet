// What a rescan reads. It ends with the catalog to save, and words for how much was scanned. All
// that it has read is durable by then.
import io
import ./catalog { Catalog, is_same, is_same_within }
import ./library
import ./marks { Marks, is_book_covered, is_folder_covered, is_still_covered }
import ./places { Folder, NoFolder, Place }
import ./store

// `folder` and all below it are exactly as a scan would give them, and the marks can be cleared. So
// is each new folder on the way.
pub spec fn is_rescanned(catalog: Catalog, folder: Folder) -> Bool {
  (every actual: Catalog {
    if library.holds(actual) { is_same_within(catalog, actual, folder) }
  })
    and every saved: Catalog, marks: Marks, actual: Catalog {
      if store.holds(saved, marks) and library.holds(actual) {
        spoils_nothing(catalog, saved, marks, actual)
          and has_new_folders_whole(catalog, saved, actual, folder)
      }
    }
}

spec fn has_new_folders_whole(
  catalog: Catalog,
  saved: Catalog,
  actual: Catalog,
  folder: Folder,
) -> Bool {
  every other: Folder {
    if other.size > 0 and folder.starts_with(other) and not saved.shelves.has(other) {
      is_same_within(catalog, actual, other)
    }
  }
}

// Whatever was right in the saved catalog, or under a mark, is right in `catalog`. A keeper gives
// book marks only to a folder that's in the saved catalog.
spec fn spoils_nothing(catalog: Catalog, saved: Catalog, marks: Marks, actual: Catalog) -> Bool {
  (every folder: Folder {
    if is_folder_covered(marks, folder) or saved.shelves.has(folder) == actual.shelves.has(folder) {
      catalog.shelves.has(folder) == actual.shelves.has(folder)
    }
  })
    and every place: Place {
      if is_folder_covered(marks, place.folder)
          or (is_book_covered(marks, place) and saved.shelves.has(place.folder))
          or saved.book_at(place) == actual.book_at(place) {
        catalog.book_at(place) == actual.book_at(place)
      }
    }
}

// Neither the disk nor the saved catalog has this folder, or any below it.
spec fn is_nowhere(folder: Folder) -> Bool {
  every actual: Catalog, other: Folder {
    if library.holds(actual) and other.starts_with(folder) {
      not actual.shelves.has(other)
        and every store.read_catalog(_) returned saved { saved?.shelves.has(other) != true }
    }
  }
}

pub fn read_all(top: io.Folder) -> (Catalog, Text) {
  claim if succeeds { is_rescanned(result.0, []) }

  catalog = library.scan(top)
  library.sync_everything(top, catalog)
  summary = catalog.summary()
  (catalog, summary)
}

// Reads `folder` as if it had a tree mark. The real marks are about to be cleared, so it rechecks
// those too.
pub fn read_part(top: io.Folder, folder: Folder) -> (Catalog, Text) {
  require not folder.is_empty()
  claim if succeeds { is_rescanned(result.0, folder) }

  // It opens no book that's neither marked nor in the folder where it starts.
  claim before library.open_book(_, place) {
    store.was_lost()
      or (last store.read_marks(_) returned some(file) and is_book_covered(file.marks, place))
      or (last starting_folder returned start and place.folder.starts_with(start))
  }

  claim if fails NoFolder(_) { is_nowhere(folder) }

  Rescan { saved, marks, start, is_gone } = prepare(top, folder)
  to_read = marks.with_tree(start)
  found = library.scan_marked(top, to_read)
  spec before = saved
  var catalog = saved.rechecked(to_read, found)
  prove every actual: Catalog {
    if library.holds(actual) { spoils_nothing(catalog, before, to_read, actual) }
  }

  drop_what_is_stale(top, edit catalog, start, is_gone)
  prove every actual: Catalog {
    if library.holds(actual) {
      is_same_within(catalog, actual, start)
        and spoils_nothing(catalog, before, marks, actual)
        and if marks.trees.has([]) { is_same(catalog, actual) }
    }
  }

  sync_what_was_read(top, found, marks, start)
  summary = catalog.within(start).summary()
  (catalog, summary)
}

// What a rescan of a folder has to go on.
data Rescan {
  saved: Catalog,  // It's empty if it was lost.
  marks: Marks,    // What else has to be rechecked. That's everything if either file was lost.
  start: Folder,   // The folder to read, which is the one that was named or one above it.
  is_gone: Bool,   // Whether the disk no longer has that folder.
}

// Reads the keeper's own files, and finds the folder. Fails with `NoFolder` if there's none.
fn prepare(top: io.Folder, folder: Folder) -> Rescan {
  require not folder.is_empty()
  claim if fails NoFolder(_) { is_nowhere(folder) }
  claim if succeeds {
    not result.start.is_empty() and folder.starts_with(result.start)
  }

  claim if succeeds {
    store.was_lost()
      or (last store.read_marks(_) returned some(file) and identical(file.marks, result.marks))
  }

  // Unless everything is to be read, it has both files, and no folder above the start is new.
  claim every saved: Catalog, marks: Marks {
    if succeeds and store.holds(saved, marks) and not result.marks.trees.has([]) {
      identical(result.saved, saved) and identical(result.marks, marks) and every other: Folder {
        if other.size > 0 and folder.starts_with(other) and not saved.shelves.has(other) {
          other.starts_with(result.start)
        }
      }
    }
  }

  // What `drop_what_is_stale` removes isn't on the disk.
  claim every actual: Catalog, other: Folder {
    if succeeds and library.holds(actual) {
      if result.is_gone {
        not (other.starts_with(result.start) and actual.shelves.has(other))
      } else {
        actual.book_at(places.place_of(result.start)) is none
      }
    }
  }

  saved = store.read_catalog(top)
  var marks = store.read_marks(top)?.marks
  existing = library.existing_part(top, folder)
  if existing != folder and not is_in_listing(top, saved, marks, folder) {
    fail NoFolder { path: "{places.path_of(folder)}/" }
  }

  start = starting_folder(saved, existing, folder)
  is_gone = not existing.starts_with(start)

  // Without both files, nothing says which of the other folders are up to date.
  if saved is none or marks is none {
    store.warn_of_loss()
    marks = none
  }

  Rescan { saved: saved else Catalog {}, marks: marks else Marks.whole_library(), start, is_gone }
}

// Whether `list` may show this folder or any below it, given that the disk has none that's spelled
// so. A rescan is then the way to be rid of them.
fn is_in_listing(top: io.Folder, saved: Catalog?, marks: Marks?, folder: Folder) -> Bool {
  claim every actual: Catalog {
    if succeeds and library.holds(actual) { result == (saved?.has_within(folder) == true) }
  }

  if saved?.has_within(folder) == true { return true }

  // On a disk that ignores case, a restart also lists a folder as its mark spells it.
  marks is some(left)
    and library.is_misspelled(top, folder)
    and library.scan_marked(top, left).has_within(folder)
}

// Returns the outermost folder on the way to `folder` that's new or gone, or else `folder` itself.
// If the catalog was lost, none is known to be new.
fn starting_folder(saved: Catalog?, existing: Folder, folder: Folder) -> Folder {
  require not folder.is_empty()
  claim folder.starts_with(result) and 1 <= result.size <= existing.size + 1
  claim every other: Folder {
    if other.size > 0 and folder.starts_with(other) and saved?.shelves.has(other) == false {
      other.starts_with(result)
    }
  }

  var depth = 1
  while depth < folder.size
      and depth <= existing.size
      and saved?.shelves.has(folder[..depth]) != false {
    depth += 1
  }

  folder[..depth]
}

// Drops the entries that are wrong for `start`, though reading it didn't replace them.
fn drop_what_is_stale(top: io.Folder, edit catalog: Catalog, start: Folder, is_gone: Bool) {
  require not start.is_empty()

  if is_gone {
    // A disk that ignores case may have answered for it with a folder that's spelled another way.
    catalog.remove_tree(start)
  } else {
    // A new folder may have taken a book's name. That book belongs to the folder above, which
    // wasn't read.
    catalog.remove(places.place_of(start))
  }

  drop_other_spellings(top, edit catalog, start)
}

// On a disk that ignores case, the catalog or a mark may have had another spelling of this folder.
fn drop_other_spellings(top: io.Folder, edit catalog: Catalog, start: Folder) {
  claim every actual: Catalog {
    if succeeds and library.holds(actual) { identical(catalog, old catalog) }
  }

  for other in Set.of(catalog.shelves.map((folder, _) => copy folder.first_items(start.size))) {
    if places.are_alike(other, start) and library.is_misspelled(top, other) {
      catalog.remove_tree(other)
    }
  }
}

// Makes durable all that was found, and the absence of what wasn't. That takes the folders on the
// way to `start`, and those that have marks.
fn sync_what_was_read(top: io.Folder, found: Catalog, marks: Marks, start: Folder) {
  library.sync_everything(top, found)
  on_the_way = List.filled_by(start.size, depth => copy start[..depth])
  marked = found.shelves.keys().filter(folder => marks.covers_any_in(folder))
  library.sync_folders(top, on_the_way + marked)
}
