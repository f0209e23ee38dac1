// What a rescan reads. It ends with the catalog to save, and words for how much was scanned. All
// that it has read is durable by then.
import io
import ./catalog { Catalog, is_same, is_same_within }
import ./library
import ./marks { Marks, is_book_covered, is_folder_covered, is_still_covered }
import ./places { Folder, NoFolder, Place }
import ./store

// `folder` and all below it are exactly as a scan would give them, and the marks can be cleared. So
// is each new folder on the way.
pub spec fn is_rescanned(catalog: Catalog, folder: Folder) -> Bool {
  (every actual: Catalog {
    if library.holds(actual) { is_same_within(catalog, actual, folder) }
  })
    and every saved: Catalog, marks: Marks, actual: Catalog {
      if store.holds(saved, marks) and library.holds(actual) {
        spoils_nothing(catalog, saved, marks, actual)
          and has_new_folders_whole(catalog, saved, actual, folder)
      }
    }
}

spec fn has_new_folders_whole(
  catalog: Catalog,
  saved: Catalog,
  actual: Catalog,
  folder: Folder,
) -> Bool {
  every other: Folder {
    if other.size > 0 and folder.starts_with(other) and not saved.shelves.has(other) {
      is_same_within(catalog, actual, other)
    }
  }
}

// Whatever was right in the saved catalog, or under a mark, is right in `catalog`. A keeper gives
// book marks only to a folder that's in the saved catalog.
spec fn spoils_nothing(catalog: Catalog, saved: Catalog, marks: Marks, actual: Catalog) -> Bool {
  (every folder: Folder {
    if is_folder_covered(marks, folder) or saved.shelves.has(folder) == actual.shelves.has(folder) {
      catalog.shelves.has(folder) == actual.shelves.has(folder)
    }
  })
    and every place: Place {
      if is_folder_covered(marks, place.folder)
          or (is_book_covered(marks, place) and saved.shelves.has(place.folder))
          or saved.book_at(place) == actual.book_at(place) {
        catalog.book_at(place) == actual.book_at(place)
      }
    }
}

pub fn read_all(top: io.Folder) -> (Catalog, Text) {
  claim if succeeds { is_rescanned(result.0, []) }

  catalog = library.scan(top)
  library.sync_everything(top, catalog)
  summary = catalog.summary()
  (catalog, summary)
}

// Reads `folder` as if it had a tree mark. The real marks are about to be cleared, so it rechecks
// those too.
pub fn read_part(top: io.Folder, folder: Folder) -> (Catalog, Text) {
  require not folder.is_empty()
  claim if succeeds { is_rescanned(result.0, folder) }

  // It opens no book that's neither marked nor in the folder where it starts.
  claim before library.open_book(_, place) {
    store.was_lost()
      or (last store.read_marks(_) returned some(file) and is_book_covered(file.marks, place))
      or (last starting_folder returned start and place.folder.starts_with(start))
  }

  // It says that there's no such folder only if neither the disk nor the catalog has it, or
  // anything below it.
  claim every actual: Catalog, other: Folder {
    if fails NoFolder(_) and library.holds(actual) and other.starts_with(folder) {
      not actual.shelves.has(other)
        and every store.read_catalog(_) returned stored { stored?.shelves.has(other) != true }
    }
  }

  (stored, file) = (store.read_catalog(top), store.read_marks(top))
  is_lost = stored is none or file is none
  existing = library.existing_part(top, folder)
  tree = starting_folder(stored, existing, folder)
  saved = stored else Catalog {}
  if existing != folder
      and not saved.has_within(folder)
      and not (file is some(kept) and is_listed_misspelled(top, kept.marks, folder)) {
    fail NoFolder { path: "{places.path_of(folder)}/" }
  }

  if is_lost { store.warn_of_loss() }
  marks = if not is_lost and file is some(kept) { kept.marks } else { Marks.whole_library() }
  wanted = marks.with_tree(tree)
  prove is_still_covered(marks, wanted)
  found = library.scan_marked(top, wanted)
  spec on_disk = saved
  var catalog = saved.rechecked(wanted, found)
  prove every actual: Catalog {
    if library.holds(actual) { spoils_nothing(catalog, on_disk, wanted, actual) }
  }

  if existing.starts_with(tree) {
    catalog.remove(places.place_of(tree))
  } else {
    catalog.remove_tree(tree)
  }

  prove every actual: Catalog {
    if library.holds(actual) { spoils_nothing(catalog, on_disk, marks, actual) }
  }

  prove every actual: Catalog {
    if library.holds(actual) { is_same_within(catalog, actual, tree) }
  }

  remove_other_spellings(top, edit catalog, tree)
  prove every actual: Catalog {
    if library.holds(actual) and is_lost { is_same(catalog, actual) }
  }

  library.sync_everything(top, found)
  on_the_way = List.filled_by(tree.size, depth => copy tree[..depth])
  library.sync_folders(
    top,
    on_the_way + found.shelves.keys().filter(other => marks.covers_any_in(other)),
  )
  summary = catalog.within(tree).summary()
  (catalog, summary)
}

// On a disk that ignores case, a restart lists a folder as its mark spells it.
fn is_listed_misspelled(top: io.Folder, marks: Marks, folder: Folder) -> Bool {
  claim every actual: Catalog {
    if succeeds and library.holds(actual) { not result }
  }

  library.is_misspelled(top, folder) and library.scan_marked(top, marks).has_within(folder)
}

// On a disk that ignores case, the catalog or a mark may have had another spelling of this folder.
fn remove_other_spellings(top: io.Folder, edit catalog: Catalog, tree: Folder) {
  claim every actual: Catalog {
    if succeeds and library.holds(actual) { identical(catalog, old catalog) }
  }

  for other in Set.of(catalog.shelves.map((folder, _) => copy folder.first_items(tree.size))) {
    if places.are_alike(other, tree) and library.is_misspelled(top, other) {
      catalog.remove_tree(other)
    }
  }
}

// Returns the outermost folder on the way to `folder` that's new or gone, or else `folder` itself.
// If the catalog was lost, none is known to be new.
fn starting_folder(saved: Catalog?, existing: Folder, folder: Folder) -> Folder {
  require not folder.is_empty()
  claim folder.starts_with(result) and 1 <= result.size <= existing.size + 1
  claim every other: Folder {
    if other.size > 0 and folder.starts_with(other) and saved?.shelves.has(other) == false {
      other.starts_with(result)
    }
  }

  var depth = 1
  while depth < folder.size
      and depth <= existing.size
      and saved?.shelves.has(folder[..depth]) != false {
    depth += 1
  }

  folder[..depth]
}
