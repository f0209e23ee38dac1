// What a rescan reads. It ends with the catalog to save, and words for how much was scanned. All
// that it has read is durable by then.
import io
import ./catalog { Catalog }
import ./library
import ./marks { Marks }
import ./places { Folder, NoFolder, Place }
import ./store

pub fn read_all(top: io.Folder) -> (Catalog, Text) {
  catalog = library.scan(top)
  library.sync_everything(top, catalog)
  summary = catalog.summary()
  (catalog, summary)
}

// Reads `folder` as if it had a tree mark. The real marks are about to be cleared, so it rechecks
// those too.
pub fn read_part(top: io.Folder, folder: Folder) -> (Catalog, Text) {
  require not folder.is_empty()

  (stored, file) = (store.read_catalog(top), store.read_marks(top))
  is_lost = stored is none or file is none
  saved = stored else Catalog {}
  existing = library.existing_part(top, folder)
  if existing != folder and not saved.shelves.has(folder) {
    fail NoFolder { path: "{places.path_of(folder)}/" }
  }

  if is_lost { store.warn_of_loss() }
  marks = if not is_lost and file is some(kept) { kept.marks } else { Marks {}.widened([]) }
  start = starting_place(saved, marks, existing, folder)
  tree = places.child(start.folder, start.name)
  wanted = if marks.trees.any(wider => tree.starts_with(wider)) {
    marks
  } else {
    marks.widened(tree)
  }

  found = library.scan_marked(top, wanted)
  var catalog = saved.rechecked(wanted, found)
  if existing.starts_with(tree) { catalog.remove(start) } else { catalog.remove_tree(tree) }
  remove_other_spellings(top, edit catalog, tree)

  library.sync_everything(top, found)
  on_the_way = List.filled_by(tree.size, depth => copy tree[..depth])
  library.sync_folders(top, on_the_way + found.shelves.keys().filter(other => marks.reaches(other)))
  summary = catalog.within(tree).summary()
  (catalog, summary)
}

// On a disk that ignores case, the catalog or a mark may have had another spelling of this folder.
fn remove_other_spellings(top: io.Folder, edit catalog: Catalog, tree: Folder) {
  for other in catalog.shelves.keys() {
    if places.are_alike(other, tree) and library.is_misspelled(top, other) {
      catalog.remove_tree(other)
    }
  }
}

// Returns the outermost folder on the way to `folder` that's new or gone, or else `folder` itself.
// One that's marked isn't new, since a keeper may have made it.
fn starting_place(saved: Catalog, marks: Marks, existing: Folder, folder: Folder) -> Place {
  require not folder.is_empty()

  var depth = 1
  while depth < folder.size
      and depth <= existing.size
      and (saved.shelves.has(folder[..depth]) or marks.covers(copy folder[..depth])) {
    depth += 1
  }

  Place { folder: folder[..depth - 1], name: folder[depth - 1] }
}
