// Keeps the catalog in step with the library.
import io
import ./catalog { Catalog }
import ./library
import ./marks { Marks }
import ./store

// What a keeper had to read before it could trust its catalog.
pub type Recovery = nothing | rechecked(summary: Text) | scanned(summary: Text)

pub fn Recovery.message(self) -> Text {
  match self {
    :nothing => "nothing to recheck"
    :rechecked(summary) => "rechecked {summary}"
    :scanned(summary) => "scanned {summary}"
  }
}

// The caller has to hold the library's lock for as long as it has one of these.
pub type Keeper { pub readonly catalog: Catalog, pub readonly recovery: Recovery }

// Starts from the saved catalog, and rechecks the marked folders.
pub fn Keeper.restart(top: io.Folder) -> Keeper {
  _ = store.read_costs(top)
  (some(saved), some(marks)) = (store.read_catalog(top), store.read_marks(top)) else {
    Log.line("shelves: the catalog or the marks are missing or damaged, so every book will be read")
    return Keeper.rescan(top)
  }

  if marks.count() == 0 { return Keeper { catalog: saved, recovery: :nothing } }

  found = library.scan_marked(top, marks)
  library.sync_folders(top, found.shelves.keys())
  keeper = Keeper { catalog: saved.rechecked(marks, found), recovery: :rechecked(found.summary()) }
  keeper.save(top)
  keeper
}

// Starts from a full scan, which also finds what other programs have changed.
pub fn Keeper.rescan(top: io.Folder) -> Keeper {
  _ = store.read_costs(top)
  catalog = library.scan(top)

  // The catalog mustn't record anything that a power cut could still undo.
  top.sync_tree()
  keeper = Keeper { recovery: :scanned(catalog.summary()), catalog }
  keeper.save(top)
  keeper
}

// Saves the catalog, and only then clears the marks.
fn Keeper.save(self, top: io.Folder) {
  store.write_catalog(top, @catalog)
  store.write_marks(top, Marks {})
}
