// Keeps the catalog in step with the library.
import io
import ./catalog { Catalog }
import ./library
import ./store

// The caller has to hold the library's lock for as long as it has one of these.
pub type Keeper { pub readonly catalog: Catalog }

// Starts from what's saved, or from a full scan if that can't be used.
pub fn Keeper.restart(top: io.Folder) -> Keeper {
  _ = store.read_costs(top)
  catalog = store.read_catalog(top) else {
    Log.line("shelves: the catalog is missing or damaged, so every book will be read")
    return Keeper.rescan(top)
  }

  Keeper { catalog }
}

// Starts from a full scan, which also finds what other programs have changed.
pub fn Keeper.rescan(top: io.Folder) -> Keeper {
  _ = store.read_costs(top)
  catalog = library.scan(top)

  // The catalog mustn't record anything that a power cut could still undo.
  top.sync_tree()
  store.write_catalog(top, catalog)
  Keeper { catalog }
}
