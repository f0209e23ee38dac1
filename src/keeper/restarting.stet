// How a keeper comes by a catalog that it can trust: by a restart, or by a rescan.
part of keeper

// What a keeper had to read before it could trust its catalog.
pub type Recovery = nothing | rechecked(summary: Text) | scanned(summary: Text)

pub fn Recovery.message(self) -> Text {
  match self {
    :nothing => "nothing to recheck"
    :rechecked(summary) => "rechecked {summary}"
    :scanned(summary) => "scanned {summary}"
  }
}

// If the library differs from the saved catalog only under the marks, `catalog` is all of it.
spec fn is_recovered(catalog: Catalog) -> Bool {
  every saved: Catalog, marks: Marks, actual: Catalog {
    if store.holds(saved, marks)
        and library.holds(actual)
        and differs_only_under(marks, saved, actual) {
      is_same(catalog, actual)
    }
  }
}

// The disk has this keeper's catalog and no marks, either as they were found or as newly written.
spec fn starts_in_step(keeper: Keeper) -> Bool {
  is_as_found = store.write_catalog never called
    and store.write_marks never called
    and (last store.read_catalog(_) returned some(found) and identical(found, keeper.saved))
    and (last store.read_marks(_) returned some(file) and file.marks.is_empty())

  keeper.standing is :firm and keeper.marks.is_empty() and (is_as_found or is_newly_saved(keeper))
}

// Starts from the saved catalog, rechecks what's marked, and saves unless the disk is full or
// read-only.
pub fn Keeper.restart(top: io.Folder) -> Keeper {
  // The catalog is exactly what a full scan would give, and the limit is the one that was set.
  claim if succeeds { is_recovered(result.priced.catalog) }
  claim if succeeds {
    last store.read_costs(_) returned costs and costs == result.priced.costs
  }

  claim if succeeds and result.why_unsaved is none { starts_in_step(result) }

  // A catalog that can't be written stops it only if the disk isn't full or read-only.
  claim every store.write_catalog(_, _) failed problem { succeeds == store.is_unwritable(problem) }

  // The marks stay on the disk until the catalog has been saved.
  claim before store.write_marks(_, _, _) { store.write_catalog returned _ }

  // It lists only folders that have marks and opens only marked books, unless the catalog or the
  // marks have been lost.
  claim before library.read_folder(_, folder) {
    was_lost()
      or (last store.read_marks(_) returned some(file) and is_folder_covered(file.marks, folder))
  }

  claim before library.read_named(_, folder, _) {
    last store.read_marks(_) returned some(file) and is_any_covered_in(file.marks, folder)
  }

  claim before library.open_book(_, place) {
    was_lost()
      or (last store.read_marks(_) returned some(file) and is_book_covered(file.marks, place))
  }

  claim before library.sync_everything(_, _) { was_lost() }

  claim never uses files except [
    library.is_folder,
    library.read_folder,
    library.read_named,
    library.sync_folders,
    library.sync_everything,
    incoming.discard,
    store.read_costs,
    store.read_catalog,
    store.read_marks,
    store.sync,
    store.has_marks,
    store.write_catalog,
    store.write_marks,
  ]

  var keeper = Keeper.load(top)
  keeper.save() catch Unwritable(problem) { keeper.why_unsaved = problem }
  keeper
}

// The part of a restart that reads.
fn Keeper.load(top: io.Folder) -> Keeper {
  // The keeper has the files as they were found, and relies on no mark before it's been synced.
  claim if succeeds and result.standing is not :lost {
    (last store.read_catalog(_) returned some(found) and identical(found, result.saved))
      and last store.read_marks(_) returned some(file)
      and file.marks.is_empty() == result.marks.is_empty()
      and (file.marks.is_empty()
        or identical(file.marks, result.marks) and result.standing is not :firm)
  }

  costs = store.read_costs(top)
  incoming.discard(top)
  (some(saved), some(file)) = (store.read_catalog(top), store.read_marks(top)) else {
    store.warn_of_loss()
    priced = PricedCatalog(costs, library.scan(top))
    ledger = surviving_ledger(top).with_recovery(priced.catalog, priced)
    return Keeper.unmarked(top, :lost, ledger, :scanned(priced.catalog.summary()), priced)
  }

  if file.marks.is_empty() {
    return Keeper.unmarked(top, :firm, file.ledger, :nothing, PricedCatalog(costs, saved))
  }

  found = library.scan_marked(top, file.marks)
  gained_bytes = store.gain_from_recheck(saved, found)
  spec on_disk = saved
  priced = PricedCatalog(costs, saved.rechecked(file.marks, found))

  // The limit or the costs may have been edited since these marks were written. Marks that overlap
  // cost more than their estimate, and no keeper writes such marks.
  fits = not file.marks.has_overlap() and priced.recheck_cost(file.marks) <= costs.recheck_limit
  Keeper {
    top,
    saved: proof_only(on_disk),
    marks: file.marks,
    standing: if fits { :unsynced } else { :over_limit },
    gained_bytes,
    ledger: file.ledger.with_recovery(found, priced),
    recovery: :rechecked(found.summary()),
    priced,
  }
}

pub fn Keeper.warn_if_unsaved(self) {
  if @why_unsaved is some(problem) { Log.line("shelves: the catalog wasn't saved: {problem}") }
}

// Forgets what's in memory, and restarts. If this fails too, the keeper mustn't be used again.
pub fn Keeper.recover(edit self) {
  claim if succeeds { is_recovered(@priced.catalog) }
  claim if succeeds and @why_unsaved is none { starts_in_step(self) }

  self = Keeper.restart(@top)
}

// Starts from a scan of `folder` and all below it, which also finds what other programs have
// changed there. Any keeper would have to do the same, so it stays out of the ledger.
pub fn Keeper.rescan(top: io.Folder, folder: Folder = []) -> Keeper {
  claim if succeeds { rescanning.is_rescanned(result.priced.catalog, folder) }
  claim if succeeds {
    starts_in_step(result) and identical(result.saved, result.priced.catalog)
  }

  // The marks are cleared only once the catalog has been saved.
  claim before store.write_marks(_, _, _) {
    last store.write_catalog(_, written) returned _ and rescanning.is_rescanned(written, folder)
  }

  // It changes no book or folder, and nothing at all if there's no such folder.
  claim never uses files except [
    files.read,
    library.sync_folders,
    library.sync_everything,
    store.write_catalog,
    store.write_marks,
  ]

  claim if fails places.NoFolder(_) {
    store.write_catalog never called and store.write_marks never called
  }

  costs = store.read_costs(top)
  (catalog, summary) = if folder.is_empty() {
    rescanning.read_all(top)
  } else {
    rescanning.read_part(top, folder)
  }

  ledger = surviving_ledger(top)
  store.write_catalog(top, catalog)
  store.write_marks(top, Marks {}, ledger)
  Keeper.unmarked(top, :firm, ledger, :scanned(summary), PricedCatalog(costs, catalog))
}

fn surviving_ledger(top: io.Folder) -> Ledger { store.read_marks(top)?.ledger else Ledger {} }

// Unless they were lost, this catalog is the one on the disk, and there are no marks.
fn Keeper.unmarked(
  top: io.Folder,
  take standing: Standing,
  take ledger: Ledger,
  take recovery: Recovery,
  take priced: PricedCatalog,
) -> Keeper {
  from top

  Keeper {
    top,
    saved: proof_only(priced.catalog),
    priced,
    marks: Marks {},
    standing,
    ledger,
    recovery,
  }
}
