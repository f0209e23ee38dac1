// Keeps the catalog in step with the library. This file has a keeper's state and the rules that it
// always obeys, and the parts have what it does.
part keeper/restarting, keeper/changing, keeper/saving

import io
import ./catalog { Book, Catalog, differs_only_under, is_same }
import ./changes { Change, book_after, is_covered, is_possible }
import ./destination
import ./energy { recheck_energy }
import ./incoming
import ./ledger { Ledger }
import ./library
import ./marks {
  Marks, has_no_overlap, is_any_covered_in, is_book_covered, is_folder_covered, is_still_covered,
}
import ./places { Folder, Place }
import ./policy
import ./pricing { PricedCatalog }
import ./rescanning
import ./store { was_lost }

// How far a keeper can rely on what's on the disk. A save makes it `firm`.
type Standing =
  | firm        // The marks are durable, and so is all that the catalog records.
  | unsynced    // A power cut could still undo the marks, or a change that's under them.
  | over_limit  // Besides that, the marks cost too much to recheck, so none may be kept.
  | lost        // The saved catalog or the marks are missing or damaged.

fn Standing.needs_save(self) -> Bool { self is :over_limit | :lost }

// The caller has to hold the library's lock for as long as it has one of these. After a method
// fails with an `io.Error`, it has to call `recover` before any other.
pub type Keeper {
  top: read io.Folder,
  pub readonly priced: PricedCatalog,  // It's up to date, while the saved one lags behind.
  saved: ProofOnly<Catalog>,           // The one that was last saved.
  marks: Marks,                        // The ones that were last written.
  gained_bytes: Int = 0,               // The most that the next save adds to the catalog's file.
  standing: Standing,
  ledger: Ledger,
  pub readonly recovery: Recovery,
  pub readonly why_unsaved: Unwritable? = none,  // If the restart couldn't save.
}
  // Any folder or book that differs from the saved catalog is marked.
  claim @standing is :lost or differs_only_under(@marks, @saved, @priced.catalog)

  // Rechecking the marks costs no more than the limit.
  claim @standing.needs_save()
    or recheck_energy(@priced.costs, @marks, @priced.catalog) <= @priced.costs.recheck_limit

  // Nothing would be rechecked twice.
  claim @standing.needs_save() or has_no_overlap(@marks)

  // `marks` and `saved` are what's on the disk, so neither changes without a write.
  claim every method except [recover] {
    store.write_marks failed _ or are_marks_on_disk(@marks, old @marks)
  }

  claim every method except [recover] {
    store.write_catalog failed _
      or (store.write_catalog never called and identical(@saved, old @saved))
      or (last store.write_catalog(_, written) returned _ and identical(@saved, written))
  }

  // Even after a write has failed, each is one that has reached the disk.
  claim every method except [recover] {
    identical(@marks, old @marks)
      or (any store.write_marks(_, written, _) returned _ { identical(written, @marks) })
      or any store.has_marks(_, found, _) returned true { identical(found, @marks) }
  }

  claim every method except [recover] {
    identical(@saved, old @saved)
      or any store.write_catalog(_, written) returned _ { identical(written, @saved) }
  }

// Whether these are the marks that were last written, given those that were there to begin with.
spec fn are_marks_on_disk(marks: Marks, at_first: Marks) -> Bool {
  (store.write_marks never called and identical(marks, at_first))
    or (last store.write_marks(_, written, _) returned _ and identical(marks, written))
}
