// Keeps the catalog in step with the library.
part keeper/restarting, keeper/saving

import io
import ./catalog { Book, Catalog, differs_only_under, is_same }
import ./changes { Change, book_after, is_covered, is_possible }
import ./destination
import ./energy { recheck_energy }
import ./incoming
import ./ledger { Ledger }
import ./library
import ./marks {
  Marks, has_no_overlap, is_book_covered, is_any_covered_in, is_folder_covered, is_still_covered,
}
import ./places { Folder, Place }
import ./policy
import ./pricing { PricedCatalog }
import ./rescanning
import ./store { was_lost }

// Why a change wasn't begun. Other modules have reasons of their own, such as `BadDestination`.
pub type Refusal =
  | no_such_book(label: Text)
  | out_of_date(label: Text)
  | not_copied(io.Error)
  | no_room

pub Refusal is Shown {
  fn text(self) -> Text {
    match self {
      :no_such_book(label) => "there's no book at {label}"
      :out_of_date(label) => "{label} isn't as the catalog has it, so check its spelling or rescan"
      :not_copied(problem) => "the book wasn't copied: {problem}"
      :no_room => "the disk is too full to move a book, so remove one first"
    }
  }
}

// How far a keeper can rely on what's on the disk. A save makes it `firm`.
type Standing =
  | firm        // The marks are durable, and so is all that the catalog records.
  | unsynced    // A power cut could still undo the marks, or a change that's under them.
  | over_limit  // Besides that, the marks cost too much to recheck, so none may be kept.
  | lost        // The saved catalog or the marks are missing or damaged.

fn Standing.needs_save(self) -> Bool { self is :over_limit | :lost }

// The caller has to hold the library's lock for as long as it has one of these. After a method
// fails with an `io.Error`, it has to call `recover` before any other.
pub type Keeper {
  top: read io.Folder,
  pub readonly priced: PricedCatalog,  // It's up to date, while the saved one lags behind.
  saved: ProofOnly<Catalog>,           // The one that was last saved.
  marks: Marks,                        // The ones that were last written.
  gained_bytes: Int = 0,               // The most that the next save adds to the catalog's file.
  standing: Standing,
  ledger: Ledger,
  pub readonly recovery: Recovery,
  pub readonly why_unsaved: Unwritable? = none,  // If the restart couldn't save.
}
  // Any folder or book that differs from the saved catalog is marked.
  claim @standing is :lost or differs_only_under(@marks, @saved, @priced.catalog)

  // Rechecking the marks costs no more than the limit.
  claim @standing.needs_save()
    or recheck_energy(@priced.costs, @marks, @priced.catalog) <= @priced.costs.recheck_limit

  // Nothing would be rechecked twice.
  claim @standing.needs_save() or has_no_overlap(@marks)

  // `marks` and `saved` are what's on the disk, so neither changes without a write.
  claim every method except [recover] {
    store.write_marks failed _ or are_marks_on_disk(@marks, old @marks)
  }

  claim every method except [recover] {
    store.write_catalog failed _ or is_catalog_on_disk(@saved, old @saved)
  }

  // Even after a write has failed, each is one that has reached the disk.
  claim every method except [recover] {
    identical(@marks, old @marks)
      or (any store.write_marks(_, written, _) returned _ { identical(written, @marks) })
      or any store.has_marks(_, found, _) returned true { identical(found, @marks) }
  }

  claim every method except [recover] {
    identical(@saved, old @saved)
      or any store.write_catalog(_, written) returned _ { identical(written, @saved) }
  }

// Whether these are the marks that were last written, given those that were there to begin with.
spec fn are_marks_on_disk(marks: Marks, at_first: Marks) -> Bool {
  (store.write_marks never called and identical(marks, at_first))
    or (last store.write_marks(_, written, _) returned _ and identical(marks, written))
}

spec fn is_catalog_on_disk(catalog: Catalog, at_first: Catalog) -> Bool {
  (store.write_catalog never called and identical(catalog, at_first))
    or (last store.write_catalog(_, written) returned _ and identical(catalog, written))
}

// Free space that's kept for the marks, and for files that are rounded up to whole blocks. A move
// may use half of it, so that a library that adds have filled can still be tidied.
const add_margin_bytes = 1024 * 1024
const move_margin_bytes = 512 * 1024

// Copies the file `source`, which is below `inbox`, into the library.
pub fn Keeper.add(edit self, inbox: io.Folder, source: Str, to: Place) {
  // The copy takes a place that was free, and no other book changes.
  claim if succeeds {
    (old @priced.catalog).book_at(to) is none
      and last incoming.receive returned book
      and @priced.catalog.book_at(to) == book
  }

  claim every other: Place {
    other == to or @priced.catalog.book_at(other) == (old @priced.catalog).book_at(other)
  }

  // Nothing is marked or made for it until the disk has taken its names.
  claim before Keeper.make(_, _) { destination.try_names(_, to) returned _ }
  claim succeeds or (fails io.Error(_)) or library.carry_out never called

  @prepare_for(to)
  book = incoming.receive(
    @top,
    inbox,
    source,
    @room_needed(to) + add_margin_bytes,
    () => destination.try_names(@top, to),
  ) catch io.Error(e) {
    incoming.discard(@top)
    fail Refusal.not_copied(e)
  }

  @make(:add(book, to)) catch e {
    if e is not io.Error(_) { incoming.discard(@top) }
    fail e
  }
}

pub fn Keeper.move(edit self, from: Place, to: Place) {
  // The same book goes to a place that was free, and no other book changes.
  claim if succeeds {
    (old @priced.catalog).book_at(to) is none
      and @priced.catalog.book_at(to) == (old @priced.catalog).book_at(from)
      and @priced.catalog.book_at(from) is none
  }

  claim every other: Place {
    other == from
      or other == to
      or @priced.catalog.book_at(other) == (old @priced.catalog).book_at(other)
  }

  // Nothing is marked or made for it until the disk has taken its names.
  claim before Keeper.make(_, _) { destination.try_names(_, to) returned _ }
  claim succeeds or (fails io.Error(_)) or library.carry_out never called

  book = @find(from)
  @prepare_for(to)
  if not store.has_room(@top, 0, @room_needed(to) + move_margin_bytes) { fail Refusal.no_room }
  destination.try_names(@top, to) catch io.Error(e) { fail_write(e) }
  @make(:move(book, from, to))
}

pub fn Keeper.remove(edit self, from: Place) {
  claim if succeeds { @priced.catalog.book_at(from) is none }
  claim every other: Place {
    other == from or @priced.catalog.book_at(other) == (old @priced.catalog).book_at(other)
  }

  claim succeeds or (fails io.Error(_)) or library.carry_out never called

  _ = @find(from)
  @make_firm()
  @make(:remove(from))
}

fn Keeper.make(edit self, change: Change) {
  proved require @standing is :firm
  proved require is_possible(change, @priced.catalog)
  claim every place: Place {
    @priced.catalog.book_at(place)
      == if succeeds {
        book_after(change, old @priced.catalog, place)
      } else {
        (old @priced.catalog).book_at(place)
      }
  }

  // By the time that the change begins, marks on the disk cover each folder and book that it
  // affects.
  claim before library.carry_out(_, begun) {
    every marks: Marks {
      if are_marks_on_disk(marks, old @marks) { is_covered(begun, old @priced.catalog, marks) }
    }
  }

  claim before library.carry_out(_, _) { store.write_marks never failed _ }

  // Once it has begun, only the disk can stop it.
  claim succeeds or (fails io.Error(_)) or library.carry_out never called

  // No folder or book loses its mark unless the catalog has just been saved.
  claim before store.write_marks(_, marks, _) {
    (last store.write_catalog(_, written) returned _ and identical(written, old @priced.catalog))
      or is_still_covered(old @marks, marks)
  }

  plan = policy.plan(@priced, @marks, change)

  // This is counted now, so that it's stored along with the change's mark.
  eager_saves = @ledger.eager_saves
  @ledger.eager_saves.add(@priced.save_cost)
  {
    match take plan {
      :go_ahead => {}
      :mark(marks) => @mark(marks)
      :save_then_mark(marks) => @save_then_mark(marks, change)
    }
  } catch e {
    @ledger.eager_saves = eager_saves
    fail e
  }

  @carry_out(change)
}

// Every change to the library goes through here.
fn Keeper.carry_out(edit self, change: Change) {
  // However far the change gets, it's under marks that were written first, and within the limit.
  proved require @standing is :firm
  proved require is_possible(change, @priced.catalog)
  proved require is_covered(change, @priced.catalog, @marks)
  proved require policy.is_within_limit(@priced, @marks, change)

  _lock = store.hold_off_scans(@top)
  library.carry_out(@top, change)
  if change is :add(_, to) | :move(_, _, to) {
    @gained_bytes += store.gain_in_bytes(@priced.catalog, to)
  }

  @priced.apply(change)
}

// Vets the place that a book is going to, and then makes any save that has to come first.
fn Keeper.prepare_for(edit self, to: Place) {
  claim if succeeds { @standing is :firm and @priced.catalog.book_at(to) is none }

  destination.vet(@top, @priced.catalog, to)
  @make_firm()
  if destination.has_misleading_mark(@priced.catalog, @marks, to) { @save() }
}

// The free space that it takes to make the folders for a book at `to`, and still be able to save.
fn Keeper.room_needed(self, to: Place) -> Int {
  @priced.catalog.missing_folders(to.folder).size * store.folder_bytes(@top)
    + store.spare_bytes(@top, @gained_bytes + store.gain_in_bytes(@priced.catalog, to))
}

fn Keeper.find(self, place: Place) -> Book {
  book = @priced.catalog.book_at(place) else fail Refusal.no_such_book(place.label())
  if not (@top.stat(place.path()) is some(file) and file.kind is :file and file.size == book.size) {
    fail Refusal.out_of_date(place.label())
  }

  book
}
