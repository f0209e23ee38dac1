// How a keeper adds, moves and removes a book: it checks the request, marks it, and carries it out.
part of keeper

// Why a change wasn't begun. Other modules have reasons of their own, such as `BadDestination`.
pub type Refusal =
  | no_such_book(label: Text)
  | out_of_date(label: Text)
  | not_copied(io.Error)
  | no_room

pub Refusal is Shown {
  fn text(self) -> Text {
    match self {
      :no_such_book(label) => "there's no book at {label}"
      :out_of_date(label) => "{label} isn't as the catalog has it, so check its spelling or rescan"
      :not_copied(problem) => "the book wasn't copied: {problem}"
      :no_room => "the disk is too full to move a book, so remove one first"
    }
  }
}

// Free space that's kept for the marks, and for files that are rounded up to whole blocks. A move
// may use half of it, so that a library that adds have filled can still be tidied.
const add_margin_bytes = 1024 * 1024
const move_margin_bytes = 512 * 1024

// Copies the file `source`, which is below `inbox`, into the library.
pub fn Keeper.add(edit self, inbox: io.Folder, source: Str, to: Place) {
  // The copy takes a place that was free, and no other book changes.
  claim if succeeds {
    (old @priced.catalog).book_at(to) is none
      and last incoming.receive returned book
      and @priced.catalog.book_at(to) == book
  }

  claim every other: Place {
    other == to or @priced.catalog.book_at(other) == (old @priced.catalog).book_at(other)
  }

  // Nothing is marked or made for it until the disk has taken its names.
  claim before Keeper.make(_, _) { destination.try_names(_, to) returned _ }
  claim succeeds or (fails io.Error(_)) or library.carry_out never called

  @prepare_for(to)
  book = incoming.receive(
    @top,
    inbox,
    source,
    @room_needed(to) + add_margin_bytes,
    () => destination.try_names(@top, to),
  ) catch io.Error(e) {
    incoming.discard(@top)
    fail Refusal.not_copied(e)
  }

  @make(:add(book, to)) catch e {
    if e is not io.Error(_) { incoming.discard(@top) }
    fail e
  }
}

pub fn Keeper.move(edit self, from: Place, to: Place) {
  // The same book goes to a place that was free, and no other book changes.
  claim if succeeds {
    (old @priced.catalog).book_at(to) is none
      and @priced.catalog.book_at(to) == (old @priced.catalog).book_at(from)
      and @priced.catalog.book_at(from) is none
  }

  claim every other: Place {
    other == from
      or other == to
      or @priced.catalog.book_at(other) == (old @priced.catalog).book_at(other)
  }

  // Nothing is marked or made for it until the disk has taken its names.
  claim before Keeper.make(_, _) { destination.try_names(_, to) returned _ }
  claim succeeds or (fails io.Error(_)) or library.carry_out never called

  book = @find(from)
  @prepare_for(to)
  if not store.has_room(@top, 0, @room_needed(to) + move_margin_bytes) { fail Refusal.no_room }
  destination.try_names(@top, to) catch io.Error(e) { fail_write(e) }
  @make(:move(book, from, to))
}

pub fn Keeper.remove(edit self, from: Place) {
  claim if succeeds { @priced.catalog.book_at(from) is none }
  claim every other: Place {
    other == from or @priced.catalog.book_at(other) == (old @priced.catalog).book_at(other)
  }

  claim succeeds or (fails io.Error(_)) or library.carry_out never called

  _ = @find(from)
  @make_firm()
  @make(:remove(from))
}

// Returns the catalog's book at this place, unless the disk plainly has something else there.
fn Keeper.find(self, place: Place) -> Book {
  book = @priced.catalog.book_at(place) else fail Refusal.no_such_book(place.label())
  if not (@top.stat(place.path()) is some(file) and file.kind is :file and file.size == book.size) {
    fail Refusal.out_of_date(place.label())
  }

  book
}

// Vets the place that a book is going to, and then makes any save that has to come first.
fn Keeper.prepare_for(edit self, to: Place) {
  claim if succeeds { @standing is :firm and @priced.catalog.book_at(to) is none }

  destination.vet(@top, @priced.catalog, to)
  @make_firm()
  if destination.has_misleading_mark(@priced.catalog, @marks, to) { @save() }
}

// The free space that it takes to make the folders for a book at `to`, and still be able to save.
fn Keeper.room_needed(self, to: Place) -> Int {
  @priced.catalog.missing_folders(to.folder).size * store.folder_bytes(@top)
    + store.spare_bytes(@top, @gained_bytes + store.gain_in_bytes(@priced.catalog, to))
}

// Writes whatever the policy asks for, and then carries the change out.
fn Keeper.make(edit self, change: Change) {
  proved require @standing is :firm
  proved require is_possible(change, @priced.catalog)
  claim every place: Place {
    @priced.catalog.book_at(place)
      == if succeeds {
        book_after(change, old @priced.catalog, place)
      } else {
        (old @priced.catalog).book_at(place)
      }
  }

  // By the time that the change begins, marks on the disk cover each folder and book that it
  // affects.
  claim before library.carry_out(_, begun) {
    every marks: Marks {
      if are_marks_on_disk(marks, old @marks) { is_covered(begun, old @priced.catalog, marks) }
    }
  }

  claim before library.carry_out(_, _) { store.write_marks never failed _ }

  // Once it has begun, only the disk can stop it.
  claim succeeds or (fails io.Error(_)) or library.carry_out never called

  // No folder or book loses its mark unless the catalog has just been saved.
  claim before store.write_marks(_, marks, _) {
    (last store.write_catalog(_, written) returned _ and identical(written, old @priced.catalog))
      or is_still_covered(old @marks, marks)
  }

  plan = policy.plan(@priced, @marks, change)

  // This is counted now, so that it's stored along with the change's mark.
  eager_saves = @ledger.eager_saves
  @ledger.eager_saves.add(@priced.save_cost)
  {
    match take plan {
      :go_ahead => {}
      :mark(marks) => @mark(marks)
      :save_then_mark(marks) => @save_then_mark(marks, change)
    }
  } catch e {
    @ledger.eager_saves = eager_saves
    fail e
  }

  @carry_out(change)
}

// Every change to the library goes through here.
fn Keeper.carry_out(edit self, change: Change) {
  // However far the change gets, it's under marks that were written first, and within the limit.
  proved require @standing is :firm
  proved require is_possible(change, @priced.catalog)
  proved require is_covered(change, @priced.catalog, @marks)
  proved require policy.is_within_limit(@priced, @marks, change)

  _lock = store.hold_off_scans(@top)
  library.carry_out(@top, change)
  if change is :add(_, to) | :move(_, _, to) {
    @gained_bytes += store.gain_in_bytes(@priced.catalog, to)
  }

  @priced.apply(change)
}
