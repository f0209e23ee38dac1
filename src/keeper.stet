// Keeps the catalog in step with the library.
import io
import ./catalog { Book, Catalog }
import ./changes { Change }
import ./energy { Costs }
import ./incoming
import ./ledger { Ledger }
import ./library
import ./marks { Marks }
import ./places { Place }
import ./policy
import ./store

// What a keeper had to read before it could trust its catalog.
pub type Recovery = nothing | rechecked(summary: Text) | scanned(summary: Text)

pub fn Recovery.message(self) -> Text {
  match self {
    :nothing => "nothing to recheck"
    :rechecked(summary) => "rechecked {summary}"
    :scanned(summary) => "scanned {summary}"
  }
}

// Why a change wasn't begun. A label names the book or folder that's at fault.
pub type Refusal =
  | no_such_book(label: Text)
  | taken(label: Text)
  | out_of_date(label: Text)
  | final_dot(label: Text)
  | not_copied(io.Error)

pub Refusal is Shown {
  fn text(self) -> Text {
    match self {
      :no_such_book(label) => "there's no book at {label}"
      :taken(label) => "the name {label} is taken"
      :out_of_date(label) => "{label} isn't as the catalog has it, so check its spelling or rescan"
      :final_dot(label) => "this disk would drop the dot at the end of a name in {label}"
      :not_copied(problem) => "the book wasn't copied: {problem}"
    }
  }
}

// The caller has to hold the library's lock for as long as it has one of these. After a method
// fails with an `io.Error`, it has to call `recover` before any other.
pub type Keeper {
  top: read io.Folder,
  costs: Costs,
  pub readonly catalog: Catalog,  // It's up to date, while the saved one lags behind.
  marks: Marks,                   // The ones that are on the disk.
  ledger: Ledger,
  pub readonly recovery: Recovery,
}

// Starts from the saved catalog, and rechecks the marked folders.
pub fn Keeper.restart(top: io.Folder) -> Keeper {
  costs = store.read_costs(top)
  incoming.discard(top)
  (some(saved), some(file)) = (store.read_catalog(top), store.read_marks(top)) else {
    Log.line("shelves: the catalog or the marks are missing or damaged, so every book will be read")
    var keeper = Keeper.from_full_scan(top, costs)
    keeper.finish_recovery(costs.of_full_scan(keeper.catalog))
    return keeper
  }

  store.MarksFile { marks, ledger } = file
  if marks.count() == 0 {
    return Keeper { top, costs, catalog: saved, marks, ledger, recovery: :nothing }
  }

  found = library.scan_marked(top, marks)
  library.sync_folders(top, found.shelves.keys())
  catalog = saved.rechecked(marks, found)
  var keeper = Keeper { top, costs, catalog, marks, ledger, recovery: :rechecked(found.summary()) }
  keeper.finish_recovery(costs.of_full_scan(found))
  keeper
}

// Forgets what's in memory, and restarts. If this fails too, the keeper mustn't be used again.
pub fn Keeper.recover(edit self) { self = Keeper.restart(@top) }

// Starts from a full scan, which also finds what other programs have changed. Any keeper would have
// to do the same, so it stays out of the ledger.
pub fn Keeper.rescan(top: io.Folder) -> Keeper {
  keeper = Keeper.from_full_scan(top, store.read_costs(top))
  store.write_catalog(top, keeper.catalog)
  store.write_marks(top, Marks {}, keeper.ledger)
  keeper
}

// The caller has to save the catalog and clear the marks.
fn Keeper.from_full_scan(top: io.Folder, costs: Costs) -> Keeper {
  from top

  catalog = library.scan(top)

  // The catalog mustn't record anything that a power cut could still undo.
  top.sync_tree()
  ledger = store.read_marks(top)?.ledger else Ledger {}
  Keeper { top, costs, recovery: :scanned(catalog.summary()), catalog, marks: Marks {}, ledger }
}

fn Keeper.finish_recovery(edit self, scan_cost: Int) {
  @ledger.recoveries.add(scan_cost)
  @ledger.full_scans.add(@costs.of_full_scan(@catalog) + @costs.of_save(@catalog))
  @save_then_mark(Marks {})
}

// Copies the file `source`, which is below `inbox`, into the library.
pub fn Keeper.add(edit self, inbox: io.Folder, source: Str, to: Place) {
  @check_free(to)
  book = incoming.receive(@top, inbox.open(source), store.spare_bytes(@top)) catch e {
    incoming.discard(@top)
    fail Refusal.not_copied(e)
  }

  @make(:add(book, to)) catch policy.OverLimit(refusal) {
    incoming.discard(@top)
    fail refusal
  }
}

pub fn Keeper.move(edit self, from: Place, to: Place) {
  book = @find(from)
  @check_free(to)
  @make(:move(book, from, to))
}

pub fn Keeper.remove(edit self, from: Place) {
  _ = @find(from)
  @make(:remove(from))
}

// Saves the catalog and clears the marks, if there are any.
pub fn Keeper.save(edit self) {
  if @marks.count() > 0 { @save_then_mark(Marks {}) }
}

// Every change to the library goes through here.
fn Keeper.make(edit self, change: Change) {
  match policy.plan(@costs, @catalog, @marks, change) {
    :go_ahead => {}
    :mark(marks) => @mark(marks)
    :save_then_mark(marks) => @save_then_mark(marks)
  }

  library.carry_out(@top, change)
  change.apply(edit @catalog)
  @ledger.eager_saves.add(@costs.of_save(@catalog))
}

fn Keeper.mark(edit self, marks: Marks) {
  @ledger.marks.add(@costs.write_marks)
  store.write_marks(@top, marks, @ledger)
  @marks = marks
}

// One write both clears the old marks and sets the new ones.
fn Keeper.save_then_mark(edit self, marks: Marks) {
  store.write_catalog(@top, @catalog)
  @ledger.saves.add(@costs.of_save(@catalog))
  @mark(marks)
}

fn Keeper.find(self, place: Place) -> Book {
  book = @catalog.book_at(place) else fail Refusal.no_such_book(place.label())
  if not (@top.stat(place.path()) is some(file) and file.kind is :file and file.size == book.size) {
    fail Refusal.out_of_date(place.label())
  }

  book
}

// Asks the disk too, since it may hold a link by that name, or ignore the case of letters.
fn Keeper.check_free(self, place: Place) {
  if "{place.path()}/".contains("./") and store.drops_final_dots(@top) {
    fail Refusal.final_dot(place.label())
  }

  if @catalog.missing_folders(place.folder).first() is some(first_new) {
    if @top.exists(places.path_of(first_new)) { fail Refusal.taken(places.label_of(first_new)) }
  } else if @catalog.book_at(place) is not none or @top.exists(place.path()) {
    fail Refusal.taken(place.label())
  }
}
