// How a keeper writes its marks and its catalog, and what it does when the disk won't take them.
part of keeper

// A mark or a save couldn't be written, since the disk is full or read-only. No change was begun,
// and the keeper can go on as it is.
pub data Unwritable { cause: io.Error }

pub Unwritable is Shown {
  fn text(self) -> LogLine { "{@cause}" }
}

fn fail_write(problem: io.Error) -> never {
  if store.is_unwritable(problem) { fail Unwritable { cause: problem } }
  fail problem
}

spec fn is_newly_saved(keeper: Keeper) -> Bool {
  (last store.write_catalog(_, written) returned _ and identical(written, keeper.saved))
    and (last store.write_marks(_, left, _) returned _ and left.is_empty())
}

// Saves the catalog and clears the marks, unless there's nothing to save.
pub fn Keeper.save(edit self) {
  claim before store.write_marks(_, _, _) {
    last store.write_catalog(_, written) returned _ and identical(written, old @priced.catalog)
  }

  claim if succeeds { @marks.is_empty() and @standing is :firm }
  claim if succeeds and (not (old @marks).is_empty() or (old @standing).needs_save()) {
    is_newly_saved(self)
  }

  claim every store.write_catalog(_, _) failed problem {
    fails and (fails Unwritable(_)) == store.is_unwritable(problem)
  }

  @sync()
  if not @marks.is_empty() or @standing.needs_save() {
    @save_catalog()
    prove recheck_energy(@priced.costs, Marks {}, @priced.catalog) == 0
    @mark(Marks {})
  }
}

// Finishes as much of a restart's work as any change needs.
fn Keeper.make_firm(edit self) {
  claim if succeeds { @standing is :firm }
  claim if succeeds and (old @standing).needs_save() { is_newly_saved(self) }

  if @standing.needs_save() { @save() } else { @sync() }
}

// Neither a save nor a change may build on anything that a power cut could still undo.
fn Keeper.sync(edit self) {
  claim @standing == old @standing or (old @standing is :unsynced and store.sync returned _)

  {
    match @standing {
      :firm => {}
      :lost => library.sync_everything(@top, @priced.catalog)
      :unsynced | :over_limit => {
        library.sync_folders(
          @top,
          @priced.catalog.shelves.keys().filter(folder => @marks.covers_any_in(folder)),
        )
        store.sync(@top)
      }
    }
  } catch e {
    fail_write(e)
  }

  if @standing is :unsynced { @standing = :firm }
}

// One write both clears the old marks and sets the new ones.
fn Keeper.save_then_mark(edit self, marks: Marks, change: Change) {
  proved require @standing is :firm
  proved require recheck_energy(@priced.costs, marks, @priced.catalog)
    <= @priced.costs.recheck_limit
  proved require has_no_overlap(marks)

  @save_catalog() catch Unwritable(problem) {
    // A save that would only spare energy doesn't hold up the change.
    kept = policy.marks_without_save(@priced, @marks, change) else fail problem
    return @mark(kept)
  }

  @mark(marks)
}

fn Keeper.mark(edit self, take marks: Marks) {
  // The rules hold for the new marks as well as the old, so it's safe to lose power at any point.
  proved require differs_only_under(marks, @saved, @priced.catalog)
  proved require recheck_energy(@priced.costs, marks, @priced.catalog)
    <= @priced.costs.recheck_limit
  proved require has_no_overlap(marks)
  claim if succeeds {
    last store.write_marks(_, written, _) returned _ and identical(written, @marks)
  }

  // If the write fails, the keeper goes by whichever marks it has left on the disk.
  claim identical(
    @marks,
    if succeeds or store.has_marks returned true { marks } else { old @marks },
  )
  claim if fails Unwritable(_) {
    last store.has_marks(_, sought, _) returned _ and identical(sought, marks)
  }

  claim if store.has_marks returned true { @standing is :unsynced }

  var ledger = @ledger
  ledger.marks.add(@priced.costs.write_marks)
  store.write_marks(@top, marks, ledger) catch e {
    // If only its last sync failed, the new file has taken the old one's place.
    if store.is_unwritable(e) and store.has_marks(@top, marks, ledger) {
      (@marks, @ledger, @standing) = (marks, ledger, :unsynced)
    }

    fail_write(e)
  }

  (@marks, @ledger, @standing) = (marks, ledger, :firm)
}

// If this fails, the disk has the old catalog or the new one, and the marks suffice for either.
fn Keeper.save_catalog(edit self) {
  store.write_catalog(@top, @priced.catalog) catch e { fail_write(e) }
  @saved = proof_only(@priced.catalog)
  @gained_bytes = 0
  @ledger.saves.add(@priced.save_cost)
}
