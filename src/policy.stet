// Decides what to write before a change, so as to spend little energy and stay within the limit.
// To widen is to replace marks with one that covers more, which is either a shelf or a tree.
import ./changes { Change, is_covered }
import ./energy { growth_energy, own_energy, recheck_energy }
import ./marks { Marks, has_no_overlap, is_folder_covered, is_still_covered }
import ./places { Folder }
import ./pricing { PricedCatalog }

pub type Plan =
  | go_ahead               // The marks on the disk already cover the change.
  | mark(Marks)            // Write these, which also cover all that the old ones did.
  | save_then_mark(Marks)  // Save the catalog, and start again with only these.

// The change's own marks would cost more to recheck than the limit allows.
pub data OverLimit { needed: Int, limit: Int }

pub OverLimit is Shown {
  fn text(self) -> LogLine {
    "this change needs a recheck_limit of at least {@needed}, and it's set to {@limit}"
  }
}

// The marks that are on the disk once a plan has been followed.
pub spec fn marks_after(plan: Plan, marks: Marks) -> Marks {
  match plan {
    :go_ahead => marks
    :mark(written) | :save_then_mark(written) => written
  }
}

// Rechecking the marks fits in the limit, with room for what the change adds.
pub spec fn is_within_limit(priced: PricedCatalog, marks: Marks, change: Change) -> Bool {
  recheck_energy(priced.costs, marks, priced.catalog)
      + growth_energy(priced.costs, priced.catalog, change)
    <= priced.costs.recheck_limit
}

pub fn plan(priced: PricedCatalog, marks: Marks, change: Change) -> Plan {
  proved require has_no_overlap(marks)

  // Each folder that the change makes is marked, and each name that it fills or empties.
  claim if succeeds {
    is_covered(change, priced.catalog, marks_after(result, marks))
  }

  // No folder or book loses its mark without a save.
  claim if succeeds and result is :mark(written) { is_still_covered(marks, written) }

  // Nothing gets a second mark, and the marks never pass the limit.
  claim if succeeds { has_no_overlap(marks_after(result, marks)) }
  claim if succeeds { is_within_limit(priced, marks_after(result, marks), change) }

  // A change is refused only if just its own marks would be over the limit.
  claim if fails {
    not is_within_limit(priced, change.added_to(Marks {}, priced.catalog), change)
  }

  // So it's never refused because of other books, however many its folders hold.
  claim if fails {
    own_energy(priced.costs, priced.catalog, change) > priced.costs.recheck_limit
  }

  limit = priced.costs.recheck_limit
  kept = narrowest(priced, marks, change)
  if kept.cost <= limit and kept.newly_marked.is_empty() { return :go_ahead }

  fresh = narrowest(priced, Marks {}, change)
  prove fresh.cost <= own_energy(priced.costs, priced.catalog, change) by {
    match change {
      :add(_, place) | :remove(place) =>
        energy.other_books_cost_nothing(priced.costs, fresh.marks, priced.catalog, place, place)
      :move(_, from, to) =>
        energy.other_books_cost_nothing(priced.costs, fresh.marks, priced.catalog, from, to)
    }
  }

  if fresh.cost > limit { fail OverLimit { needed: fresh.cost, limit } }
  if kept.cost > limit or saving_pays(priced, kept.cost - fresh.cost) {
    return :save_then_mark(marks_to_write(priced, change, fresh))
  }

  :mark(marks_to_write(priced, change, kept))
}

// The marks to write in place of a save that can't be made, or none if the limit calls for the
// save.
pub fn marks_without_save(priced: PricedCatalog, marks: Marks, change: Change) -> Marks? {
  proved require has_no_overlap(marks)

  kept = narrowest(priced, marks, change)
  if kept.cost > priced.costs.recheck_limit { return none }
  marks_to_write(priced, change, kept)
}

// Marks that cover a change, and that may yet be widened.
data Draft {
  marks: Marks,
  growth: Int,                 // what the change adds to a recheck
  cost: Int,                   // rechecking the marks, along with that growth
  newly_marked: List<Folder>,  // the folders in which the change needed a mark
}

// Returns `marks`, with just those that the change needs besides.
fn narrowest(priced: PricedCatalog, marks: Marks, change: Change) -> Draft {
  proved require has_no_overlap(marks)

  needed = change.added_to(marks, priced.catalog)
  growth = priced.growth_cost(change)
  cost = priced.recheck_cost(needed) + growth
  Draft {
    marks: needed,
    growth,
    cost,
    newly_marked: change.unmarked_folders(marks, priced.catalog),
  }
}

// Widens a draft's marks where that fits and pays: first to shelves, and then to at most one tree.
fn marks_to_write(priced: PricedCatalog, change: Change, take draft: Draft) -> Marks {
  proved require has_no_overlap(draft.marks), is_within_limit(priced, draft.marks, change)
  proved require draft.growth == growth_energy(priced.costs, priced.catalog, change)
  claim is_still_covered(old draft.marks, result) and has_no_overlap(result)
  claim is_within_limit(priced, result, change)

  for place in change.places() { draft.widen_to_shelf(priced, place.folder) }
  for folder in draft.newly_marked {
    if draft.widened_to_tree(priced, folder) is some(wider) { return wider }
  }

  draft.marks
}

// Replaces the folder's book marks with a shelf mark, if that's worth it.
fn Draft.widen_to_shelf(edit self, priced: PricedCatalog, folder: Folder) {
  proved require has_no_overlap(@marks)

  replaced = (@marks.books.get(folder) else return).size

  // There may be thousands of marks, so don't copy them to try a shelf that can't fit.
  if priced.catalog.shelves.get(folder) is some(shelf)
      and priced.costs.of_shelf(shelf) > priced.costs.recheck_limit {
    return
  }

  wider = @marks.with_shelves([folder])
  cost = priced.recheck_cost(wider) + @growth
  if cost <= priced.costs.recheck_limit and widening_pays(priced, replaced, cost - @cost) {
    (@marks, @cost) = (wider, cost)
  }
}

// Returns the marks with a tree on the outermost folder, on the way down to `folder`, where that's
// worth it. Returns none if there's no such folder.
fn Draft.widened_to_tree(self, priced: PricedCatalog, folder: Folder) -> Marks? {
  proved require has_no_overlap(@marks)
  claim if result is some(wider) { is_still_covered(@marks, wider) and has_no_overlap(wider) }
  claim if result is some(wider) {
    recheck_energy(priced.costs, wider, priced.catalog) + @growth <= priced.costs.recheck_limit
  }

  limit = priced.costs.recheck_limit
  for depth in 0..folder.size + 1 {
    top = copy folder[..depth]
    replaced = @marks.count_folders_within(top)
    if replaced < 2 { break }

    if priced.tree_cost(top) + @growth > limit { continue }
    wider = @marks.with_tree(top)
    cost = priced.recheck_cost(wider) + @growth
    if cost <= limit and widening_pays(priced, replaced, cost - @cost) { return wider }
  }

  none
}

// A shelf or a tree makes later changes under it free to mark, but nobody knows how many will come.
// So, as with renting or buying, widen once the marks that it replaces have cost as much as it
// will. Its extra recheck costs twice: it's done if the battery dies, and it uses up a share of the
// limit, which brings the next save that much nearer.
fn widening_pays(priced: PricedCatalog, replaced: Int, extra_recheck: Int) -> Bool {
  // Both sides are multiplied by 100 times the limit, so that nothing is divided.
  costs = priced.costs
  limit = i128(costs.recheck_limit)
  spent = i128(replaced) * costs.write_marks * 100 * limit
  spent >= i128(extra_recheck) * (limit * costs.power_loss_percent + i128(priced.save_cost) * 100)
}

// An early save pays if it costs less than the recheck that it avoids, weighed by the chance that
// the battery dies.
fn saving_pays(priced: PricedCatalog, avoided_recheck: Int) -> Bool {
  i128(priced.save_cost) * 100 < i128(avoided_recheck) * priced.costs.power_loss_percent
}
