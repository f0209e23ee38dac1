// Decides what to write before a change, so as to spend little energy and stay within the limit.
// To widen is to replace marks with one that covers more, which is either a shelf or a tree.
import ./changes { Change, is_covered }
import ./energy { Costs, growth_energy, own_energy, recheck_energy }
import ./marks { Marks, has_no_overlap, is_folder_covered, is_still_covered }
import ./places { Folder }
import ./pricing { PricedCatalog }

pub type Plan =
  | go_ahead               // The marks on the disk already cover the change.
  | mark(Marks)            // Write these, which also cover all that the old ones did.
  | save_then_mark(Marks)  // Save the catalog, and start again with only these.

// The change's own marks would cost more to recheck than the limit allows.
pub data OverLimit { needed: Int, limit: Int }

pub OverLimit is Shown {
  fn text(self) -> LogLine {
    "this change needs a recheck_limit of at least {@needed}, and it's set to {@limit}"
  }
}

// The marks that are on the disk once a plan has been followed.
pub spec fn marks_after(plan: Plan, marks: Marks) -> Marks {
  match plan {
    :go_ahead => marks
    :mark(written) | :save_then_mark(written) => written
  }
}

pub fn plan(priced: PricedCatalog, marks: Marks, change: Change) -> Plan {
  proved require has_no_overlap(marks)

  // Each folder that the change makes is marked, and each name that it fills or empties.
  claim if succeeds {
    is_covered(change, priced.catalog, marks_after(result, marks))
  }

  // No folder or book loses its mark without a save.
  claim if succeeds and result is :mark(written) { is_still_covered(marks, written) }

  // Nothing gets a second mark.
  claim if succeeds { has_no_overlap(marks_after(result, marks)) }

  // The marks are within the limit, with room for what the change adds.
  claim if succeeds {
    recheck_energy(priced.costs, marks_after(result, marks), priced.catalog)
        + growth_energy(priced.costs, priced.catalog, change)
      <= priced.costs.recheck_limit
  }

  // A change is refused only if just its own marks would be over the limit.
  claim if fails {
    recheck_energy(priced.costs, change.added_to(Marks {}, priced.catalog), priced.catalog)
        + growth_energy(priced.costs, priced.catalog, change)
      > priced.costs.recheck_limit
  }

  // So it's never refused because of other books, however many its folders hold.
  claim if fails {
    own_energy(priced.costs, priced.catalog, change) > priced.costs.recheck_limit
  }

  kept = narrowest(priced, marks, change)
  fits = kept.cost <= priced.costs.recheck_limit
  if fits and kept.newly_marked.is_empty() { return :go_ahead }

  fresh = narrowest(priced, Marks {}, change)
  prove fresh.cost <= own_energy(priced.costs, priced.catalog, change) by {
    match change {
      :add(_, place) | :remove(place) =>
        energy.other_books_cost_nothing(priced.costs, fresh.marks, priced.catalog, place, place)
      :move(_, from, to) =>
        energy.other_books_cost_nothing(priced.costs, fresh.marks, priced.catalog, from, to)
    }
  }

  if fresh.cost > priced.costs.recheck_limit {
    fail OverLimit { needed: fresh.cost, limit: priced.costs.recheck_limit }
  }

  if not fits or saving_pays(priced.costs, priced.save_cost, kept.cost - fresh.cost) {
    return :save_then_mark(marks_to_write(priced, change, fresh))
  }

  :mark(marks_to_write(priced, change, kept))
}

// The marks to write in place of a save that can't be made, or none if the limit calls for the
// save.
pub fn marks_without_save(priced: PricedCatalog, marks: Marks, change: Change) -> Marks? {
  proved require has_no_overlap(marks)

  kept = narrowest(priced, marks, change)
  if kept.cost > priced.costs.recheck_limit { return none }
  marks_to_write(priced, change, kept)
}

// The marks for a change, before any is widened.
data Draft {
  marks: Marks,
  cost: Int,                   // rechecking them, along with what the change adds
  newly_marked: List<Folder>,  // the folders in which the change needed a mark
}

// Returns `marks`, with just those that the change needs besides.
fn narrowest(priced: PricedCatalog, marks: Marks, change: Change) -> Draft {
  proved require has_no_overlap(marks)

  needed = change.added_to(marks, priced.catalog)
  cost = priced.recheck_cost(needed) + priced.growth_cost(change)
  Draft { marks: needed, cost, newly_marked: change.unmarked_folders(marks, priced.catalog) }
}

// Widens a draft's marks where that fits and pays.
fn marks_to_write(priced: PricedCatalog, change: Change, take narrow: Draft) -> Marks {
  proved require has_no_overlap(narrow.marks)
  proved require every folder in narrow.newly_marked, tree in narrow.marks.trees {
    not folder.starts_with(tree)
  }

  proved require recheck_energy(priced.costs, narrow.marks, priced.catalog)
      + growth_energy(priced.costs, priced.catalog, change)
    <= priced.costs.recheck_limit
  claim is_still_covered(old narrow.marks, result) and has_no_overlap(result)
  claim recheck_energy(priced.costs, result, priced.catalog)
      + growth_energy(priced.costs, priced.catalog, change)
    <= priced.costs.recheck_limit

  growth = priced.growth_cost(change)
  var recheck = narrow.cost - growth, written = take narrow.marks
  for place in change.places() {
    invariant identical(written.trees, old narrow.marks.trees)

    replaced = (written.books.get(place.folder) else continue).size

    // There may be thousands of marks, so don't copy them to try a shelf that can't fit.
    if priced.catalog.shelves.get(place.folder) is some(shelf)
        and priced.costs.of_shelf(shelf) > priced.costs.recheck_limit {
      continue
    }

    wide = written.with_shelves([place.folder])
    wide_recheck = priced.recheck_cost(wide)
    if wide_recheck + growth <= priced.costs.recheck_limit
        and widening_pays(priced.costs, replaced, wide_recheck - recheck, priced.save_cost) {
      (written, recheck) = (wide, wide_recheck)
    }
  }

  for folder in narrow.newly_marked {
    if widen_above(priced, written, folder, recheck, growth) is some(wide) { return wide }
  }

  written
}

// Finds the outermost folder, on the way down to `folder`, whose marks are worth making into one.
fn widen_above(
  priced: PricedCatalog,
  marks: Marks,
  folder: Folder,
  recheck_now: Int,
  growth: Int,
) -> Marks? {
  proved require has_no_overlap(marks)
  proved require every tree in marks.trees { not folder.starts_with(tree) }
  claim if result is some(wide) {
    recheck_energy(priced.costs, wide, priced.catalog) + growth <= priced.costs.recheck_limit
      and is_still_covered(marks, wide)
  }

  claim if result is some(wide) { has_no_overlap(wide) }

  for depth in 0..folder.size + 1 {
    top = copy folder[..depth]
    replaced = marks.count_folders_within(top)
    if replaced < 2 { break }

    if priced.tree_cost(top) + growth > priced.costs.recheck_limit { continue }
    wide = marks.with_tree(top)
    recheck = priced.recheck_cost(wide)
    if recheck + growth > priced.costs.recheck_limit { continue }
    if widening_pays(priced.costs, replaced, recheck - recheck_now, priced.save_cost) {
      return wide
    }
  }

  none
}

// A shelf or a tree makes later changes under it free to mark, but nobody knows how many will come.
// So, as with renting or buying, widen once the marks that it replaces have cost as much as it
// will. Its extra recheck costs twice: it's done if the battery dies, and it uses up a share of the
// limit, which brings the next save that much nearer.
fn widening_pays(costs: Costs, replaced: Int, extra_recheck: Int, save_cost: Int) -> Bool {
  // Both sides are multiplied by 100 times the limit, so that nothing is divided.
  limit = i128(costs.recheck_limit)
  spent = i128(replaced) * costs.write_marks * 100 * limit
  spent >= i128(extra_recheck) * (limit * costs.power_loss_percent + i128(save_cost) * 100)
}

// An early save pays if it costs less than the recheck that it avoids, weighed by the chance that
// the battery dies.
fn saving_pays(costs: Costs, save_cost: Int, avoided_recheck: Int) -> Bool {
  i128(save_cost) * 100 < i128(avoided_recheck) * costs.power_loss_percent
}
