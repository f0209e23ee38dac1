// Decides what to write before a change, so as to spend little energy and stay within the limit.
// To widen is to replace marks with one that covers more, which is either a shelf or a tree.
import ./catalog { Catalog }
import ./changes { Change, is_covered }
import ./energy { Costs, growth_energy, own_energy, recheck_energy }
import ./marks { Marks, has_no_overlap, is_folder_covered, is_still_covered }
import ./places { Folder }
import ./totals { Totals, are_totals_of }

pub type Plan =
  | go_ahead               // The marks on the disk already cover the change.
  | mark(Marks)            // Write these, which also cover all that the old ones did.
  | save_then_mark(Marks)  // Save the catalog, and start again with only these.

// The change's own marks would cost more to recheck than the limit allows.
pub data OverLimit { needed: Int, limit: Int }

pub OverLimit is Shown {
  fn text(self) -> LogLine {
    "this change needs a recheck_limit of at least {@needed}, and it's set to {@limit}"
  }
}

// The marks that are on the disk once a plan has been followed.
pub spec fn marks_after(plan: Plan, marks: Marks) -> Marks {
  match plan {
    :go_ahead => marks
    :mark(written) | :save_then_mark(written) => written
  }
}

pub fn plan(costs: Costs, catalog: Catalog, totals: Totals, marks: Marks, change: Change) -> Plan {
  proved require are_totals_of(totals, costs, catalog), has_no_overlap(marks)

  // Each folder that the change makes is marked, and each name that it fills or empties.
  claim if succeeds { is_covered(change, catalog, marks_after(result, marks)) }

  // No folder or book loses its mark without a save.
  claim if succeeds and result is :mark(written) { is_still_covered(marks, written) }

  // Nothing gets a second mark.
  claim if succeeds { has_no_overlap(marks_after(result, marks)) }

  // The marks are within the limit, with room for what the change adds.
  claim if succeeds {
    recheck_energy(costs, marks_after(result, marks), catalog)
        + growth_energy(costs, catalog, change)
      <= costs.recheck_limit
  }

  // A change is refused only if just its own marks would be over the limit.
  claim if fails {
    recheck_energy(costs, change.added_to(Marks {}, catalog), catalog)
        + growth_energy(costs, catalog, change)
      > costs.recheck_limit
  }

  // So it's never refused because of other books, however many its folders hold.
  claim if fails { own_energy(costs, catalog, change) > costs.recheck_limit }

  kept = narrowest(costs, catalog, totals, marks, change)
  fits = kept.cost <= costs.recheck_limit
  if fits and kept.newly_marked.is_empty() { return :go_ahead }

  fresh = narrowest(costs, catalog, totals, Marks {}, change)
  prove fresh.cost <= own_energy(costs, catalog, change) by {
    match change {
      :add(_, place) | :remove(place) =>
        energy.other_books_cost_nothing(costs, fresh.marks, catalog, place, place)
      :move(_, from, to) => energy.other_books_cost_nothing(costs, fresh.marks, catalog, from, to)
    }
  }

  if fresh.cost > costs.recheck_limit {
    fail OverLimit { needed: fresh.cost, limit: costs.recheck_limit }
  }

  if not fits or saving_pays(costs, totals.save, kept.cost - fresh.cost) {
    return :save_then_mark(marks_to_write(costs, catalog, totals, change, fresh))
  }

  :mark(marks_to_write(costs, catalog, totals, change, kept))
}

// The marks to write in place of a save that can't be made, or none if the limit calls for the
// save.
pub fn marks_without_save(
  costs: Costs,
  catalog: Catalog,
  totals: Totals,
  marks: Marks,
  change: Change,
) -> Marks? {
  proved require are_totals_of(totals, costs, catalog), has_no_overlap(marks)

  kept = narrowest(costs, catalog, totals, marks, change)
  if kept.cost > costs.recheck_limit { return none }
  marks_to_write(costs, catalog, totals, change, kept)
}

// The marks for a change, before any is widened.
data Draft {
  marks: Marks,
  cost: Int,                   // rechecking them, along with what the change adds
  newly_marked: List<Folder>,  // the folders in which the change needed a mark
}

// Returns `marks`, with just those that the change needs besides.
fn narrowest(
  costs: Costs,
  catalog: Catalog,
  totals: Totals,
  marks: Marks,
  change: Change,
) -> Draft {
  proved require are_totals_of(totals, costs, catalog), has_no_overlap(marks)

  needed = change.added_to(marks, catalog)
  cost = totals.of_recheck(costs, needed, catalog) + costs.of_growth(catalog, change)
  Draft { marks: needed, cost, newly_marked: change.unmarked_folders(marks, catalog) }
}

// Widens a draft's marks where that fits and pays.
fn marks_to_write(
  costs: Costs,
  catalog: Catalog,
  totals: Totals,
  change: Change,
  take narrow: Draft,
) -> Marks {
  proved require are_totals_of(totals, costs, catalog), has_no_overlap(narrow.marks)
  proved require every folder in narrow.newly_marked, tree in narrow.marks.trees {
    not folder.starts_with(tree)
  }

  proved require recheck_energy(costs, narrow.marks, catalog)
      + growth_energy(costs, catalog, change)
    <= costs.recheck_limit
  claim is_still_covered(old narrow.marks, result) and has_no_overlap(result)
  claim recheck_energy(costs, result, catalog) + growth_energy(costs, catalog, change)
    <= costs.recheck_limit

  growth = costs.of_growth(catalog, change)
  var recheck = narrow.cost - growth, written = take narrow.marks
  for place in change.places() {
    invariant identical(written.trees, old narrow.marks.trees)

    replaced = (written.books.get(place.folder) else continue).size

    // There may be thousands of marks, so don't copy them to try a shelf that can't fit.
    if catalog.shelves.get(place.folder) is some(shelf)
        and costs.of_shelf(shelf) > costs.recheck_limit {
      continue
    }

    wide = written.with_shelves([place.folder])
    wide_recheck = totals.of_recheck(costs, wide, catalog)
    if wide_recheck + growth <= costs.recheck_limit
        and widening_pays(costs, replaced, wide_recheck - recheck, totals.save) {
      (written, recheck) = (wide, wide_recheck)
    }
  }

  for folder in narrow.newly_marked {
    if widen_above(costs, catalog, totals, written, folder, recheck, growth) is some(wide) {
      return wide
    }
  }

  written
}

// Finds the outermost folder, on the way down to `folder`, whose marks are worth making into one.
fn widen_above(
  costs: Costs,
  catalog: Catalog,
  totals: Totals,
  marks: Marks,
  folder: Folder,
  recheck_now: Int,
  growth: Int,
) -> Marks? {
  proved require are_totals_of(totals, costs, catalog), has_no_overlap(marks)
  proved require every tree in marks.trees { not folder.starts_with(tree) }
  claim if result is some(wide) {
    recheck_energy(costs, wide, catalog) + growth <= costs.recheck_limit
      and is_still_covered(marks, wide)
  }

  claim if result is some(wide) { has_no_overlap(wide) }

  for depth in 0..folder.size + 1 {
    top = copy folder[..depth]
    replaced = marks.count_folders_within(top)
    if replaced < 2 { break }

    if totals.of_tree(top) + growth > costs.recheck_limit { continue }
    wide = marks.with_tree(top)
    recheck = totals.of_recheck(costs, wide, catalog)
    if recheck + growth > costs.recheck_limit { continue }
    if widening_pays(costs, replaced, recheck - recheck_now, totals.save) { return wide }
  }

  none
}

// A shelf or a tree makes later changes under it free to mark, but nobody knows how many will come.
// So, as with renting or buying, widen once the marks that it replaces have cost as much as it
// will. Its extra recheck costs twice: it's done if the battery dies, and it uses up a share of the
// limit, which brings the next save that much nearer.
fn widening_pays(costs: Costs, replaced: Int, extra_recheck: Int, save_cost: Int) -> Bool {
  // Both sides are multiplied by 100 times the limit, so that nothing is divided.
  limit = i128(costs.recheck_limit)
  spent = i128(replaced) * costs.write_marks * 100 * limit
  spent >= i128(extra_recheck) * (limit * costs.power_loss_percent + i128(save_cost) * 100)
}

// An early save pays if it costs less than the recheck that it avoids, weighed by the chance that
// the battery dies.
fn saving_pays(costs: Costs, save_cost: Int, avoided_recheck: Int) -> Bool {
  i128(save_cost) * 100 < i128(avoided_recheck) * costs.power_loss_percent
}
