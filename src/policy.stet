// Decides what to write before a change, so as to spend little energy and stay within the limit.
import ./catalog { Catalog }
import ./changes { Change, is_covered }
import ./energy { Costs, growth_energy, own_energy, recheck_energy }
import ./marks { Marks, are_apart, is_marked, is_within }
import ./places { Folder }

pub type Plan =
  | go_ahead               // The marks on the disk already cover the change.
  | mark(Marks)            // Write these, which also cover all that the old ones did.
  | save_then_mark(Marks)  // Save the catalog, and start again with only these.

// The change's own marks would cost more to recheck than the limit allows.
pub data OverLimit { needed: Int, limit: Int }

pub OverLimit is Shown {
  fn text(self) -> LogLine {
    "this change needs a recheck_limit of at least {@needed}, and it's set to {@limit}"
  }
}

// The marks that are on the disk once a plan has been followed.
pub spec fn marks_after(plan: Plan, marks: Marks) -> Marks {
  match plan {
    :go_ahead => marks
    :mark(written) | :save_then_mark(written) => written
  }
}

pub fn plan(costs: Costs, catalog: Catalog, marks: Marks, change: Change) -> Plan {
  // Each folder that the change makes is marked, and each name that it fills or empties.
  claim if succeeds { is_covered(change, catalog, marks_after(result, marks)) }

  // No folder or book loses its mark without a save.
  claim if succeeds and result is :mark(written) { is_within(marks, written) }

  // Nothing gets a second mark.
  claim if succeeds and are_apart(marks) { are_apart(marks_after(result, marks)) }

  // The marks are within the limit, with room for what the change adds.
  claim if succeeds {
    recheck_energy(costs, marks_after(result, marks), catalog)
        + growth_energy(costs, catalog, change)
      <= costs.recheck_limit
  }

  // A change is refused only if just its own marks would be over the limit.
  claim if fails {
    recheck_energy(costs, change.added_to(Marks {}, catalog), catalog)
        + growth_energy(costs, catalog, change)
      > costs.recheck_limit
  }

  // So it's never refused because of other books, however many its folders hold.
  claim if fails { own_energy(costs, catalog, change) > costs.recheck_limit }

  growth = costs.of_growth(catalog, change)
  kept_cost = costs.of_recheck(change.added_to(marks, catalog), catalog) + growth
  fits = kept_cost <= costs.recheck_limit
  if fits and change.unmarked_folders(marks, catalog).is_empty() { return :go_ahead }

  fresh = change.added_to(Marks {}, catalog)
  fresh_cost = costs.of_recheck(fresh, catalog) + growth
  prove fresh_cost <= own_energy(costs, catalog, change) by {
    match change {
      :add(_, place) | :remove(place) =>
        energy.other_books_cost_nothing(costs, fresh, catalog, place, place)
      :move(_, from, to) => energy.other_books_cost_nothing(costs, fresh, catalog, from, to)
    }
  }

  if fresh_cost > costs.recheck_limit {
    fail OverLimit { needed: fresh_cost, limit: costs.recheck_limit }
  }

  if not fits or saving_pays(costs, costs.of_save(catalog), kept_cost - fresh_cost) {
    return :save_then_mark(marks_to_write(costs, catalog, Marks {}, change))
  }

  :mark(marks_to_write(costs, catalog, marks, change))
}

// The marks to write in place of a save that can't be made, or none if the limit calls for the
// save.
pub fn marks_without_save(costs: Costs, catalog: Catalog, marks: Marks, change: Change) -> Marks? {
  kept = change.added_to(marks, catalog)
  cost = costs.of_recheck(kept, catalog) + costs.of_growth(catalog, change)
  if cost <= costs.recheck_limit { marks_to_write(costs, catalog, marks, change) } else { none }
}

// Adds the marks that the change needs, and widens them where that fits and pays.
fn marks_to_write(costs: Costs, catalog: Catalog, marks: Marks, change: Change) -> Marks {
  proved require recheck_energy(costs, change.added_to(marks, catalog), catalog)
      + growth_energy(costs, catalog, change)
    <= costs.recheck_limit
  claim is_covered(change, catalog, result) and is_within(marks, result)
  claim if are_apart(marks) { are_apart(result) }
  claim recheck_energy(costs, result, catalog) + growth_energy(costs, catalog, change)
    <= costs.recheck_limit

  growth = costs.of_growth(catalog, change)
  var written = change.added_to(marks, catalog)
  var recheck = costs.of_recheck(written, catalog)
  for place in change.places() {
    invariant identical(written.trees, marks.trees)

    replaced = (written.books.get(place.folder) else continue).size
    wide = written.covering([place.folder])
    wide_recheck = costs.of_recheck(wide, catalog)
    if wide_recheck + growth <= costs.recheck_limit
        and widening_pays(costs, replaced, wide_recheck - recheck, costs.of_save(catalog)) {
      (written, recheck) = (wide, wide_recheck)
    }
  }

  for folder in change.unmarked_folders(marks, catalog) {
    if widen_above(costs, catalog, written, folder, recheck, growth) is some(wide) { return wide }
  }

  written
}

// Finds the outermost folder, on the way down to `folder`, whose marks are worth making into one.
fn widen_above(
  costs: Costs,
  catalog: Catalog,
  marks: Marks,
  folder: Folder,
  recheck_now: Int,
  growth: Int,
) -> Marks? {
  claim if result is some(wide) {
    recheck_energy(costs, wide, catalog) + growth <= costs.recheck_limit and is_within(marks, wide)
  }

  claim if result is some(wide) and are_apart(marks) {
    are_apart(wide) or any tree in marks.trees { folder.starts_with(tree) }
  }

  for depth in 0..folder.size + 1 {
    top = copy folder[..depth]
    replaced = marks.count_within(top)
    if replaced < 2 { break }

    wide = marks.widened(top)
    recheck = costs.of_recheck(wide, catalog)
    if recheck + growth > costs.recheck_limit { continue }
    if widening_pays(costs, replaced, recheck - recheck_now, costs.of_save(catalog)) { return wide }
  }

  none
}

// A wide mark makes later changes below it free to mark, but nobody knows how many will come. So,
// as with renting or buying, widen once the narrow marks have cost as much as the wide one will.
// Its extra recheck costs twice: it's done if the battery dies, and it uses up a share of the
// limit, which brings the next save that much nearer.
fn widening_pays(costs: Costs, replaced: Int, extra_recheck: Int, save_cost: Int) -> Bool {
  // Both sides are multiplied by 100 times the limit, so that nothing is divided.
  limit = i128(costs.recheck_limit)
  spent = i128(replaced) * costs.write_marks * 100 * limit
  spent >= i128(extra_recheck) * (limit * costs.power_loss_percent + i128(save_cost) * 100)
}

// An early save pays if it costs less than the recheck that it avoids, weighed by the chance that
// the battery dies.
fn saving_pays(costs: Costs, save_cost: Int, avoided_recheck: Int) -> Bool {
  i128(save_cost) * 100 < i128(avoided_recheck) * costs.power_loss_percent
}
