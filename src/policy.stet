// Decides what to write before a change, so as to spend little energy and stay within the limit.
import ./catalog { Catalog }
import ./changes { Change, affects }
import ./energy { Costs, growth_energy, recheck_energy }
import ./marks { Marks, are_apart, is_marked }
import ./places { Folder }

pub type Plan =
  | go_ahead               // The marks on the disk already cover the change.
  | mark(Marks)            // Write these, which also cover all that the old ones did.
  | save_then_mark(Marks)  // Save the catalog, and start again with only these.

// The change's own folders would cost more to recheck than the limit allows.
pub data OverLimit { needed: Int, limit: Int }

pub OverLimit is Shown {
  fn text(self) -> LogLine {
    "this change needs a recheck_limit of at least {@needed}, and it's set to {@limit}"
  }
}

// The marks that are on the disk once a plan has been followed.
pub spec fn marks_after(plan: Plan, marks: Marks) -> Marks {
  match plan {
    :go_ahead => marks
    :mark(written) | :save_then_mark(written) => written
  }
}

pub fn plan(costs: Costs, catalog: Catalog, marks: Marks, change: Change) -> Plan {
  // Each folder that the change affects is marked.
  claim if succeeds {
    every folder: Folder {
      if affects(change, catalog, folder) { is_marked(marks_after(result, marks), folder) }
    }
  }

  // No folder loses its mark without a save.
  claim if succeeds and result is :mark(written) {
    every folder: Folder {
      if is_marked(marks, folder) { is_marked(written, folder) }
    }
  }

  // No folder gets a second mark.
  claim if succeeds and are_apart(marks) { are_apart(marks_after(result, marks)) }

  // The marks are within the limit, with room for what the change adds.
  claim if succeeds {
    recheck_energy(costs, marks_after(result, marks), catalog)
        + growth_energy(costs, catalog, change)
      <= costs.recheck_limit
  }

  // A change is refused only if marks on just its own folders would be over the limit.
  claim if fails {
    recheck_energy(costs, Marks {}.covering(change.affected_folders(catalog)), catalog)
        + growth_energy(costs, catalog, change)
      > costs.recheck_limit
  }

  folders = change.affected_folders(catalog)
  growth = costs.of_growth(catalog, change)

  kept = marks.covering(folders)
  kept_cost = costs.of_recheck(kept, catalog) + growth
  fits = kept_cost <= costs.recheck_limit
  if fits and folders.all(folder => marks.covers(folder)) { return :go_ahead }

  fresh = Marks {}.covering(folders)
  fresh_cost = costs.of_recheck(fresh, catalog) + growth
  if fresh_cost > costs.recheck_limit {
    fail OverLimit { needed: fresh_cost, limit: costs.recheck_limit }
  }

  if not fits or saving_pays(costs, costs.of_save(catalog), kept_cost - fresh_cost) {
    return :save_then_mark(fresh)
  }

  for folder in folders {
    if marks.covers(folder) { continue }
    if widen_above(costs, catalog, kept, folder, kept_cost - growth, growth) is some(wide) {
      return :mark(wide)
    }
  }

  :mark(kept)
}

// The marks to write in place of a save that can't be made, or none if the limit calls for the
// save.
pub fn marks_without_save(costs: Costs, catalog: Catalog, marks: Marks, change: Change) -> Marks? {
  kept = marks.covering(change.affected_folders(catalog))
  cost = costs.of_recheck(kept, catalog) + costs.of_growth(catalog, change)
  if cost <= costs.recheck_limit { kept } else { none }
}

// Finds the outermost folder, on the way down to `folder`, whose marks are worth making into one.
fn widen_above(
  costs: Costs,
  catalog: Catalog,
  marks: Marks,
  folder: Folder,
  recheck_now: Int,
  growth: Int,
) -> Marks? {
  claim if result is some(wide) {
    recheck_energy(costs, wide, catalog) + growth <= costs.recheck_limit and every other: Folder {
      if is_marked(marks, other) { is_marked(wide, other) }
    }
  }

  claim if result is some(wide) and are_apart(marks) {
    are_apart(wide) or any tree in marks.trees { folder.starts_with(tree) }
  }

  for depth in 0..folder.size + 1 {
    top = copy folder[..depth]
    replaced = marks.count_within(top)
    if replaced < 2 { break }

    wide = marks.widened(top)
    recheck = costs.of_recheck(wide, catalog)
    if recheck + growth > costs.recheck_limit { continue }
    if widening_pays(costs, replaced, recheck - recheck_now, costs.of_save(catalog)) { return wide }
  }

  none
}

// A wide mark makes later changes below it free to mark, but nobody knows how many will come. So,
// as with renting or buying, widen once the narrow marks have cost as much as the wide one will.
// Its extra recheck costs twice: it's done if the battery dies, and it uses up a share of the
// limit, which brings the next save that much nearer.
fn widening_pays(costs: Costs, replaced: Int, extra_recheck: Int, save_cost: Int) -> Bool {
  // Both sides are multiplied by 100 times the limit, so that nothing is divided.
  limit = i128(costs.recheck_limit)
  spent = i128(replaced) * costs.write_marks * 100 * limit
  spent >= i128(extra_recheck) * (limit * costs.power_loss_percent + i128(save_cost) * 100)
}

// An early save pays if it costs less than the recheck that it avoids, weighed by the chance that
// the battery dies.
fn saving_pays(costs: Costs, save_cost: Int, avoided_recheck: Int) -> Bool {
  i128(save_cost) * 100 < i128(avoided_recheck) * costs.power_loss_percent
}
