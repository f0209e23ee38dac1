// Decides what to write before a change, so as to spend little energy and stay within the limit.
import ./catalog { Catalog }
import ./changes { Change }
import ./energy { Costs }
import ./marks { Marks }

pub type Plan =
  | go_ahead               // The marks on the disk already cover the change.
  | mark(Marks)            // Write these, which also cover all that the old ones did.
  | save_then_mark(Marks)  // Save the catalog, and start again with only these.

// The change's own folders would cost more to recheck than the limit allows.
pub data OverLimit { needed: Int, limit: Int }

pub OverLimit is Shown {
  fn text(self) -> LogLine {
    "this change needs a recheck_limit of at least {@needed}, and it's set to {@limit}"
  }
}

pub fn plan(costs: Costs, catalog: Catalog, marks: Marks, change: Change) -> Plan {
  folders = change.affected_folders(catalog)
  growth = costs.of_growth(catalog, change)

  kept = marks.covering(folders)
  kept_cost = costs.of_recheck(kept, catalog) + growth
  fits = kept_cost <= costs.recheck_limit
  if fits and folders.all(folder => marks.covers(folder)) { return :go_ahead }

  fresh = Marks {}.covering(folders)
  fresh_cost = costs.of_recheck(fresh, catalog) + growth
  if fresh_cost > costs.recheck_limit {
    fail OverLimit { needed: fresh_cost, limit: costs.recheck_limit }
  }

  if not fits or saving_pays(costs, costs.of_save(catalog), kept_cost - fresh_cost) {
    return :save_then_mark(fresh)
  }

  :mark(kept)
}

// An early save pays if it costs less than the recheck that it avoids, weighed by the chance that
// the battery dies.
fn saving_pays(costs: Costs, save_cost: Int, avoided_recheck: Int) -> Bool {
  i128(save_cost) * 100 < i128(avoided_recheck) * costs.power_loss_percent
}
