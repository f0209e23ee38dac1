// Totals of the estimated energy that's been spent, and the report on them.
import unicode
import ./catalog { Catalog }
import ./pricing { PricedCatalog }

pub data Tally { count: Int = 0, microjoules: Int = 0 }

pub fn Tally.add(edit self, microjoules: Int) {
  @count += 1
  @microjoules += microjoules
}

pub data Ledger {
  marks: Tally = Tally {},       // each write of the marks, including one that clears them
  saves: Tally = Tally {},       // each save of the catalog
  recoveries: Tally = Tally {},  // each restart that had to read books

  // What simpler keepers would have spent.
  full_scans: Tally = Tally {},   // a full scan and a save, for each of those recoveries
  eager_saves: Tally = Tally {},  // a save for each change
}

// Adds a recovery that read `found`, and ended with `priced`. Its save is counted once it's made.
pub fn Ledger.with_recovery(self, found: Catalog, priced: PricedCatalog) -> Ledger {
  var ledger = self
  ledger.recoveries.add(found.shelves.map((_, shelf) => priced.costs.of_shelf(shelf)).sum())
  ledger.full_scans.add(priced.tree_cost([]) + priced.save_cost)
  ledger
}

pub fn Ledger.report(self) -> Text {
  spent = @marks.microjoules + @saves.microjoules + @recoveries.microjoules
  rows: List<List<Text>> = [
    ["estimated energy", "times", "joules", "share"],
    row("marks", @marks) + [share(@marks.microjoules, spent)],
    row("saves", @saves) + [share(@saves.microjoules, spent)],
    row("recovery", @recoveries) + [share(@recoveries.microjoules, spent)],
    ["total", "", joules(spent)],
    [],
    ["for comparison"],
    row("a full scan and save at each recovery", @full_scans),
    row("a save after each change", @eager_saves),
  ]

  unicode.format_table(rows, [:left, :right, :right, :right])
}

fn row(title: Str, tally: Tally) -> List<Text> {
  [title, tally.count.with_commas(), joules(tally.microjoules)]
}

fn joules(microjoules: Int) -> Text {
  "{(microjoules / 1_000_000).with_commas()}.{(microjoules % 1_000_000).zero_pad(6)}"
}

fn share(part: Int, whole: Int) -> Text {
  if whole == 0 { "-" } else { "{(100.0 * F64(part) / F64(whole)).to_fixed(1)}%" }
}

expect joules(1_234_000_056) == "1,234.000056"
expect share(1, 3) == "33.3%" and share(0, 0) == "-"
