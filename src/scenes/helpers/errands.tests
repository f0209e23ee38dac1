// Runs of changes that several scenes make.
import server/scenarios { read_file, write_file }
import /src/energy { Costs }
import /src/main { shelves }
import /src/samples { plain_costs }
import ./disk { change_costs }

// Four changes to the `classics`. With `tight_costs`, the second widens the marks on Fiction, and
// the fourth needs a save.
pub table Errand | request: Str                                   | from: Str?                 | to: Str?                 | contents: Str {
  remove_emma    | "remove Fiction/Austen/emma.epub"              | "Fiction/Austen/emma.epub" | none                     | "emma"
  rename_moon    | "move Fiction/Verne/moon.epub Fiction/Verne/m" | "Fiction/Verne/moon.epub"  | "Fiction/Verne/m"        | "moon"
  add_wells      | "add new.epub Fiction/Wells/new.epub"          | none                       | "Fiction/Wells/new.epub" | "a new book"
  move_odes      | "move Poetry/odes.epub Old/Greek/odes.epub"    | "Poetry/odes.epub"         | "Old/Greek/odes.epub"    | "odes"
}

// Checks that the book is neither lost nor half copied, that the change is made if the reply was
// `ok`, and that it isn't if it was refused. The reply is none if there wasn't one.
pub fn Errand.expect_outcome(self, reply: Str?) {
  source = @from.map(path => read_file("lib/{path}")) else none
  target = @to.map(path => read_file("lib/{path}")) else none
  for found in [source, target] { expect found is none or found == @contents }
  if @from is not none and @to is not none { expect source is not none or target is not none }
  if reply == "ok" { expect source is none and (target is none) == (@to is none) }
  if reply is some(text) and text.starts_with("refused") {
    expect target is none and (source is none) == (@from is none)
  }
}

// Each of these books costs 10 to recheck, and most of that is for its size.
pub const tight_costs = Costs {
  ..plain_costs,
  write_marks: 50,
  scan_book: 2,
  scan_kib: 8,
  recheck_limit: 50,
}

// Puts a book in each folder that costs more to recheck than `tight_costs` allow, so that those
// folders can only get book marks. Those cost less, so it takes a lower limit to need a save.
pub fn crowd_folders() {
  for folder in ["", "Fiction/", "Fiction/Austen/", "Fiction/Verne/", "Poetry/"] {
    write_file("lib/{folder}atlas", "x".repeat(8 * 1024))
  }

  change_costs(Costs { ..tight_costs, recheck_limit: 45 })
  _ = shelves("rescan")
}

// One change of each kind to the `docs`, and the marks that they leave with `round_costs`.
pub const docs_changes: [Str] = ["remove docs/a", "add n docs/n", "move docs/b Read/b"]
pub const docs_marks = "shelf Read/\nbook docs/a\nbook docs/b\nbook docs/n\n"
