import ./catalog { Catalog }
import ./energy { Costs }
import ./places { Place }
import ./samples { book_marks, book_of, catalog_of, folder_at, plain_costs }

fn place_in(path: Str) -> Place { Place { folder: folder_at(path), name: "0" } }

fn remove_from(path: Str) -> Change { :remove(place_in(path)) }

fn add_to(path: Str) -> Change { :add(book_of(1), Place { ..place_in(path), name: "new" }) }

fn marks_on(paths: [Str]) -> Marks { Marks {}.with_shelves(paths.map(path => folder_at(path))) }

fn limited_to(recheck_limit: energy.Limit) -> Costs { Costs { ..plain_costs, recheck_limit } }

// Rechecking a costs 21, b 31 and c 201.
fn three_shelves() -> Catalog { catalog_of([("", 0), ("a", 2), ("b", 3), ("c", 20)]) }

fn plan_afresh(costs: Costs, catalog: Catalog, marks: Marks, change: Change) -> Plan {
  plan(PricedCatalog(costs, catalog), marks, change)
}

// Returns what the plan writes, in a line.
fn planned(costs: Costs, catalog: Catalog, marks: Marks, change: Change) -> Text {
  match plan_afresh(costs, catalog, marks, change) {
    :go_ahead => "nothing"
    :mark(written) => written.listing().lines().join(", ")
    :save_then_mark(written) => "save, {written.listing().lines().join(", ")}"
  }
}

test "a book is marked once" {
  expect planned(plain_costs, three_shelves(), Marks {}, add_to("a")) == "book a/new"
  expect plan_afresh(
    plain_costs,
    three_shelves(),
    each(book_marks(["a/new"]), marks_on(["a"])),
    add_to("a"),
  ) == :go_ahead
}

test "a mark on another book in its folder doesn't cover a change" {
  expect planned(plain_costs, three_shelves(), book_marks(["c/1"]), remove_from("c"))
    == "book c/0, book c/1"
}

test "marks may reach the limit, and are cleared before they pass it" {
  expect planned(limited_to(32), three_shelves(), marks_on(["a"]), remove_from("b"))
    == "shelf a/, book b/0"
  expect planned(limited_to(31), three_shelves(), marks_on(["a"]), remove_from("b"))
    == "save, book b/0"
}

test "a new book counts toward the limit, even in a folder that's marked" {
  marks = marks_on(["a", "b"])
  expect plan_afresh(limited_to(62), three_shelves(), marks, add_to("a")) == :go_ahead
  expect planned(limited_to(61), three_shelves(), marks, add_to("a")) == "save, book a/new"
}

test "a change that can't fit by itself is refused, and the other books don't count" {
  (change, needed): (Change, energy.Limit) = each(
    (remove_from("c"), 11),
    (add_to("c"), 11),
    (add_to("a/new/newer"), 12),
    (:move(book_of(1), place_in("c"), Place.parse("c/new")), 21),
    (:move(book_of(1), place_in("a"), Place.parse("b/new")), 22),
  )

  marks = each(Marks {}, marks_on(["c"]))
  expect plan_afresh(limited_to(needed), three_shelves(), marks, change) succeeds
  expect plan_afresh(
    limited_to(max(needed - 1, 0)),
    three_shelves(),
    marks,
    change,
  ) fails OverLimit { needed, limit: needed - 1 }
}

test "the catalog is saved early if that's cheaper than the likely recheck" {
  // A save costs 100, and avoids a recheck of 201.
  costs = Costs { ..limited_to(1000), power_loss_percent: 50 }
  expect planned(costs, three_shelves(), marks_on(["c"]), remove_from("a")) == "save, book a/0"

  safer = Costs { ..costs, power_loss_percent: 49 }
  expect planned(safer, three_shelves(), marks_on(["c"]), remove_from("a")) == "shelf c/, book a/0"
}

test "book marks become a shelf mark once they've cost as much as it will" {
  // b's other 20 would bring a save of 100 nearer by 20%, and with one more marked, by 10%.
  expect planned(
    Costs { ..plain_costs, write_marks: 20 },
    three_shelves(),
    Marks {},
    remove_from("b"),
  ) == "shelf b/"
  expect planned(
    Costs { ..plain_costs, write_marks: 19 },
    three_shelves(),
    Marks {},
    remove_from("b"),
  ) == "book b/0"
  expect planned(plain_costs, three_shelves(), book_marks(["b/1"]), remove_from("b")) == "shelf b/"

  // A mark counts even if its book has gone.
  marks = book_marks(["b/x", "b/y", "b/z"])
  expect planned(plain_costs, three_shelves(), marks, remove_from("b")) == "shelf b/"
}

test "a shelf mark has to fit with the change, and the destination has the first turn" {
  (limit, expected): (energy.Limit, Str) = each(
    (31, "book a/0, book b/new"),
    (32, "shelf a/, book b/new"),
    (51, "shelf a/, book b/new"),
    (52, "shelf b/, book a/0"),
    (62, "shelf a/, shelf b/"),
  )

  costs = Costs { ..limited_to(limit), write_marks: 1_000_000 }
  move = Change.move(book_of(1), place_in("a"), Place.parse("b/new"))
  expect planned(costs, three_shelves(), Marks {}, move) == expected
}

test "marks are widened in any write, and never cause one" {
  costs = Costs { ..limited_to(210), write_marks: 1_000_000 }
  expect plan_afresh(costs, three_shelves(), book_marks(["a/0"]), remove_from("a")) == :go_ahead
  expect planned(costs, three_shelves(), marks_on(["c"]), remove_from("a")) == "save, shelf a/"
  expect planned(costs, three_shelves(), marks_on(["c"]), add_to("x/y")) == "save, tree x/"
  expect marks_without_save(
    PricedCatalog(costs, three_shelves()),
    marks_on(["b"]),
    remove_from("a"),
  ) == marks_on(["a", "b"])
}

// Four authors, who each cost 11 to recheck, beside a large folder.
fn authors() -> Catalog {
  catalog_of([("", 0), ("big", 50), ("f", 0), ("f/a", 1), ("f/b", 1), ("f/c", 1), ("f/d", 1)])
}

test "marks become a tree once they've cost as much as it will" {
  // Two marks have cost 10, and f's other 23 would bring a save of 100 nearer by 23%.
  expect plan_afresh(plain_costs, authors(), marks_on(["f/a"]), remove_from("f/b"))
    == :mark(marks_on(["f/a", "f/b"]))

  // Three have cost 15, and the other 12 would bring it nearer by 12%.
  two = marks_on(["f/a", "f/b"])
  tree = Marks {}.with_tree(["f"])
  expect plan_afresh(plain_costs, authors(), two, remove_from("f/c")) == :mark(tree)
  expect plan_afresh(plain_costs, authors(), tree, remove_from("f/d")) == :go_ahead

  // With a risk of 25%, those 12 cost 3 more, which is a tie.
  expect plan_afresh(
    Costs { ..plain_costs, power_loss_percent: 25 },
    authors(),
    two,
    remove_from("f/c"),
  ) == :mark(tree)
  expect plan_afresh(
    Costs { ..plain_costs, power_loss_percent: 26 },
    authors(),
    two,
    remove_from("f/c"),
  ) == :mark(marks_on(["f/a", "f/b", "f/c"]))
}

test "a folder's book marks count as one mark toward a tree" {
  // Two marks don't pay for f's other 23, as above, and three would.
  costs = Costs { ..plain_costs, write_marks: 8 }
  marks = book_marks(["f/a/0", "f/a/x", "f/a/y"])
  expect planned(costs, authors(), marks, remove_from("f/b"))
    == "shelf f/b/, book f/a/0, book f/a/x, book f/a/y"
  expect planned(Costs { ..costs, write_marks: 12 }, authors(), marks, remove_from("f/b"))
    == "tree f/"
}

test "however dear marks are, they're only widened as far as the limit allows" {
  (limit, expected): (energy.Limit, Str) = each(
    (54, "shelf f/a/\nshelf f/b/\n"),
    (55, "tree f/\n"),
    (556, "tree f/\n"),
    (557, "tree ./\n"),
  )

  costs = Costs { ..limited_to(limit), write_marks: 1_000_000 }
  expect plan_afresh(costs, authors(), marks_on(["f/a"]), add_to("f/b")) is :mark(marks)
    and marks.listing() == expected
}

// A slow model of the choice of marks, written from the rules under Costs in README.md.
type Mark = tree(Folder) | shelf(Folder) | book(Folder, Text)

fn Mark.folder(self) -> Folder {
  match self {
    :tree(folder) | :shelf(folder) | :book(folder, _) => folder
  }
}

fn Mark.includes(self, other: Mark) -> Bool {
  match self {
    :tree(top) => other.folder().starts_with(top)
    :shelf(folder) => other is not :tree(_) and other.folder() == folder
    :book(_, _) => self == other
  }
}

fn is_under(marks: [Mark], mark: Mark) -> Bool { marks.any(other => other.includes(mark)) }

fn with_mark(marks: [Mark], mark: Mark) -> List<Mark> {
  if is_under(marks, mark) {
    marks
  } else {
    marks.filter(other => not mark.includes(other)) + [mark]
  }
}

data Model { costs: Costs, catalog: Catalog, made: List<Folder>, names: List<Place>, growth: Int }

fn Model.needed(self) -> List<Mark> {
  @made.map(folder => Mark.shelf(folder)) + @names.map(place => Mark.book(place.folder, place.name))
}

fn Model.with_needed(self, marks: [Mark]) -> List<Mark> {
  var all = copy marks
  for mark in @needed() { all = with_mark(all, mark) }
  all
}

// Includes what the change adds.
fn Model.cost(self, marks: [Mark]) -> Int {
  var total = @growth
  for folder, shelf in @catalog.shelves {
    if is_under(marks, :shelf(folder)) or marks.any(mark => mark.folder() == folder) {
      total += @costs.scan_folder
    }

    total += shelf.count((name, _) => is_under(marks, :book(folder, name))) * @costs.scan_book
  }

  total
}

fn Model.pays(self, marks: [Mark], wide: Mark, writes: Int) -> Bool {
  (cost, limit) = (@cost(with_mark(marks, wide)), @costs.recheck_limit)
  cost <= limit
    and writes * @costs.write_marks * 100 * limit
      >= (cost - @cost(marks)) * (@costs.power_loss_percent * limit + @costs.save_catalog * 100)
}

// Returns whether it saves, and the marks that it leaves, or none if it refuses.
fn Model.choose(self, on_disk: [Mark]) -> (Bool, List<Mark>)? {
  (fresh, kept) = (@cost(@with_needed([])), @cost(@with_needed(on_disk)))
  if fresh > @costs.recheck_limit { return none }
  fits = kept <= @costs.recheck_limit
  if fits and @needed().all(mark => is_under(on_disk, mark)) { return (false, on_disk) }

  saves = not fits or @costs.save_catalog * 100 < (kept - fresh) * @costs.power_loss_percent
  earlier: List<Mark> = if saves { [] } else { on_disk }
  var marks = @with_needed(earlier)
  for place in @names {
    writes = marks.count(mark => mark is :book(folder, _) and folder == place.folder)
    wide = Mark.shelf(place.folder)
    if writes > 0 and @pays(marks, wide, writes) { marks = with_mark(marks, wide) }
  }

  for folder in @needed().filter(mark => not is_under(earlier, mark)).map(mark => mark.folder()) {
    for depth in 0..=folder.size {
      wide = Mark.tree(copy folder[..depth])
      writes = Set.of(marks.filter(mark => wide.includes(mark)).map(mark => mark.folder())).size
      if writes >= 2 and @pays(marks, wide, writes) { return (saves, with_mark(marks, wide)) }
    }
  }

  (saves, marks)
}

fn as_set(marks: Marks) -> Set<Mark> {
  books = marks.books.map((folder, names) => names.map(name => Mark.book(folder, name))).join([])
  Set.of(marks.trees.map(top => Mark.tree(top)) + marks.shelves.map(top => Mark.shelf(top)) + books)
}

table Room | path: Str {
  top      | ""
  big      | "big"
  a        | "f/a"
  b        | "f/b"
  new      | "f/new"
  deep     | "g/h"
}

type Name = Int where 0 <= it <= 3
data Spot { room: Room, name: Name }

fn Spot.place(self) -> Place { Place { folder: folder_at(@room.path), name: "{@name}" } }

// Each step moves a book if it can, and otherwise fills or empties the first spot.
type Steps = List<(Spot, Spot?)> where it.size <= 20
type SmallLimit = Int where 10 <= it <= 250
type SmallPrice = Int where 0 <= it <= 60

test "each plan is the one that a slow model chooses" (
  steps: Steps,
  recheck_limit: SmallLimit,
  write_marks: SmallPrice,
  save_catalog: SmallPrice,
  power_loss_percent: energy.Percent,
) {
  costs = Costs { ..plain_costs, recheck_limit, write_marks, save_catalog, power_loss_percent }
  var catalog = catalog_of([("", 1), ("big", 12), ("f", 0), ("f/a", 2), ("f/b", 4)])
  var marks = Marks {}, priced = PricedCatalog(costs, catalog)
  for (first, second) in steps {
    place = first.place()
    (change, names): (Change, List<Place>) = if catalog.book_at(place) is not some(_) {
      (:add(book_of(1), place), [place])
    } else if second?.place() is some(to) and catalog.book_at(to) is none {
      (:move(book_of(1), place, to), [to, place])
    } else {
      (:remove(place), [place])
    }

    var after = copy catalog
    change.apply(edit after)
    made = after.shelves.keys().filter(folder => not catalog.shelves.has(folder)).sorted()
    growth = if change is :remove(_) { 0 } else { costs.scan_book + made.size * costs.scan_folder }
    model = Model { costs, catalog: copy catalog, made, names, growth }
    (saves, expected) = model.choose(as_set(marks).keys()) else {
      needed = model.cost(model.with_needed([]))
      expect plan(priced, marks, change) fails OverLimit { needed, limit: recheck_limit }

      continue
    }

    chosen = plan(priced, marks, change)
    expect (chosen is :go_ahead) == (not saves and Set.of(expected) == as_set(marks))
    if chosen is :mark(written) | :save_then_mark(written) { marks = written }
    expect (chosen is :save_then_mark(_), as_set(marks)) == (saves, Set.of(expected))
    priced.apply(change)
    catalog = after
    expect priced == PricedCatalog(costs, catalog)
  }
}
