import ./places { Place }
import ./samples { book_of, catalog_of, folder_at, plain_costs }

fn place_in(path: Str) -> Place { Place { folder: folder_at(path), name: "0" } }

fn remove_from(path: Str) -> Change { :remove(place_in(path)) }

fn add_to(path: Str) -> Change { :add(book_of(1), Place { ..place_in(path), name: "new" }) }

fn marks_on(paths: [Str]) -> Marks { Marks {}.covering(paths.map(path => folder_at(path))) }

fn limited_to(recheck_limit: energy.Limit) -> Costs { Costs { ..plain_costs, recheck_limit } }

// Rechecking a costs 21, b 31 and c 201.
fn three_shelves() -> Catalog { catalog_of([("", 0), ("a", 2), ("b", 3), ("c", 20)]) }

test "a folder is marked once" {
  expect plan(plain_costs, three_shelves(), Marks {}, add_to("a")) == :mark(marks_on(["a"]))
  expect plan(plain_costs, three_shelves(), marks_on(["a"]), add_to("a")) == :go_ahead
}

test "marks may reach the limit, and are cleared before they pass it" {
  expect plan(limited_to(52), three_shelves(), marks_on(["a"]), remove_from("b"))
    == :mark(marks_on(["a", "b"]))
  expect plan(limited_to(51), three_shelves(), marks_on(["a"]), remove_from("b"))
    == :save_then_mark(marks_on(["b"]))
}

test "a new book counts toward the limit, even in a folder that's marked" {
  marks = marks_on(["a", "b"])
  expect plan(limited_to(62), three_shelves(), marks, add_to("a")) == :go_ahead
  expect plan(limited_to(61), three_shelves(), marks, add_to("a"))
    == :save_then_mark(marks_on(["a"]))
}

test "a change that can't fit by itself is refused" {
  expect plan(plain_costs, three_shelves(), Marks {}, remove_from("c")) fails OverLimit {
    needed: 201,
    limit: 100,
  }

  expect plan(limited_to(0), three_shelves(), Marks {}, add_to("a/new/newer")) fails OverLimit {
    needed: 12,
    limit: 0,
  }

  move = Change.move(book_of(1), place_in("a"), Place { folder: ["b"], name: "new" })
  expect plan(limited_to(61), three_shelves(), Marks {}, move) fails OverLimit {
    needed: 62,
    limit: 61,
  }
}

test "the catalog is saved early if that's cheaper than the likely recheck" {
  // A save costs 100, and avoids a recheck of 201.
  costs = Costs { ..limited_to(1000), power_loss_percent: 50 }
  expect plan(costs, three_shelves(), marks_on(["c"]), remove_from("a"))
    == :save_then_mark(marks_on(["a"]))

  safer = Costs { ..costs, power_loss_percent: 49 }
  expect plan(safer, three_shelves(), marks_on(["c"]), remove_from("a"))
    == :mark(marks_on(["a", "c"]))
}

// Four authors, who each cost 11 to recheck, beside a large folder.
fn authors() -> Catalog {
  catalog_of([("", 0), ("big", 50), ("f", 0), ("f/a", 1), ("f/b", 1), ("f/c", 1), ("f/d", 1)])
}

test "marks are widened once they've cost as much as the wide one will" {
  // Two marks have cost 10, and f's other 23 would bring a save of 100 nearer by 23%.
  expect plan(plain_costs, authors(), marks_on(["f/a"]), remove_from("f/b"))
    == :mark(marks_on(["f/a", "f/b"]))

  // Three have cost 15, and the other 12 would bring it nearer by 12%.
  two = marks_on(["f/a", "f/b"])
  wide = Marks {}.widened(["f"])
  expect plan(plain_costs, authors(), two, remove_from("f/c")) == :mark(wide)
  expect plan(plain_costs, authors(), wide, remove_from("f/d")) == :go_ahead

  // With a risk of 25%, those 12 cost 3 more, which is a tie.
  expect plan(Costs { ..plain_costs, power_loss_percent: 25 }, authors(), two, remove_from("f/c"))
    == :mark(wide)
  expect plan(Costs { ..plain_costs, power_loss_percent: 26 }, authors(), two, remove_from("f/c"))
    == :mark(marks_on(["f/a", "f/b", "f/c"]))
}

test "however dear marks are, they're only widened as far as the limit allows" {
  (limit, expected): (energy.Limit, Str) = each(
    (54, "shelf f/a/\nshelf f/b/\n"),
    (55, "tree f/\n"),
    (556, "tree f/\n"),
    (557, "tree ./\n"),
  )

  costs = Costs { ..limited_to(limit), write_marks: 1_000_000 }
  expect plan(costs, authors(), marks_on(["f/a"]), add_to("f/b")) is :mark(marks)
    and marks.listing() == expected
}
