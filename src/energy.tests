import ./samples { book_marks, book_of, catalog_of, plain_costs }

test "a book is charged for each KiB that it has begun" {
  costs = Costs { ..plain_costs, scan_kib: 100 }
  expect [0, 1, 1024, 1025].map(size => costs.of_book(book_of(size))) == [10, 110, 110, 210]
}

test "a recheck costs only what's marked" {
  catalog = catalog_of([("", 1), ("a", 2), ("a/b", 3), ("a/c", 0), ("d", 4)])
  expect plain_costs.of_recheck(Marks {}, catalog) == 0
  expect plain_costs.of_recheck(Marks {}.with_shelves([["a"], ["d"]]), catalog) == 21 + 41
  expect plain_costs.of_recheck(Marks {}.with_tree(["a"]), catalog) == 21 + 31 + 1
  expect plain_costs.of_full_scan(catalog) == 105
}

test "book marks cost their folder once, and each marked book that's there" {
  catalog = catalog_of([("", 1), ("a", 5), ("b", 3)])
  expect plain_costs.of_recheck(book_marks(["a/gone"]), catalog) == 1
  expect plain_costs.of_recheck(book_marks(["a/0", "a/4", "a/gone", "b/1"]), catalog) == 21 + 11
  expect plain_costs.of_recheck(book_marks(["a/0", "b/1"]).with_shelves([["b"]]), catalog)
    == 11 + 31
}

test "a save costs more for each folder and book" {
  expect Costs { ..plain_costs, save_entry: 2 }.of_save(catalog_of([("", 1), ("a", 2)])) == 110
}
