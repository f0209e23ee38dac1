import ./samples { book_marks, catalog_of, plain_costs }

test "a recheck costs only what's marked" {
  priced =
    PricedCatalog(plain_costs, catalog_of([("", 1), ("a", 2), ("a/b", 3), ("a/c", 0), ("d", 4)]))
  expect priced.recheck_cost(Marks {}) == 0
  expect priced.recheck_cost(Marks {}.with_shelves([["a"], ["d"]])) == 21 + 41
  expect priced.recheck_cost(Marks {}.with_tree(["a"])) == 21 + 31 + 1
  expect priced.recheck_cost(Marks.whole_library()) == 105 and priced.tree_cost([]) == 105
}

test "book marks cost their folder once, and each marked book that's there" {
  priced = PricedCatalog(plain_costs, catalog_of([("", 1), ("a", 5), ("b", 3)]))
  expect priced.recheck_cost(book_marks(["a/gone"])) == 1
  expect priced.recheck_cost(book_marks(["a/0", "a/4", "a/gone", "b/1"])) == 21 + 11
  expect priced.recheck_cost(book_marks(["a/0", "b/1"]).with_shelves([["b"]])) == 11 + 31
}

test "a save costs more for each folder and book" {
  costs = Costs { ..plain_costs, save_entry: 2 }
  expect PricedCatalog(costs, catalog_of([("", 1), ("a", 2)])).save_cost == 110
}
