import ./samples { book_of, plain_costs }

test "a book is charged for each KiB that it has begun" {
  costs = Costs { ..plain_costs, scan_kib: 100 }
  expect [0, 1, 1024, 1025].map(size => costs.of_book(book_of(size))) == [10, 110, 110, 210]
}
