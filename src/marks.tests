import ./samples { book_marks }

test "a folder's mark covers neither its parent nor its subfolders" {
  marks = Marks {}.covering([["a", "b"]])
  expect marks.covers(["a", "b"])
  expect not marks.covers(["a"]) and not marks.covers(["a", "b", "c"])
}

test "a wide mark replaces those below it, and goes by whole names" {
  marks = Marks {}.covering([["a"], ["a", "b"], ["a", "c", "d"], ["ab"]]).widened(["a", "c"])
  expect marks.listing() == "tree a/c/\nshelf a/\nshelf a/b/\nshelf ab/\n"

  wider = marks.widened(["a"])
  expect wider.listing() == "tree a/\nshelf ab/\n"
  expect wider.covers(["a", "new"]) and not wider.covers(["ab", "new"]) and not wider.covers([])
}

test "a folder that's covered gets no second mark" {
  marks = Marks {}.widened(["a"])
  expect marks.covering([["a", "b"]]) == marks
}

test "marks overlap if one is under a wide one" {
  trees = Set.of<Folder>([["a", "b"], ["c"]])
  expect not Marks { trees, shelves: Set.of<Folder>([[], ["a"], ["a", "c"]]) }.overlap()
  expect not Marks {}.widened([]).overlap()
  expect Marks { trees, shelves: Set.of<Folder>([each(["c"], ["c", "d"])]) }.overlap()
  expect Marks { trees: trees.union(Set.of<Folder>([each([], ["a"])])) }.overlap()
}

test "a book mark covers one name, and not its folder" {
  marks = book_marks(["a/x"])
  expect marks.covers_book(Place.parse("a/x")) and not marks.covers(["a"])
  expect not marks.covers_book(Place.parse(each("a/X", "a/y", "x", "a/x/x")))
}

test "book marks come last, quoted and ordered as in the catalog's listing" {
  marks = book_marks(["a b/x", "a/z", "a/b/x", "z", "a/it's"]).covering([["s"]]).widened(["t"])
  expect marks.listing().lines() == [
    "tree t/",
    "shelf s/",
    "book z",
    `book 'a/it'\''s'`,
    "book a/z",
    "book a/b/x",
    "book 'a b/x'",
  ]
}

test "a shelf or a tree replaces the book marks that it covers, and keeps out new ones" {
  marks = book_marks(["a/x", "a/y", "a/b/x", "ab/x"])
  expect marks.count_within(["a"]) == 2
  expect marks.covering([["a"]]).listing() == "shelf a/\nbook a/b/x\nbook ab/x\n"
  expect marks.widened(["a"]).listing() == "tree a/\nbook ab/x\n"

  wide = each(marks.covering([["a"]]), marks.widened(["a"]))
  expect wide.covering_books([Place.parse("a/z")]) == wide and not wide.overlap()
}

test "marks overlap if a book mark is under a shelf or a tree" {
  marks = book_marks(["a/b/x"])
  expect not Marks { ..marks, shelves: Set.of<Folder>([["a"], ["a", "b", "x"]]) }.overlap()
  expect Marks { ..marks, shelves: Set.of<Folder>([["a", "b"]]) }.overlap()
  expect Marks { ..marks, trees: Set.of<Folder>([each(["a"], ["a", "b"])]) }.overlap()
}
