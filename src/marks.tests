import ./samples { book_marks }

test "a shelf mark covers neither its parent nor its subfolders" {
  marks = Marks {}.with_shelves([["a", "b"]])
  expect marks.covers_folder(["a", "b"])
  expect not marks.covers_folder(["a"]) and not marks.covers_folder(["a", "b", "c"])
}

test "a tree mark replaces those below it, and goes by whole names" {
  marks = Marks {}.with_shelves([["a"], ["a", "b"], ["a", "c", "d"], ["ab"]]).with_tree(["a", "c"])
  expect marks.listing() == "tree a/c/\nshelf a/\nshelf a/b/\nshelf ab/\n"

  wider = marks.with_tree(["a"])
  expect wider.listing() == "tree a/\nshelf ab/\n"
  expect wider.covers_folder(["a", "new"])
    and not wider.covers_folder(["ab", "new"])
    and not wider.covers_folder([])
}

test "a folder that's covered gets no second mark" {
  marks = Marks {}.with_tree(["a"])
  expect marks.with_shelves([["a", "b"]]) == marks
  expect marks.with_tree(each(["a"], ["a", "b"])) == marks
}

test "marks overlap if one is under a tree" {
  trees = Set.of<Folder>([["a", "b"], ["c"]])
  expect not Marks { trees, shelves: Set.of<Folder>([[], ["a"], ["a", "c"]]) }.has_overlap()
  expect not Marks.whole_library().has_overlap()
  expect Marks { trees, shelves: Set.of<Folder>([each(["c"], ["c", "d"])]) }.has_overlap()
  expect Marks { trees: trees.union(Set.of<Folder>([each([], ["a"])])) }.has_overlap()
}

test "a book mark covers one name, and not its folder" {
  marks = book_marks(["a/x"])
  expect marks.covers_book(Place.parse("a/x")) and not marks.covers_folder(["a"])
  expect not marks.covers_book(Place.parse(each("a/X", "a/y", "x", "a/x/x")))
}

test "book marks come last, quoted and ordered as in the catalog's listing" {
  marks =
    book_marks(["a b/x", "a/z", "a/b/x", "z", "a/it's"]).with_shelves([["s"]]).with_tree(["t"])
  expect marks.listing().lines() == [
    "tree t/",
    "shelf s/",
    "book z",
    `book 'a/it'\''s'`,
    "book a/z",
    "book a/b/x",
    "book 'a b/x'",
  ]
}

test "a shelf or a tree replaces the book marks that it covers, and keeps out new ones" {
  marks = book_marks(["a/x", "a/y", "a/b/x", "ab/x"])
  expect marks.count_folders_within(["a"]) == 2
  expect marks.with_shelves([["a"]]).listing() == "shelf a/\nbook a/b/x\nbook ab/x\n"
  expect marks.with_tree(["a"]).listing() == "tree a/\nbook ab/x\n"

  wide = each(marks.with_shelves([["a"]]), marks.with_tree(["a"]))
  expect wide.with_books([Place.parse("a/z")]) == wide and not wide.has_overlap()
}

test "marks overlap if a book mark is under a shelf or a tree" {
  marks = book_marks(["a/b/x"])
  expect not Marks { ..marks, shelves: Set.of<Folder>([["a"], ["a", "b", "x"]]) }.has_overlap()
  expect Marks { ..marks, shelves: Set.of<Folder>([["a", "b"]]) }.has_overlap()
  expect Marks { ..marks, trees: Set.of<Folder>([each(["a"], ["a", "b"])]) }.has_overlap()
}
