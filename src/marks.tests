test "a folder's mark covers neither its parent nor its subfolders" {
  marks = Marks {}.covering([["a", "b"]])
  expect marks.covers(["a", "b"])
  expect not marks.covers(["a"]) and not marks.covers(["a", "b", "c"])
}

test "a wide mark replaces those below it, and goes by whole names" {
  marks = Marks {}.covering([["a"], ["a", "b"], ["a", "c", "d"], ["ab"]]).widened(["a", "c"])
  expect marks.listing() == "tree a/c/\nshelf a/\nshelf a/b/\nshelf ab/\n"

  wider = marks.widened(["a"])
  expect wider.listing() == "tree a/\nshelf ab/\n"
  expect wider.covers(["a", "new"]) and not wider.covers(["ab", "new"]) and not wider.covers([])
}

test "a folder that's covered gets no second mark" {
  marks = Marks {}.widened(["a"])
  expect marks.covering([["a", "b"]]) == marks
}

test "marks overlap if one is under a wide one" {
  trees = Set.of<Folder>([["a", "b"], ["c"]])
  expect not Marks { trees, shelves: Set.of<Folder>([[], ["a"], ["a", "c"]]) }.overlap()
  expect not Marks {}.widened([]).overlap()
  expect Marks { trees, shelves: Set.of<Folder>([each(["c"], ["c", "d"])]) }.overlap()
  expect Marks { trees: trees.union(Set.of<Folder>([each([], ["a"])])) }.overlap()
}
