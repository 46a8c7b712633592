import ./tests/samples { edition }

test "editions keep their order when parents come first" {
  lineage = Lineage([edition("z"), edition("m", ["z"]), edition("b"), edition("a", ["b", "m"])])
  expect lineage.names == ["z", "m", "b", "a"]
  expect lineage.parents == [[], [0], [], [2, 1]]
  expect lineage.position("b") == 2
  expect lineage.position("B") fails :unknown_edition("B")
}

test "a parent may be declared after its child" {
  lineage = Lineage([edition("c", ["b"]), edition("x"), edition("b", ["a"]), edition("a")])
  expect lineage.names == ["a", "b", "c", "x"]
  expect lineage.parents == [[], [0], [1], []]
}

test "parents that move ahead come in the order that their child lists them" {
  expect Lineage([edition("m", ["b", "a"]), edition("a"), edition("b")]).names == ["b", "a", "m"]
}

expect Lineage([]).names.is_empty()
expect Lineage([edition("a"), edition("a", ["a"])]) fails :duplicate_edition("a")
expect Lineage([edition("a", ["typo"])]) fails :unknown_parent("a", "typo")
expect Lineage([edition("a", ["a"])]) fails :cycle(["a"])

test "a cycle is named without the editions that only descend from it" {
  editions = [edition("x", ["a"]), edition("a", ["b"]), edition("b", ["c"]), edition("c", ["a"])]
  expect Lineage(editions) fails :cycle(["a", "b", "c"])
}

test "a very long line can be declared newest first" {
  editions = List.filled_by(100_000, n => edition("{n}", if n < 99_999 { ["{n + 1}"] } else { [] }))
  expect Lineage(editions).position("0") == 99_999
}
