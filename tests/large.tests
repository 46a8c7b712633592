import editions { Catalog, Edition, Mark, Notice }

// Each rung has two editions, whose parents are both editions of the rung before. So the number of
// lines of descent doubles with each rung.
fn ladder(rungs: Int) -> List<Edition> {
  List.filled_by(2 * rungs, at => {
    rung = at / 2
    Edition {
      name: "{at}",
      parents: if rung == 0 { [] } else { ["{2 * rung - 2}", "{2 * rung - 1}"] },
    }
  })
}

test "a deep lineage with countless lines of descent is answered without walking them" {
  leak = Notice { id: "leak", marks: [:introduced("1"), :fixed("39998"), :fixed("39999")] }
  catalog = Catalog(ladder(20_000).reversed(), [leak], :any_parent)
  expect catalog.explain("39997", "leak").path.size == 19_999
  expect catalog.nearest_free("0", ["leak"]).map(free => free.steps) == [19_999, 19_999]
}

test "a long chain of copies is followed once, though each comes from a later edition" {
  editions = List.filled_by(50_000, at => Edition { name: "{at}" })
  copies = List.filled_by(49_999, at => Mark.carried_over("{at}", "{at + 1}"))
  leak = Notice { id: "leak", marks: copies + [Mark.introduced("49999")] }
  expect Catalog(editions, [leak], :any_parent).verdict("0", "leak").applies()
}
