import editions { Catalog, FreeEdition, Mark, Notice }
import ./samples { family, with_leak }

fn free(edition: Str, steps: Size, depends_on_policy: Bool = false) -> FreeEdition {
  FreeEdition { edition, steps, depends_on_policy }
}

test "all the nearest are found, and none that's further" {
  catalog =
    with_leak(family(), [:introduced("1.0"), :fixed("1.3"), :fixed("2.0"), :fixed("lite-2")])
  expect catalog.nearest_free("1.0", ["leak"]) == [free("2.0", 2), free("lite-2", 2)]
}

test "a free edition that isn't a descendant is no answer" {
  catalog = with_leak(family(), [:introduced("1.1"), :fixed("1.2")])
  expect catalog.nearest_free("2.0", ["leak"]).is_empty()
}

test "an edition that's free isn't its own descendant" {
  catalog = with_leak(family(), [:introduced("1.3")])
  expect catalog.nearest_free("1.2", ["leak"]) == [free("3.0", 1)]
  expect catalog.nearest_free("3.1", ["leak"]).is_empty()
}

test "an edition has to be free of all the chosen notices at once, and of no others" {
  notices = [
    Notice { id: "leak", marks: [:introduced("1.0"), :fixed("1.2"), :fixed("3.1")] },
    Notice { id: "rust", marks: [:introduced("1.2"), :fixed("3.0")] },
    Notice { id: "hum", marks: [:introduced("1.0")] },
  ]

  catalog = Catalog(family(), notices, :any_parent)
  expect catalog.nearest_free("1.1", ["leak"]) == [free("1.2", 1)]
  expect catalog.nearest_free("1.1", ["leak", "rust"]) == [free("3.1", 3)]
  expect catalog.nearest_free("1.1", []) == [free("1.2", 1), free("2.0", 1)]
  expect catalog.nearest_free("1.1", catalog.report("1.1").affecting.map(f => f.notice)).is_empty()
}

test "an edition that only the policy frees says so" {
  catalog = with_leak(family(), [:introduced("1.1"), :fixed("1.2")], :fix_wins)
  expect catalog.nearest_free("2.0", ["leak"]) == [free("3.0", 2, depends_on_policy: true)]
}

test "a misspelled name is refused, even where there are no descendants" {
  catalog = with_leak(family(), [:introduced("1.0")])
  expect catalog.nearest_free("9", ["leak"]) fails :unknown_edition("9")
  expect catalog.nearest_free("3.1", ["leak", "drip"]) fails :unknown_notice("drip")
}
