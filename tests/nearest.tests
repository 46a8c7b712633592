import editions { Catalog, FreeEdition, Mark, Notice, Policy }
import ./samples { edition, family, judged, releases, why, with_leak }

fn free(name: Str, steps: Size, depends_on_policy: Bool = false) -> FreeEdition {
  FreeEdition { edition: name, steps, depends_on_policy }
}

test "all the nearest are found, and none that's further" {
  catalog =
    with_leak(family(), [:introduced("1.0"), :fixed("1.3"), :fixed("2.0"), :fixed("lite-2")])
  expect catalog.nearest_free("1.0", ["leak"]) == [free("2.0", 2), free("lite-2", 2)]
}

test "a free edition that isn't a descendant is no answer" {
  catalog = with_leak(family(), [:introduced("1.1"), :fixed("1.2")])
  expect catalog.nearest_free("2.0", ["leak"]).is_empty()
}

test "an edition that's free isn't its own descendant" {
  catalog = with_leak(family(), [:introduced("1.3")])
  expect catalog.nearest_free("1.2", ["leak"]) == [free("3.0", 1)]
  expect catalog.nearest_free("3.1", ["leak"]).is_empty()
}

test "an edition has to be free of all the chosen notices at once, and of no others" {
  notices = [
    Notice { id: "leak", marks: [:introduced("1.0"), :fixed("1.2"), :fixed("3.1")] },
    Notice { id: "rust", marks: [:introduced("1.2"), :fixed("3.0")] },
    Notice { id: "hum", marks: [:introduced("1.0")] },
  ]

  catalog = Catalog(family(), notices, :any_parent)
  expect catalog.nearest_free("1.1", ["leak"]) == [free("1.2", 1)]
  expect catalog.nearest_free("1.1", ["leak", "rust"]) == [free("3.1", 3)]
  expect catalog.nearest_free("1.1", []) == [free("1.2", 1), free("2.0", 1)]
  expect catalog.nearest_free("1.1", catalog.report("1.1").affecting.map(f => f.notice)).is_empty()
}

test "an edition that only the policy frees says so" {
  catalog = with_leak(family(), [:introduced("1.1"), :fixed("1.2")], :fix_wins)
  expect catalog.nearest_free("2.0", ["leak"]) == [free("3.0", 2, depends_on_policy: true)]
}

test "a misspelled name is refused, even where there are no descendants" {
  catalog = with_leak(family(), [:introduced("1.0")])
  expect catalog.nearest_free("9", ["leak"]) fails :unknown_edition("9")
  expect catalog.nearest_free("3.1", ["leak", "drip"]) fails :unknown_notice("drip")
}

// README.md warns of this.
test "a policy can free an edition though nobody fixed the problem" {
  marks: List<Mark> = [:introduced("2.0")]
  catalog = with_leak(releases(), marks, :all_parents)
  expect catalog.nearest_free("2.0", ["leak"]) == [free("3.0", 1, depends_on_policy: true)]
  expect why(catalog, "3.0") == "absent from 1.0 -> 1.1 -> 1.2 -> 3.0 (parents disagree)"
  expect with_leak(releases(), marks, :any_parent).nearest_free("2.0", ["leak"]).is_empty()
}

test "a parent that's listed twice makes no dispute, and no second answer" {
  editions = [edition("a"), edition("b", ["a", "a"]), edition("c", ["b"])]
  catalog = with_leak(editions, [:introduced("a"), :fixed("c")], each(Policy.all))
  expect why(catalog, "b") == "introduced at a -> b"
  expect judged(catalog, "b") == "applies"
  expect catalog.nearest_free("a", ["leak"]) == [free("c", 2)]
}
