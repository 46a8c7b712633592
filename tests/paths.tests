import editions { Explanation, Mark, Step, Verdict }
import ./samples { family, why, with_leak }

test "a path starts at the latest mark on its line" {
  catalog = with_leak(family(), [:introduced("1.0"), :fixed("1.1"), :reintroduced("1.2")])
  expect why(catalog, "1.0") == "introduced at 1.0"
  expect why(catalog, "2.1") == "fixed at 1.1 -> 2.0 -> 2.1"
  expect why(catalog, "1.3") == "reintroduced at 1.2 -> 1.3"
}

test "a path names where a problem was carried over from" {
  catalog = with_leak(family(), [:introduced("1.3"), :carried_over("lite-1", "1.3")])
  expect why(catalog, "lite-2") == "carried over from 1.3 to lite-1 -> lite-2"
}

test "a path with no mark goes back to the start, by the first parent that fits" {
  expect why(with_leak(family(), [:introduced("1.3")]), "3.0")
    == "absent from 1.0 -> 1.1 -> 2.0 -> 2.1 -> 3.0"
}

test "a path takes the parent that the policy chose" {
  marks: List<Mark> = [:introduced("1.1"), :fixed("1.2")]
  expect why(with_leak(family(), marks, :any_parent), "3.1")
    == "introduced at 1.1 -> 2.0 -> 2.1 -> 3.0 (parents disagree) -> 3.1"

  expect with_leak(family(), marks, :fix_wins).explain("3.1", "leak") == Explanation {
    verdict: Verdict { status: :fixed, parents_disagree: false, depends_on_policy: true },
    mark: Mark.fixed("1.2"),
    path: [
      Step { edition: "1.2", parents_disagree: false },
      Step { edition: "3.0", parents_disagree: true },
      Step { edition: "3.1", parents_disagree: false },
    ],
  }
}

test "a misspelled name has no explanation" {
  catalog = with_leak(family(), [:introduced("1.0")])
  expect catalog.explain("9", "leak") fails :unknown_edition("9")
  expect catalog.explain("1.0", "drip") fails :unknown_notice("drip")
}
