import editions { Catalog, Finding, Flag, Mark, Notice, Report, Verdict }
import ./samples { family, with_leak }

test "a report lists the notices that apply, in the order they were given" {
  notices = [
    Notice { id: "z", summary: "The seal leaks", marks: [:introduced("1.1")] },
    Notice { id: "m", marks: [:introduced("1.0"), :fixed("2.0")] },
    Notice { id: "b", marks: [:introduced("lite-1")] },
    Notice { id: "a", marks: [:introduced("2.1")] },
  ]

  verdict = Verdict { status: :applies, parents_disagree: false, depends_on_policy: false }
  expect Catalog(family(), notices, :any_parent).report("2.1") == Report {
    affecting: [
      Finding { notice: "z", summary: "The seal leaks", verdict, workarounds: [] },
      Finding { notice: "a", summary: "", verdict, workarounds: [] },
    ],
    flags: [],
  }
}

test "a notice that the policy cleared is flagged, at the merge and below it" {
  catalog = with_leak(family(), [:introduced("1.1"), :fixed("1.2")], :fix_wins)
  edition = each("3.0", "3.1")
  verdict = Verdict { status: :fixed, parents_disagree: edition == "3.0", depends_on_policy: true }
  expect catalog.report(edition)
    == Report { affecting: [], flags: [Flag { notice: "leak", verdict }] }
}

test "a fix at the merge leaves a flag there, and none below it" {
  catalog = with_leak(family(), [:introduced("1.1"), :fixed("1.2"), :fixed("3.0")])
  expect catalog.report("3.0").flags.size == 1
  expect catalog.report("3.1") == Report { affecting: [], flags: [] }
}

expect Catalog([], [], :any_parent).report("1.0") fails :unknown_edition("1.0")
