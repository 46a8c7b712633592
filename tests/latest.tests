// The policy under which a later mark supersedes an earlier one.
import editions { Flag, FreeEdition, Mark }
import ./samples { edition, judged, longer_lines, why, with_leak, words }

test "a merge takes a fix from one side, and only the merge is flagged" {
  marks: List<Mark> = [:introduced("1.0"), :fixed("1.2")]
  catalog = with_leak(longer_lines(), marks, :latest_marks)
  expect judged(catalog, "2.1") == "applies"
  expect judged(catalog, "3.0") == "fixed, disagree, depends: flagged"
  expect why(catalog, "3.0") == "fixed at 1.2 -> 3.0 (parents disagree)"
  expect judged(catalog, "3.1") == "fixed, depends"
  expect catalog.nearest_free("2.0", ["leak"])
    == [FreeEdition { edition: "3.0", steps: 2, depends_on_policy: true }]
  expect judged(with_leak(longer_lines(), marks, :fix_wins), "3.1") == "fixed, depends: flagged"
}

test "a merge takes a problem from one side, whether it's new or back" {
  marks: List<Mark> = [:introduced("0.9"), :fixed("1.0"), :reintroduced("1.1")]
  back = with_leak(longer_lines(), marks, :latest_marks)
  expect judged(back, "3.0") == "applies, disagree, depends: flagged"
  expect why(back, "3.0") == "reintroduced at 1.1 -> 1.2 -> 3.0 (parents disagree)"

  fresh = with_leak(longer_lines(), [:introduced("1.1")], :latest_marks)
  expect judged(fresh, "3.0") == "applies, disagree, depends: flagged"
  expect judged(fresh, "2.1") == "absent"
  expect why(fresh, "2.1") == "absent from 0.9 -> 1.0 -> 2.0 -> 2.1"
}

test "a path never starts at a superseded mark, even one with the right status" {
  marks: List<Mark> = [:introduced("1.0"), :fixed("1.1"), :reintroduced("1.2")]
  catalog = with_leak(longer_lines(), marks, :latest_marks)
  expect judged(catalog, "3.0") == "applies"
  expect why(catalog, "3.0") == "reintroduced at 1.2 -> 3.0"
  expect why(with_leak(longer_lines(), marks, :any_parent), "3.0")
    == "introduced at 1.0 -> 2.0 -> 2.1 -> 3.0"

  twice =
    with_leak(longer_lines(), [:introduced("0.9"), :fixed("1.0"), :fixed("1.2")], :latest_marks)
  expect judged(twice, "3.0") == "fixed"
  expect why(twice, "3.0") == "fixed at 1.2 -> 3.0"
}

test "a fix of the source doesn't supersede a copy, which is contested until it's fixed too" {
  marks: List<Mark> = [:introduced("1.1"), :carried_over("2.0", "1.1"), :fixed("1.2")]
  catalog = with_leak(longer_lines(), marks, :latest_marks)
  expect judged(catalog, "3.1") == "applies, depends, contested: flagged"
  expect why(catalog, "3.1")
    == "carried over from 1.1 to 2.0 -> 2.1 -> 3.0 (parents disagree) -> 3.1; but fixed at 1.2"

  at_merge = with_leak(longer_lines(), marks + [Mark.fixed("3.0")], :latest_marks)
  expect judged(at_merge, "3.1") == "fixed"

  editions = longer_lines() + [edition("2.2", ["2.1"]), edition("4.0", ["3.1", "2.2"])]
  later = with_leak(editions, marks + [Mark.fixed("2.2")], :latest_marks)
  expect judged(later, "4.0") == "fixed, disagree, depends: flagged"
  expect why(later, "4.0") == "fixed at 2.2 -> 4.0 (parents disagree)"
}

test "only a contested explanation gives the standing fixes, in the catalog's order" {
  editions = [
    edition("r"),
    edition("s", ["r"]),
    edition("q", ["r"]),
    edition("p", ["r"]),
    edition("m", ["p", "q", "s"]),
  ]
  settled: List<Mark> = [:introduced("r"), :fixed("p"), :fixed("s")]
  marks = settled + [Mark.reintroduced("q")]
  catalog = with_leak(editions, marks, :latest_marks)
  expect judged(catalog, "m") == "applies, disagree, depends, contested: flagged"
  expect why(catalog, "m") == "reintroduced at q -> m (parents disagree); but fixed at s, p"
  expect catalog.explain("m", "leak").standing_fixes == ["s", "p"]
  expect with_leak(editions, settled, :latest_marks).explain("m", "leak").standing_fixes.is_empty()
  expect with_leak(editions, marks, :any_parent).explain("m", "leak").standing_fixes.is_empty()
}

test "a workaround that stopped working on one side isn't offered below the merge" {
  clamp: List<Mark> = [:introduced("1.0"), :fixed("1.2")]
  catalog = with_leak(longer_lines(), [:introduced("1.0")], :latest_marks, clamp: clamp)
  report = catalog.report("3.1")
  expect report.affecting[0].workarounds.is_empty() and report.flags.is_empty()
}

test "a contested workaround is offered, with a flag" {
  clamp: List<Mark> = [:introduced("1.1"), :fixed("2.0")]
  catalog = with_leak(longer_lines(), [:introduced("1.0")], :latest_marks, clamp: clamp)
  report = catalog.report("3.1")
  verdict = report.affecting[0].workarounds[0].verdict
  expect words(verdict) == "applies, depends, contested: flagged"
  expect report.flags == [Flag { notice: "leak", workaround: "clamp", verdict }]
  expect "{catalog.explain_workaround("3.1", "leak", "clamp")}"
    == "introduced at 1.1 -> 1.2 -> 3.0 (parents disagree) -> 3.1; but fixed at 2.0"
}

// README.md warns of this, since the input can't show it.
test "a carry-over that's entered backward is accepted if its real target could have the problem" {
  marks: List<Mark> = [:introduced("1.0"), :fixed("1.2")]
  meant = with_leak(longer_lines(), marks + [Mark.carried_over("3.1", "1.1")], :latest_marks)
  expect judged(meant, "3.1") == "applies"
  backward = with_leak(longer_lines(), marks + [Mark.carried_over("1.1", "3.1")], :latest_marks)
  expect judged(backward, "3.1") == "fixed, depends"
}
