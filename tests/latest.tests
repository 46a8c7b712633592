// The policy under which a later mark supersedes an earlier one.
import editions { Catalog, Edition, Flag, FreeEdition, Mark, Notice, Policy, Verdict, Workaround }

fn edition(name: Str, parents: List<Text> = []) -> Edition { Edition { name, parents } }

// 0.9 ── 1.0 ── 1.1 ── 1.2 ──┐
//         └──── 2.0 ── 2.1 ── 3.0 ── 3.1
fn releases() -> List<Edition> {
  [
    edition("0.9"),
    edition("1.0", ["0.9"]),
    edition("1.1", ["1.0"]),
    edition("1.2", ["1.1"]),
    edition("2.0", ["1.0"]),
    edition("2.1", ["2.0"]),
    edition("3.0", ["2.1", "1.2"]),
    edition("3.1", ["3.0"]),
  ]
}

fn with_leak(
  marks: List<Mark>,
  policy: Policy = :latest_marks,
  editions: List<Edition> = releases(),
  clamp: List<Mark> = [],
) -> Catalog {
  workarounds = [Workaround { id: "clamp", marks: clamp }]
  Catalog(editions, [Notice { id: "leak", marks, workarounds }], policy)
}

fn why(catalog: Catalog, name: Str) -> Text { "{catalog.explain(name, "leak")}" }

// A verdict's status, and then each flag that's set.
fn words(verdict: Verdict) -> Text {
  var text = "{verdict.status}"
  if verdict.parents_disagree { text.add(", disagree") }
  if verdict.depends_on_policy { text.add(", depends") }
  if verdict.contested { text.add(", contested") }
  if verdict.fix_in_doubt { text.add(", in doubt") }
  if verdict.is_flagged() { text.add(": flagged") }
  text
}

// The words for the leak's verdict, which is in the report's flags exactly if it's flagged.
fn judged(catalog: Catalog, name: Str) -> Text {
  verdict = catalog.verdict(name, "leak")
  flags: List<Flag> = if verdict.is_flagged() { [Flag { notice: "leak", verdict }] } else { [] }
  expect catalog.report(name).flags == flags
  words(verdict)
}

test "a merge takes a fix from one side, and only the merge is flagged" {
  marks: List<Mark> = [:introduced("1.0"), :fixed("1.2")]
  catalog = with_leak(marks)
  expect judged(catalog, "2.1") == "applies"
  expect judged(catalog, "3.0") == "fixed, disagree, depends: flagged"
  expect why(catalog, "3.0") == "fixed at 1.2 -> 3.0 (parents disagree)"
  expect judged(catalog, "3.1") == "fixed, depends"
  expect catalog.nearest_free("2.0", ["leak"])
    == [FreeEdition { edition: "3.0", steps: 2, depends_on_policy: true }]
  expect judged(with_leak(marks, :fix_wins), "3.1") == "fixed, depends: flagged"
}

test "a merge takes a problem from one side, whether it's new or back" {
  back = with_leak([:introduced("0.9"), :fixed("1.0"), :reintroduced("1.1")])
  expect judged(back, "3.0") == "applies, disagree, depends: flagged"
  expect why(back, "3.0") == "reintroduced at 1.1 -> 1.2 -> 3.0 (parents disagree)"

  fresh = with_leak([:introduced("1.1")])
  expect judged(fresh, "3.0") == "applies, disagree, depends: flagged"
  expect judged(fresh, "2.1") == "absent"
  expect why(fresh, "2.1") == "absent from 0.9 -> 1.0 -> 2.0 -> 2.1"
}

test "a path never starts at a superseded mark, even one with the right status" {
  marks: List<Mark> = [:introduced("1.0"), :fixed("1.1"), :reintroduced("1.2")]
  expect judged(with_leak(marks), "3.0") == "applies"
  expect why(with_leak(marks), "3.0") == "reintroduced at 1.2 -> 3.0"
  expect why(with_leak(marks, :any_parent), "3.0") == "introduced at 1.0 -> 2.0 -> 2.1 -> 3.0"

  twice = with_leak([:introduced("0.9"), :fixed("1.0"), :fixed("1.2")])
  expect judged(twice, "3.0") == "fixed"
  expect why(twice, "3.0") == "fixed at 1.2 -> 3.0"
}

test "a fix of the source doesn't supersede a copy, which is contested until it's fixed too" {
  marks: List<Mark> = [:introduced("1.1"), :carried_over("2.0", "1.1"), :fixed("1.2")]
  expect judged(with_leak(marks), "3.1") == "applies, depends, contested: flagged"
  expect why(with_leak(marks), "3.1")
    == "carried over from 1.1 to 2.0 -> 2.1 -> 3.0 (parents disagree) -> 3.1; but fixed at 1.2"
  expect judged(with_leak(marks + [Mark.fixed("3.0")]), "3.1") == "fixed"

  editions = releases() + [edition("2.2", ["2.1"]), edition("4.0", ["3.1", "2.2"])]
  later = with_leak(marks + [Mark.fixed("2.2")], editions: editions)
  expect judged(later, "4.0") == "fixed, disagree, depends: flagged"
  expect why(later, "4.0") == "fixed at 2.2 -> 4.0 (parents disagree)"
}

test "a merge is fixed if each parent brings the fix that the other lacks" {
  editions = [
    edition("a"),
    edition("b"),
    edition("a2", ["a"]),
    edition("b2", ["b"]),
    edition("x", ["a", "b2"]),
    edition("y", ["b", "a2"]),
    edition("z", ["x", "y"]),
  ]

  marks: List<Mark> = [:introduced("a"), :introduced("b"), :fixed("a2"), :fixed("b2")]
  catalog = with_leak(marks, editions: editions)
  expect judged(catalog, each("x", "y")) == "applies, disagree, depends, contested: flagged"
  expect why(catalog, "x") == "introduced at a -> x (parents disagree); but fixed at b2"
  expect judged(catalog, "z") == "fixed, depends, in doubt: flagged"
  expect why(catalog, "z") == "fixed at b2 -> x (parents disagree) -> z"
}

test "only a contested explanation gives the standing fixes, in the catalog's order" {
  editions = [
    edition("r"),
    edition("s", ["r"]),
    edition("q", ["r"]),
    edition("p", ["r"]),
    edition("m", ["p", "q", "s"]),
  ]
  settled: List<Mark> = [:introduced("r"), :fixed("p"), :fixed("s")]
  marks = settled + [Mark.reintroduced("q")]
  catalog = with_leak(marks, editions: editions)
  expect judged(catalog, "m") == "applies, disagree, depends, contested: flagged"
  expect why(catalog, "m") == "reintroduced at q -> m (parents disagree); but fixed at s, p"
  expect catalog.explain("m", "leak").standing_fixes == ["s", "p"]
  expect with_leak(settled, editions: editions).explain("m", "leak").standing_fixes.is_empty()
  expect with_leak(marks, :any_parent, editions).explain("m", "leak").standing_fixes.is_empty()
}

test "a workaround that stopped working on one side isn't offered below the merge" {
  report = with_leak([:introduced("1.0")], clamp: [:introduced("1.0"), :fixed("1.2")]).report("3.1")
  expect report.affecting[0].workarounds.is_empty() and report.flags.is_empty()
}

test "a contested workaround is offered, with a flag" {
  catalog = with_leak([:introduced("1.0")], clamp: [:introduced("1.1"), :fixed("2.0")])
  report = catalog.report("3.1")
  verdict = report.affecting[0].workarounds[0].verdict
  expect words(verdict) == "applies, depends, contested: flagged"
  expect report.flags == [Flag { notice: "leak", workaround: "clamp", verdict }]
  expect "{catalog.explain_workaround("3.1", "leak", "clamp")}"
    == "introduced at 1.1 -> 1.2 -> 3.0 (parents disagree) -> 3.1; but fixed at 2.0"
}

// README.md warns of this, since the input can't show it.
test "a carry-over that's entered backward is accepted if its real target could have the problem" {
  marks: List<Mark> = [:introduced("1.0"), :fixed("1.2")]
  expect judged(with_leak(marks + [Mark.carried_over("3.1", "1.1")]), "3.1") == "applies"
  expect judged(with_leak(marks + [Mark.carried_over("1.1", "3.1")]), "3.1") == "fixed, depends"
}
