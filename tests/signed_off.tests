// A person's word that a flagged verdict has been checked.
import editions {
  Catalog, Edition, Flag, FreeEdition, Mark, Notice, Policy, Report, Verdict, Workaround,
}
import ./samples { edition, flagged_editions, judged, releases, why, with_leak }

// The releases, and a branch from their merge, which a sign-off on 3.1 doesn't cover.
fn branched() -> List<Edition> { releases() + [edition("3.0a", ["3.0"])] }

fn leak(signed_off: List<Text> = ["3.1"]) -> Notice {
  Notice { id: "leak", marks: [:introduced("1.0"), :fixed("1.2")], signed_off }
}

// With no sign-off, every policy flags this at 3.0 and all its descendants.
fn copied_leak(signed_off: List<Text> = ["3.1"]) -> Notice {
  marks: List<Mark> = [:introduced("1.1"), :carried_over("2.0", "1.1"), :fixed("1.2")]
  Notice { id: "leak", marks, signed_off }
}

test "a sign-off lifts the flag at its edition and below, and keeps the rest of the verdict" {
  catalog = Catalog(branched(), [leak()], :any_parent)
  name = each("3.1", "3.2")
  expect catalog.verdict(name, "leak") == Verdict {
    status: :applies,
    parents_disagree: false,
    depends_on_policy: true,
    signed_off: true,
  }

  expect catalog.report(name).affecting.map(finding => finding.notice) == ["leak"]
  expect flagged_editions(catalog) == ["3.0", "3.0a"]
  expect why(catalog, "3.2") == "introduced at 1.0 -> 2.0 -> 3.0 (parents disagree) -> 3.1 -> 3.2"
}

test "a sign-off doesn't reach its edition's ancestors" {
  catalog = Catalog(branched(), [leak(["3.2"])], :any_parent)
  expect flagged_editions(catalog) == ["3.0", "3.1", "3.0a"]
}

test "a notice that the policy cleared can be signed off, and still depends on the policy" {
  catalog = Catalog(branched(), [leak()], :fix_wins)
  verdict = catalog.verdict("3.2", "leak")
  expect verdict.status == :fixed and not verdict.is_flagged()
  expect catalog.report("3.2") == Report { affecting: [], flags: [] }
  expect catalog.nearest_free("3.1", ["leak"])
    == [FreeEdition { edition: "3.2", steps: 1, depends_on_policy: true }]
}

test "a contested notice can be signed off, and is still contested" {
  catalog = Catalog(branched(), [copied_leak()], :latest_marks)
  verdict = catalog.verdict(each("3.2", "3.0a"), "leak")
  expect verdict.applies() and verdict.contested
  expect flagged_editions(catalog) == ["3.0", "3.0a"]
  expect why(catalog, "3.2")
    == "carried over from 1.1 to 2.0 -> 3.0 (parents disagree) -> 3.1 -> 3.2; but fixed at 1.2"
}

test "a sign-off covers neither another notice nor a workaround with marks of its own" {
  workarounds = [Workaround { id: "tape" }, Workaround { id: "clamp", marks: [:introduced("2.0")] }]
  rust = Notice { id: "rust", marks: leak().marks }
  catalog = Catalog(branched(), [Notice { ..leak(), workarounds }, rust], :any_parent)
  report = catalog.report("3.2")
  expect report.affecting.map(finding => finding.notice) == ["leak", "rust"]

  offered = report.affecting[0].workarounds
  expect offered.map(advice => advice.workaround) == ["tape", "clamp"]
  expect offered.map(advice => advice.verdict.is_flagged()) == [false, true]

  verdict = Verdict { status: :applies, parents_disagree: false, depends_on_policy: true }
  expect report.flags
    == [Flag { notice: "leak", workaround: "clamp", verdict }, Flag { notice: "rust", verdict }]
}

test "a sign-off reaches a merge by any one of its lines" {
  merge = edition("4.0", ["3.0a", "3.2"])
  catalog = Catalog(branched() + [merge], [leak()], :any_parent)
  expect catalog.verdict("4.0", "leak").applies()
  expect catalog.report("4.0").flags.is_empty()
}

test "order, repeats and a sign-off where nothing is flagged change no answer" {
  policy = each(Policy.all)
  one = Catalog(branched(), [leak()], policy)
  many = Catalog(branched(), [leak(["3.2", "1.3", "3.1", "3.1"])], policy)
  for name in one.editions() {
    expect many.verdict(name, "leak") == one.verdict(name, "leak")
    expect many.report(name) == one.report(name)
    expect many.explain(name, "leak") == one.explain(name, "leak")
    expect many.nearest_free(name, ["leak"]) == one.nearest_free(name, ["leak"])
  }
}

test "an edition whose parents disagree stays flagged, even if it's the one that's signed off" {
  catalog = Catalog(branched(), [copied_leak(["3.0"])], each(Policy.all))
  expect flagged_editions(catalog) == ["3.0"]
  expect not catalog.verdict("3.0", "leak").signed_off
}

test "a sign-off from before the marks that are in dispute lifts no flag" {
  catalog = Catalog(branched(), [copied_leak([each("1.0", "2.0")])], each(Policy.all))
  expect flagged_editions(catalog) == ["3.0", "3.1", "3.2", "3.0a"]
  expect not catalog.verdict("3.0", "leak").signed_off
}

test "a sign-off reaches past a later merge whose parents disagree" {
  later = [edition("4.0", ["3.2", "1.3"]), edition("4.1", ["4.0"])]
  catalog = Catalog(branched() + later, [leak()], :any_parent)
  expect flagged_editions(catalog) == ["3.0", "3.0a", "4.0"]
  expect catalog.verdict("4.1", "leak").signed_off
}

fn leak_with(mark: Mark, signed_off: List<Text> = ["3.1"]) -> Notice {
  Notice { id: "leak", marks: leak().marks + [mark], signed_off }
}

test "a sign-off doesn't cover a problem that came back after the check" {
  editions = branched() + [
    edition("4.0", ["3.2", "1.3"]),
    edition("4.1", ["4.0"]),
    edition("3.1a", ["3.1"]),
    edition("4.2", ["4.1", "3.1a"]),
  ]

  policy = each(Policy.fix_wins, :all_parents, :any_parent)
  status = if policy == :any_parent { "applies" } else { "fixed" }
  once = Catalog(editions, [leak_with(:reintroduced("3.2"))], policy)
  expect judged(once, "4.0") == "{status}, disagree, depends: flagged"
  expect judged(once, each("4.1", "4.2")) == "{status}, depends: flagged"
  expect judged(once, each("3.1", "3.1a")) == "{status}, depends, signed off"

  again = Catalog(editions, [leak_with(:reintroduced("3.2"), ["3.1", "4.1"])], policy)
  expect judged(again, "4.0") == "{status}, disagree, depends: flagged"
  expect judged(again, each("4.1", "4.2", "3.1", "3.1a")) == "{status}, depends, signed off"
}

// The branched releases, and then 4.0 from 1.3 and 3.2, and 4.1 from 4.0.
fn rejoined() -> List<Edition> {
  branched() + [edition("4.0", ["1.3", "3.2"]), edition("4.1", ["4.0"])]
}

test "a sign-off doesn't cover a verdict that's the opposite of the one that was checked" {
  opposite = Catalog(rejoined(), [leak()], :first_parent)
  expect judged(opposite, "3.2") == "applies, depends, signed off"
  expect judged(opposite, "4.0") == "fixed, disagree, depends: flagged"
  expect judged(opposite, "4.1") == "fixed, depends: flagged"

  same = Catalog(rejoined(), [leak()], :any_parent)
  expect judged(same, "4.0") == "applies, disagree, depends: flagged"
  expect judged(same, each("3.2", "4.1")) == "applies, depends, signed off"
}

test "a sign-off doesn't cover a mark that's merged in from another line, even one that agrees" {
  unmarked = Catalog(rejoined(), [leak()], :fix_wins)
  expect judged(unmarked, each("3.2", "4.0", "4.1")) == "fixed, depends, signed off"

  marked = Catalog(rejoined(), [leak_with(:fixed("1.3"))], :fix_wins)
  expect judged(marked, "3.2") == "fixed, depends, signed off"
  expect judged(marked, each("4.0", "4.1")) == "fixed, depends: flagged"
}

test "a sign-off on a merge covers its descendants, and one on a branch covers a later merge" {
  editions = branched() + [edition("5.0", ["3.0a", "3.2"])]
  expect flagged_editions(Catalog(editions, [leak()], :any_parent)) == ["3.0", "3.0a"]
  expect flagged_editions(Catalog(editions, [leak(["3.0"])], :any_parent)) == ["3.0"]
}

test "a workaround's marks don't end a sign-off" {
  workarounds = [Workaround { id: "clamp", marks: [:introduced("3.2")] }]
  catalog = Catalog(branched(), [Notice { ..leak(), workarounds }], :any_parent)
  expect flagged_editions(catalog) == ["3.0", "3.0a"]
}

test "a carry-over ends a sign-off below its target, and not below its source" {
  catalog = Catalog(rejoined(), [leak_with(:carried_over("1.3", "2.0"))], :fix_wins)
  expect judged(catalog, "3.2") == "fixed, depends, signed off"
  expect judged(catalog, "4.0") == "fixed, disagree, depends: flagged"
  expect judged(catalog, "4.1") == "fixed, depends: flagged"

  from_below = Catalog(branched(), [leak_with(:carried_over("1.3", "3.2"))], :any_parent)
  expect flagged_editions(from_below) == ["3.0", "3.0a"]
}

// README.md warns of this, since the input can't show it.
test "a sign-off still holds when a later mark above it, or another policy, reverses its verdict" {
  checked = Notice { id: "leak", marks: [:introduced("2.0")], signed_off: ["3.1"] }
  expect judged(Catalog(branched(), [checked], :fix_wins), "3.1") == "applies, depends, signed off"
  expect judged(Catalog(branched(), [checked], :all_parents), "3.1")
    == "absent, depends, signed off"
  marked = Notice { ..checked, marks: checked.marks + [Mark.fixed("1.2")] }
  expect judged(Catalog(branched(), [marked], :fix_wins), "3.1") == "fixed, depends, signed off"
}

test "a sign-off covers an edition below those that it doesn't cover" {
  editions = releases() + [
    edition("4.0", ["1.3", "3.2"]),
    edition("4.1", ["4.0"]),
    edition("5.0", ["3.2", "4.1"]),
    edition("5.1", ["5.0"]),
  ]

  catalog = Catalog(editions, [leak()], :first_parent)
  expect judged(catalog, "4.0") == "fixed, disagree, depends: flagged"
  expect judged(catalog, "4.1") == "fixed, depends: flagged"
  expect judged(catalog, "5.0") == "applies, disagree, depends: flagged"
  expect judged(catalog, "5.1") == "applies, depends, signed off"
}

test "to a sign-off, absent and fixed are the same" {
  editions = [
    edition("r"),
    edition("a", ["r"]),
    edition("f", ["a"]),
    edition("m", ["r", "a", "f"]),
    edition("m2", ["m"]),
    edition("n", ["m2", "f"]),
  ]

  marks: List<Mark> = [:introduced("a"), :fixed("f")]
  unsigned = with_leak(editions, marks, :first_parent)
  expect judged(unsigned, "m") == "absent, disagree, depends: flagged"
  expect judged(unsigned, "m2") == "absent, depends: flagged"
  expect judged(unsigned, "n") == "fixed, depends: flagged"

  signed = with_leak(editions, marks, :first_parent, signed_off: ["m2"])
  expect judged(signed, "m") == "absent, disagree, depends: flagged"
  expect judged(signed, "m2") == "absent, depends, signed off"
  expect judged(signed, "n") == "fixed, depends, signed off"
}
