// A person's word that a flagged verdict has been checked.
import editions {
  Catalog, Edition, Flag, FreeEdition, Mark, Notice, Policy, Report, Verdict, Workaround,
}

// 1.0 ── 1.1 ── 1.2 ── 1.3
//  │             │
//  └──── 2.0 ── 3.0 ── 3.1 ── 3.2
//                └──── 3.0a
fn releases() -> List<Edition> {
  [
    Edition { name: "1.0" },
    Edition { name: "1.1", parents: ["1.0"] },
    Edition { name: "1.2", parents: ["1.1"] },
    Edition { name: "1.3", parents: ["1.2"] },
    Edition { name: "2.0", parents: ["1.0"] },
    Edition { name: "3.0", parents: ["2.0", "1.2"] },
    Edition { name: "3.1", parents: ["3.0"] },
    Edition { name: "3.2", parents: ["3.1"] },
    Edition { name: "3.0a", parents: ["3.0"] },
  ]
}

fn leak(signed_off: List<Text> = ["3.1"]) -> Notice {
  Notice { id: "leak", marks: [:introduced("1.0"), :fixed("1.2")], signed_off }
}

// With no sign-off, every policy flags this at 3.0 and all its descendants.
fn copied_leak(signed_off: List<Text> = ["3.1"]) -> Notice {
  marks: List<Mark> = [:introduced("1.1"), :carried_over("2.0", "1.1"), :fixed("1.2")]
  Notice { id: "leak", marks, signed_off }
}

fn flagged_editions(catalog: Catalog) -> List<Text> {
  flagged = catalog.editions().filter(name => catalog.verdict(name, "leak").is_flagged())
  expect catalog.editions().filter(name => not catalog.report(name).flags.is_empty()) == flagged
  flagged
}

test "a sign-off lifts the flag at its edition and below, and keeps the rest of the verdict" {
  catalog = Catalog(releases(), [leak()], :any_parent)
  name = each("3.1", "3.2")
  expect catalog.verdict(name, "leak") == Verdict {
    status: :applies,
    parents_disagree: false,
    depends_on_policy: true,
    signed_off: true,
  }

  expect catalog.report(name).affecting.map(finding => finding.notice) == ["leak"]
  expect flagged_editions(catalog) == ["3.0", "3.0a"]
  expect "{catalog.explain("3.2", "leak")}"
    == "introduced at 1.0 -> 2.0 -> 3.0 (parents disagree) -> 3.1 -> 3.2"
}

test "a sign-off doesn't reach its edition's ancestors" {
  catalog = Catalog(releases(), [leak(["3.2"])], :any_parent)
  expect flagged_editions(catalog) == ["3.0", "3.1", "3.0a"]
}

test "a notice that the policy cleared can be signed off, and still depends on the policy" {
  catalog = Catalog(releases(), [leak()], :fix_wins)
  verdict = catalog.verdict("3.2", "leak")
  expect verdict.status == :fixed and not verdict.is_flagged()
  expect catalog.report("3.2") == Report { affecting: [], flags: [] }
  expect catalog.nearest_free("3.1", ["leak"])
    == [FreeEdition { edition: "3.2", steps: 1, depends_on_policy: true }]
}

test "a contested notice can be signed off, and is still contested" {
  catalog = Catalog(releases(), [copied_leak()], :latest_marks)
  verdict = catalog.verdict(each("3.2", "3.0a"), "leak")
  expect verdict.applies() and verdict.contested
  expect flagged_editions(catalog) == ["3.0", "3.0a"]
  expect "{catalog.explain("3.2", "leak")}"
    == "carried over from 1.1 to 2.0 -> 3.0 (parents disagree) -> 3.1 -> 3.2; but fixed at 1.2"
}

test "a sign-off covers neither another notice nor a workaround with marks of its own" {
  workarounds = [Workaround { id: "tape" }, Workaround { id: "clamp", marks: [:introduced("2.0")] }]
  rust = Notice { id: "rust", marks: leak().marks }
  catalog = Catalog(releases(), [Notice { ..leak(), workarounds }, rust], :any_parent)
  report = catalog.report("3.2")
  expect report.affecting.map(finding => finding.notice) == ["leak", "rust"]

  offered = report.affecting[0].workarounds
  expect offered.map(advice => advice.workaround) == ["tape", "clamp"]
  expect offered.map(advice => advice.verdict.is_flagged()) == [false, true]

  verdict = Verdict { status: :applies, parents_disagree: false, depends_on_policy: true }
  expect report.flags
    == [Flag { notice: "leak", workaround: "clamp", verdict }, Flag { notice: "rust", verdict }]
}

test "a sign-off reaches a merge by any one of its lines" {
  merge = Edition { name: "4.0", parents: ["3.0a", "3.2"] }
  catalog = Catalog(releases() + [merge], [leak()], :any_parent)
  expect catalog.verdict("4.0", "leak").applies()
  expect catalog.report("4.0").flags.is_empty()
}

test "order, repeats and a sign-off where nothing is flagged change no answer" {
  policy = each(Policy.all)
  one = Catalog(releases(), [leak()], policy)
  many = Catalog(releases(), [leak(["3.2", "1.3", "3.1", "3.1"])], policy)
  for name in one.editions() {
    expect many.verdict(name, "leak") == one.verdict(name, "leak")
    expect many.report(name) == one.report(name)
    expect many.explain(name, "leak") == one.explain(name, "leak")
    expect many.nearest_free(name, ["leak"]) == one.nearest_free(name, ["leak"])
  }
}

test "a sign-off at an unknown edition is refused, as a fix there is" {
  notice =
    each(leak(["3.1", "9.9"]), Notice { id: "leak", marks: leak().marks + [Mark.fixed("9.9")] })
  expect Catalog(releases(), [notice], each(Policy.all)) fails :bad_notice(
    "leak",
    :unknown_edition("9.9"),
  )
}

test "an edition whose parents disagree stays flagged, at or below a sign-off" {
  catalog = Catalog(releases(), [copied_leak([each("1.0", "2.0", "3.0")])], each(Policy.all))
  expect flagged_editions(catalog) == ["3.0"]
  expect not catalog.verdict("3.0", "leak").signed_off
}

test "a sign-off reaches past a later merge whose parents disagree" {
  later = [
    Edition { name: "4.0", parents: ["3.2", "1.3"] },
    Edition { name: "4.1", parents: ["4.0"] },
  ]
  catalog = Catalog(releases() + later, [leak()], :any_parent)
  expect flagged_editions(catalog) == ["3.0", "3.0a", "4.0"]
  expect catalog.verdict("4.1", "leak").signed_off
}
