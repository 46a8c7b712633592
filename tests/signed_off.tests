// A person's word that a flagged verdict has been checked.
import editions {
  Catalog, Edition, Flag, FreeEdition, Mark, Notice, Policy, Report, Verdict, Workaround,
}

// 1.0 ── 1.1 ── 1.2 ── 1.3
//  │             │
//  └──── 2.0 ── 3.0 ── 3.1 ── 3.2
//                └──── 3.0a
fn releases() -> List<Edition> {
  [
    Edition { name: "1.0" },
    Edition { name: "1.1", parents: ["1.0"] },
    Edition { name: "1.2", parents: ["1.1"] },
    Edition { name: "1.3", parents: ["1.2"] },
    Edition { name: "2.0", parents: ["1.0"] },
    Edition { name: "3.0", parents: ["2.0", "1.2"] },
    Edition { name: "3.1", parents: ["3.0"] },
    Edition { name: "3.2", parents: ["3.1"] },
    Edition { name: "3.0a", parents: ["3.0"] },
  ]
}

fn leak(signed_off: List<Text> = ["3.1"]) -> Notice {
  Notice { id: "leak", marks: [:introduced("1.0"), :fixed("1.2")], signed_off }
}

// With no sign-off, every policy flags this at 3.0 and all its descendants.
fn copied_leak(signed_off: List<Text> = ["3.1"]) -> Notice {
  marks: List<Mark> = [:introduced("1.1"), :carried_over("2.0", "1.1"), :fixed("1.2")]
  Notice { id: "leak", marks, signed_off }
}

fn flagged_editions(catalog: Catalog) -> List<Text> {
  flagged = catalog.editions().filter(name => catalog.verdict(name, "leak").is_flagged())
  expect catalog.editions().filter(name => not catalog.report(name).flags.is_empty()) == flagged
  flagged
}

test "a sign-off lifts the flag at its edition and below, and keeps the rest of the verdict" {
  catalog = Catalog(releases(), [leak()], :any_parent)
  name = each("3.1", "3.2")
  expect catalog.verdict(name, "leak") == Verdict {
    status: :applies,
    parents_disagree: false,
    depends_on_policy: true,
    signed_off: true,
  }

  expect catalog.report(name).affecting.map(finding => finding.notice) == ["leak"]
  expect flagged_editions(catalog) == ["3.0", "3.0a"]
  expect "{catalog.explain("3.2", "leak")}"
    == "introduced at 1.0 -> 2.0 -> 3.0 (parents disagree) -> 3.1 -> 3.2"
}

test "a sign-off doesn't reach its edition's ancestors" {
  catalog = Catalog(releases(), [leak(["3.2"])], :any_parent)
  expect flagged_editions(catalog) == ["3.0", "3.1", "3.0a"]
}

test "a notice that the policy cleared can be signed off, and still depends on the policy" {
  catalog = Catalog(releases(), [leak()], :fix_wins)
  verdict = catalog.verdict("3.2", "leak")
  expect verdict.status == :fixed and not verdict.is_flagged()
  expect catalog.report("3.2") == Report { affecting: [], flags: [] }
  expect catalog.nearest_free("3.1", ["leak"])
    == [FreeEdition { edition: "3.2", steps: 1, depends_on_policy: true }]
}

test "a contested notice can be signed off, and is still contested" {
  catalog = Catalog(releases(), [copied_leak()], :latest_marks)
  verdict = catalog.verdict(each("3.2", "3.0a"), "leak")
  expect verdict.applies() and verdict.contested
  expect flagged_editions(catalog) == ["3.0", "3.0a"]
  expect "{catalog.explain("3.2", "leak")}"
    == "carried over from 1.1 to 2.0 -> 3.0 (parents disagree) -> 3.1 -> 3.2; but fixed at 1.2"
}

test "a sign-off covers neither another notice nor a workaround with marks of its own" {
  workarounds = [Workaround { id: "tape" }, Workaround { id: "clamp", marks: [:introduced("2.0")] }]
  rust = Notice { id: "rust", marks: leak().marks }
  catalog = Catalog(releases(), [Notice { ..leak(), workarounds }, rust], :any_parent)
  report = catalog.report("3.2")
  expect report.affecting.map(finding => finding.notice) == ["leak", "rust"]

  offered = report.affecting[0].workarounds
  expect offered.map(advice => advice.workaround) == ["tape", "clamp"]
  expect offered.map(advice => advice.verdict.is_flagged()) == [false, true]

  verdict = Verdict { status: :applies, parents_disagree: false, depends_on_policy: true }
  expect report.flags
    == [Flag { notice: "leak", workaround: "clamp", verdict }, Flag { notice: "rust", verdict }]
}

test "a sign-off reaches a merge by any one of its lines" {
  merge = Edition { name: "4.0", parents: ["3.0a", "3.2"] }
  catalog = Catalog(releases() + [merge], [leak()], :any_parent)
  expect catalog.verdict("4.0", "leak").applies()
  expect catalog.report("4.0").flags.is_empty()
}

test "order, repeats and a sign-off where nothing is flagged change no answer" {
  policy = each(Policy.all)
  one = Catalog(releases(), [leak()], policy)
  many = Catalog(releases(), [leak(["3.2", "1.3", "3.1", "3.1"])], policy)
  for name in one.editions() {
    expect many.verdict(name, "leak") == one.verdict(name, "leak")
    expect many.report(name) == one.report(name)
    expect many.explain(name, "leak") == one.explain(name, "leak")
    expect many.nearest_free(name, ["leak"]) == one.nearest_free(name, ["leak"])
  }
}

test "a sign-off at an unknown edition is refused, as a fix there is" {
  notice =
    each(leak(["3.1", "9.9"]), Notice { id: "leak", marks: leak().marks + [Mark.fixed("9.9")] })
  expect Catalog(releases(), [notice], each(Policy.all)) fails :bad_notice(
    "leak",
    :unknown_edition("9.9"),
  )
}

test "an edition whose parents disagree stays flagged, even if it's the one that's signed off" {
  catalog = Catalog(releases(), [copied_leak(["3.0"])], each(Policy.all))
  expect flagged_editions(catalog) == ["3.0"]
  expect not catalog.verdict("3.0", "leak").signed_off
}

test "a sign-off from before the marks that are in dispute lifts no flag" {
  catalog = Catalog(releases(), [copied_leak([each("1.0", "2.0")])], each(Policy.all))
  expect flagged_editions(catalog) == ["3.0", "3.1", "3.2", "3.0a"]
  expect not catalog.verdict("3.0", "leak").signed_off
}

test "a sign-off reaches past a later merge whose parents disagree" {
  later = [
    Edition { name: "4.0", parents: ["3.2", "1.3"] },
    Edition { name: "4.1", parents: ["4.0"] },
  ]
  catalog = Catalog(releases() + later, [leak()], :any_parent)
  expect flagged_editions(catalog) == ["3.0", "3.0a", "4.0"]
  expect catalog.verdict("4.1", "leak").signed_off
}

// Each name in turn, with its status, and with "!" if it's flagged.
fn judged(catalog: Catalog, names: List<Text>) -> Text {
  flagged = flagged_editions(catalog)
  names
    .map(name => "{catalog.verdict(name, "leak").status}{if flagged.has(name) { "!" } else { "" }}")
    .join(" ")
}

fn leak_with(mark: Mark, signed_off: List<Text> = ["3.1"]) -> Notice {
  Notice { id: "leak", marks: leak().marks + [mark], signed_off }
}

test "a sign-off doesn't cover a problem that came back after the check" {
  editions = releases() + [
    Edition { name: "4.0", parents: ["3.2", "1.3"] },
    Edition { name: "4.1", parents: ["4.0"] },
    Edition { name: "3.1a", parents: ["3.1"] },
    Edition { name: "4.2", parents: ["4.1", "3.1a"] },
  ]

  policy = each(Policy.fix_wins, :all_parents, :any_parent)
  status = if policy == :any_parent { "applies" } else { "fixed" }
  names: List<Text> = ["4.0", "4.1", "4.2", "3.1", "3.1a"]
  once = Catalog(editions, [leak_with(:reintroduced("3.2"))], policy)
  expect judged(once, names) == "{status}! {status}! {status}! {status} {status}"
  again = Catalog(editions, [leak_with(:reintroduced("3.2"), ["3.1", "4.1"])], policy)
  expect judged(again, names) == "{status}! {status} {status} {status} {status}"
}

// The releases, and then 4.0 from 1.3 and 3.2, and 4.1 from 4.0.
fn rejoined() -> List<Edition> {
  releases()
    + [Edition { name: "4.0", parents: ["1.3", "3.2"] }, Edition { name: "4.1", parents: ["4.0"] }]
}

test "a sign-off doesn't cover a verdict that's the opposite of the one that was checked" {
  names: List<Text> = ["3.2", "4.0", "4.1"]
  expect judged(Catalog(rejoined(), [leak()], :first_parent), names) == "applies fixed! fixed!"
  expect judged(Catalog(rejoined(), [leak()], :any_parent), names) == "applies applies! applies"
}

test "a sign-off doesn't cover a mark that's merged in from another line, even one that agrees" {
  names: List<Text> = ["3.2", "4.0", "4.1"]
  expect judged(Catalog(rejoined(), [leak()], :fix_wins), names) == "fixed fixed fixed"
  expect judged(Catalog(rejoined(), [leak_with(:fixed("1.3"))], :fix_wins), names)
    == "fixed fixed! fixed!"
}

test "a sign-off on a merge covers its descendants, and one on a branch covers a later merge" {
  editions = releases() + [Edition { name: "5.0", parents: ["3.0a", "3.2"] }]
  expect flagged_editions(Catalog(editions, [leak()], :any_parent)) == ["3.0", "3.0a"]
  expect flagged_editions(Catalog(editions, [leak(["3.0"])], :any_parent)) == ["3.0"]
}

test "a workaround's marks don't end a sign-off" {
  workarounds = [Workaround { id: "clamp", marks: [:introduced("3.2")] }]
  catalog = Catalog(releases(), [Notice { ..leak(), workarounds }], :any_parent)
  expect flagged_editions(catalog) == ["3.0", "3.0a"]
}

test "a carry-over ends a sign-off below its target, and not below its source" {
  catalog = Catalog(rejoined(), [leak_with(:carried_over("1.3", "2.0"))], :fix_wins)
  expect judged(catalog, ["3.2", "4.0", "4.1"]) == "fixed fixed! fixed!"
  from_below = Catalog(releases(), [leak_with(:carried_over("1.3", "3.2"))], :any_parent)
  expect flagged_editions(from_below) == ["3.0", "3.0a"]
}

// README.md warns of this, since the input can't show it.
test "a sign-off still holds when a later mark above it, or another policy, reverses its verdict" {
  checked = Notice { id: "leak", marks: [:introduced("2.0")], signed_off: ["3.1"] }
  expect judged(Catalog(releases(), [checked], :fix_wins), ["3.1"]) == "applies"
  expect judged(Catalog(releases(), [checked], :all_parents), ["3.1"]) == "absent"
  marked = Notice { ..checked, marks: checked.marks + [Mark.fixed("1.2")] }
  expect judged(Catalog(releases(), [marked], :fix_wins), ["3.1"]) == "fixed"
}
