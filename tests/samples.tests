// The lineages that the worked examples share, and the helpers that put a notice on one and read
// the answers. The notice's id is always "leak".
import editions { Catalog, Edition, Flag, Mark, Notice, Policy, Verdict, Workaround }

pub fn edition(name: Str, parents: List<Text> = []) -> Edition { Edition { name, parents } }

// 1.0 ── 1.1 ── 1.2 ── 1.3
//  │      │      └───────────┐
//  │      └──── 2.0 ── 2.1 ── 3.0 ── 3.1
//  └──── lite-1 ── lite-2
pub fn family() -> List<Edition> {
  [
    edition("1.0"),
    edition("1.1", ["1.0"]),
    edition("1.2", ["1.1"]),
    edition("1.3", ["1.2"]),
    edition("2.0", ["1.1"]),
    edition("2.1", ["2.0"]),
    edition("3.0", ["2.1", "1.2"]),
    edition("3.1", ["3.0"]),
    edition("lite-1", ["1.0"]),
    edition("lite-2", ["lite-1"]),
  ]
}

// 1.0 ── 1.1 ── 1.2 ──┐
//  └──── 2.0 ── 2.1 ── 3.0
pub fn two_lines() -> List<Edition> {
  [
    edition("1.0"),
    edition("1.1", ["1.0"]),
    edition("1.2", ["1.1"]),
    edition("2.0", ["1.0"]),
    edition("2.1", ["2.0"]),
    edition("3.0", ["2.1", "1.2"]),
  ]
}

// 0.9 ── 1.0 ── 1.1 ── 1.2 ──┐
//         └──── 2.0 ── 2.1 ── 3.0 ── 3.1
pub fn longer_lines() -> List<Edition> {
  [edition("0.9"), edition("1.0", ["0.9"])] + two_lines()[1..] + [edition("3.1", ["3.0"])]
}

// 1.0 ── 1.1 ── 1.2 ── 1.3
//  │             │
//  └──── 2.0 ── 3.0 ── 3.1 ── 3.2
pub fn releases() -> List<Edition> {
  [
    edition("1.0"),
    edition("1.1", ["1.0"]),
    edition("1.2", ["1.1"]),
    edition("1.3", ["1.2"]),
    edition("2.0", ["1.0"]),
    edition("3.0", ["2.0", "1.2"]),
    edition("3.1", ["3.0"]),
    edition("3.2", ["3.1"]),
  ]
}

// r ── a ── a2    x is from a and b2, and y is from b and a2.
// └─── b ── b2    z is from x and y, and then come z2 and z3.
pub fn criss_cross() -> List<Edition> {
  [
    edition("r"),
    edition("a", ["r"]),
    edition("b", ["r"]),
    edition("a2", ["a"]),
    edition("b2", ["b"]),
    edition("x", ["a", "b2"]),
    edition("y", ["b", "a2"]),
    edition("z", ["x", "y"]),
    edition("z2", ["z"]),
    edition("z3", ["z2"]),
  ]
}

// A catalog of the leak and its one workaround, "clamp", which has no marks by default.
pub fn with_leak(
  editions: [Edition],
  marks: List<Mark>,
  policy: Policy = :any_parent,
  signed_off: List<Text> = [],
  clamp: List<Mark> = [],
) -> Catalog {
  workarounds = [Workaround { id: "clamp", marks: clamp }]
  Catalog(editions, [Notice { id: "leak", marks, workarounds, signed_off }], policy)
}

// The leak's explanation, as it's printed.
pub fn why(catalog: Catalog, name: Str) -> Text { "{catalog.explain(name, "leak")}" }

// A verdict's status, and then each field that's set, as in "fixed, disagree, depends: flagged".
pub fn words(verdict: Verdict) -> Text {
  var text = "{verdict.status}"
  if verdict.parents_disagree { text.add(", disagree") }
  if verdict.depends_on_policy { text.add(", depends") }
  if verdict.contested { text.add(", contested") }
  if verdict.fix_in_doubt { text.add(", in doubt") }
  if verdict.signed_off { text.add(", signed off") }
  if verdict.is_flagged() { text.add(": flagged") }
  text
}

// The words for the leak's verdict.
pub fn judged(catalog: Catalog, name: Str) -> Text {
  expect_flags_in_reports(catalog)
  words(catalog.verdict(name, "leak"))
}

// All the editions where the leak is flagged.
pub fn flagged_editions(catalog: Catalog) -> List<Text> {
  expect_flags_in_reports(catalog)
  catalog.editions().filter(name => catalog.verdict(name, "leak").is_flagged())
}

// Each report has the leak's flag exactly if its verdict is flagged, and has no other flag.
fn expect_flags_in_reports(catalog: Catalog) {
  for name in catalog.editions() {
    verdict = catalog.verdict(name, "leak")
    flags: List<Flag> = if verdict.is_flagged() { [Flag { notice: "leak", verdict }] } else { [] }
    expect catalog.report(name).flags == flags
  }
}
