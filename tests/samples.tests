import editions { Catalog, Edition, Mark, Notice, Policy, Workaround }

// 1.0 ── 1.1 ── 1.2 ── 1.3
//  │      │      └───────────┐
//  │      └──── 2.0 ── 2.1 ── 3.0 ── 3.1
//  └──── lite-1 ── lite-2
pub fn family() -> List<Edition> {
  [
    Edition { name: "1.0" },
    Edition { name: "1.1", parents: ["1.0"] },
    Edition { name: "1.2", parents: ["1.1"] },
    Edition { name: "1.3", parents: ["1.2"] },
    Edition { name: "2.0", parents: ["1.1"] },
    Edition { name: "2.1", parents: ["2.0"] },
    Edition { name: "3.0", parents: ["2.1", "1.2"] },
    Edition { name: "3.1", parents: ["3.0"] },
    Edition { name: "lite-1", parents: ["1.0"] },
    Edition { name: "lite-2", parents: ["lite-1"] },
  ]
}

// The family, with one notice whose id is "leak".
pub fn with_leak(marks: List<Mark>, policy: Policy = :any_parent) -> Catalog {
  Catalog(family(), [Notice { id: "leak", marks }], policy)
}

// 1.0 ── 1.1 ── 1.2 ──┐
//  └──── 2.0 ── 2.1 ── 3.0
pub fn two_lines() -> List<Edition> {
  [
    Edition { name: "1.0" },
    Edition { name: "1.1", parents: ["1.0"] },
    Edition { name: "1.2", parents: ["1.1"] },
    Edition { name: "2.0", parents: ["1.0"] },
    Edition { name: "2.1", parents: ["2.0"] },
    Edition { name: "3.0", parents: ["2.1", "1.2"] },
  ]
}

// The two lines, with the notice "leak" and its workaround "clamp".
pub fn on_two_lines(
  leak: List<Mark>,
  policy: Policy = :any_parent,
  clamp: List<Mark> = [],
) -> Catalog {
  workarounds = [Workaround { id: "clamp", marks: clamp }]
  Catalog(two_lines(), [Notice { id: "leak", marks: leak, workarounds }], policy)
}
