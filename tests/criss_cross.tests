// A merge that `latest_marks` calls fixed though all its parents are affected.
import editions { Catalog, Edition, Flag, FreeEdition, Mark, Notice, Workaround }

// r ── a ── a2    x is from a and b2, and y is from b and a2.
// └─── b ── b2    z is from x and y, and then come z2 and z3.
fn criss_cross() -> List<Edition> {
  [
    Edition { name: "r" },
    Edition { name: "a", parents: ["r"] },
    Edition { name: "b", parents: ["r"] },
    Edition { name: "a2", parents: ["a"] },
    Edition { name: "b2", parents: ["b"] },
    Edition { name: "x", parents: ["a", "b2"] },
    Edition { name: "y", parents: ["b", "a2"] },
    Edition { name: "z", parents: ["x", "y"] },
    Edition { name: "z2", parents: ["z"] },
    Edition { name: "z3", parents: ["z2"] },
  ]
}

fn crossed_marks() -> List<Mark> {
  [:introduced("a"), :carried_over("b", "a"), :fixed("a2"), :fixed("b2")]
}

fn with_leak(more: List<Mark> = [], signed_off: List<Text> = []) -> Catalog {
  leak = Notice { id: "leak", marks: crossed_marks() + more, signed_off }
  Catalog(criss_cross(), [leak], :latest_marks)
}

// Those of z, z2 and z3 whose reports flag the leak.
fn flagged(catalog: Catalog) -> List<Text> {
  names: List<Text> = ["z", "z2", "z3"]
  found = names.filter(name => not catalog.report(name).flags.is_empty())
  expect names.filter(name => catalog.verdict(name, "leak").is_flagged()) == found
  found
}

test "a merge that's fixed though all its parents are affected is flagged, and so is what follows" {
  catalog = with_leak()
  expect catalog.verdict(each("x", "y"), "leak").applies()

  name = each("z", "z2", "z3")
  verdict = catalog.verdict(name, "leak")
  expect verdict.status == :fixed and verdict.fix_in_doubt and not verdict.contested
  expect catalog.report(name).flags == [Flag { notice: "leak", verdict }]
}

test "such a merge is explained as a fix, and is offered as free" {
  catalog = with_leak()
  expect "{catalog.explain("z2", "leak")}" == "fixed at b2 -> x (parents disagree) -> z -> z2"
  expect catalog.nearest_free("x", ["leak"])
    == [FreeEdition { edition: "z", steps: 1, depends_on_policy: true }]
}

test "a sign-off lifts that flag only where it covers" {
  expect flagged(with_leak(signed_off: ["x"])) == ["z", "z2", "z3"]
  expect flagged(with_leak(signed_off: ["z"])).is_empty()
  expect flagged(with_leak(signed_off: ["z2"])) == ["z"]
}

test "a mark settles the doubt, from its edition on" {
  expect flagged(with_leak([:fixed("z2")])) == ["z"]

  back = with_leak([:reintroduced("z")])
  expect flagged(back).is_empty()
  expect back.verdict(each("z", "z2", "z3"), "leak").applies()
}

test "a sign-off doesn't end the doubt, so a merge that it doesn't cover is flagged" {
  editions = criss_cross()
    + [Edition { name: "c", parents: ["a2"] }, Edition { name: "w", parents: ["c", "z3"] }]
  leak = Notice { id: "leak", marks: crossed_marks() + [Mark.fixed("c")], signed_off: ["z"] }
  catalog = Catalog(editions, [leak], :latest_marks)
  expect catalog.verdict("z3", "leak").fix_in_doubt and catalog.verdict("z3", "leak").signed_off
  expect catalog.verdict("w", "leak").fix_in_doubt and catalog.verdict("w", "leak").is_flagged()
}

test "a workaround that stops working at such a merge isn't offered, and is flagged" {
  workarounds = [Workaround { id: "clamp", marks: crossed_marks() }]
  leak = Notice { id: "leak", marks: [:introduced("r")], workarounds, signed_off: ["z"] }
  catalog = Catalog(criss_cross(), [leak], :latest_marks)
  verdict = catalog.explain_workaround("z2", "leak", "clamp").verdict
  expect verdict.status == :fixed and verdict.fix_in_doubt
  expect catalog.report("z2").affecting[0].workarounds.is_empty()
  expect catalog.report("z2").flags == [Flag { notice: "leak", workaround: "clamp", verdict }]
}
