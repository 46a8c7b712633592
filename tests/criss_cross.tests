// A merge that `latest_marks` calls fixed though all its parents are affected.
import editions { Flag, FreeEdition, Mark }
import ./samples { criss_cross, edition, flagged_editions, judged, why, with_leak }

fn crossed_marks() -> List<Mark> {
  [:introduced("a"), :carried_over("b", "a"), :fixed("a2"), :fixed("b2")]
}

test "a merge is fixed if each parent brings the fix that the other lacks" {
  marks: List<Mark> = [:introduced("a"), :introduced("b"), :fixed("a2"), :fixed("b2")]
  catalog = with_leak(criss_cross(), marks, :latest_marks)
  expect judged(catalog, each("x", "y")) == "applies, disagree, depends, contested: flagged"
  expect why(catalog, "x") == "introduced at a -> x (parents disagree); but fixed at b2"
  expect judged(catalog, "z") == "fixed, depends, in doubt: flagged"
  expect why(catalog, "z") == "fixed at b2 -> x (parents disagree) -> z"
}

test "a merge that's fixed though all its parents are affected is flagged, and so is what follows" {
  catalog = with_leak(criss_cross(), crossed_marks(), :latest_marks)
  expect catalog.verdict(each("x", "y"), "leak").applies()

  name = each("z", "z2", "z3")
  verdict = catalog.verdict(name, "leak")
  expect verdict.status == :fixed and verdict.fix_in_doubt and not verdict.contested
  expect catalog.report(name).flags == [Flag { notice: "leak", verdict }]
}

test "such a merge is explained as a fix, and is offered as free" {
  catalog = with_leak(criss_cross(), crossed_marks(), :latest_marks)
  expect why(catalog, "z2") == "fixed at b2 -> x (parents disagree) -> z -> z2"
  expect catalog.nearest_free("x", ["leak"])
    == [FreeEdition { edition: "z", steps: 1, depends_on_policy: true }]
}

// The parents of x and of y disagree, so nothing lifts their flags.
test "a sign-off lifts that flag only where it covers" {
  at_x = with_leak(criss_cross(), crossed_marks(), :latest_marks, signed_off: ["x"])
  expect flagged_editions(at_x) == ["x", "y", "z", "z2", "z3"]
  at_z = with_leak(criss_cross(), crossed_marks(), :latest_marks, signed_off: ["z"])
  expect flagged_editions(at_z) == ["x", "y"]
  at_z2 = with_leak(criss_cross(), crossed_marks(), :latest_marks, signed_off: ["z2"])
  expect flagged_editions(at_z2) == ["x", "y", "z"]
}

test "a mark settles the doubt, from its edition on" {
  gone = with_leak(criss_cross(), crossed_marks() + [Mark.fixed("z2")], :latest_marks)
  expect flagged_editions(gone) == ["x", "y", "z"]

  back = with_leak(criss_cross(), crossed_marks() + [Mark.reintroduced("z")], :latest_marks)
  expect flagged_editions(back) == ["x", "y"]
  expect back.verdict(each("z", "z2", "z3"), "leak").applies()
}

test "a sign-off doesn't end the doubt, so a merge that it doesn't cover is flagged" {
  editions = criss_cross() + [edition("c", ["a2"]), edition("w", ["c", "z3"])]
  marks = crossed_marks() + [Mark.fixed("c")]
  catalog = with_leak(editions, marks, :latest_marks, signed_off: ["z"])
  expect catalog.verdict("z3", "leak").fix_in_doubt and catalog.verdict("z3", "leak").signed_off
  expect catalog.verdict("w", "leak").fix_in_doubt and catalog.verdict("w", "leak").is_flagged()
}

test "a workaround that stops working at such a merge isn't offered, and is flagged" {
  clamp = crossed_marks()
  catalog =
    with_leak(criss_cross(), [:introduced("r")], :latest_marks, signed_off: ["z"], clamp: clamp)
  verdict = catalog.explain_workaround("z2", "leak", "clamp").verdict
  expect verdict.status == :fixed and verdict.fix_in_doubt
  expect catalog.report("z2").affecting[0].workarounds.is_empty()
  expect catalog.report("z2").flags == [Flag { notice: "leak", workaround: "clamp", verdict }]
}

test "a doubt that a mark has settled comes back by a merge with the doubted edition" {
  editions = criss_cross() + [edition("d", ["z"]), edition("e", ["d"]), edition("v", ["z", "e"])]
  catalog = with_leak(editions, crossed_marks() + [Mark.fixed("d")], :latest_marks)
  expect judged(catalog, each("d", "e")) == "fixed"
  expect judged(catalog, "v") == "fixed, depends, in doubt: flagged"
  expect why(catalog, "v") == "fixed at d -> e -> v"
}
