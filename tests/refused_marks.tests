// Worked examples of the marks that are refused, and of the near misses that are accepted.
// acceptance.tests checks the same rules on generated input.
import editions { Edition, Fault, Mark, Policy }
import ./samples { edition, family, releases, two_lines, why, with_leak }

// Returns what's wrong with the leak's marks or sign-offs, or none if they're accepted.
fn fault_in(
  editions: [Edition],
  marks: List<Mark>,
  policy: Policy = :any_parent,
  signed_off: List<Text> = [],
) -> Fault? {
  _ = with_leak(editions, marks, policy, signed_off) catch :bad_notice("leak", fault) {
    return fault
  }

  none
}

// Returns what the user is told.
fn outcome(
  editions: [Edition],
  marks: List<Mark>,
  policy: Policy = :any_parent,
  signed_off: List<Text> = [],
  clamp: List<Mark> = [],
) -> Text {
  _ = with_leak(editions, marks, policy, signed_off, clamp) catch refusal { return "{refusal}" }
  "accepted"
}

test "marks that make no sense are refused" {
  start = Mark.introduced("1.1")
  expect fault_in(family(), []) == :never_introduced
  expect fault_in(family(), [:fixed("1.2"), :reintroduced("1.3")]) == :never_introduced
  expect fault_in(family(), [start, :fixed("1.1")]) == :contradiction("1.1")
  expect fault_in(family(), [start, :fixed("9")]) == :unknown_edition("9")
  expect fault_in(family(), [start, :carried_over("2.0", "9")]) == :unknown_edition("9")
  expect fault_in(family(), [start, :carried_over("lite-2", "1.0")])
    == :nothing_to_carry("lite-2", "1.0")
}

test "a refusal says what's wrong, and where" {
  expect outcome(family(), [:introduced("1.1"), :fixed("1.1")])
    == `notice "leak" both begins and ends at "1.1"`
}

test "a sign-off at an unknown edition is refused, as a fix there is" {
  marks: List<Mark> = [:introduced("1.0"), :fixed("1.2")]
  policy = each(Policy.all)
  expect fault_in(releases(), marks, policy, signed_off: ["3.1", "9.9"]) == :unknown_edition("9.9")
  expect fault_in(releases(), marks + [Mark.fixed("9.9")], policy) == :unknown_edition("9.9")
}

// Fixes that come too early.

fn too_early(name: Str) -> Text {
  "notice \"leak\" is fixed at \"{name}\" before it was introduced"
}

test "a fix above the only introduction is refused" {
  expect fault_in(family(), [:introduced("lite-2"), :fixed("1.0")])
    == :fixed_before_introduced("1.0")
}

test "a notice's swapped marks are refused, in either order" {
  swapped: List<Mark> = [:introduced("1.2"), :fixed("1.0")]
  expect outcome(two_lines(), each(swapped, swapped.reversed()), each(Policy.all))
    == `notice "leak" is fixed at "1.0" before it was introduced`
}

test "a workaround's swapped marks are refused" {
  clamp: List<Mark> = [:introduced("1.2"), :fixed("1.0")]
  expect outcome(two_lines(), [:introduced("1.0")], each(Policy.all), clamp: clamp)
    == `workaround "clamp" of notice "leak" is fixed at "1.0" before it was introduced`
}

test "a fix that clears nothing is a precaution, unless an introduction is below it" {
  marks: List<Mark> = [:introduced("1.1"), :fixed("2.0")]
  policy = each(Policy.all)
  expect why(with_leak(two_lines(), marks, policy), "2.1") == "fixed at 2.0 -> 2.1"
  expect outcome(two_lines(), marks + [Mark.introduced(each("2.1", "3.0"))], policy)
    == too_early("2.0")

  back = marks + [Mark.reintroduced("2.1")]
  expect why(with_leak(two_lines(), back, policy), "2.1") == "reintroduced at 2.1"
  expect outcome(two_lines(), marks + [Mark.carried_over("2.1", "1.1")], policy) == "accepted"
}

test "an introduction counts even behind another mark on its edition" {
  marks: List<Mark> = [:fixed("1.0"), :reintroduced("1.2"), :introduced("1.2")]
  expect outcome(two_lines(), marks, each(Policy.all)) == too_early("1.0")
}

test "of several fixes above an introduction, the one with no mark above it is named" {
  marks: List<Mark> = [:fixed("1.1"), :fixed("1.0"), :fixed("1.0"), :introduced("1.2")]
  expect outcome(two_lines(), marks, each(Policy.all)) == too_early("1.0")
}

test "a fix with a mark above it may have an introduction below it" {
  policy = each(Policy.all)
  again: List<Mark> = [:introduced("1.0"), :fixed("1.1"), :introduced("1.2")]
  expect outcome(two_lines(), again, policy) == "accepted"
  copied: List<Mark> = [:introduced("1.1"), :carried_over("2.0", "1.1")]
  expect outcome(two_lines(), copied + [Mark.fixed("2.1"), :introduced("3.0")], policy)
    == "accepted"
}

test "a mark is above a fix even where the policy leaves the problem absent between them" {
  editions = two_lines() + [edition("3.1", ["3.0"]), edition("3.2", ["3.1"])]
  marks: List<Mark> = [:introduced("1.2"), :fixed("3.1"), :introduced("3.2")]
  expect with_leak(editions, marks, each(Policy.all)).verdict("3.1", "leak").status == :fixed
}

// Copies with nothing to carry.

test "a copy from an edition to itself is refused" {
  name = each("1.2", "3.0", "1.1")
  expect outcome(two_lines(), [:introduced("1.1"), :carried_over(name, name)], each(Policy.all))
    == "notice \"leak\" is carried to \"{name}\", which is given as its own source"
}

test "a workaround's copy from an edition to itself is refused" {
  clamp: List<Mark> = [:introduced("1.1"), :carried_over("1.2", "1.2")]
  expect outcome(two_lines(), [:introduced("1.0")], each(Policy.all), clamp: clamp)
    == `workaround "clamp" of notice "leak" is carried to "1.2", which is given as its own source`
}

test "the copy that was meant is accepted" {
  marks: List<Mark> = [:introduced("1.1"), :carried_over("2.0", "1.2")]
  expect why(with_leak(two_lines(), marks, each(Policy.all)), "2.1")
    == "carried over from 1.2 to 2.0 -> 2.1"
}

test "a copy of a problem that's there already may name a descendant as its source, but not itself" {
  start = Mark.introduced("1.1")
  expect fault_in(family(), [start, :carried_over("1.2", "1.2")]) == :own_source("1.2")
  expect why(with_leak(family(), [start, :carried_over("1.2", "1.3")]), "1.3")
    == "carried over from 1.3 to 1.2 -> 1.3"
}

test "a copy can't be its own source" {
  policy = each(Policy.all)
  start = Mark.introduced("1.1")
  expect fault_in(family(), [start, :fixed("1.2"), :carried_over("1.3", "1.3")], policy)
    == :own_source("1.3")
  expect fault_in(family(), [start, :carried_over("lite-1", "lite-2")], policy)
    == :nothing_to_carry("lite-1", "lite-2")

  circle: List<Mark> = [
    :introduced("1.3"),
    :carried_over("lite-1", "2.0"),
    :carried_over("2.0", "lite-1"),
  ]

  expect fault_in(family(), circle, policy) == :nothing_to_carry("lite-1", "2.0")
  fed = with_leak(family(), circle + [Mark.carried_over("2.0", "1.3")], policy)
  expect fed.verdict("lite-2", "leak").applies()
}

test "a misspelled source is named ahead of the copies that depend on it" {
  marks: List<Mark> = [
    :introduced("1.3"),
    :carried_over("2.0", "lite-1"),
    :carried_over("lite-1", "13"),
  ]

  expect fault_in(family(), marks) == :unknown_edition("13")
}

// Which of several faults is named.

test "of two fixes that are too early, the first in the list is named" {
  policy = each(Policy.all)
  marks: List<Mark> = [:fixed("2.0"), :introduced("3.1"), :fixed("1.1"), :introduced("1.3")]
  expect outcome(releases(), marks, policy) == too_early("2.0")
  expect outcome(releases(), [marks[2], marks[1], marks[0], marks[3]], policy) == too_early("1.1")
}

test "a contradiction outranks an unknown sign-off, an empty copy and an early fix, in that order" {
  policy = each(Policy.all)
  marks: List<Mark> = [:fixed("1.1"), :introduced("1.3"), :carried_over("2.0", "1.0")]
  expect outcome(releases(), marks, policy)
    == `notice "leak" is carried to "2.0" from "1.0", where it doesn't apply`
  expect outcome(releases(), marks, policy, signed_off: ["9"])
    == `notice "leak" names an unknown edition "9"`
  expect outcome(releases(), marks + [Mark.fixed("1.3")], policy, signed_off: ["9"])
    == `notice "leak" both begins and ends at "1.3"`
}

test "a missing introduction ranks below an unknown edition, and above an unknown source" {
  marks: List<Mark> = [:carried_over("2.0", "8")]
  expect fault_in(releases(), marks) == :never_introduced
  expect fault_in(releases(), marks, signed_off: ["9"]) == :unknown_edition("9")
  expect fault_in(releases(), marks + [Mark.fixed("7")], signed_off: ["9"]) == :unknown_edition("7")
}

test "of an unknown edition and a contradiction, the first in the list is named" {
  both: List<Mark> = [:introduced("1.1"), :fixed("1.1")]
  expect fault_in(releases(), both + [Mark.fixed("9")]) == :contradiction("1.1")
  expect fault_in(releases(), [Mark.fixed("9")] + both) == :unknown_edition("9")
}
