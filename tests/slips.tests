// Slips in a list of marks that would leave an affected edition called clear.
import editions { Catalog, Mark, Notice, Policy }
import ./samples { edition, two_lines, why, with_leak }

// Returns what the user is told.
fn outcome(leak: List<Mark>, policy: Policy, clamp: List<Mark> = []) -> Text {
  _ = with_leak(two_lines(), leak, policy, clamp: clamp) catch refusal { return "{refusal}" }
  "accepted"
}

test "a notice's swapped marks are refused, in either order" {
  swapped: List<Mark> = [:introduced("1.2"), :fixed("1.0")]
  expect outcome(each(swapped, swapped.reversed()), each(Policy.all))
    == `notice "leak" is fixed at "1.0" before it was introduced`
}

test "a workaround's swapped marks are refused" {
  expect outcome([:introduced("1.0")], each(Policy.all), clamp: [:introduced("1.2"), :fixed("1.0")])
    == `workaround "clamp" of notice "leak" is fixed at "1.0" before it was introduced`
}

fn too_early(name: Str) -> Text {
  "notice \"leak\" is fixed at \"{name}\" before it was introduced"
}

test "a fix that clears nothing is a precaution, unless an introduction is below it" {
  marks: List<Mark> = [:introduced("1.1"), :fixed("2.0")]
  policy = each(Policy.all)
  expect why(with_leak(two_lines(), marks, policy), "2.1") == "fixed at 2.0 -> 2.1"
  expect outcome(marks + [Mark.introduced(each("2.1", "3.0"))], policy) == too_early("2.0")

  back = marks + [Mark.reintroduced("2.1")]
  expect why(with_leak(two_lines(), back, policy), "2.1") == "reintroduced at 2.1"
  expect outcome(marks + [Mark.carried_over("2.1", "1.1")], policy) == "accepted"
}

test "an introduction counts even behind another mark on its edition" {
  expect outcome([:fixed("1.0"), :reintroduced("1.2"), :introduced("1.2")], each(Policy.all))
    == too_early("1.0")
}

test "of several fixes above an introduction, the one with no mark above it is named" {
  marks: List<Mark> = [:fixed("1.1"), :fixed("1.0"), :fixed("1.0"), :introduced("1.2")]
  expect outcome(marks, each(Policy.all)) == too_early("1.0")
}

test "a fix with a mark above it may have an introduction below it" {
  policy = each(Policy.all)
  expect outcome([:introduced("1.0"), :fixed("1.1"), :introduced("1.2")], policy) == "accepted"
  copied: List<Mark> = [:introduced("1.1"), :carried_over("2.0", "1.1")]
  expect outcome(copied + [Mark.fixed("2.1"), :introduced("3.0")], policy) == "accepted"
}

test "a mark is above a fix even where the policy leaves the problem absent between them" {
  editions = two_lines() + [edition("3.1", ["3.0"]), edition("3.2", ["3.1"])]
  leak = Notice { id: "leak", marks: [:introduced("1.2"), :fixed("3.1"), :introduced("3.2")] }
  expect Catalog(editions, [leak], each(Policy.all)).verdict("3.1", "leak").status == :fixed
}

test "a copy from an edition to itself is refused" {
  name = each("1.2", "3.0", "1.1")
  expect outcome([:introduced("1.1"), :carried_over(name, name)], each(Policy.all))
    == "notice \"leak\" is carried to \"{name}\", which is given as its own source"
}

test "a workaround's copy from an edition to itself is refused" {
  clamp: List<Mark> = [:introduced("1.1"), :carried_over("1.2", "1.2")]
  expect outcome([:introduced("1.0")], each(Policy.all), clamp)
    == `workaround "clamp" of notice "leak" is carried to "1.2", which is given as its own source`
}

test "the copy that was meant is accepted" {
  catalog =
    with_leak(two_lines(), [:introduced("1.1"), :carried_over("2.0", "1.2")], each(Policy.all))
  expect why(catalog, "2.1") == "carried over from 1.2 to 2.0 -> 2.1"
}
