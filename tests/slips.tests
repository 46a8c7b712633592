// Slips in a list of marks that would leave an affected edition called clear.
import editions { Mark, Policy }
import ./samples { on_two_lines }

// Returns what the user is told.
fn outcome(leak: List<Mark>, policy: Policy, clamp: List<Mark> = []) -> Text {
  _ = on_two_lines(leak, policy, clamp) catch refusal { return "{refusal}" }
  "accepted"
}

test "a notice's swapped marks are refused, in either order" {
  swapped: List<Mark> = [:introduced("1.2"), :fixed("1.0")]
  expect outcome(each(swapped, swapped.reversed()), each(Policy.all))
    == `notice "leak" is fixed at "1.0" before it was introduced`
}

test "a workaround's swapped marks are refused" {
  expect outcome([:introduced("1.0")], each(Policy.all), clamp: [:introduced("1.2"), :fixed("1.0")])
    == `workaround "clamp" of notice "leak" is fixed at "1.0" before it was introduced`
}
