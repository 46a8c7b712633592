// Builds a chain of a million editions with a mark on every fifth one, both ways round. A check
// that walked the lineage for each fix would take many minutes.
import editions { Catalog, Edition, Mark, Notice, Policy }
import ./timing { check_time }

const size = 1_000_000

// Returns the last edition's status and explanation, or the refusal.
fn last_answer(chain: [Edition], policy: Policy, starts_fixed: Bool) -> Text {
  marks = List.filled_by(size / 5, n => {
    if (n % 2 == 0) == starts_fixed { Mark.fixed("{5 * n}") } else { Mark.introduced("{5 * n}") }
  })

  catalog = Catalog(chain, [Notice { id: "leak", marks }], policy) catch refusal {
    return "{refusal}"
  }

  "{catalog.verdict("{size - 1}", "leak").status}: {catalog.explain("{size - 1}", "leak")}"
}

fn check(chain: [Edition], policy: Policy, starts_fixed: Bool, expected: Str) {
  start = Clock.monotonic()
  found = last_answer(chain, policy, starts_fixed)
  time = Clock.monotonic() - start
  Console.print("{policy}: {found}, in {time}")
  if found != expected { panic("that isn't the right answer") }
  check_time(time)
}

fn main() {
  chain = List.filled_by(size, at => {
    Edition { name: "{at}", parents: if at == 0 { [] } else { ["{at - 1}"] } }
  })

  fixed = "fixed: fixed at 999995 -> 999996 -> 999997 -> 999998 -> 999999"
  refused = `notice "leak" is fixed at "0" before it was introduced`
  for policy in [Policy.any_parent, :latest_marks] {
    check(chain, policy, starts_fixed: false, expected: fixed)
    check(chain, policy, starts_fixed: true, expected: refused)
  }
}
