// Builds a chain of a million editions with a mark on every fifth one, both ways round. A check
// that walked the lineage for each fix would take many minutes.
import editions { Catalog, Edition, Mark, Notice }

const size = 1_000_000

// Returns the last edition's status, or the refusal.
fn outcome(chain: [Edition], starts_fixed: Bool) -> Text {
  marks = List.filled_by(size / 5, n => {
    if (n % 2 == 0) == starts_fixed { Mark.fixed("{5 * n}") } else { Mark.introduced("{5 * n}") }
  })

  catalog = Catalog(chain, [Notice { id: "leak", marks }], :any_parent) catch refusal {
    return "{refusal}"
  }

  "{catalog.verdict("{size - 1}", "leak").status}"
}

fn check(chain: [Edition], starts_fixed: Bool, expected: Str) {
  start = Clock.monotonic()
  found = outcome(chain, starts_fixed)
  time = Clock.monotonic() - start
  Console.print("{found}, in {time}")
  if found != expected { panic("that isn't the right answer") }
  if time > 20s {
    panic("that took too long, even for a slow and busy machine")
  }
}

fn main() {
  chain = List.filled_by(size, at => {
    Edition { name: "{at}", parents: if at == 0 { [] } else { ["{at - 1}"] } }
  })

  check(chain, starts_fixed: false, expected: "fixed")
  check(
    chain,
    starts_fixed: true,
    expected: `notice "leak" is fixed at "0" before it was introduced`,
  )
}
