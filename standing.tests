import random
import ./lineage { Edition }

data History { lineage: Lineage, marks: Map<Position, Mark> }

// These have up to three batches of marks, and range from nearly a chain to a wide tangle.
fn random_history(seed: u64) -> History {
  var rng = random.new(seed)
  size = 1 + rng.below(190)
  reach = [2, 8, size][rng.below(3)]
  editions = List.filled_by(size, at => {
    count = if at == 0 or rng.below(20) == 0 { 0 } else { 1 + rng.below(3) }
    parents = List.filled_by(count, _ => "{at - 1 - rng.below(min(at, reach))}")
    Edition { name: "{at}", parents }
  })

  density = 1 + rng.below(10)
  var marks = Map<Position, Mark>()
  for at in reverse 0..size {
    if rng.below(10) >= density { continue }
    marks[at] = if rng.below(2) == 0 { :fixed("{at}") } else { :introduced("{at}") }
  }

  History { lineage: Lineage(editions), marks }
}

// Lists the marks that stand at each edition, by comparing every pair in its ancestry.
fn History.slow_standing(self) -> List<List<Position>> {
  var ancestors = List<Set<Position>>(), found = List<List<Position>>()
  for at, parents in @lineage.parents {
    var above = Set.of(parents)
    for parent in parents { above.add_all(ancestors[parent]) }
    ancestors.push(above)
    marked = @marks.keys().filter(other => other == at or ancestors[at].has(other))
    found.push(marked.filter(own => not marked.any(later => ancestors[later].has(own))).sorted())
  }

  found
}

test "a survey finds the kinds of mark that stand, across batches" (seed: u64) {
  history = random_history(seed)
  expect survey(history.lineage, history.marks) == history.slow_standing().map(marked => Standing {
    has_problem: marked.any(at => history.marks[at] is :introduced(_)),
    has_fix: marked.any(at => history.marks[at] is :fixed(_)),
  })
}

test "the marks that stand at one edition are listed in order" (seed: u64) {
  history = random_history(seed)
  for at, marked in history.slow_standing() {
    expect standing_marks(history.lineage, history.marks, at) == marked
  }
}
