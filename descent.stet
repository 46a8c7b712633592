// Which editions are above or below another, and how far below its descendants are.
part proofs/descent

import ./lineage { Lineage, Position, descent_comes_by_children }

// Says for each edition whether it's one of these, or descends from one.
pub fn at_or_below(lineage: Lineage, starts: [Position]) -> List<Bool> {
  proved require every start in starts { start < lineage.parents.size }
  claim result.size == lineage.parents.size
  claim every at, is_below in result {
    is_below == any start in starts { lineage.is_at_or_below(at, start) }
  }

  var is_below = List.filled(lineage.parents.size, false)
  for start in starts { is_below[start] = true }

  for at, parents in lineage.parents {
    invariant every other in at..is_below.size { is_below[other] == starts.has(other) }
    invariant every other in 0..at {
      is_below[other] == any start in starts { lineage.is_at_or_below(other, start) }
    }

    if parents.any(parent => is_below[parent]) { is_below[at] = true }
  }

  is_below
}

// Says for each edition whether it's one of these, or an ancestor of one.
pub fn at_or_above(lineage: Lineage, ends: [Position]) -> List<Bool> {
  proved require every end in ends { end < lineage.parents.size }
  claim result.size == lineage.parents.size
  claim every at, is_above in result {
    is_above == any end in ends { lineage.is_at_or_below(end, at) }
  }

  var is_above = List.filled(lineage.parents.size, false)
  for done, end in ends {
    invariant every other, is_found in is_above { is_found == ends[..done].has(other) }

    is_above[end] = true
  }

  // Children come last, so one pass backward is enough.
  proof ancestry_comes_by_children(lineage, ends)
  last = ends.max() else return is_above
  for at in reverse 0..last + 1 {
    invariant every other, is_found in is_above {
      is_found == (ends.has(other) or has_child_above(lineage, ends, other, at))
    }

    prove is_above[at] == is_at_or_above_any(lineage, ends, at)
    if not is_above[at] { continue }
    spec before = is_above
    for done, parent in lineage.parents[at] {
      invariant every other, was in before {
        is_above[other] == (was or lineage.parents[at][..done].has(other))
      }

      is_above[parent] = true
    }
  }

  is_above
}

// Returns the fewest steps from start down to each edition, or none where there's no way.
pub fn steps_from(lineage: Lineage, start: Position) -> List<Size?> {
  claim are_fewest_steps(lineage, start, result)

  // Parents come first, so one pass is enough.
  var steps = List<Size?>()
  for at, parents in lineage.parents {
    steps.push(if at == start { 0 } else { steps_through(parents, steps) })
  }

  steps
}

fn steps_through(parents: [Position], steps: [Size?]) -> Size? {
  proved require every parent in parents { parent < steps.size }
  proved require every step in steps {
    if step is some(count) { count < steps.size }
  }

  claim is_one_past_nearest(result, parents, steps)

  var fewest: Size? = none
  for parent in parents {
    above = steps[parent] else continue
    if fewest is some(best) and best <= above + 1 { continue }
    fewest = above + 1
  }

  fewest
}

// Returns the wanted descendants that are the fewest steps away. Start itself, at no steps, isn't
// one.
pub fn nearest(steps: [Size?], is_wanted: [Bool]) -> List<Position> {
  require steps.size == is_wanted.size
  claim every index in 1..result.size { result[index - 1] < result[index] }
  claim every at in result {
    at < steps.size and is_wanted[at] and steps[at] is some(count) and count > 0
  }

  claim every at in 0..steps.size {
    if is_wanted[at] and steps[at] is some(count) and count > 0 {
      result.size > 0 and every found in result {
        steps[found] is some(best) and (best < count or (best == count and result.has(at)))
      }
    }
  }

  var found = List<Position>(), best = 0
  for at, distance in steps {
    invariant every other in found {
      other < at and is_wanted[other] and steps[other] == best and best > 0
    }

    count = distance else continue
    if count == 0 or not is_wanted[at] { continue }
    if found.is_empty() or count < best {
      found.clear()
      best = count
    }

    if count == best { found.push(at) }
  }

  found
}

// proved.stet shows that this makes each count the length of a shortest line of descent.
pub spec fn are_fewest_steps(lineage: Lineage, start: Position, steps: [Size?]) -> Bool {
  steps.size == lineage.parents.size
    and every at, parents in lineage.parents { is_fewest(parents, start, steps, at) }
}

pub spec fn is_fewest(parents: [Position], start: Position, steps: [Size?], at: Int) -> Bool {
  0 <= at < steps.size
    and if at == start { steps[at] == 0 } else { is_one_past_nearest(steps[at], parents, steps) }
}

pub spec fn is_one_past_nearest(count: Size?, parents: [Position], steps: [Size?]) -> Bool {
  if any parent in parents { parent >= steps.size } { return false }
  own = count else return every parent in parents { steps[parent] is none }
  (any parent in parents { steps[parent] is some(above) and own == above + 1 })
    and every parent in parents {
      if steps[parent] is some(above) { own <= above + 1 }
    }
}
