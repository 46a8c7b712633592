// Which marks stand at an edition, because no later mark in its ancestry has superseded them.
part proofs/standing

import ./lineage {
  Lineage, Position, are_twins, descent_comes_by_children, descent_is_transitive,
  twins_have_the_same_ancestors,
}
import ./rules { Mark }

// The kinds of mark that stand at an edition.
pub data Standing { has_problem: Bool = false, has_fix: Bool = false }

// One pass down the lineage follows a batch of marks, with a bit of a u64 for each.
const batch_size = 64

// What has become of a batch's marks at one edition. A mark that's in neither isn't on an ancestor.
data Fates { standing: u64 = 0, superseded: u64 = 0 }

// Says what stands at each edition, by its position.
pub fn survey(lineage: Lineage, marks: Map<Position, Mark>) -> List<Standing> {
  proved require every at, _ in marks { at < lineage.parents.size }
  claim result.size == lineage.parents.size
  claim every at, standing in result { standing == standing_at(lineage, marks, at) }

  var is_marked = List.filled(lineage.parents.size, false)
  for at, _ in marks { is_marked[at] = true }

  // Marks that are close together tend to be superseded together, which ends their pass early.
  marked = marks.keys().sorted()
  var found = List.filled(lineage.parents.size, Standing {})
  var done = 0
  while done < marked.size {
    invariant 0 <= done <= marked.size and found.size == lineage.parents.size
    invariant every at, standing in found {
      standing == Standing {}.plus(lineage, marks, marked[..done], at)
    }

    decreases marked.size - done

    next = min(done + batch_size, marked.size)
    follow(lineage, marks, is_marked, marked[done..next], edit found)
    done = next
  }

  found
}

// Adds a batch's marks to `found` wherever they stand. It starts at the first of them, and stops
// once there's no edition left that could inherit one.
fn follow(
  lineage: Lineage,
  marks: Map<Position, Mark>,
  is_marked: [Bool],
  batch: [Position],
  edit found: List<Standing>,
) {
  proved require found.size == lineage.parents.size and is_batch(lineage, marks, batch)
  proved require is_marked.size == found.size
    and every at, has in is_marked { has == marks.has(at) }
  claim found.size == lineage.parents.size
  claim every at, standing in found { standing == (old found)[at].plus(lineage, marks, batch, at) }

  fixes = fix_bits(marks, batch)
  start = batch[0]
  var passed = List<Fates>(), at = start, last = batch[batch.size - 1], met = 0
  while at <= last {
    invariant at == start + passed.size
      and at <= last + 1
      and batch[batch.size - 1] <= last < found.size
    invariant 0 <= met <= batch.size
      and every index, marked in batch { (index < met) == (marked < at) }

    // This is what the bits mean.
    invariant every other in start..at {
      passed[other - start].are_for(lineage, marks, batch, other)
    }

    invariant every marked in batch { has_heirs_within(lineage, marks, marked, at, last) }
    invariant every other in 0..at {
      found[other] == (old found)[other].plus(lineage, marks, batch, other)
    }

    invariant every other in at..found.size { found[other] == (old found)[other] }
    decreases found.size - at

    var fates = inherit(lineage.parents[at], passed, start)
    proof fates_are_inherited(lineage, marks, batch, passed, at, fates)
    if is_marked[at] {
      fates = Fates { superseded: fates.superseded | fates.standing }
      if met < batch.size and batch[met] == at {
        fates.standing = u64(1) << met
        met += 1
      }
    }

    proof bits_tell_what_stands(lineage, marks, batch, at, fates, fixes)
    if (fates.standing & ~fixes) != 0 { found[at].has_problem = true }
    if (fates.standing & fixes) != 0 { found[at].has_fix = true }
    if fates.standing != 0 and lineage.children[at].max() is some(child) { last = max(last, child) }

    passed.push(fates)
    at += 1
  }

  prove every marked in batch, other in at..found.size {
    not stands(lineage, marks, marked, other)
  } by {
    nothing_stands_past_the_heirs(lineage, marks, marked, last, other)
  }
}

fn fix_bits(marks: Map<Position, Mark>, batch: [Position]) -> u64 {
  proved require batch.size <= batch_size
  claim are_fix_bits(marks, batch, result)

  var bits: u64 = 0
  for index, at in batch {
    if marks.get(at) is some(:fixed(_)) { bits |= u64(1) << index }
  }

  bits
}

// A mark that's superseded for one parent stays so, even if it stands for another. `passed` begins
// at the position `start`.
fn inherit(parents: [Position], passed: [Fates], start: Position) -> Fates {
  proved require every parent in parents { parent < start + passed.size }
  claim result.are_from(parents, passed, start)

  var standing: u64 = 0, superseded: u64 = 0
  for parent in parents {
    if parent < start { continue }
    above = passed[parent - start]
    standing |= above.standing
    superseded |= above.superseded
  }

  Fates { standing: standing & ~superseded, superseded }
}

// Returns the editions whose marks stand at one edition, in the lineage's order.
pub fn standing_marks(
  lineage: Lineage,
  marks: Map<Position, Mark>,
  end: Position,
) -> List<Position> {
  proved require end < lineage.parents.size
  claim every at: Position { result.has(at) == stands(lineage, marks, at, end) }
  claim every index, at in result {
    every earlier in 0..index { result[earlier] < at }
  }

  // Children come last, so one pass backward is enough. It finds the ancestors itself, since it has
  // to visit them anyway to see which are behind a mark. A separate pass by `descent.at_or_above`
  // made explanations 10 to 20% slower.
  var is_above = List.filled(lineage.parents.size, false)
  var is_behind_a_mark = List.filled(lineage.parents.size, false)
  var found = List<Position>()
  for at in reverse 0..end + 1 {
    invariant every other in at..is_above.size {
      is_above[other] == lineage.is_at_or_below(end, other)
        and is_behind_a_mark[other] == is_superseded(lineage, marks, other, end)
    }

    invariant every other: Position {
      found.has(other) == (other >= at and stands(lineage, marks, other, end))
    }

    invariant every index, other in found {
      every earlier in 0..index { found[earlier] > other }
    }

    proof superseding_comes_by_children(lineage, marks, at, end)
    children = lineage.children[at]
    is_above[at] = at == end or children.any(child => is_above[child])
    is_behind_a_mark[at] = children.any(child => {
      is_behind_a_mark[child] or (is_above[child] and marks.has(child))
    })

    if is_above[at] and not is_behind_a_mark[at] and marks.has(at) { found.push(at) }
  }

  found.reversed()
}

// The rules as claims state them. They share no helper with the code above.

pub spec fn standing_at(lineage: Lineage, marks: Map<Position, Mark>, at: Int) -> Standing {
  Standing {
    has_problem: any marked, mark in marks {
      mark is not :fixed(_) and stands(lineage, marks, marked, at)
    },
    has_fix: any marked, mark in marks { mark is :fixed(_) and stands(lineage, marks, marked, at) },
  }
}

// Whether the edition `marked` has a mark that stands at the edition `at`.
pub spec fn stands(
  lineage: Lineage,
  marks: Map<Position, Mark>,
  marked: Position,
  at: Int,
) -> Bool {
  marks.has(marked)
    and lineage.is_at_or_below(at, marked)
    and not is_superseded(lineage, marks, marked, at)
}

// Whether `at` or one of its ancestors has a mark, and is a descendant of `marked`.
pub spec fn is_superseded(
  lineage: Lineage,
  marks: Map<Position, Mark>,
  marked: Int,
  at: Int,
) -> Bool {
  any later, _ in marks {
    later != marked and lineage.is_at_or_below(later, marked) and lineage.is_at_or_below(at, later)
  }
}
