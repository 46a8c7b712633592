// Which marks stand at an edition, because no later mark in its ancestry has superseded them.
import ./lineage { Lineage, Position }
import ./rules { Mark }

// The kinds of mark that stand at an edition.
pub data Standing { has_problem: Bool = false, has_fix: Bool = false }

// One pass down the lineage follows a batch of marks, with a bit of a u64 for each.
const batch_size = 64

// What has become of a batch's marks at one edition. A mark that's in neither isn't on an ancestor.
data Fates { standing: u64 = 0, superseded: u64 = 0 }

// Says what stands at each edition, by its position.
pub fn survey(lineage: Lineage, marks: Map<Position, Mark>) -> List<Standing> {
  claim result.size == lineage.parents.size
  claim every at, standing in result { standing == standing_at(lineage, marks, at) }

  var is_marked = List.filled(lineage.parents.size, false)
  for at, _ in marks { is_marked[at] = true }

  // Marks that are close together tend to be superseded together, which ends their pass early.
  marked = marks.keys().sorted()
  var found = List.filled(lineage.parents.size, Standing {})
  for batch in marked.chunks(batch_size) {
    follow(lineage, is_marked, batch, fix_bits(marks, batch), edit found)
  }

  found
}

fn fix_bits(marks: Map<Position, Mark>, batch: [Position]) -> u64 {
  var bits: u64 = 0
  for index, at in batch {
    if marks.get(at) is some(:fixed(_)) { bits |= u64(1) << index }
  }

  bits
}

// Adds a batch's marks to `found` wherever they stand. It starts at the first of them, and stops
// once there's no edition left that could inherit one.
fn follow(
  lineage: Lineage,
  is_marked: [Bool],
  batch: [Position],
  fixes: u64,
  edit found: List<Standing>,
) {
  start = batch[0]
  var passed = List<Fates>(), at = start, last = batch[batch.size - 1], met = 0
  while at <= last {
    var fates = inherit(lineage.parents[at], passed, start)
    if is_marked[at] {
      fates = Fates { superseded: fates.superseded | fates.standing }
    }

    if met < batch.size and batch[met] == at {
      fates.standing = u64(1) << met
      met += 1
    }

    if (fates.standing & ~fixes) != 0 { found[at].has_problem = true }
    if (fates.standing & fixes) != 0 { found[at].has_fix = true }
    if fates.standing != 0 {
      for child in lineage.children[at] { last = max(last, child) }
    }

    passed.push(fates)
    at += 1
  }
}

// A mark that's superseded for one parent stays so, even if it stands for another. `passed` begins
// at the position `start`.
fn inherit(parents: [Position], passed: [Fates], start: Position) -> Fates {
  var standing: u64 = 0, superseded: u64 = 0
  for parent in parents {
    if parent < start { continue }
    standing |= passed[parent - start].standing
    superseded |= passed[parent - start].superseded
  }

  Fates { standing: standing & ~superseded, superseded }
}

// Returns the editions whose marks stand at one edition, in the lineage's order.
pub fn standing_marks(
  lineage: Lineage,
  marks: Map<Position, Mark>,
  end: Position,
) -> List<Position> {
  proved require end < lineage.parents.size
  claim every at: Position { result.has(at) == stands(lineage, marks, at, end) }
  claim every index in 1..result.size { result[index - 1] < result[index] }

  // Children come last, so one pass backward is enough.
  var is_above = List.filled(lineage.parents.size, false)
  var is_behind_a_mark = List.filled(lineage.parents.size, false)
  var found = List<Position>()
  for at in reverse 0..end + 1 {
    children = lineage.children[at]
    is_above[at] = at == end or children.any(child => is_above[child])
    is_behind_a_mark[at] = children.any(child => {
      is_behind_a_mark[child] or (is_above[child] and marks.has(child))
    })

    if is_above[at] and not is_behind_a_mark[at] and marks.has(at) { found.push(at) }
  }

  found.reversed()
}

// The rules as claims state them. They share no helper with the code above.

pub spec fn standing_at(lineage: Lineage, marks: Map<Position, Mark>, at: Int) -> Standing {
  Standing {
    has_problem: any marked, mark in marks {
      mark is not :fixed(_) and stands(lineage, marks, marked, at)
    },
    has_fix: any marked, mark in marks { mark is :fixed(_) and stands(lineage, marks, marked, at) },
  }
}

// Whether the edition `marked` has a mark that stands at the edition `at`.
pub spec fn stands(
  lineage: Lineage,
  marks: Map<Position, Mark>,
  marked: Position,
  at: Int,
) -> Bool {
  marks.has(marked)
    and lineage.is_at_or_below(at, marked)
    and not is_superseded(lineage, marks, marked, at)
}

// Whether `at` or one of its ancestors has a mark, and is a descendant of `marked`.
pub spec fn is_superseded(
  lineage: Lineage,
  marks: Map<Position, Mark>,
  marked: Int,
  at: Int,
) -> Bool {
  any later, _ in marks {
    later != marked and lineage.is_at_or_below(later, marked) and lineage.is_at_or_below(at, later)
  }
}
