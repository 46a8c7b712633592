// How far a notice's sign-offs reach, and which flags they lift.
part proofs/sign_offs

import ./descent
import ./lineage {
  Lineage, Position, are_twins, descent_is_transitive, twins_have_the_same_ancestors,
}
import ./rules { Mark, Verdict, is_flag_due_sign_offs_aside }

// Lifts the flags at the editions that a sign-off covers, except where an edition's own parents
// disagree. A verdict with no flag to lift is left as it is.
pub fn lift_flags(
  lineage: Lineage,
  marks: Map<Position, Mark>,
  checked: [Position],
  edit verdicts: List<Verdict>,
) {
  proved require verdicts.size == lineage.parents.size
  proved require every at, _ in marks { at < lineage.parents.size }
  proved require every at in checked { at < lineage.parents.size }
  proved require every verdict in verdicts { not verdict.signed_off }
  claim verdicts.size == old verdicts.size
  claim every at, before in old verdicts {
    signed_off = has_flag_to_lift(before)
      and any start in checked { covers(lineage, marks, old verdicts, start, at) }
    verdicts[at] == Verdict { ..before, signed_off }
  }

  if checked.is_empty() { return }
  for at, is_reached in covered(lineage, marks, verdicts, checked) {
    if is_reached and verdicts[at].is_flagged() and not verdicts[at].parents_disagree {
      verdicts[at].signed_off = true
    }
  }
}

// Says for each edition whether a sign-off on one of the checked ones covers it.
fn covered(
  lineage: Lineage,
  marks: Map<Position, Mark>,
  verdicts: [Verdict],
  checked: [Position],
) -> List<Bool> {
  proved require verdicts.size == lineage.parents.size
  proved require every at, _ in marks { at < lineage.parents.size }
  proved require every at in checked { at < lineage.parents.size }
  claim result.size == verdicts.size
  claim every at, is_reached in result {
    is_reached == any start in checked { covers(lineage, marks, verdicts, start, at) }
  }

  // One sign-off that covers another covers all that the other does, so the oldest go first.
  starts = checked.sorted()
  var found = List.filled(verdicts.size, false)
  for done, start in starts {
    invariant found.size == verdicts.size and every at, is_found in found {
      is_found == any earlier in starts[..done] { covers(lineage, marks, verdicts, earlier, at) }
    }

    prove every earlier in starts[..done], at in 0..found.size {
      if covers(lineage, marks, verdicts, earlier, start)
          and covers(lineage, marks, verdicts, start, at) {
        covers(lineage, marks, verdicts, earlier, at)
      }
    } by {
      cover_is_transitive(lineage, marks, verdicts, earlier, start, at)
    }

    if found[start] { continue }
    spec before = found
    has_unseen_mark = below_unseen_marks(lineage, marks, start)
    applies = verdicts[start].applies()
    for at, is_below in descent.at_or_below(lineage, [start]) {
      // The pass adds just what this sign-off covers.
      invariant found.size == before.size and every other, was in before {
        found[other] == (was or (other < at and covers(lineage, marks, verdicts, start, other)))
      }

      if is_below and not has_unseen_mark[at] and verdicts[at].applies() == applies {
        found[at] = true
      }
    }
  }

  found
}

// Says for each edition whether its history has a mark that the history of `start` lacks.
fn below_unseen_marks(lineage: Lineage, marks: Map<Position, Mark>, start: Position) -> List<Bool> {
  proved require start < lineage.parents.size
  proved require every at, _ in marks { at < lineage.parents.size }
  claim result.size == lineage.parents.size
  claim every at, is_below in result { is_below == not has_seen_marks(lineage, marks, start, at) }

  is_seen = descent.at_or_above(lineage, [start])
  descent.at_or_below(lineage, marks.keys().filter(at => not is_seen[at]))
}

// Whether the verdicts say `signed_off` exactly where one of these sign-offs lifts a flag.
pub spec fn follows_sign_offs(
  lineage: Lineage,
  marks: Map<Position, Mark>,
  signed_off: [Text],
  verdicts: [Verdict],
) -> Bool {
  every at, verdict in verdicts {
    verdict.signed_off
      == (has_flag_to_lift(verdict) and is_covered(lineage, marks, signed_off, verdicts, at))
  }
}

// Whether any one of the sign-offs covers this edition.
pub spec fn is_covered(
  lineage: Lineage,
  marks: Map<Position, Mark>,
  signed_off: [Text],
  verdicts: [Verdict],
  at: Int,
) -> Bool {
  any start, name in lineage.names {
    signed_off.has(name) and covers(lineage, marks, verdicts, start, at)
  }
}

// Whether a sign-off at `start` covers an edition. It always covers its own.
pub spec fn covers(
  lineage: Lineage,
  marks: Map<Position, Mark>,
  verdicts: [Verdict],
  start: Int,
  at: Int,
) -> Bool {
  lineage.is_at_or_below(at, start)
    and has_seen_marks(lineage, marks, start, at)
    and applies_at(verdicts, at) == applies_at(verdicts, start)
}

// Whether each mark on an edition or its ancestors is on `start` or its ancestors.
spec fn has_seen_marks(lineage: Lineage, marks: Map<Position, Mark>, start: Int, at: Int) -> Bool {
  every marked, _ in marks {
    if lineage.is_at_or_below(at, marked) { lineage.is_at_or_below(start, marked) }
  }
}

spec fn applies_at(verdicts: [Verdict], at: Int) -> Bool {
  0 <= at < verdicts.size and verdicts[at].status == :applies
}

// No sign-off lifts the flag of an edition whose own parents disagree.
pub spec fn has_flag_to_lift(verdict: Verdict) -> Bool {
  is_flag_due_sign_offs_aside(verdict) and not verdict.parents_disagree
}
