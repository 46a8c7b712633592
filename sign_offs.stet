// How far a notice's sign-offs reach, and which flags they lift.
part proofs/sign_offs

import ./descent
import ./lineage { Lineage, Position }
import ./refusal { Fault }
import ./rules { Verdict }

pub fn locate(lineage: Lineage, signed_off: [Text]) -> List<Position> fails Fault {
  claim if fails fault { is_true_of_sign_offs(fault, lineage, signed_off) }
  claim if succeeds {
    result.size == signed_off.size and every index, at in result {
      at < lineage.names.size and lineage.names[at] == signed_off[index]
    }
  }

  var checked = List<Position>()
  for name in signed_off { checked.push(lineage.locate(name)) }
  checked
}

// Lifts the flags at the editions that were checked and at their descendants, except where an
// edition's own parents disagree. A verdict with no flag to lift is left as it is.
pub fn lift_flags(lineage: Lineage, checked: [Position], edit verdicts: List<Verdict>) {
  proved require verdicts.size == lineage.parents.size
  proved require every at in checked { at < lineage.parents.size }
  proved require every verdict in verdicts { not verdict.signed_off }
  claim verdicts.size == old verdicts.size
  claim every at, before in old verdicts {
    signed_off = has_flag_to_lift(before)
      and any start in checked { lineage.is_at_or_below(at, start) }
    verdicts[at] == Verdict { ..before, signed_off }
  }

  if checked.is_empty() { return }
  for at, is_reached in descent.at_or_below(lineage, checked) {
    if is_reached and verdicts[at].is_flagged() and not verdicts[at].parents_disagree {
      verdicts[at].signed_off = true
    }
  }
}

// Whether a fault's words are true of these sign-offs.
pub spec fn is_true_of_sign_offs(fault: Fault, lineage: Lineage, signed_off: [Text]) -> Bool {
  fault is :unknown_edition(name) and signed_off.has(name) and not lineage.names.has(name)
}

// Whether the verdicts say `signed_off` exactly where one of these sign-offs lifts a flag.
pub spec fn follows_sign_offs(lineage: Lineage, signed_off: [Text], verdicts: [Verdict]) -> Bool {
  every at, verdict in verdicts {
    verdict.signed_off == (has_flag_to_lift(verdict) and is_covered(lineage, signed_off, at))
  }
}

// Whether one of the sign-offs names this edition or an ancestor.
pub spec fn is_covered(lineage: Lineage, signed_off: [Text], at: Int) -> Bool {
  any start, name in lineage.names { signed_off.has(name) and lineage.is_at_or_below(at, start) }
}

spec fn has_flag_to_lift(verdict: Verdict) -> Bool {
  if verdict.parents_disagree { return false }
  if verdict.by_latest_marks { verdict.contested } else { verdict.depends_on_policy }
}
