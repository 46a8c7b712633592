// How far a notice's sign-offs reach, and which flags they lift.
import ./descent
import ./lineage { Lineage, Position }
import ./refusal { Fault }
import ./rules { Verdict }

pub fn locate(lineage: Lineage, signed_off: [Text]) -> List<Position> fails Fault {
  var checked = List<Position>()
  for name in signed_off { checked.push(lineage.locate(name)) }
  checked
}

// Lifts the flags at the editions that were checked and at their descendants, except where an
// edition's own parents disagree. A verdict with no flag to lift is left as it is.
pub fn lift_flags(lineage: Lineage, checked: [Position], edit verdicts: List<Verdict>) {
  proved require verdicts.size == lineage.parents.size
  proved require every at in checked { at < lineage.parents.size }

  if checked.is_empty() { return }
  for at, is_reached in descent.at_or_below(lineage, checked) {
    if is_reached and verdicts[at].is_flagged() and not verdicts[at].parents_disagree {
      verdicts[at].signed_off = true
    }
  }
}
