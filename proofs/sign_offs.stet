// What decides whether a sign-off covers an edition.
part of sign_offs

pub proof fn twins_are_covered_alike(
  lineage: Lineage,
  marks: Map<Position, Mark>,
  signed_off: [Text],
  verdicts: [Verdict],
  other: Lineage,
  other_marks: Map<Position, Mark>,
  other_signed_off: [Text],
  others: [Verdict],
  twins: [Position],
  at: Position,
) {
  require are_twins(lineage, other, twins) and at < twins.size
  require verdicts.size == twins.size and others.size == other.names.size
  require every own, twin in twins {
    marks.has(own) == other_marks.has(twin)
      and signed_off.has(lineage.names[own]) == other_signed_off.has(other.names[twin])
  }

  require every own in 0..at + 1 { verdicts[own].status == others[twins[own]].status }
  claim is_covered(lineage, marks, signed_off, verdicts, at)
    == is_covered(other, other_marks, other_signed_off, others, twins[at])
}
