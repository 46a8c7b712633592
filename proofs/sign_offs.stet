// What decides whether a sign-off covers an edition.
part of sign_offs

proof fn cover_is_transitive(
  lineage: Lineage,
  marks: Map<Position, Mark>,
  verdicts: [Verdict],
  first: Int,
  second: Int,
  at: Int,
) {
  require covers(lineage, marks, verdicts, first, second)
  require covers(lineage, marks, verdicts, second, at)
  claim covers(lineage, marks, verdicts, first, at)

  descent_is_transitive(lineage, at, second, first)
}

pub proof fn twins_are_covered_alike(
  lineage: Lineage,
  marks: Map<Position, Mark>,
  signed_off: [Text],
  verdicts: [Verdict],
  other: Lineage,
  other_marks: Map<Position, Mark>,
  other_signed_off: [Text],
  others: [Verdict],
  twins: [Position],
  at: Position,
) {
  require are_twins(lineage, other, twins) and at < twins.size
  require verdicts.size == twins.size and others.size == other.names.size
  require every own, twin in twins {
    marks.has(own) == other_marks.has(twin)
      and signed_off.has(lineage.names[own]) == other_signed_off.has(other.names[twin])
  }

  require every own in 0..at + 1 { verdicts[own].status == others[twins[own]].status }
  claim is_covered(lineage, marks, signed_off, verdicts, at)
    == is_covered(other, other_marks, other_signed_off, others, twins[at])

  prove every below in 0..twins.size, above in 0..twins.size {
    lineage.is_at_or_below(below, above) == other.is_at_or_below(twins[below], twins[above])
  } by {
    twins_have_the_same_ancestors(lineage, other, twins, below, twins[above])
  }

  prove every own, twin in twins {
    has_seen_marks(lineage, marks, own, at) == has_seen_marks(other, other_marks, twin, twins[at])
  }

  prove every own, twin in twins {
    covers(lineage, marks, verdicts, own, at) == covers(other, other_marks, others, twin, twins[at])
  }
}
