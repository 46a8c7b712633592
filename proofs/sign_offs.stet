// How to tell from an edition's parents whether a sign-off covers it.
part of sign_offs

proof fn cover_comes_by_parents(lineage: Lineage, signed_off: [Text], at: Position) {
  require at < lineage.names.size
  claim is_covered(lineage, signed_off, at)
    == (signed_off.has(lineage.names[at])
      or any parent in lineage.parents[at] { is_covered(lineage, signed_off, parent) })
}

pub proof fn twins_are_covered_alike(
  lineage: Lineage,
  signed_off: [Text],
  other: Lineage,
  other_signed_off: [Text],
  twins: [Position],
  at: Position,
) {
  require twins.size == lineage.names.size and at < twins.size
  require every twin in twins { twin < other.names.size }
  require every own, twin in twins {
    other.parents[twin] == lineage.parents[own].map(parent => twins[parent])
      and signed_off.has(lineage.names[own]) == other_signed_off.has(other.names[twin])
  }

  claim is_covered(lineage, signed_off, at) == is_covered(other, other_signed_off, twins[at])
  decreases at

  prove every parent in lineage.parents[at] {
    is_covered(lineage, signed_off, parent) == is_covered(other, other_signed_off, twins[parent])
  } by {
    twins_are_covered_alike(lineage, signed_off, other, other_signed_off, twins, parent)
  }

  cover_comes_by_parents(lineage, signed_off, at)

  // The same goes for its twin, whose parents are the twins of its own.
  cover_comes_by_parents(other, other_signed_off, twins[at])
}
