// How the marks above and below an edition can be told from its parents.
part of checks

// A mark leaves a trace in every verdict below it, whatever the policy: a status, or
// `depends_on_policy`.
pub proof fn every_mark_leaves_a_trace(
  lineage: Lineage,
  marks: [Mark],
  track: Track,
  at: Position,
) {
  require any policy: Policy { is_track_of(track, lineage, marks, policy) }
  require at < track.verdicts.size
  claim is_marked_above(lineage, marks, at) == any parent in lineage.parents[at] {
    track.verdicts[parent].status != :absent or track.verdicts[parent].depends_on_policy
  }

  claim (track.marks.has(at) or is_marked_above(lineage, marks, at))
    == (track.verdicts[at].status != :absent or track.verdicts[at].depends_on_policy)

  decreases at

  prove every parent in lineage.parents[at] {
    (track.marks.has(parent) or is_marked_above(lineage, marks, parent))
      == (track.verdicts[parent].status != :absent or track.verdicts[parent].depends_on_policy)
  } by {
    every_mark_leaves_a_trace(lineage, marks, track, parent)
  }

  marks_above_come_by_parents(lineage, marks, track.marks, at)
  status_comes_from_parents(lineage, track.marks, track.verdicts, at)
}

proof fn marks_above_come_by_parents(
  lineage: Lineage,
  marks: [Mark],
  placed: Map<Position, Mark>,
  at: Position,
) {
  require are_placed(lineage, marks, placed) and at < lineage.parents.size
  claim is_marked_above(lineage, marks, at) == any parent in lineage.parents[at] {
    placed.has(parent) or is_marked_above(lineage, marks, parent)
  }

  prove every parent in lineage.parents[at] { lineage.is_at_or_below(parent, parent) }
}

pub proof fn introductions_are_below_parents(lineage: Lineage, marks: [Mark], at: Position) {
  require at < lineage.parents.size and is_introduced_below(lineage, marks, at)
  claim every parent in lineage.parents[at] { is_introduced_below(lineage, marks, parent) }

  prove every parent in lineage.parents[at], below in 0..lineage.names.size {
    if lineage.is_at_or_below(below, at) { lineage.is_at_or_below(below, parent) }
  }
}
