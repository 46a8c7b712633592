// How the marks above and below an edition can be told from its parents.
part of track

// A mark leaves a trace in every verdict below it, whatever the policy: a status, or
// `depends_on_policy`.
pub proof fn every_mark_leaves_a_trace(
  lineage: Lineage,
  marks: [Mark],
  track: Track,
  at: Position,
) {
  require any policy: Policy { track.is_for(lineage, marks, policy) }
  require at < track.verdicts.size
  claim is_marked_above(lineage, marks, at) == any parent in lineage.parents[at] {
    track.verdicts[parent].status != :absent or track.verdicts[parent].depends_on_policy
  }

  claim (track.marks.has(at) or is_marked_above(lineage, marks, at))
    == (track.verdicts[at].status != :absent or track.verdicts[at].depends_on_policy)

  decreases at

  prove every parent in lineage.parents[at] {
    (track.marks.has(parent) or is_marked_above(lineage, marks, parent))
      == (track.verdicts[parent].status != :absent or track.verdicts[parent].depends_on_policy)
  } by {
    every_mark_leaves_a_trace(lineage, marks, track, parent)
  }

  marks_above_come_by_parents(lineage, marks, track.marks, at)
  status_comes_from_parents(lineage, track.marks, track.verdicts, at)
}

proof fn marks_above_come_by_parents(
  lineage: Lineage,
  marks: [Mark],
  placed: Map<Position, Mark>,
  at: Position,
) {
  require are_placed(lineage, marks, placed) and at < lineage.parents.size
  claim is_marked_above(lineage, marks, at) == any parent in lineage.parents[at] {
    placed.has(parent) or is_marked_above(lineage, marks, parent)
  }

  prove every parent in lineage.parents[at] { lineage.is_at_or_below(parent, parent) }
}

pub proof fn introductions_are_below_parents(lineage: Lineage, marks: [Mark], at: Position) {
  require at < lineage.parents.size and is_introduced_below(lineage, marks, at)
  claim every parent in lineage.parents[at] { is_introduced_below(lineage, marks, parent) }

  prove every parent in lineage.parents[at], below in 0..lineage.names.size {
    if lineage.is_at_or_below(below, at) { lineage.is_at_or_below(below, parent) }
  }
}

// On the way back to a mark that stands there's no other mark, and always a parent to go on by.
proof fn Track.way_back_is_open(self, lineage: Lineage, at: Position, end: Position) {
  require end < @verdicts.size and @verdicts.size == lineage.parents.size
  require lineage.is_at_or_below(end, at) and @leads_back(lineage, at, end)
  claim if @marks.has(at) {
    @may_start(lineage, at, end)
  } else {
    any parent in lineage.parents[at] { @leads_back(lineage, parent, end) }
  }
}

// The marks and the statuses settle each step back, and where the path starts.
pub proof fn same_statuses_give_one_path(
  lineage: Lineage,
  track: Track,
  path: [Position],
  other: Track,
  other_path: [Position],
  end: Position,
) {
  require track.verdicts.size == lineage.parents.size
    and other.verdicts.size == lineage.parents.size
  require identical(track.marks, other.marks) and end < track.verdicts.size
  require every at, verdict in track.verdicts { verdict.status == other.verdicts[at].status }
  require track.verdicts[end].by_latest_marks == other.verdicts[end].by_latest_marks
  require track.is_deciding_path(lineage, path, end)
  require other.is_deciding_path(lineage, other_path, end)
  claim path == other_path

  prove every at in 0..lineage.parents.size {
    track.leads_back(lineage, at, end) == other.leads_back(lineage, at, end)
  }

  prove every at in 0..lineage.parents.size {
    track.way_back(lineage, at, end) == other.way_back(lineage, at, end)
      and track.first_alike(lineage, at) == other.first_alike(lineage, at)
  }

  same_steps_give_one_path(path, other_path)
}

proof fn same_steps_give_one_path(path: [Position], other: [Position]) {
  require path.size > 0 and other.size > 0 and path[path.size - 1] == other[other.size - 1]
  require every step in 0..path.size, twin in 0..other.size {
    if path[step] == other[twin] {
      (step == 0) == (twin == 0) and (step == 0 or path[step - 1] == other[twin - 1])
    }
  }

  claim path == other
  decreases path.size

  if path.size > 1 {
    same_steps_give_one_path(path[..path.size - 1], other[..other.size - 1])
  }
}
