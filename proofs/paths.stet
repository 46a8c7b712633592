// Why the way back from an edition ends at the right mark, and there's only one.
part of paths

// On the way back to a mark that stands there's no other mark, and always a parent to go on by.
proof fn way_back_is_open(track: Track, lineage: Lineage, at: Position, end: Position) {
  require end < track.verdicts.size and track.verdicts.size == lineage.parents.size
  require lineage.is_at_or_below(end, at) and leads_back(track, lineage, at, end)
  claim if track.marks.has(at) {
    may_start(track, lineage, at, end)
  } else {
    any parent in lineage.parents[at] { leads_back(track, lineage, parent, end) }
  }
}

// The marks and the statuses settle each step back, and where the path starts.
pub proof fn same_statuses_give_one_path(
  lineage: Lineage,
  track: Track,
  path: [Position],
  other: Track,
  other_path: [Position],
  end: Position,
) {
  require track.verdicts.size == lineage.parents.size
    and other.verdicts.size == lineage.parents.size
  require identical(track.marks, other.marks) and end < track.verdicts.size
  require every at, verdict in track.verdicts { verdict.status == other.verdicts[at].status }
  require track.verdicts[end].by_latest_marks == other.verdicts[end].by_latest_marks
  require is_deciding_path(track, lineage, path, end)
  require is_deciding_path(other, lineage, other_path, end)
  claim path == other_path

  prove every at in 0..lineage.parents.size {
    leads_back(track, lineage, at, end) == leads_back(other, lineage, at, end)
  }

  prove every at in 0..lineage.parents.size {
    way_back(track, lineage, at, end) == way_back(other, lineage, at, end)
      and first_alike(track, lineage, at) == first_alike(other, lineage, at)
  }

  same_steps_give_one_path(path, other_path)
}

proof fn same_steps_give_one_path(path: [Position], other: [Position]) {
  require path.size > 0 and other.size > 0 and path[path.size - 1] == other[other.size - 1]
  require every step in 0..path.size, twin in 0..other.size {
    if path[step] == other[twin] {
      (step == 0) == (twin == 0) and (step == 0 or path[step - 1] == other[twin - 1])
    }
  }

  claim path == other
  decreases path.size

  if path.size > 1 {
    same_steps_give_one_path(path[..path.size - 1], other[..other.size - 1])
  }
}
