// Finds what explains a verdict: its deciding path, and the fixes that contest it. Each function is
// followed by the spec functions that say what it has to find.
part proofs/paths

import ./descent
import ./lineage { Lineage, Position, descent_passes_up }
import ./rules { Policy, follows_rules, some_parent_is_alike, verdict_shows_what_stands }
import ./standing { standing_marks, stands }
import ./track { Track }

// Returns the editions that lead to this one from whatever decided it, oldest first.
pub fn deciding_path(track: Track, lineage: Lineage, end: Position) -> List<Position> {
  proved require end < track.verdicts.size
  proved require any policy: Policy { follows_rules(lineage, track.marks, policy, track.verdicts) }
  claim is_deciding_path(track, lineage, result, end)
  claim every at in result { at <= end }
  claim terminates

  verdict = track.verdict(end)
  if verdict.by_latest_marks and verdict.status != :absent {
    return standing_path(track, lineage, end)
  }

  inherited_path(track, lineage, end)
}

pub spec fn is_deciding_path(
  track: Track,
  lineage: Lineage,
  path: [Position],
  end: Position,
) -> Bool {
  if goes_by_standing(track, end) { return is_standing_path(track, lineage, path, end) }
  is_inherited_path(track, lineage, path, end)
}

spec fn goes_by_standing(track: Track, end: Position) -> Bool {
  track.verdicts[end].by_latest_marks and track.verdicts[end].status != :absent
}

// Goes back through the editions that handed a status down to this one. Where several parents have
// that status, it takes the one that's listed first.
fn inherited_path(track: Track, lineage: Lineage, end: Position) -> List<Position> {
  proved require end < track.verdicts.size and not goes_by_standing(track, end)
  proved require any policy: Policy { follows_rules(lineage, track.marks, policy, track.verdicts) }
  claim is_inherited_path(track, lineage, result, end)
  claim never panics

  var path: List<Position> = [end], at = end
  while not track.marks.has(at) and not lineage.parents[at].is_empty() {
    invariant at <= end and path.size > 0 and path[0] == end and path[path.size - 1] == at
    invariant track.verdicts[at].by_latest_marks == track.verdicts[end].by_latest_marks
    invariant every step in path {
      step <= end and track.verdicts[step].status == track.verdicts[end].status
    }

    invariant every step in 1..path.size {
      lineage.parents[path[step - 1]].has(path[step])
        and not track.marks.has(path[step - 1])
        and first_alike(track, lineage, path[step - 1]) == path[step]
    }

    decreases at

    proof some_parent_is_alike(lineage, track.marks, track.verdicts, at)
    status = track.verdict(at).status
    at = lineage.parents[at].first_where(parent => track.verdict(parent).status == status)
      else panic("an edition with no mark has the status of one of its parents")
    path.push(at)
  }

  path.reversed()
}

// The path starts at a mark, or at an edition with no parents. From there it goes from parent to
// child until the end, with the same status all the way and past no other mark. At a merge,
// it comes through the first parent that has that status.
spec fn is_inherited_path(track: Track, lineage: Lineage, path: [Position], end: Position) -> Bool {
  path.size > 0
    and path[path.size - 1] == end
    and (every at in path {
      at <= end and track.verdicts[at].status == track.verdicts[end].status
    })
    and (track.marks.has(path[0]) or lineage.parents[path[0]].is_empty())
    and every step in 1..path.size {
      lineage.parents[path[step]].has(path[step - 1])
        and not track.marks.has(path[step])
        and first_alike(track, lineage, path[step]) == path[step - 1]
    }
}

spec fn first_alike(track: Track, lineage: Lineage, at: Position) -> Position? {
  lineage.parents[at].first_where(
    parent => track.verdicts[parent].status == track.verdicts[at].status
  )
}

// Goes back to a mark that stands at the edition and has its status. The editions on the way may
// have another status, where a mark still stood that's superseded by the end.
fn standing_path(track: Track, lineage: Lineage, end: Position) -> List<Position> {
  proved require end < track.verdicts.size and track.verdicts[end].status != :absent
  proved require follows_rules(lineage, track.marks, :latest_marks, track.verdicts)
  claim is_standing_path(track, lineage, result, end)
  claim never panics

  status = track.verdict(end).status
  starts =
    standing_marks(lineage, track.marks, end).filter(at => track.verdict(at).status == status)
  has_way_back = descent.at_or_below(lineage, starts)
  prove every start: Position { starts.has(start) == may_start(track, lineage, start, end) }
  prove every other, leads in has_way_back { leads == leads_back(track, lineage, other, end) }
  prove leads_back(track, lineage, end, end) by {
    verdict_shows_what_stands(lineage, track.marks, track.verdicts, end)
  }

  var path: List<Position> = [end], at = end
  while not track.marks.has(at) {
    invariant at <= end and path.size > 0 and path[0] == end and path[path.size - 1] == at
    invariant lineage.is_at_or_below(end, at) and leads_back(track, lineage, at, end)
    invariant every step in path { step <= end }
    invariant every step in 1..path.size {
      is_step_back(track, lineage, path[step - 1], path[step], end)
    }

    decreases at

    proof way_back_is_open(track, lineage, at, end)
    spec child = at
    parents = lineage.parents[at]
    at = parents.first_where(
      parent => has_way_back[parent] and track.verdict(parent).status == status
    )
      else parents.first_where(parent => has_way_back[parent])
      else panic("a mark that stands is reached through a parent")
    prove is_step_back(track, lineage, child, at, end)
    proof descent_passes_up(lineage, end, child, at)
    path.push(at)
  }

  proof way_back_is_open(track, lineage, at, end)
  path.reversed()
}

// The path starts at a mark that stands at the end and has its status. From there it goes from
// parent to child until the end, past no other mark.
spec fn is_standing_path(track: Track, lineage: Lineage, path: [Position], end: Position) -> Bool {
  path.size > 0
    and path[path.size - 1] == end
    and (every at in path { at <= end })
    and may_start(track, lineage, path[0], end)
    and every step in 1..path.size {
      is_step_back(track, lineage, path[step], path[step - 1], end)
    }
}

spec fn is_step_back(
  track: Track,
  lineage: Lineage,
  at: Position,
  parent: Position,
  end: Position,
) -> Bool {
  at < lineage.parents.size
    and lineage.parents[at].has(parent)
    and not track.marks.has(at)
    and way_back(track, lineage, at, end) == parent
}

spec fn may_start(track: Track, lineage: Lineage, start: Position, end: Position) -> Bool {
  stands(lineage, track.marks, start, end) and are_alike(track, start, end)
}

spec fn are_alike(track: Track, at: Position, end: Position) -> Bool {
  at < track.verdicts.size
    and end < track.verdicts.size
    and track.verdicts[at].status == track.verdicts[end].status
}

spec fn leads_back(track: Track, lineage: Lineage, at: Position, end: Position) -> Bool {
  any start, _ in track.marks {
    may_start(track, lineage, start, end) and lineage.is_at_or_below(at, start)
  }
}

// Of the parents that lead back to such a mark, the first with the end's status, or else the first.
spec fn way_back(track: Track, lineage: Lineage, at: Position, end: Position) -> Position? {
  parents = lineage.parents[at]
  parents.first_where(
    parent => leads_back(track, lineage, parent, end) and are_alike(track, parent, end)
  ) else parents.first_where(parent => leads_back(track, lineage, parent, end))
}

// Returns the editions of the fixes that stand at this one, if it's contested.
pub fn contesting_fixes(track: Track, lineage: Lineage, end: Position) -> List<Position> {
  proved require end < track.verdicts.size and track.verdicts.size == lineage.parents.size
  claim are_contesting_fixes(track, lineage, result, end)
  claim every at in result { at <= end }

  if not track.verdict(end).contested { return [] }
  standing_marks(lineage, track.marks, end).filter(at => track.marks.get(at) is some(:fixed(_)))
}

// Every fix that stands at a contested edition is there once, in order, and nothing else is.
pub spec fn are_contesting_fixes(
  track: Track,
  lineage: Lineage,
  fixes: [Position],
  end: Position,
) -> Bool {
  if not track.verdicts[end].contested { return fixes.size == 0 }
  (every at in fixes { at <= end })
    and (every index in 1..fixes.size { fixes[index - 1] < fixes[index] })
    and every at: Position {
      fixes.has(at)
        == (track.marks.get(at) is some(:fixed(_)) and stands(lineage, track.marks, at, end))
    }
}
