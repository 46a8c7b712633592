// One list of marks, checked against a lineage and spread down it.
part proofs/track

import ./descent
import ./faults {
  are_sound, is_fixed_at, is_introduced_at, is_introduced_below, is_marked_above, is_on, is_true_of,
}
import ./lineage { Lineage, Position, descent_passes_up }
import ./origin
import ./packed { Packed }
import ./refusal { Fault }
import ./rules {
  Mark, Policy, Verdict, follows_rules, rules_ignore_sign_offs, some_parent_is_alike, spread,
  status_comes_from_parents, verdict_shows_what_stands,
}
import ./sign_offs { follows_sign_offs, is_true_of_sign_offs }
import ./standing { standing_marks, stands }

pub type Track {
  pub readonly marks: Map<Position, Mark>,
  // Claims speak of the verdicts, but only their packed forms are kept.
  pub readonly verdicts: ProofOnly<List<Verdict>>,
  pub readonly packed: List<Packed>,
}
  claim @packed.size == @verdicts.size
  claim every at, verdict in @verdicts { @packed[at].unpack() == verdict }

pub fn Track.new(lineage: Lineage, marks: [Mark], policy: Policy, signed_off: [Text]) -> Track
    fails Fault {
  claim if succeeds { result.is_for(lineage, marks, policy) }
  claim if succeeds {
    follows_sign_offs(lineage, result.marks, signed_off, result.verdicts)
  }

  claim if succeeds { are_sound(lineage, marks) }
  claim if succeeds {
    every name in signed_off { lineage.names.has(name) }
  }

  claim if fails fault {
    is_true_of(fault, lineage, marks) or is_true_of_sign_offs(fault, lineage, signed_off)
  }

  // This comes first, since the slip can also look like a contradiction or nothing to carry.
  for mark in marks {
    if mark is :carried_over(to, from) and to == from { fail :own_source(to) }
  }

  placed = place(lineage, marks)
  checked = sign_offs.locate(lineage, signed_off)
  if not marks.any(mark => mark is :introduced(_)) { fail :never_introduced }
  if marks.any(mark => mark is :carried_over(_, _)) { origin.check_sources(lineage, marks) }
  var verdicts = spread(lineage, placed, policy)
  spec unsigned = verdicts
  sign_offs.lift_flags(lineage, placed, checked, edit verdicts)
  proof rules_ignore_sign_offs(lineage, placed, policy, unsigned, verdicts)
  packed = verdicts.map(verdict => Packed(verdict))
  track = Track { marks: placed, verdicts: proof_only(verdicts), packed }
  track.check_fixes(lineage, marks)
  track
}

pub fn Track.verdict(self, at: Position) -> Verdict {
  require at < @packed.size
  claim result == @verdicts[at]

  @packed[at].unpack()
}

// Refuses a fix that has no mark above it and an `introduced` mark below it. Most lists have no fix
// of the first kind, and those need no further pass through the lineage.
fn Track.check_fixes(self, lineage: Lineage, marks: [Mark]) fails Fault {
  proved require any policy: Policy { @is_for(lineage, marks, policy) }
  claim if fails fault { is_true_of(fault, lineage, marks) }
  claim if succeeds {
    every name: Text {
      not is_true_of(:fixed_before_introduced(name), lineage, marks)
    }
  }

  fixes = @first_fixes(lineage, marks)
  if fixes.is_empty() { return }
  leads = descent.at_or_above(lineage, introductions(lineage, marks))
  if fixes.first_where(at => leads[at]) is some(at) {
    fail :fixed_before_introduced(lineage.names[at])
  }
}

// Returns the editions that have a fix, and no mark above it.
fn Track.first_fixes(self, lineage: Lineage, marks: [Mark]) -> List<Position> {
  proved require any policy: Policy { @is_for(lineage, marks, policy) }
  claim every at in result { at < lineage.names.size }
  claim every at, name in lineage.names {
    result.has(at) == (is_fixed_at(marks, name) and not is_marked_above(lineage, marks, at))
  }

  var found = List<Position>()
  for at, mark in @marks {
    invariant every other in found { other < lineage.names.size }
    invariant every other in 0..lineage.names.size {
      found.has(other)
        == (not _rest.has(other)
          and @marks.get(other) is some(:fixed(_))
          and not is_marked_above(lineage, marks, other))
    }

    proof every_mark_leaves_a_trace(lineage, marks, self, at)
    if mark is :fixed(_) and lineage.parents[at].all(parent => is_untouched(@verdict(parent))) {
      found.push(at)
    }
  }

  found
}

// Whether there's no mark on the edition or above it. A policy can make a problem absent below its
// mark, but then the verdict depends on the policy.
fn is_untouched(verdict: Verdict) -> Bool {
  verdict.status == :absent and not verdict.depends_on_policy
}

// Returns the editions that have an `introduced` mark. This takes all the marks, since a track
// keeps only the first on each edition.
fn introductions(lineage: Lineage, marks: [Mark]) -> List<Position> fails Fault {
  claim if fails fault { is_true_of(fault, lineage, marks) }
  claim if succeeds {
    (every at in result { at < lineage.names.size })
      and every at, name in lineage.names { result.has(at) == is_introduced_at(marks, name) }
  }

  var found = List<Position>()
  for done, mark in marks {
    invariant every at in found { at < lineage.names.size }
    invariant every at, name in lineage.names {
      found.has(at) == is_introduced_at(marks[..done], name)
    }

    if mark is :introduced(name) { found.push(lineage.locate(name)) }
  }

  found
}

// Returns the editions that lead to this one from whatever decided it, oldest first.
pub fn Track.deciding_path(self, lineage: Lineage, end: Position) -> List<Position> {
  proved require end < @verdicts.size
  proved require any policy: Policy { follows_rules(lineage, @marks, policy, @verdicts) }
  claim @is_deciding_path(lineage, result, end)
  claim every at in result { at <= end }
  claim terminates

  verdict = @verdict(end)
  if verdict.by_latest_marks and verdict.status != :absent { return @standing_path(lineage, end) }
  @inherited_path(lineage, end)
}

// Goes back to a mark that stands at the edition and has its status. The editions on the way may
// have another status, where a mark still stood that's superseded by the end.
fn Track.standing_path(self, lineage: Lineage, end: Position) -> List<Position> {
  proved require end < @verdicts.size and @verdicts[end].status != :absent
  proved require follows_rules(lineage, @marks, :latest_marks, @verdicts)
  claim @is_standing_path(lineage, result, end)
  claim never panics

  status = @verdict(end).status
  starts = standing_marks(lineage, @marks, end).filter(at => @verdict(at).status == status)
  leads_back = descent.at_or_below(lineage, starts)
  prove every start: Position { starts.has(start) == @may_start(lineage, start, end) }
  prove every other, leads in leads_back { leads == @leads_back(lineage, other, end) }
  prove @leads_back(lineage, end, end) by {
    verdict_shows_what_stands(lineage, @marks, @verdicts, end)
  }

  var path: List<Position> = [end], at = end
  while not @marks.has(at) {
    invariant at <= end and path.size > 0 and path[0] == end and path[path.size - 1] == at
    invariant lineage.is_at_or_below(end, at) and @leads_back(lineage, at, end)
    invariant every step in path { step <= end }
    invariant every step in 1..path.size { @is_step_back(lineage, path[step - 1], path[step], end) }
    decreases at

    proof @way_back_is_open(lineage, at, end)
    spec child = at
    parents = lineage.parents[at]
    at = parents.first_where(parent => leads_back[parent] and @verdict(parent).status == status)
      else parents.first_where(parent => leads_back[parent])
      else panic("a mark that stands is reached through a parent")
    prove @is_step_back(lineage, child, at, end)
    proof descent_passes_up(lineage, end, child, at)
    path.push(at)
  }

  proof @way_back_is_open(lineage, at, end)
  path.reversed()
}

// Goes back through the editions that handed a status down to this one. Where several parents have
// that status, it takes the one that's listed first.
fn Track.inherited_path(self, lineage: Lineage, end: Position) -> List<Position> {
  proved require end < @verdicts.size and not @goes_by_standing(end)
  proved require any policy: Policy { follows_rules(lineage, @marks, policy, @verdicts) }
  claim @is_inherited_path(lineage, result, end)
  claim never panics

  var path: List<Position> = [end], at = end
  while not @marks.has(at) and not lineage.parents[at].is_empty() {
    invariant at <= end and path.size > 0 and path[0] == end and path[path.size - 1] == at
    invariant @verdicts[at].by_latest_marks == @verdicts[end].by_latest_marks
    invariant every step in path {
      step <= end and @verdicts[step].status == @verdicts[end].status
    }

    invariant every step in 1..path.size {
      lineage.parents[path[step - 1]].has(path[step])
        and not @marks.has(path[step - 1])
        and @first_alike(lineage, path[step - 1]) == path[step]
    }

    decreases at

    proof some_parent_is_alike(lineage, @marks, @verdicts, at)
    status = @verdict(at).status
    at = lineage.parents[at].first_where(parent => @verdict(parent).status == status)
      else panic("an edition with no mark has the status of one of its parents")
    path.push(at)
  }

  path.reversed()
}

// Returns the editions of the fixes that stand at this one, if it's contested.
pub fn Track.contesting_fixes(self, lineage: Lineage, end: Position) -> List<Position> {
  proved require end < @verdicts.size and @verdicts.size == lineage.parents.size
  claim @are_contesting_fixes(lineage, result, end)
  claim every at in result { at <= end }

  if not @verdict(end).contested { return [] }
  standing_marks(lineage, @marks, end).filter(at => @marks.get(at) is some(:fixed(_)))
}

// Where several marks on one edition agree, the first stands for them all.
fn place(lineage: Lineage, marks: [Mark]) -> Map<Position, Mark> fails Fault {
  claim if succeeds { are_placed(lineage, marks, result) }
  claim if fails fault { is_true_of(fault, lineage, marks) }

  var placed = Map<Position, Mark>()
  for done, mark in marks {
    invariant are_placed(lineage, marks[..done], placed)

    first = placed.get_or_insert(lineage.locate(mark.edition()), mark)
    if first.status() != mark.status() { fail :contradiction(mark.edition()) }
  }

  placed
}

// Whether this is what the rules make of these marks.
pub spec fn Track.is_for(self, lineage: Lineage, marks: [Mark], policy: Policy) -> Bool {
  are_placed(lineage, marks, @marks) and follows_rules(lineage, @marks, policy, @verdicts)
}

pub spec fn Track.is_deciding_path(
  self,
  lineage: Lineage,
  path: [Position],
  end: Position,
) -> Bool {
  if @goes_by_standing(end) { return @is_standing_path(lineage, path, end) }
  @is_inherited_path(lineage, path, end)
}

spec fn Track.goes_by_standing(self, end: Position) -> Bool {
  @verdicts[end].by_latest_marks and @verdicts[end].status != :absent
}

// The path starts at a mark that stands at the end and has its status. From there it goes from
// parent to child until the end, past no other mark.
spec fn Track.is_standing_path(self, lineage: Lineage, path: [Position], end: Position) -> Bool {
  path.size > 0
    and path[path.size - 1] == end
    and (every at in path { at <= end })
    and @may_start(lineage, path[0], end)
    and every step in 1..path.size { @is_step_back(lineage, path[step], path[step - 1], end) }
}

spec fn Track.is_step_back(
  self,
  lineage: Lineage,
  at: Position,
  parent: Position,
  end: Position,
) -> Bool {
  at < lineage.parents.size
    and lineage.parents[at].has(parent)
    and not @marks.has(at)
    and @way_back(lineage, at, end) == parent
}

spec fn Track.may_start(self, lineage: Lineage, start: Position, end: Position) -> Bool {
  stands(lineage, @marks, start, end) and @are_alike(start, end)
}

spec fn Track.are_alike(self, at: Position, end: Position) -> Bool {
  at < @verdicts.size and end < @verdicts.size and @verdicts[at].status == @verdicts[end].status
}

spec fn Track.leads_back(self, lineage: Lineage, at: Position, end: Position) -> Bool {
  any start, _ in @marks {
    @may_start(lineage, start, end) and lineage.is_at_or_below(at, start)
  }
}

// Of the parents that lead back to such a mark, the first with the end's status, or else the first.
spec fn Track.way_back(self, lineage: Lineage, at: Position, end: Position) -> Position? {
  parents = lineage.parents[at]
  parents.first_where(parent => @leads_back(lineage, parent, end) and @are_alike(parent, end))
    else parents.first_where(parent => @leads_back(lineage, parent, end))
}

// The path starts at a mark, or at an edition with no parents. From there it goes from parent to
// child until the end, with the same status all the way and past no other mark. At a merge,
// it comes through the first parent that has that status.
spec fn Track.is_inherited_path(self, lineage: Lineage, path: [Position], end: Position) -> Bool {
  path.size > 0
    and path[path.size - 1] == end
    and (every at in path { at <= end and @verdicts[at].status == @verdicts[end].status })
    and (@marks.has(path[0]) or lineage.parents[path[0]].is_empty())
    and every step in 1..path.size {
      lineage.parents[path[step]].has(path[step - 1])
        and not @marks.has(path[step])
        and @first_alike(lineage, path[step]) == path[step - 1]
    }
}

spec fn Track.first_alike(self, lineage: Lineage, at: Position) -> Position? {
  lineage.parents[at].first_where(parent => @verdicts[parent].status == @verdicts[at].status)
}

// Every fix that stands at a contested edition is there once, in order, and nothing else is.
pub spec fn Track.are_contesting_fixes(
  self,
  lineage: Lineage,
  fixes: [Position],
  end: Position,
) -> Bool {
  if not @verdicts[end].contested { return fixes.size == 0 }
  (every at in fixes { at <= end })
    and (every index in 1..fixes.size { fixes[index - 1] < fixes[index] })
    and every at: Position {
      fixes.has(at) == (@marks.get(at) is some(:fixed(_)) and stands(lineage, @marks, at, end))
    }
}

// No mark is made up or misplaced, and each one that was given takes effect at its edition. Of
// several on one edition, the first is kept.
pub spec fn are_placed(lineage: Lineage, marks: [Mark], placed: Map<Position, Mark>) -> Bool {
  (every at, mark in placed {
    at < lineage.names.size
      and marks.has(mark)
      and is_on(mark, lineage.names[at])
      and marks.first_where(other => is_on(other, lineage.names[at])) == mark
  })
    and every mark in marks {
      any at, first in placed {
        at < lineage.names.size
          and is_on(mark, lineage.names[at])
          and (first is :fixed(_)) == (mark is :fixed(_))
      }
    }
}
