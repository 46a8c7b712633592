// How a notice's marks spread down a lineage. A workaround's marks spread in the same way.
part proofs/rules

import ./lineage { Lineage, Position }
import ./standing { Standing, kinds_come_by_parents, standing_at, survey }

// What happened to a problem at the edition that's named.
pub type Mark =
  | introduced(Text)
  | fixed(Text)
  | reintroduced(Text)
  // The problem was copied from another edition, as by a cherry-pick.
  | carried_over(to: Text, from: Text)

// A notice is absent where an edition inherits neither the problem nor a fix for it.
pub type Status = applies | fixed | absent

// Decides an edition that has no mark of its own. The first four go by its parents, and only differ
// where a notice applies to some of those and not to others. The last goes by the standing marks.
pub type Policy =
  // It applies. This is the cautious choice.
  | any_parent
  // It doesn't apply.
  | all_parents
  // The edition is like the first parent that it lists.
  | first_parent
  // It applies, unless one of the parents has it fixed.
  | fix_wins
  // It applies if a mark of the problem stands, which means that no later mark in the edition's
  // ancestry has superseded it. This decides even where the parents agree.
  | latest_marks

pub data Verdict {
  status: Status,
  // The notice applies to some of this edition's own parents, and not to others.
  parents_disagree: Bool,
  // Whether it applies would change under some other policy, because of a disagreement here or
  // further up that no mark has settled.
  depends_on_policy: Bool,
  // A mark of the problem and a fix both stand, so it applies. Only `latest_marks` sets this.
  contested: Bool = false,
  // It's fixed, but by way of a merge whose parents were all affected, here or further up, so the
  // problem may have survived. Only `latest_marks` sets this.
  fix_in_doubt: Bool = false,
  // The policy was `latest_marks`, which `is_flagged` has to know.
  by_latest_marks: Bool = false,
  // It would be flagged, but for a sign-off that covers this edition.
  signed_off: Bool = false,
}

pub fn Verdict.applies(self) -> Bool { @status == :applies }

// Whether a person should take a look, whichever way it came out. An edition whose own parents
// disagree is always flagged, even where the notice is signed off.
pub fn Verdict.is_flagged(self) -> Bool {
  claim result == is_flag_due(self)

  is_unsettled = if @by_latest_marks { @contested or @fix_in_doubt } else { @depends_on_policy }
  @parents_disagree or (is_unsettled and not @signed_off)
}

pub fn Mark.edition(self) -> Str {
  match self {
    :introduced(name) | :fixed(name) | :reintroduced(name) | :carried_over(name, _) => name
  }
}

pub fn Mark.status(self) -> Status {
  match self {
    :introduced(_) | :reintroduced(_) | :carried_over(_, _) => :applies
    :fixed(_) => :fixed
  }
}

// Returns a verdict for each edition, by its position. There are two ways to decide them.
pub fn spread(lineage: Lineage, marks: Map<Position, Mark>, policy: Policy) -> List<Verdict> {
  proved require every at, _ in marks { at < lineage.parents.size }
  claim follows_rules(lineage, marks, policy, result)
  claim every verdict in result { not verdict.signed_off }

  if policy == :latest_marks { return spread_by_standing(lineage, marks) }
  spread_by_parents(lineage, marks, policy)
}

// The first way: an edition with no mark takes after its parents.
fn spread_by_parents(
  lineage: Lineage,
  marks: Map<Position, Mark>,
  policy: Policy,
) -> List<Verdict> {
  proved require policy != :latest_marks
  claim follows_rules(lineage, marks, policy, result)
  claim every verdict in result { not verdict.signed_off }

  var verdicts = List<Verdict>()
  verdicts.reserve(lineage.parents.size)
  for at, parents in lineage.parents {
    // Keep this step for callers: see "Changing the package" in README.md.
    invariant verdicts.size == at and are_right_so_far(lineage, marks, policy, verdicts)

    verdicts.push(judge_by_parents(marks.get(at), parents, verdicts, policy))
  }

  verdicts
}

fn judge_by_parents(
  mark: read Mark?,
  parents: [Position],
  verdicts: [Verdict],
  policy: Policy,
) -> Verdict {
  proved require policy != :latest_marks and every parent in parents { parent < verdicts.size }
  claim every standing: Standing { is_right(result, mark, parents, verdicts, policy, standing) }
  claim never panics

  applies_to_some = parents.any(parent => verdicts[parent].applies())
  parents_disagree = applies_to_some and not parents.all(parent => verdicts[parent].applies())
  if mark is some(own) {
    return Verdict { status: own.status(), parents_disagree, depends_on_policy: false }
  }

  has_fix = parents.any(parent => verdicts[parent].status == :fixed)
  clear: Status = if has_fix { :fixed } else { :absent }
  status: Status = if parents_disagree {
    match policy {
      :any_parent => :applies
      :all_parents => clear
      :first_parent => verdicts[parents[0]].status
      :fix_wins => if has_fix { :fixed } else { :applies }
      :latest_marks => panic("this policy doesn't go by the parents")
    }
  } else if applies_to_some {
    :applies
  } else {
    clear
  }

  depends_on_policy = parents_disagree or parents.any(parent => verdicts[parent].depends_on_policy)
  Verdict { status, parents_disagree, depends_on_policy }
}

// The second way: the marks that stand at an edition give its status. Its parents only matter for
// the rest of the verdict.
fn spread_by_standing(lineage: Lineage, marks: Map<Position, Mark>) -> List<Verdict> {
  proved require every at, _ in marks { at < lineage.parents.size }
  claim follows_rules(lineage, marks, :latest_marks, result)
  claim every verdict in result { not verdict.signed_off }

  standings = survey(lineage, marks)
  var verdicts = List<Verdict>()
  verdicts.reserve(lineage.parents.size)
  for at, parents in lineage.parents {
    // Keep this step for callers: see "Changing the package" in README.md.
    invariant verdicts.size == at and are_right_so_far(lineage, marks, :latest_marks, verdicts)

    verdicts.push(judge_by_standing(marks.get(at), parents, verdicts, standings[at]))
  }

  verdicts
}

fn judge_by_standing(
  mark: read Mark?,
  parents: [Position],
  verdicts: [Verdict],
  standing: Standing,
) -> Verdict {
  proved require every parent in parents { parent < verdicts.size }
  claim is_right(result, mark, parents, verdicts, :latest_marks, standing)

  applies_to_some = parents.any(parent => verdicts[parent].applies())
  applies_to_all = applies_to_some and parents.all(parent => verdicts[parent].applies())
  parents_disagree = applies_to_some and not applies_to_all
  if mark is some(own) {
    return Verdict {
      status: own.status(),
      parents_disagree,
      depends_on_policy: false,
      by_latest_marks: true,
    }
  }

  status: Status = if standing.has_problem {
    :applies
  } else if standing.has_fix {
    :fixed
  } else {
    :absent
  }

  Verdict {
    status,
    parents_disagree,
    depends_on_policy: parents_disagree
      or parents.any(parent => verdicts[parent].depends_on_policy),
    contested: standing.has_problem and standing.has_fix,
    fix_in_doubt: status == :fixed
      and (applies_to_all or parents.any(parent => verdicts[parent].fix_in_doubt)),
    by_latest_marks: true,
  }
}

// The rules as claims state them. They share no helper with the code above.

pub spec fn follows_rules(
  lineage: Lineage,
  marks: Map<Position, Mark>,
  policy: Policy,
  verdicts: [Verdict],
) -> Bool {
  verdicts.size == lineage.parents.size and every at, parents in lineage.parents {
    is_right(
      verdicts[at],
      marks.get(at),
      parents,
      verdicts,
      policy,
      standing_at(lineage, marks, at),
    )
  }
}

// Whether a verdict is the one for an edition with this mark, these parents and these marks
// standing. Whether it's `signed_off` is left to `follows_sign_offs`.
pub spec fn is_right(
  verdict: Verdict,
  mark: read Mark?,
  parents: [Position],
  verdicts: [Verdict],
  policy: Policy,
  standing: Standing,
) -> Bool {
  if any parent in parents { parent >= verdicts.size } { return false }
  some_apply = any parent in parents { verdicts[parent].status == :applies }
  some_fixed = any parent in parents { verdicts[parent].status == :fixed }
  some_absent = any parent in parents { verdicts[parent].status == :absent }
  some_depend = any parent in parents { verdicts[parent].depends_on_policy }
  some_in_doubt = any parent in parents { verdicts[parent].fix_in_doubt }
  all_apply = every parent in parents { verdicts[parent].status == :applies }
  disagree = some_apply and (some_fixed or some_absent)

  if verdict.parents_disagree != disagree { return false }
  if verdict.depends_on_policy != (mark is none and (disagree or some_depend)) { return false }
  if verdict.by_latest_marks != (policy == :latest_marks) { return false }
  if verdict.contested
      != (policy == :latest_marks and mark is none and standing.has_problem and standing.has_fix) {
    return false
  }

  inherits_a_fix = policy == :latest_marks and mark is none and verdict.status == :fixed
  if verdict.fix_in_doubt != (inherits_a_fix and ((some_apply and all_apply) or some_in_doubt)) {
    return false
  }

  if mark is some(own) {
    return verdict.status == if own is :fixed(_) { :fixed } else { :applies }
  }

  if policy == :latest_marks {
    if standing.has_problem { return verdict.status == :applies }
    return verdict.status == if standing.has_fix { :fixed } else { :absent }
  }

  if disagree and policy == :first_parent { return verdict.status == verdicts[parents[0]].status }

  is_overruled = (policy == :all_parents and disagree) or (policy == :fix_wins and some_fixed)
  if some_apply and not is_overruled { return verdict.status == :applies }
  verdict.status == if some_fixed { :fixed } else { :absent }
}

// Whether a verdict has to be flagged. Every claim about flags goes by this.
pub spec fn is_flag_due(verdict: Verdict) -> Bool {
  if verdict.parents_disagree { return true }
  if verdict.signed_off { return false }
  if verdict.by_latest_marks { return verdict.contested or verdict.fix_in_doubt }
  verdict.depends_on_policy
}

pub spec fn is_flag_due_sign_offs_aside(verdict: Verdict) -> Bool {
  is_flag_due(Verdict { ..verdict, signed_off: false })
}

pub spec fn same_but_for_sign_off(verdict: Verdict, other: Verdict) -> Bool {
  other == Verdict { ..verdict, signed_off: other.signed_off }
}
