// How a notice's marks spread down a lineage. A workaround's marks spread in the same way.
import ./lineage { Lineage, Position }

// What happened to a problem at the edition that's named.
pub type Mark =
  | introduced(Text)
  | fixed(Text)
  | reintroduced(Text)
  // The problem was copied from another edition, as by a cherry-pick.
  | carried_over(to: Text, from: Text)

// A notice is absent where an edition inherits neither the problem nor a fix for it.
pub type Status = applies | fixed | absent

// Decides an edition when a notice applies to some of its parents and not to others.
pub type Policy =
  // It applies. This is the cautious choice.
  | any_parent
  // It doesn't apply.
  | all_parents
  // The edition is like the first parent that it lists.
  | first_parent
  // It applies, unless one of the parents has it fixed.
  | fix_wins

pub data Verdict {
  status: Status,
  // The notice applies to some of this edition's own parents, and not to others.
  parents_disagree: Bool,
  // Whether it applies would change under some other policy, because of a disagreement here or
  // further up that no mark has settled.
  depends_on_policy: Bool,
}

pub fn Verdict.applies(self) -> Bool { @status == :applies }

// Whether a person should take a look, whichever way it came out.
pub fn Verdict.is_flagged(self) -> Bool { @parents_disagree or @depends_on_policy }

pub fn Mark.edition(self) -> Str {
  match self {
    :introduced(name) | :fixed(name) | :reintroduced(name) | :carried_over(name, _) => name
  }
}

pub fn Mark.status(self) -> Status {
  match self {
    :introduced(_) | :reintroduced(_) | :carried_over(_, _) => :applies
    :fixed(_) => :fixed
  }
}

// Returns a verdict for each edition, by its position.
pub fn spread(lineage: Lineage, marks: Map<Position, Mark>, policy: Policy) -> List<Verdict> {
  claim follows_rules(lineage, marks, policy, result)

  var verdicts = List<Verdict>()
  verdicts.reserve(lineage.parents.size)
  for at, parents in lineage.parents {
    verdicts.push(judge(marks.get(at), parents, verdicts, policy))
  }

  verdicts
}

fn judge(mark: read Mark?, parents: [Position], verdicts: [Verdict], policy: Policy) -> Verdict {
  proved require every parent in parents { parent < verdicts.size }
  claim is_right(result, mark, parents, verdicts, policy)

  applies_to_some = parents.any(parent => verdicts[parent].applies())
  parents_disagree = applies_to_some and not parents.all(parent => verdicts[parent].applies())
  if mark is some(own) {
    return Verdict { status: own.status(), parents_disagree, depends_on_policy: false }
  }

  has_fix = parents.any(parent => verdicts[parent].status == :fixed)
  clear: Status = if has_fix { :fixed } else { :absent }
  status: Status = if parents_disagree {
    match policy {
      :any_parent => :applies
      :all_parents => clear
      :first_parent => verdicts[parents[0]].status
      :fix_wins => if has_fix { :fixed } else { :applies }
    }
  } else if applies_to_some {
    :applies
  } else {
    clear
  }

  depends_on_policy = parents_disagree or parents.any(parent => verdicts[parent].depends_on_policy)
  Verdict { status, parents_disagree, depends_on_policy }
}

// The rules as claims state them. They share no helper with the code above.

pub spec fn follows_rules(
  lineage: Lineage,
  marks: Map<Position, Mark>,
  policy: Policy,
  verdicts: [Verdict],
) -> Bool {
  verdicts.size == lineage.parents.size and every at, parents in lineage.parents {
    is_right(verdicts[at], marks.get(at), parents, verdicts, policy)
  }
}

// Whether a verdict is the one for an edition with this mark and these parents.
pub spec fn is_right(
  verdict: Verdict,
  mark: read Mark?,
  parents: [Position],
  verdicts: [Verdict],
  policy: Policy,
) -> Bool {
  if any parent in parents { parent >= verdicts.size } { return false }
  some_apply = any parent in parents { verdicts[parent].status == :applies }
  some_fixed = any parent in parents { verdicts[parent].status == :fixed }
  some_absent = any parent in parents { verdicts[parent].status == :absent }
  some_depend = any parent in parents { verdicts[parent].depends_on_policy }
  disagree = some_apply and (some_fixed or some_absent)

  if verdict.parents_disagree != disagree { return false }
  if verdict.depends_on_policy != (mark is none and (disagree or some_depend)) { return false }
  if mark is some(own) {
    return verdict.status == if own is :fixed(_) { :fixed } else { :applies }
  }

  if disagree and policy == :first_parent { return verdict.status == verdicts[parents[0]].status }

  is_overruled = (policy == :all_parents and disagree) or (policy == :fix_wins and some_fixed)
  if some_apply and not is_overruled { return verdict.status == :applies }
  verdict.status == if some_fixed { :fixed } else { :absent }
}
