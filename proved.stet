// Laws about whole lineages, worded as the harm that must never happen. They hold for any verdicts
// that follow the rules, as those in a Catalog do. Nothing imports this file.
import ./descent { are_fewest_steps }
import ./lineage { Lineage, Position }
import ./rules { Mark, Policy, Verdict, follows_rules }

// Adding, changing or removing a mark, such as a fix, changes nothing outside its descendants.
pub proof fn a_mark_reaches_only_descendants(
  lineage: Lineage,
  policy: Policy,
  marks: Map<Position, Mark>,
  verdicts: [Verdict],
  new_marks: Map<Position, Mark>,
  new_verdicts: [Verdict],
  marked: Position,
  at: Position,
) {
  require follows_rules(lineage, marks, policy, verdicts)
  require follows_rules(lineage, new_marks, policy, new_verdicts)
  require every other: Position { other == marked or marks.get(other) == new_marks.get(other) }
  require at < verdicts.size and not lineage.is_at_or_below(at, marked)
  claim verdicts[at] == new_verdicts[at]
  decreases at

  prove every parent in lineage.parents[at] { verdicts[parent] == new_verdicts[parent] } by {
    a_mark_reaches_only_descendants(
      lineage, policy, marks, verdicts, new_marks, new_verdicts, marked, parent,
    )
  }
}

// Whether a line of descent with no fix on it leads here from a place where the problem began.
pub spec fn has_unfixed_line(lineage: Lineage, marks: Map<Position, Mark>, at: Position) -> Bool {
  decreases at

  if at >= lineage.parents.size { return false }
  if marks.get(at) is some(mark) { return mark is not :fixed(_) }
  any parent in lineage.parents[at] { has_unfixed_line(lineage, marks, parent) }
}

// No policy lets a problem get past a fix by itself, and the cautious one never loses a problem.
pub proof fn only_an_unfixed_line_affects(
  lineage: Lineage,
  policy: Policy,
  marks: Map<Position, Mark>,
  verdicts: [Verdict],
  at: Position,
) {
  require follows_rules(lineage, marks, policy, verdicts) and at < verdicts.size
  claim if verdicts[at].status == :applies { has_unfixed_line(lineage, marks, at) }
  claim if policy == :any_parent and has_unfixed_line(lineage, marks, at) {
    verdicts[at].status == :applies
  }

  decreases at

  prove every parent in lineage.parents[at] {
    if verdicts[parent].status == :applies {
      has_unfixed_line(lineage, marks, parent)
    } else {
      policy != :any_parent or not has_unfixed_line(lineage, marks, parent)
    }
  } by {
    only_an_unfixed_line_affects(lineage, policy, marks, verdicts, parent)
  }
}

// A verdict that doesn't say it depends on the policy is the same under every policy.
pub proof fn no_policy_decides_unnoticed(
  lineage: Lineage,
  marks: Map<Position, Mark>,
  policy: Policy,
  verdicts: [Verdict],
  other_policy: Policy,
  others: [Verdict],
  at: Position,
) {
  require follows_rules(lineage, marks, policy, verdicts)
  require follows_rules(lineage, marks, other_policy, others)
  require at < verdicts.size and not verdicts[at].depends_on_policy
  claim verdicts[at].status == others[at].status
  decreases at

  if marks.has(at) { return }
  prove every parent in lineage.parents[at] {
    verdicts[parent].status == others[parent].status
  } by {
    no_policy_decides_unnoticed(lineage, marks, policy, verdicts, other_policy, others, parent)
  }
}

// Whether a line of descent of exactly this many steps leads from start down to an edition.
pub spec fn has_line(lineage: Lineage, start: Position, at: Position, length: Int) -> Bool {
  decreases at

  if at >= lineage.parents.size { return false }
  if at == start { return length == 0 }
  any parent in lineage.parents[at] { has_line(lineage, start, parent, length - 1) }
}

// The steps that "nearest" goes by are those of a real line of descent, and no line is shorter.
pub proof fn steps_measure_a_shortest_line(
  lineage: Lineage,
  start: Position,
  steps: [Size?],
  at: Position,
  length: Int,
) {
  require are_fewest_steps(lineage, start, steps) and at < steps.size
  claim if steps[at] is some(count) and count == length { has_line(lineage, start, at, length) }
  claim if has_line(lineage, start, at, length) { steps[at] is some(count) and count <= length }
  decreases at

  prove every parent in lineage.parents[at] {
    (if steps[parent] is some(count) and count == length - 1 {
      has_line(lineage, start, parent, length - 1)
    })
      and if has_line(lineage, start, parent, length - 1) {
        steps[parent] is some(count) and count <= length - 1
      }
  } by {
    steps_measure_a_shortest_line(lineage, start, steps, parent, length - 1)
  }
}
