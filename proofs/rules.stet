// What `latest_marks` has in common with the policies that only look at the parents, and that
// no policy looks at sign-offs.
part of rules

// The same as `follows_rules`, for the editions that have a verdict yet.
spec fn are_right_so_far(
  lineage: Lineage,
  marks: Map<Position, Mark>,
  policy: Policy,
  verdicts: [Verdict],
) -> Bool {
  verdicts.size <= lineage.parents.size and every at, verdict in verdicts {
    is_right(
      verdict,
      marks.get(at),
      lineage.parents[at],
      verdicts,
      policy,
      standing_at(lineage, marks, at),
    )
  }
}

// A problem has to come from a parent, and where a verdict doesn't depend on the policy, every
// policy takes the parents' word.
pub proof fn status_comes_from_parents(
  lineage: Lineage,
  marks: Map<Position, Mark>,
  verdicts: [Verdict],
  at: Position,
) {
  require any policy: Policy { follows_rules(lineage, marks, policy, verdicts) }
  require at < verdicts.size

  spec some_apply = any parent in lineage.parents[at] { verdicts[parent].status == :applies }
  spec some_fixed = any parent in lineage.parents[at] { verdicts[parent].status == :fixed }

  claim if verdicts[at].contested { verdicts[at].depends_on_policy }
  claim if not marks.has(at) and verdicts[at].status == :applies { some_apply }
  claim if not marks.has(at) and not verdicts[at].depends_on_policy {
    verdicts[at].status == if some_apply { :applies } else if some_fixed { :fixed } else { :absent }
  }

  decreases at

  if marks.has(at) or not verdicts[at].by_latest_marks { return }
  prove every parent in lineage.parents[at] {
    shows(verdicts[parent], standing_at(lineage, marks, parent))
      and (verdicts[parent].depends_on_policy or not verdicts[parent].contested)
  } by {
    verdict_shows_what_stands(lineage, marks, verdicts, parent)
    status_comes_from_parents(lineage, marks, verdicts, parent)
  }

  kinds_come_by_parents(lineage, marks, at)
}

// Only a merge that's fixed under `latest_marks` can have a status that none of its parents has.
pub proof fn some_parent_is_alike(
  lineage: Lineage,
  marks: Map<Position, Mark>,
  verdicts: [Verdict],
  at: Position,
) {
  require any policy: Policy { follows_rules(lineage, marks, policy, verdicts) }
  require at < verdicts.size and not marks.has(at) and lineage.parents[at].size > 0
  require not verdicts[at].by_latest_marks or verdicts[at].status != :fixed
  claim any parent in lineage.parents[at] { verdicts[parent].status == verdicts[at].status }

  if not verdicts[at].by_latest_marks { return }
  prove every parent in lineage.parents[at] {
    shows(verdicts[parent], standing_at(lineage, marks, parent))
  } by {
    verdict_shows_what_stands(lineage, marks, verdicts, parent)
  }

  kinds_come_by_parents(lineage, marks, at)
}

pub proof fn verdict_shows_what_stands(
  lineage: Lineage,
  marks: Map<Position, Mark>,
  verdicts: [Verdict],
  at: Position,
) {
  require follows_rules(lineage, marks, :latest_marks, verdicts) and at < verdicts.size
  claim shows(verdicts[at], standing_at(lineage, marks, at))

  kinds_come_by_parents(lineage, marks, at)
}

spec fn shows(verdict: Verdict, standing: Standing) -> Bool {
  standing.has_problem == (verdict.status == :applies)
    and standing.has_fix == (verdict.status == :fixed or verdict.contested)
    and verdict.contested == (standing.has_problem and standing.has_fix)
}

pub proof fn rules_ignore_sign_offs(
  lineage: Lineage,
  marks: Map<Position, Mark>,
  policy: Policy,
  verdicts: [Verdict],
  others: [Verdict],
) {
  require follows_rules(lineage, marks, policy, verdicts) and others.size == verdicts.size
  require every at, verdict in verdicts { same_but_for_sign_off(verdict, others[at]) }
  claim follows_rules(lineage, marks, policy, others)
}
