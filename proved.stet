// Laws about whole lineages, worded as the harm that must never happen. They hold for any verdicts
// that follow the rules, as those in a Catalog do. Nothing imports this file.
import ./checks { every_mark_leaves_a_trace, introductions_are_below_parents, is_track_of }
import ./descent { are_fewest_steps }
import ./entry { Entry }
import ./faults { are_sound, has_origin, is_introduced_below, is_on, is_true_of }
import ./lineage { Lineage, Position, descent_is_transitive }
import ./origin { origin_passes_on }
import ./paths { is_deciding_path, same_statuses_give_one_path }
import ./rules {
  Mark, Policy, Verdict, follows_rules, is_flag_due_sign_offs_aside, same_but_for_sign_off,
  some_parent_is_alike, status_comes_from_parents, verdict_shows_what_stands,
}
import ./sign_offs { covers, follows_sign_offs, is_covered, twins_are_covered_alike }
import ./standing {
  only_ancestors_marks_count, some_successor_stands, standing_at, twins_have_the_same_standing,
}
import ./track { Track }

// Adding, changing or removing a mark, such as a fix, changes nothing outside its descendants.
pub proof fn a_mark_reaches_only_descendants(
  lineage: Lineage,
  policy: Policy,
  marks: Map<Position, Mark>,
  verdicts: [Verdict],
  new_marks: Map<Position, Mark>,
  new_verdicts: [Verdict],
  signed_off: [Text],
  marked: Position,
  at: Position,
) {
  require follows_rules(lineage, marks, policy, verdicts)
  require follows_rules(lineage, new_marks, policy, new_verdicts)
  require follows_sign_offs(lineage, marks, signed_off, verdicts)
  require follows_sign_offs(lineage, new_marks, signed_off, new_verdicts)
  require every other: Position { other == marked or marks.get(other) == new_marks.get(other) }
  require at < verdicts.size and not lineage.is_at_or_below(at, marked)
  claim verdicts[at] == new_verdicts[at]
  decreases at

  prove every above in 0..at {
    if lineage.is_at_or_below(at, above) { verdicts[above] == new_verdicts[above] }
  } by {
    if lineage.is_at_or_below(above, marked) { descent_is_transitive(lineage, at, above, marked) }
    a_mark_reaches_only_descendants(
      lineage, policy, marks, verdicts, new_marks, new_verdicts, signed_off, marked, above,
    )
  }

  prove every parent in lineage.parents[at] { lineage.is_at_or_below(parent, parent) }
  prove every parent in lineage.parents[at] { verdicts[parent] == new_verdicts[parent] }

  only_ancestors_marks_count(lineage, marks, new_marks, at)
  prove same_but_for_sign_off(verdicts[at], new_verdicts[at])
  prove every start in 0..verdicts.size {
    covers(lineage, marks, verdicts, start, at)
      == covers(lineage, new_marks, new_verdicts, start, at)
  }
}

// Whether a line of descent with no fix on it leads here from a place where the problem began.
pub spec fn has_unfixed_line(lineage: Lineage, marks: Map<Position, Mark>, at: Position) -> Bool {
  decreases at

  if at >= lineage.parents.size { return false }
  if marks.get(at) is some(mark) { return mark is not :fixed(_) }
  any parent in lineage.parents[at] { has_unfixed_line(lineage, marks, parent) }
}

// No policy lets a problem get past a fix by itself, and the cautious one never loses a problem.
pub proof fn only_an_unfixed_line_affects(
  lineage: Lineage,
  policy: Policy,
  marks: Map<Position, Mark>,
  verdicts: [Verdict],
  at: Position,
) {
  require follows_rules(lineage, marks, policy, verdicts) and at < verdicts.size
  claim if verdicts[at].status == :applies { has_unfixed_line(lineage, marks, at) }
  claim if policy == :any_parent and has_unfixed_line(lineage, marks, at) {
    verdicts[at].status == :applies
  }

  decreases at

  prove every parent in lineage.parents[at] {
    if verdicts[parent].status == :applies {
      has_unfixed_line(lineage, marks, parent)
    } else {
      policy != :any_parent or not has_unfixed_line(lineage, marks, parent)
    }
  } by {
    only_an_unfixed_line_affects(lineage, policy, marks, verdicts, parent)
  }

  status_comes_from_parents(lineage, marks, verdicts, at)
}

// A verdict that doesn't say it depends on the policy is the same under every policy.
pub proof fn no_policy_decides_unnoticed(
  lineage: Lineage,
  marks: Map<Position, Mark>,
  policy: Policy,
  verdicts: [Verdict],
  other_policy: Policy,
  others: [Verdict],
  at: Position,
) {
  require follows_rules(lineage, marks, policy, verdicts)
  require follows_rules(lineage, marks, other_policy, others)
  require at < verdicts.size and not verdicts[at].depends_on_policy
  claim verdicts[at].status == others[at].status and not others[at].depends_on_policy
  decreases at

  if marks.has(at) { return }
  prove every parent in lineage.parents[at] {
    verdicts[parent].status == others[parent].status and not others[parent].depends_on_policy
  } by {
    no_policy_decides_unnoticed(lineage, marks, policy, verdicts, other_policy, others, parent)
  }

  status_comes_from_parents(lineage, marks, verdicts, at)
  status_comes_from_parents(lineage, marks, others, at)
}

// Nobody is sent to check a verdict for nothing. It says that it depends on the policy exactly
// where the most and the least cautious policies differ on whether the notice applies.
pub proof fn no_verdict_depends_on_policy_needlessly(
  lineage: Lineage,
  marks: Map<Position, Mark>,
  policy: Policy,
  verdicts: [Verdict],
  most: [Verdict],
  least: [Verdict],
  at: Position,
) {
  require follows_rules(lineage, marks, policy, verdicts) and at < verdicts.size
  require follows_rules(lineage, marks, :any_parent, most)
  require follows_rules(lineage, marks, :all_parents, least)
  claim lies_between(verdicts[at], most[at], least[at])
  decreases at

  prove every parent in lineage.parents[at] {
    lies_between(verdicts[parent], most[parent], least[parent])
  } by {
    no_verdict_depends_on_policy_needlessly(lineage, marks, policy, verdicts, most, least, parent)
  }

  status_comes_from_parents(lineage, marks, verdicts, at)
}

spec fn lies_between(verdict: Verdict, most: Verdict, least: Verdict) -> Bool {
  if verdict.depends_on_policy { return most.status == :applies and least.status != :applies }
  (most.status == :applies) == (verdict.status == :applies)
    and (least.status == :applies) == (verdict.status == :applies)
}

// Editions with the same ancestry, kinds of mark and sign-offs get the same verdict, whatever their
// names and the order they were declared in. `twins` says where each is in the other lineage.
pub proof fn names_and_order_decide_nothing(
  policy: Policy,
  lineage: Lineage,
  marks: Map<Position, Mark>,
  signed_off: [Text],
  verdicts: [Verdict],
  other: Lineage,
  other_marks: Map<Position, Mark>,
  other_signed_off: [Text],
  others: [Verdict],
  twins: [Position],
  at: Position,
) {
  require follows_rules(lineage, marks, policy, verdicts) and at < verdicts.size
  require follows_rules(other, other_marks, policy, others)
  require follows_sign_offs(lineage, marks, signed_off, verdicts)
  require follows_sign_offs(other, other_marks, other_signed_off, others)
  require twins.size == verdicts.size and every twin in twins { twin < others.size }
  require every own, twin in twins {
    other.parents[twin] == lineage.parents[own].map(parent => twins[parent])
      and marks.has(own) == other_marks.has(twin)
      and (marks.get(own) is some(:fixed(_))) == (other_marks.get(twin) is some(:fixed(_)))
      and signed_off.has(lineage.names[own]) == other_signed_off.has(other.names[twin])
  }

  // To `latest_marks` and to a sign-off, it matters whether two lines share an ancestor, or each
  // has its own.
  spec goes_by_parents = policy != :latest_marks and signed_off.size + other_signed_off.size == 0

  require goes_by_parents or every own, twin in twins {
    every earlier in 0..own { twins[earlier] != twin }
  }

  claim verdicts[at] == others[twins[at]]

  decreases at

  prove every earlier in 0..at { verdicts[earlier] == others[twins[earlier]] } by {
    names_and_order_decide_nothing(
      policy, lineage, marks, signed_off, verdicts, other, other_marks, other_signed_off, others,
      twins, earlier,
    )
  }

  if policy == :latest_marks {
    twins_have_the_same_standing(lineage, marks, other, other_marks, twins, at)
  }

  prove same_but_for_sign_off(verdicts[at], others[twins[at]])
  if not goes_by_parents {
    twins_are_covered_alike(
      lineage, marks, signed_off, verdicts, other, other_marks, other_signed_off, others, twins, at,
    )
  }
}

// No problem comes from nowhere. If the marks were accepted, then wherever it applies it has come
// from an `introduced` or `reintroduced` mark, by descent and copies, and past no fix.
pub proof fn every_problem_has_an_origin(
  lineage: Lineage,
  marks: [Mark],
  policy: Policy,
  track: Track,
  at: Position,
) {
  require are_sound(lineage, marks) and is_track_of(track, lineage, marks, policy)
  require at < track.verdicts.size and track.verdicts[at].status == :applies
  claim has_origin(lineage, marks, at)
  decreases at

  if track.marks.get(at) is some(mark) {
    if mark is :carried_over(to, from) {
      prove not is_true_of(:own_source(to), lineage, marks)
      prove not is_true_of(:nothing_to_carry(to, from), lineage, marks)
      prove every source, name in lineage.names {
        if name == from and has_origin(lineage, marks, source) { has_origin(lineage, marks, at) }
      } by {
        origin_passes_on(lineage, marks, source)
      }
    }

    return
  }

  prove every parent in lineage.parents[at] {
    if track.verdicts[parent].status == :applies { has_origin(lineage, marks, at) }
  } by {
    every_problem_has_an_origin(lineage, marks, policy, track, parent)
    origin_passes_on(lineage, marks, parent)
  }

  status_comes_from_parents(lineage, track.marks, track.verdicts, at)
}

// Whether an edition or one of its ancestors is marked as having the problem.
pub spec fn has_had_problem(lineage: Lineage, marks: Map<Position, Mark>, at: Position) -> Bool {
  decreases at

  if at >= lineage.parents.size { return false }
  (marks.get(at) is some(mark) and mark is not :fixed(_))
    or any parent in lineage.parents[at] { has_had_problem(lineage, marks, parent) }
}

// Nothing is called fixed before the problem ever began. If the marks were accepted, an edition
// that leads to an `introduced` mark is `absent`, unless it or an ancestor has had the problem.
pub proof fn nothing_is_fixed_before_it_began(
  lineage: Lineage,
  marks: [Mark],
  policy: Policy,
  track: Track,
  at: Position,
) {
  require are_sound(lineage, marks) and is_track_of(track, lineage, marks, policy)
  require at < track.verdicts.size and is_introduced_below(lineage, marks, at)
  claim has_had_problem(lineage, track.marks, at)
    or (track.verdicts[at].status == :absent and not track.verdicts[at].depends_on_policy)

  decreases at

  introductions_are_below_parents(lineage, marks, at)
  prove every parent in lineage.parents[at] {
    has_had_problem(lineage, track.marks, parent)
      or (track.verdicts[parent].status == :absent and not track.verdicts[parent].depends_on_policy)
  } by {
    nothing_is_fixed_before_it_began(lineage, marks, policy, track, parent)
  }

  every_mark_leaves_a_trace(lineage, marks, track, at)
  prove not is_true_of(:fixed_before_introduced(lineage.names[at]), lineage, marks)
}

// Under `latest_marks` the standing marks say it all, even at an edition with a mark of its own.
pub proof fn the_standing_marks_decide(
  lineage: Lineage,
  marks: Map<Position, Mark>,
  verdicts: [Verdict],
  at: Position,
) {
  require follows_rules(lineage, marks, :latest_marks, verdicts) and at < verdicts.size

  spec standing = standing_at(lineage, marks, at)

  claim (verdicts[at].status == :applies) == standing.has_problem
  claim (verdicts[at].status == :fixed) == (standing.has_fix and not standing.has_problem)
  claim verdicts[at].contested == (standing.has_problem and standing.has_fix)

  verdict_shows_what_stands(lineage, marks, verdicts, at)
}

// Under `latest_marks`, no merge loses a problem that nobody has fixed since. Nor does one overrule
// a fix that nobody has undone, unless a person is asked to look or has signed the notice off.
pub proof fn no_merge_loses_a_mark(
  lineage: Lineage,
  marks: Map<Position, Mark>,
  signed_off: [Text],
  verdicts: [Verdict],
  marked: Position,
  at: Position,
) {
  require follows_rules(lineage, marks, :latest_marks, verdicts) and at < verdicts.size
  require follows_sign_offs(lineage, marks, signed_off, verdicts)
  require marks.has(marked) and lineage.is_at_or_below(at, marked)
  require every between, mark in marks {
    if lineage.is_at_or_below(between, marked) and lineage.is_at_or_below(at, between) {
      (mark is :fixed(_)) == (marks[marked] is :fixed(_))
    }
  }

  claim if marks[marked] is :fixed(_) {
    verdicts[at].status == :fixed
      or (verdicts[at].contested
        and (verdicts[at].is_flagged() or is_covered(lineage, marks, signed_off, verdicts, at)))
  } else {
    verdicts[at].status == :applies
  }

  some_successor_stands(lineage, marks, marked, at)
  the_standing_marks_decide(lineage, marks, verdicts, at)
}

// Under any policy, a problem that all of a merge's parents have doesn't just vanish there. Someone
// marked the merge, or is asked to look, or has signed it off.
pub proof fn no_merge_clears_a_problem_silently(
  lineage: Lineage,
  policy: Policy,
  marks: Map<Position, Mark>,
  signed_off: [Text],
  verdicts: [Verdict],
  at: Position,
) {
  require follows_rules(lineage, marks, policy, verdicts) and at < verdicts.size
  require follows_sign_offs(lineage, marks, signed_off, verdicts)
  require lineage.parents[at].size > 0
  require every parent in lineage.parents[at] { verdicts[parent].status == :applies }
  claim verdicts[at].status == :applies
    or marks.has(at)
    or verdicts[at].is_flagged()
    or is_covered(lineage, marks, signed_off, verdicts, at)

  if verdicts[at].status == :absent { some_parent_is_alike(lineage, marks, verdicts, at) }
}

// Whatever is signed off, the same marks give the same status, and say the same of the parents, of
// the policy and of being contested.
pub proof fn a_sign_off_changes_no_status(
  lineage: Lineage,
  marks: Map<Position, Mark>,
  policy: Policy,
  verdicts: [Verdict],
  others: [Verdict],
  at: Position,
) {
  require follows_rules(lineage, marks, policy, verdicts) and at < verdicts.size
  require follows_rules(lineage, marks, policy, others)
  claim same_but_for_sign_off(verdicts[at], others[at])
  decreases at

  prove every parent in lineage.parents[at] {
    same_but_for_sign_off(verdicts[parent], others[parent])
  } by {
    a_sign_off_changes_no_status(lineage, marks, policy, verdicts, others, parent)
  }
}

// Whatever is signed off, the same marks give the same deciding path.
pub proof fn a_sign_off_changes_no_path(
  lineage: Lineage,
  policy: Policy,
  track: Track,
  path: [Position],
  other: Track,
  other_path: [Position],
  end: Position,
) {
  require follows_rules(lineage, track.marks, policy, track.verdicts) and end < track.verdicts.size
  require follows_rules(lineage, other.marks, policy, other.verdicts)
  require identical(track.marks, other.marks)
  require is_deciding_path(track, lineage, path, end)
  require is_deciding_path(other, lineage, other_path, end)
  claim path == other_path

  prove every at, verdict in track.verdicts { verdict.status == other.verdicts[at].status } by {
    a_sign_off_changes_no_status(lineage, track.marks, policy, track.verdicts, other.verdicts, at)
  }

  same_statuses_give_one_path(lineage, track, path, other, other_path, end)
}

// Adding or removing sign-offs changes no verdict outside their editions and those editions'
// descendants. So neither does their order, nor a repeat.
pub proof fn a_sign_off_reaches_only_descendants(
  lineage: Lineage,
  marks: Map<Position, Mark>,
  policy: Policy,
  signed_off: [Text],
  verdicts: [Verdict],
  new_signed_off: [Text],
  new_verdicts: [Verdict],
  at: Position,
) {
  require follows_rules(lineage, marks, policy, verdicts) and at < verdicts.size
  require follows_rules(lineage, marks, policy, new_verdicts)
  require follows_sign_offs(lineage, marks, signed_off, verdicts)
  require follows_sign_offs(lineage, marks, new_signed_off, new_verdicts)
  require every above, name in lineage.names {
    if lineage.is_at_or_below(at, above) { signed_off.has(name) == new_signed_off.has(name) }
  }

  claim verdicts[at] == new_verdicts[at]

  prove every other, verdict in verdicts {
    same_but_for_sign_off(verdict, new_verdicts[other])
  } by {
    a_sign_off_changes_no_status(lineage, marks, policy, verdicts, new_verdicts, other)
  }
}

// The rule for flags reads the policy from the verdict, so no verdict may misreport it.
pub proof fn every_verdict_knows_its_policy(lineage: Lineage, policy: Policy, entry: Entry) {
  require entry.is_for(lineage, policy)
  claim every verdict in entry.track.verdicts {
    verdict.by_latest_marks == (policy == :latest_marks)
  }

  claim every slot in entry.own_tracks {
    if slot is some(own) {
      every verdict in own.verdicts { verdict.by_latest_marks == (policy == :latest_marks) }
    }
  }
}

// Nobody is asked again about an edition that a sign-off covers, unless its own parents
// disagree. No other flag is lost, on the notice or on a workaround that has marks.
pub proof fn a_sign_off_hides_only_what_it_covers(
  lineage: Lineage,
  policy: Policy,
  entry: Entry,
  at: Position,
) {
  require entry.is_for(lineage, policy) and at < lineage.names.size

  spec verdict = entry.track.verdicts[at]

  claim verdict.is_flagged()
    == if is_covered(
      lineage, entry.track.marks, entry.notice.signed_off, entry.track.verdicts, at,
    ) {
      verdict.parents_disagree
    } else {
      is_flag_due_sign_offs_aside(verdict)
    }

  claim every slot in entry.own_tracks {
    if slot is some(own) {
      own.verdicts[at].is_flagged() == is_flag_due_sign_offs_aside(own.verdicts[at])
    }
  }
}

// Nobody's word is taken for what they didn't see. Wherever a flag is lifted, someone signed off an
// edition at or above it that has every mark in its history, and agrees on whether it's affected.
pub proof fn a_sign_off_vouches_only_for_what_was_checked(
  lineage: Lineage,
  policy: Policy,
  entry: Entry,
  at: Position,
) {
  require entry.is_for(lineage, policy) and at < lineage.names.size

  spec verdicts = entry.track.verdicts

  claim if is_flag_due_sign_offs_aside(verdicts[at]) and not verdicts[at].is_flagged() {
    any checked, name in lineage.names {
      entry.notice.signed_off.has(name)
        and lineage.is_at_or_below(at, checked)
        and (verdicts[at].status == :applies) == (verdicts[checked].status == :applies)
        and every mark in entry.notice.marks {
          if is_in_history(lineage, mark, at) { is_in_history(lineage, mark, checked) }
        }
    }
  }
}

spec fn is_in_history(lineage: Lineage, mark: Mark, at: Int) -> Bool {
  any above, name in lineage.names { is_on(mark, name) and lineage.is_at_or_below(at, above) }
}

// Whether a line of descent of exactly this many steps leads from start down to an edition.
pub spec fn has_line(lineage: Lineage, start: Position, at: Position, length: Int) -> Bool {
  decreases at

  if at >= lineage.parents.size { return false }
  if at == start { return length == 0 }
  any parent in lineage.parents[at] { has_line(lineage, start, parent, length - 1) }
}

// The steps that "nearest" goes by are those of a real line of descent, and no line is shorter.
pub proof fn steps_measure_a_shortest_line(
  lineage: Lineage,
  start: Position,
  steps: [Size?],
  at: Position,
  length: Int,
) {
  require are_fewest_steps(lineage, start, steps) and at < steps.size
  claim if steps[at] is some(count) and count == length { has_line(lineage, start, at, length) }
  claim if has_line(lineage, start, at, length) { steps[at] is some(count) and count <= length }
  decreases at

  prove every parent in lineage.parents[at] {
    (if steps[parent] is some(count) and count == length - 1 {
      has_line(lineage, start, parent, length - 1)
    })
      and if has_line(lineage, start, parent, length - 1) {
        steps[parent] is some(count) and count <= length - 1
      }
  } by {
    steps_measure_a_shortest_line(lineage, start, steps, parent, length - 1)
  }
}
