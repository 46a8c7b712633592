// One list of marks, checked against a lineage and spread down it.
part proofs/track

import ./descent
import ./faults {
  are_sound, is_fixed_at, is_introduced_at, is_introduced_below, is_marked_above, is_on, is_true_of,
}
import ./lineage { Lineage, Position }
import ./origin
import ./packed { Packed }
import ./refusal { Fault }
import ./rules {
  Mark, Policy, Verdict, follows_rules, rules_ignore_sign_offs, spread, status_comes_from_parents,
}
import ./sign_offs { follows_sign_offs, is_true_of_sign_offs }

pub type Track {
  pub readonly marks: Map<Position, Mark>,
  // Claims speak of the verdicts, but only their packed forms are kept.
  pub readonly verdicts: ProofOnly<List<Verdict>>,
  pub readonly packed: List<Packed>,
}
  claim @packed.size == @verdicts.size
  claim every at, verdict in @verdicts { @packed[at].unpack() == verdict }

pub fn Track.new(lineage: Lineage, marks: [Mark], policy: Policy, signed_off: [Text]) -> Track
    fails Fault {
  claim if succeeds { result.is_for(lineage, marks, policy) }
  claim if succeeds {
    follows_sign_offs(lineage, result.marks, signed_off, result.verdicts)
  }

  claim if succeeds { are_sound(lineage, marks) }
  claim if succeeds {
    every name in signed_off { lineage.names.has(name) }
  }

  claim if fails fault {
    is_true_of(fault, lineage, marks) or is_true_of_sign_offs(fault, lineage, signed_off)
  }

  // This comes first, since the slip can also look like a contradiction or nothing to carry.
  for mark in marks {
    if mark is :carried_over(to, from) and to == from { fail :own_source(to) }
  }

  placed = place(lineage, marks)
  checked = sign_offs.locate(lineage, signed_off)
  if not marks.any(mark => mark is :introduced(_)) { fail :never_introduced }
  if marks.any(mark => mark is :carried_over(_, _)) { origin.check_sources(lineage, marks) }
  var verdicts = spread(lineage, placed, policy)
  spec unsigned = verdicts
  sign_offs.lift_flags(lineage, placed, checked, edit verdicts)
  proof rules_ignore_sign_offs(lineage, placed, policy, unsigned, verdicts)
  packed = verdicts.map(verdict => Packed(verdict))
  track = Track { marks: placed, verdicts: proof_only(verdicts), packed }
  track.check_fixes(lineage, marks)
  track
}

pub fn Track.verdict(self, at: Position) -> Verdict {
  require at < @packed.size
  claim result == @verdicts[at]

  @packed[at].unpack()
}

// Refuses a fix that has no mark above it and an `introduced` mark below it. Most lists have no fix
// of the first kind, and those need no further pass through the lineage.
fn Track.check_fixes(self, lineage: Lineage, marks: [Mark]) fails Fault {
  proved require any policy: Policy { @is_for(lineage, marks, policy) }
  claim if fails fault { is_true_of(fault, lineage, marks) }
  claim if succeeds {
    every name: Text {
      not is_true_of(:fixed_before_introduced(name), lineage, marks)
    }
  }

  fixes = @first_fixes(lineage, marks)
  if fixes.is_empty() { return }
  leads = descent.at_or_above(lineage, introductions(lineage, marks))
  if fixes.first_where(at => leads[at]) is some(at) {
    fail :fixed_before_introduced(lineage.names[at])
  }
}

// Returns the editions that have a fix, and no mark above it.
fn Track.first_fixes(self, lineage: Lineage, marks: [Mark]) -> List<Position> {
  proved require any policy: Policy { @is_for(lineage, marks, policy) }
  claim every at in result { at < lineage.names.size }
  claim every at, name in lineage.names {
    result.has(at) == (is_fixed_at(marks, name) and not is_marked_above(lineage, marks, at))
  }

  var found = List<Position>()
  for at, mark in @marks {
    invariant every other in found { other < lineage.names.size }
    invariant every other in 0..lineage.names.size {
      found.has(other)
        == (not _rest.has(other)
          and @marks.get(other) is some(:fixed(_))
          and not is_marked_above(lineage, marks, other))
    }

    proof every_mark_leaves_a_trace(lineage, marks, self, at)
    if mark is :fixed(_) and lineage.parents[at].all(parent => is_untouched(@verdict(parent))) {
      found.push(at)
    }
  }

  found
}

// Whether there's no mark on the edition or above it. A policy can make a problem absent below its
// mark, but then the verdict depends on the policy.
fn is_untouched(verdict: Verdict) -> Bool {
  verdict.status == :absent and not verdict.depends_on_policy
}

// Returns the editions that have an `introduced` mark. This takes all the marks, since a track
// keeps only the first on each edition.
fn introductions(lineage: Lineage, marks: [Mark]) -> List<Position> fails Fault {
  claim if fails fault { is_true_of(fault, lineage, marks) }
  claim if succeeds {
    (every at in result { at < lineage.names.size })
      and every at, name in lineage.names { result.has(at) == is_introduced_at(marks, name) }
  }

  var found = List<Position>()
  for done, mark in marks {
    invariant every at in found { at < lineage.names.size }
    invariant every at, name in lineage.names {
      found.has(at) == is_introduced_at(marks[..done], name)
    }

    if mark is :introduced(name) { found.push(lineage.locate(name)) }
  }

  found
}

// Where several marks on one edition agree, the first stands for them all.
fn place(lineage: Lineage, marks: [Mark]) -> Map<Position, Mark> fails Fault {
  claim if succeeds { are_placed(lineage, marks, result) }
  claim if fails fault { is_true_of(fault, lineage, marks) }

  var placed = Map<Position, Mark>()
  for done, mark in marks {
    invariant are_placed(lineage, marks[..done], placed)

    first = placed.get_or_insert(lineage.locate(mark.edition()), mark)
    if first.status() != mark.status() { fail :contradiction(mark.edition()) }
  }

  placed
}

// Whether this is what the rules make of these marks.
pub spec fn Track.is_for(self, lineage: Lineage, marks: [Mark], policy: Policy) -> Bool {
  are_placed(lineage, marks, @marks) and follows_rules(lineage, @marks, policy, @verdicts)
}

// No mark is made up or misplaced, and each one that was given takes effect at its edition. Of
// several on one edition, the first is kept.
pub spec fn are_placed(lineage: Lineage, marks: [Mark], placed: Map<Position, Mark>) -> Bool {
  (every at, mark in placed {
    at < lineage.names.size
      and marks.has(mark)
      and is_on(mark, lineage.names[at])
      and marks.first_where(other => is_on(other, lineage.names[at])) == mark
  })
    and every mark in marks {
      any at, first in placed {
        at < lineage.names.size
          and is_on(mark, lineage.names[at])
          and (first is :fixed(_)) == (mark is :fixed(_))
      }
    }
}
