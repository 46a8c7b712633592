// Refuses bad marks and sign-offs, so that only sound ones become a track. faults.stet says what
// each fault means, as the claims state it.
part proofs/checks

import ./descent
import ./faults {
  are_sound, is_fixed_at, is_introduced_at, is_introduced_below, is_marked_above, is_on, is_true_of,
  is_true_of_sign_offs,
}
import ./lineage { Lineage, Position }
import ./origin
import ./refusal { Fault }
import ./rules { Mark, Policy, Verdict, follows_rules, status_comes_from_parents }
import ./sign_offs { follows_sign_offs }
import ./track { Track }

// Makes every check, and returns the track if they all pass. A list with several faults is refused
// for the first that's found, so changing this order changes what users are told.
pub fn checked_track(lineage: Lineage, marks: [Mark], policy: Policy, signed_off: [Text]) -> Track
    fails Fault {
  claim if succeeds { is_track_of(result, lineage, marks, policy) }
  claim if succeeds {
    follows_sign_offs(lineage, result.marks, signed_off, result.verdicts)
  }

  claim if succeeds { are_sound(lineage, marks) }
  claim if succeeds {
    every name in signed_off { lineage.names.has(name) }
  }

  claim if fails fault {
    is_true_of(fault, lineage, marks) or is_true_of_sign_offs(fault, lineage, signed_off)
  }

  // 1. `own_source`. This comes first, since the slip can also look like a contradiction or nothing
  // to carry.
  for mark in marks {
    if mark is :carried_over(to, from) and to == from { fail :own_source(to) }
  }

  // 2. `unknown_edition` where a mark is, or `contradiction`, whichever the list comes to first.
  // Checks 5 and 6 need each mark to have a place, and each edition to have one status.
  placed = place(lineage, marks)

  // 3. `unknown_edition` in a sign-off. Here it ranks as an unknown fix at the end of the marks
  // would.
  signed = locate_sign_offs(lineage, signed_off)

  // 4. `never_introduced`. It's ahead of 5, which would blame a copy for the missing mark.
  if not marks.any(mark => mark is :introduced(_)) { fail :never_introduced }

  // 5. `unknown_edition` in a copy's source, and then `nothing_to_carry`, since one misspelled
  // source can leave other copies with nothing.
  if marks.any(mark => mark is :carried_over(_, _)) { origin.check_sources(lineage, marks) }

  // 6. `fixed_before_introduced`. It's last because it reads the track, whose verdicts show which
  // fixes have a mark above them. That saves a pass through the lineage.
  track = Track(lineage, placed, policy, signed)
  check_fixes(track, lineage, marks)
  track
}

// Whether this is what the rules make of these marks.
pub spec fn is_track_of(track: Track, lineage: Lineage, marks: [Mark], policy: Policy) -> Bool {
  are_placed(lineage, marks, track.marks)
    and follows_rules(lineage, track.marks, policy, track.verdicts)
}

// Where several marks on one edition agree, the first stands for them all.
fn place(lineage: Lineage, marks: [Mark]) -> Map<Position, Mark> fails Fault {
  claim if succeeds { are_placed(lineage, marks, result) }
  claim if fails fault { is_true_of(fault, lineage, marks) }

  var placed = Map<Position, Mark>()
  for done, mark in marks {
    invariant are_placed(lineage, marks[..done], placed)

    first = placed.get_or_insert(lineage.locate(mark.edition()), mark)
    if first.status() != mark.status() { fail :contradiction(mark.edition()) }
  }

  placed
}

// No mark is made up or misplaced, and each one that was given takes effect at its edition. Of
// several on one edition, the first is kept.
spec fn are_placed(lineage: Lineage, marks: [Mark], placed: Map<Position, Mark>) -> Bool {
  (every at, mark in placed {
    at < lineage.names.size
      and marks.has(mark)
      and is_on(mark, lineage.names[at])
      and marks.first_where(other => is_on(other, lineage.names[at])) == mark
  })
    and every mark in marks {
      any at, first in placed {
        at < lineage.names.size
          and is_on(mark, lineage.names[at])
          and (first is :fixed(_)) == (mark is :fixed(_))
      }
    }
}

fn locate_sign_offs(lineage: Lineage, signed_off: [Text]) -> List<Position> fails Fault {
  claim if fails fault { is_true_of_sign_offs(fault, lineage, signed_off) }
  claim if succeeds {
    result.size == signed_off.size and every index, at in result {
      at < lineage.names.size and lineage.names[at] == signed_off[index]
    }
  }

  var found = List<Position>()
  for name in signed_off { found.push(lineage.locate(name)) }
  found
}

// Refuses a fix that has no mark above it and an `introduced` mark below it. Most lists have no fix
// of the first kind, and those need no further pass through the lineage.
fn check_fixes(track: Track, lineage: Lineage, marks: [Mark]) fails Fault {
  proved require any policy: Policy { is_track_of(track, lineage, marks, policy) }
  claim if fails fault { is_true_of(fault, lineage, marks) }
  claim if succeeds {
    every name: Text {
      not is_true_of(:fixed_before_introduced(name), lineage, marks)
    }
  }

  fixes = first_fixes(track, lineage, marks)
  if fixes.is_empty() { return }
  leads = descent.at_or_above(lineage, introductions(lineage, marks))
  if fixes.first_where(at => leads[at]) is some(at) {
    fail :fixed_before_introduced(lineage.names[at])
  }
}

// Returns the editions that have a fix, and no mark above it.
fn first_fixes(track: Track, lineage: Lineage, marks: [Mark]) -> List<Position> {
  proved require any policy: Policy { is_track_of(track, lineage, marks, policy) }
  claim every at in result { at < lineage.names.size }
  claim every at, name in lineage.names {
    result.has(at) == (is_fixed_at(marks, name) and not is_marked_above(lineage, marks, at))
  }

  var found = List<Position>()
  for at, mark in track.marks {
    invariant every other in found { other < lineage.names.size }
    invariant every other in 0..lineage.names.size {
      found.has(other)
        == (not _rest.has(other)
          and track.marks.get(other) is some(:fixed(_))
          and not is_marked_above(lineage, marks, other))
    }

    proof every_mark_leaves_a_trace(lineage, marks, track, at)
    if mark is :fixed(_)
        and lineage.parents[at].all(parent => is_untouched(track.verdict(parent))) {
      found.push(at)
    }
  }

  found
}

// Whether there's no mark on the edition or above it. A policy can make a problem absent below its
// mark, but then the verdict depends on the policy.
fn is_untouched(verdict: Verdict) -> Bool {
  verdict.status == :absent and not verdict.depends_on_policy
}

// Returns the editions that have an `introduced` mark. This takes all the marks, since a track
// keeps only the first on each edition.
fn introductions(lineage: Lineage, marks: [Mark]) -> List<Position> fails Fault {
  claim if fails fault { is_true_of(fault, lineage, marks) }
  claim if succeeds {
    (every at in result { at < lineage.names.size })
      and every at, name in lineage.names { result.has(at) == is_introduced_at(marks, name) }
  }

  var found = List<Position>()
  for mark in marks {
    if mark is :introduced(name) { found.push(lineage.locate(name)) }
  }

  found
}
