// How what stands at an edition can be told from its parents, or from the children on the way to
// it.
part of standing

proof fn standing_comes_by_parents(
  lineage: Lineage,
  marks: Map<Position, Mark>,
  marked: Position,
  at: Position,
) {
  require at < lineage.parents.size
  claim if marks.has(at) { stands(lineage, marks, marked, at) == (marked == at) }
  claim if not marks.has(at) {
    stands(lineage, marks, marked, at)
      == (not is_superseded(lineage, marks, marked, at)
        and any parent in lineage.parents[at] { stands(lineage, marks, marked, parent) })
  }
}

// Each mark in an edition's ancestry stands, or gave way to one that does.
pub proof fn some_successor_stands(
  lineage: Lineage,
  marks: Map<Position, Mark>,
  marked: Position,
  at: Position,
) {
  require marks.has(marked) and lineage.is_at_or_below(at, marked)
  claim any latest, _ in marks {
    stands(lineage, marks, latest, at) and lineage.is_at_or_below(latest, marked)
  }

  decreases at - marked

  prove every later, _ in marks {
    if later != marked
        and lineage.is_at_or_below(later, marked)
        and lineage.is_at_or_below(at, later) {
      any latest, _ in marks {
        stands(lineage, marks, latest, at) and lineage.is_at_or_below(latest, marked)
      }
    }
  } by {
    some_successor_stands(lineage, marks, later, at)
    prove every latest, _ in marks {
      if lineage.is_at_or_below(latest, later) { lineage.is_at_or_below(latest, marked) }
    } by {
      descent_is_transitive(lineage, latest, later, marked)
    }
  }
}

pub proof fn kinds_come_by_parents(lineage: Lineage, marks: Map<Position, Mark>, at: Position) {
  require at < lineage.parents.size

  spec own = standing_at(lineage, marks, at)
  spec parents = lineage.parents[at]

  claim if marks.get(at) is some(mark) {
    own.has_fix == (mark is :fixed(_)) and own.has_problem != own.has_fix
  }

  claim if not marks.has(at) and own.has_problem {
    any parent in parents { standing_at(lineage, marks, parent).has_problem }
  }

  claim if not marks.has(at) and own.has_fix {
    any parent in parents { standing_at(lineage, marks, parent).has_fix }
  }

  claim if not own.has_problem and not own.has_fix {
    every parent in parents { standing_at(lineage, marks, parent) == own }
  }

  prove every marked, _ in marks {
    if marks.has(at) {
      stands(lineage, marks, marked, at) == (marked == at)
    } else {
      not stands(lineage, marks, marked, at)
        or any parent in parents { stands(lineage, marks, marked, parent) }
    }
  }

  prove every marked, _ in marks {
    if lineage.is_at_or_below(at, marked) { own.has_problem or own.has_fix }
  } by {
    some_successor_stands(lineage, marks, marked, at)
  }
}

pub proof fn only_ancestors_marks_count(
  lineage: Lineage,
  marks: Map<Position, Mark>,
  new_marks: Map<Position, Mark>,
  at: Position,
) {
  require every above: Position {
    not lineage.is_at_or_below(at, above) or marks.get(above) == new_marks.get(above)
  }

  claim standing_at(lineage, marks, at) == standing_at(lineage, new_marks, at)

  prove every marked: Position {
    stands(lineage, marks, marked, at) == stands(lineage, new_marks, marked, at)
  }
}

pub proof fn twins_have_the_same_standing(
  lineage: Lineage,
  marks: Map<Position, Mark>,
  other: Lineage,
  other_marks: Map<Position, Mark>,
  twins: [Position],
  at: Position,
) {
  require are_twins(lineage, other, twins) and at < twins.size
  require every own, twin in twins {
    marks.has(own) == other_marks.has(twin)
      and (marks.get(own) is some(:fixed(_))) == (other_marks.get(twin) is some(:fixed(_)))
  }

  claim standing_at(lineage, marks, at) == standing_at(other, other_marks, twins[at])

  prove every below in 0..twins.size, above in 0..twins.size {
    lineage.is_at_or_below(below, above) == other.is_at_or_below(twins[below], twins[above])
  } by {
    twins_have_the_same_ancestors(lineage, other, twins, below, twins[above])
  }

  prove every above, _ in other_marks {
    if other.is_at_or_below(twins[at], above) { twins.has(above) }
  }

  prove every own, twin in twins {
    stands(lineage, marks, own, at) == stands(other, other_marks, twin, twins[at])
  }
}

spec fn is_batch(lineage: Lineage, marks: Map<Position, Mark>, batch: [Position]) -> Bool {
  1 <= batch.size <= batch_size
    and (every at in batch { at < lineage.parents.size and marks.has(at) })
    and every index, at in batch {
      every earlier in 0..index { batch[earlier] < at }
    }
}

spec fn are_fix_bits(marks: Map<Position, Mark>, batch: [Position], bits: u64) -> Bool {
  every index in 0..64 {
    has_bit(bits, index) == (index < batch.size and marks.get(batch[index]) is some(:fixed(_)))
  }
}

// Whether each bit says what has become of its mark at this edition.
spec fn Fates.are_for(
  self,
  lineage: Lineage,
  marks: Map<Position, Mark>,
  batch: [Position],
  at: Int,
) -> Bool {
  every index in 0..64 {
    has_bit(@standing, index) == (index < batch.size and stands(lineage, marks, batch[index], at))
      and has_bit(@superseded, index)
        == (index < batch.size and is_superseded(lineage, marks, batch[index], at))
  }
}

// Adds those of these marks that stand at an edition.
spec fn Standing.plus(
  self,
  lineage: Lineage,
  marks: Map<Position, Mark>,
  batch: [Position],
  at: Int,
) -> Standing {
  Standing {
    has_problem: @has_problem or any marked in batch {
      marks.get(marked) is not some(:fixed(_)) and stands(lineage, marks, marked, at)
    },
    has_fix: @has_fix or any marked in batch {
      marks.get(marked) is some(:fixed(_)) and stands(lineage, marks, marked, at)
    },
  }
}

spec fn Fates.are_from(self, parents: [Position], passed: [Fates], start: Position) -> Bool {
  every index in 0..64 {
    has_bit(@standing, index)
        == (stands_for_some(parents, passed, start, index) and not has_bit(@superseded, index))
      and has_bit(@superseded, index) == is_superseded_for_some(parents, passed, start, index)
  }
}

spec fn stands_for_some(parents: [Position], passed: [Fates], start: Position, index: Int) -> Bool {
  any parent in parents {
    passed.get(parent - start) is some(fates) and has_bit(fates.standing, index)
  }
}

spec fn is_superseded_for_some(
  parents: [Position],
  passed: [Fates],
  start: Position,
  index: Int,
) -> Bool {
  any parent in parents {
    passed.get(parent - start) is some(fates) and has_bit(fates.superseded, index)
  }
}

// Whether the marks that have a fate are those on the edition's ancestors.
spec fn Fates.are_all_above(self, lineage: Lineage, batch: [Position], at: Int) -> Bool {
  every index in 0..64 {
    (has_bit(@standing, index) or has_bit(@superseded, index))
      == (index < batch.size and batch[index] != at and lineage.is_at_or_below(at, batch[index]))
  }
}

proof fn only_an_ancestor_is_superseded(
  lineage: Lineage,
  marks: Map<Position, Mark>,
  marked: Position,
  at: Position,
) {
  require at < lineage.parents.size
  claim if is_superseded(lineage, marks, marked, at) { lineage.is_at_or_below(at, marked) }
  decreases at

  prove every parent in lineage.parents[at] {
    if is_superseded(lineage, marks, marked, parent) { lineage.is_at_or_below(parent, marked) }
  } by {
    only_an_ancestor_is_superseded(lineage, marks, marked, parent)
  }
}

proof fn parents_bits_are_right(
  lineage: Lineage,
  marks: Map<Position, Mark>,
  batch: [Position],
  passed: [Fates],
  at: Position,
  index: Int,
) {
  require is_batch(lineage, marks, batch)
    and at == batch[0] + passed.size
    and at < lineage.parents.size
  require every other in batch[0]..at {
    passed[other - batch[0]].are_for(lineage, marks, batch, other)
  }

  require 0 <= index < 64
  claim stands_for_some(lineage.parents[at], passed, batch[0], index)
    == (index < batch.size
      and any parent in lineage.parents[at] { stands(lineage, marks, batch[index], parent) })
  claim is_superseded_for_some(lineage.parents[at], passed, batch[0], index)
    == (index < batch.size
      and any parent in lineage.parents[at] { is_superseded(lineage, marks, batch[index], parent) })
}

proof fn fates_are_inherited(
  lineage: Lineage,
  marks: Map<Position, Mark>,
  batch: [Position],
  passed: [Fates],
  at: Position,
  fates: Fates,
) {
  require is_batch(lineage, marks, batch)
    and at == batch[0] + passed.size
    and at < lineage.parents.size
  require every other in batch[0]..at {
    passed[other - batch[0]].are_for(lineage, marks, batch, other)
  }

  require fates.are_from(lineage.parents[at], passed, batch[0])
  claim fates.are_all_above(lineage, batch, at)
  claim marks.has(at) or fates.are_for(lineage, marks, batch, at)

  prove every index in 0..64 {
    (has_bit(fates.standing, index) or has_bit(fates.superseded, index))
      == (index < batch.size and batch[index] != at and lineage.is_at_or_below(at, batch[index]))
  } by {
    prove every parent in lineage.parents[at] {
      if index < batch.size and is_superseded(lineage, marks, batch[index], parent) {
        lineage.is_at_or_below(parent, batch[index])
      }
    } by {
      only_an_ancestor_is_superseded(lineage, marks, batch[index], parent)
    }
  }

  if marks.has(at) { return }
  prove every index in 0..64 {
    has_bit(fates.standing, index)
        == (index < batch.size and stands(lineage, marks, batch[index], at))
      and has_bit(fates.superseded, index)
        == (index < batch.size and is_superseded(lineage, marks, batch[index], at))
  } by {
    parents_bits_are_right(lineage, marks, batch, passed, at, index)
  }
}

proof fn bits_tell_what_stands(
  lineage: Lineage,
  marks: Map<Position, Mark>,
  batch: [Position],
  at: Position,
  fates: Fates,
  fixes: u64,
) {
  require batch.size <= 64
    and fates.are_for(lineage, marks, batch, at)
    and are_fix_bits(marks, batch, fixes)
  claim (fates.standing != 0) == any marked in batch { stands(lineage, marks, marked, at) }
  claim ((fates.standing & fixes) != 0) == any marked in batch {
    marks.get(marked) is some(:fixed(_)) and stands(lineage, marks, marked, at)
  }

  claim ((fates.standing & ~fixes) != 0) == any marked in batch {
    marks.get(marked) is not some(:fixed(_)) and stands(lineage, marks, marked, at)
  }
}

// Whether the children of the editions where a mark stands, before `done`, go no further than
// `last`.
spec fn has_heirs_within(
  lineage: Lineage,
  marks: Map<Position, Mark>,
  marked: Position,
  done: Int,
  last: Int,
) -> Bool {
  every at, children in lineage.children {
    if at < done and stands(lineage, marks, marked, at) {
      every child in children { child <= last }
    }
  }
}

// This is why a pass can stop early.
proof fn nothing_stands_past_the_heirs(
  lineage: Lineage,
  marks: Map<Position, Mark>,
  marked: Position,
  last: Position,
  at: Position,
) {
  require marked <= last < at < lineage.parents.size
  require has_heirs_within(lineage, marks, marked, last + 1, last)
  claim not stands(lineage, marks, marked, at)
  decreases at

  prove every parent in lineage.parents[at] {
    if parent > last { not stands(lineage, marks, marked, parent) }
  } by {
    nothing_stands_past_the_heirs(lineage, marks, marked, last, parent)
  }

  standing_comes_by_parents(lineage, marks, marked, at)
}

proof fn superseding_comes_by_children(
  lineage: Lineage,
  marks: Map<Position, Mark>,
  at: Position,
  end: Position,
) {
  require at < lineage.parents.size and end < lineage.parents.size
  claim lineage.is_at_or_below(end, at)
    == (at == end or any child in lineage.children[at] { lineage.is_at_or_below(end, child) })
  claim is_superseded(lineage, marks, at, end) == any child in lineage.children[at] {
    is_superseded(lineage, marks, child, end)
      or (lineage.is_at_or_below(end, child) and marks.has(child))
  }

  descent_comes_by_children(lineage, end, at)
  prove every later, _ in marks {
    (later != at and lineage.is_at_or_below(later, at))
      == any child in lineage.children[at] { lineage.is_at_or_below(later, child) }
  }

  prove every child in lineage.children[at] { lineage.is_at_or_below(child, child) }
}
