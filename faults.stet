// What can be wrong with a list of marks or sign-offs, as claims state it. None of this is run.
import ./lineage { Lineage }
import ./refusal { Fault }
import ./rules { Mark }

// Whether there's nothing wrong with these marks.
pub spec fn are_sound(lineage: Lineage, marks: [Mark]) -> Bool {
  every fault: Fault { not is_true_of(fault, lineage, marks) }
}

// Whether a fault's words are true of these marks.
pub spec fn is_true_of(fault: Fault, lineage: Lineage, marks: [Mark]) -> Bool {
  match fault {
    :unknown_edition(name) => not lineage.names.has(name)
      and any mark in marks { mentions(mark, name) }
    :never_introduced => every mark in marks { mark is not :introduced(_) }
    :contradiction(name) => is_fixed_at(marks, name)
      and (begins_at(marks, name)
        or any mark in marks { mark is :carried_over(to, _) and to == name })
    :nothing_to_carry(to, from) =>
      to != from and is_copied(marks, to, from) and not has_problem(lineage, marks, from)
    :fixed_before_introduced(name) => is_fixed_at(marks, name) and any at, own in lineage.names {
      own == name
        and not is_marked_above(lineage, marks, at)
        and is_introduced_below(lineage, marks, at)
    }
    :own_source(name) => is_copied(marks, name, name)
  }
}

// Whether a fault's words are true of these sign-offs.
pub spec fn is_true_of_sign_offs(fault: Fault, lineage: Lineage, signed_off: [Text]) -> Bool {
  fault is :unknown_edition(name) and signed_off.has(name) and not lineage.names.has(name)
}

// Whether one of an edition's ancestors has a mark of any kind.
pub spec fn is_marked_above(lineage: Lineage, marks: [Mark], at: Int) -> Bool {
  any above, name in lineage.names {
    above != at and lineage.is_at_or_below(at, above) and any mark in marks { is_on(mark, name) }
  }
}

// Whether one of an edition's descendants has an `introduced` mark.
pub spec fn is_introduced_below(lineage: Lineage, marks: [Mark], at: Int) -> Bool {
  any below, name in lineage.names {
    below != at and lineage.is_at_or_below(below, at) and is_introduced_at(marks, name)
  }
}

// The same as has_origin, for an edition's name.
pub spec fn has_problem(lineage: Lineage, marks: [Mark], edition: Str) -> Bool {
  any at, name in lineage.names { name == edition and has_origin(lineage, marks, at) }
}

// Unlike an Int, this has no limit.
pub spec data Steps { count: Int }

// Whether the problem gets to an edition from where it began, in any number of steps.
pub spec fn has_origin(lineage: Lineage, marks: [Mark], at: Int) -> Bool {
  any steps: Steps { comes_within(lineage, marks, at, steps.count) }
}

// Whether the problem gets to an edition from where it began, in at most this many steps.
pub spec fn comes_within(lineage: Lineage, marks: [Mark], at: Int, steps: Int) -> Bool {
  decreases steps

  if steps < 0 or not (0 <= at < lineage.names.size) { return false }
  if is_fixed_at(marks, lineage.names[at]) { return false }
  begins_at(marks, lineage.names[at])
    or (steps > 0 and any from in 0..lineage.names.size {
      leads(lineage, marks, from, at) and comes_within(lineage, marks, from, steps - 1)
    })
}

// Whether one edition hands the problem to another, as its parent or by a copy.
pub spec fn leads(lineage: Lineage, marks: [Mark], from: Int, to: Int) -> Bool {
  0 <= from < lineage.names.size
    and 0 <= to < lineage.names.size
    and not is_fixed_at(marks, lineage.names[to])
    and (lineage.parents[to].has(from) or is_copied(marks, lineage.names[to], lineage.names[from]))
}

pub spec fn begins_at(marks: [Mark], edition: Str) -> Bool {
  any mark in marks {
    mark is :introduced(name) | :reintroduced(name) and name == edition
  }
}

pub spec fn is_introduced_at(marks: [Mark], edition: Str) -> Bool {
  any mark in marks { mark is :introduced(name) and name == edition }
}

pub spec fn is_fixed_at(marks: [Mark], edition: Str) -> Bool {
  any mark in marks { mark is :fixed(name) and name == edition }
}

pub spec fn is_copied(marks: [Mark], target: Str, source: Str) -> Bool {
  any mark in marks {
    mark is :carried_over(to, from) and to == target and from == source
  }
}

pub spec fn is_on(mark: Mark, edition: Str) -> Bool {
  match mark {
    :introduced(name) | :fixed(name) | :reintroduced(name) => name == edition
    :carried_over(to, _) => to == edition
  }
}

spec fn mentions(mark: Mark, edition: Str) -> Bool {
  match mark {
    :introduced(name) | :fixed(name) | :reintroduced(name) => name == edition
    :carried_over(to, from) => to == edition or from == edition
  }
}
