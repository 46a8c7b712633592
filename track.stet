// One list of marks, checked against a lineage and spread down it.
import ./lineage { Lineage, Position }
import ./refusal { Fault }
import ./rules { Mark, Policy, Verdict, follows_rules, spread }

pub type Track { pub readonly marks: Map<Position, Mark>, pub readonly verdicts: List<Verdict> }

pub fn Track.new(lineage: Lineage, marks: [Mark], policy: Policy) -> Track fails Fault {
  claim if succeeds { result.is_for(lineage, marks, policy) }

  placed = place(lineage, marks)
  if not marks.any(mark => mark is :introduced(_)) { fail :never_introduced }
  verdicts = spread(lineage, placed, policy)
  for mark in marks {
    :carried_over(to, from) = mark else continue

    // The policy gets the benefit of the doubt, so that every policy accepts the same marks.
    source = verdicts[locate(lineage, from)]
    if not (source.applies() or source.depends_on_policy) { fail :nothing_to_carry(to, from) }
  }

  Track { marks: placed, verdicts }
}

// Where several marks on one edition agree, the first stands for them all.
fn place(lineage: Lineage, marks: [Mark]) -> Map<Position, Mark> fails Fault {
  claim if succeeds { are_placed(lineage, marks, result) }

  var placed = Map<Position, Mark>()
  for done, mark in marks {
    invariant are_placed(lineage, marks[..done], placed)

    first = placed.get_or_insert(locate(lineage, mark.edition()), mark)
    if first.status() != mark.status() { fail :contradiction(mark.edition()) }
  }

  placed
}

fn locate(lineage: Lineage, name: Str) -> Position fails Fault {
  lineage.find(name) else fail :unknown_edition(name)
}

// Whether this is what the rules make of these marks.
pub spec fn Track.is_for(self, lineage: Lineage, marks: [Mark], policy: Policy) -> Bool {
  are_placed(lineage, marks, @marks) and follows_rules(lineage, @marks, policy, @verdicts)
}

// No mark is made up or misplaced, and each one that was given takes effect at its edition.
pub spec fn are_placed(lineage: Lineage, marks: [Mark], placed: Map<Position, Mark>) -> Bool {
  (every at, mark in placed {
    at < lineage.names.size and marks.has(mark) and is_on(mark, lineage.names[at])
  })
    and every mark in marks {
      any at, first in placed {
        at < lineage.names.size
          and is_on(mark, lineage.names[at])
          and (first is :fixed(_)) == (mark is :fixed(_))
      }
    }
}

spec fn is_on(mark: Mark, edition: Str) -> Bool {
  match mark {
    :introduced(name) | :fixed(name) | :reintroduced(name) => name == edition
    :carried_over(to, _) => to == edition
  }
}
