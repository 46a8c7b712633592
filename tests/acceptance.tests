// Compares what a Catalog accepts with a plain list of all that's wrong with its input.
import editions { Catalog, Edition, Fault, Mark, Notice, Policy, Refusal }
import random
import ./slow_model { is_too_early }
import ./worlds { random_world }

// Whether the names are of editions that each have the next as a parent, round to the first.
fn is_cycle(editions: [Edition], names: [Text]) -> Bool {
  names.size > 0 and List.filled_by(names.size, at => at).all(at => {
    parents_of(editions, names[at]).has(names[(at + 1) % names.size])
  })
}

fn parents_of(editions: [Edition], name: Str) -> List<Text> {
  editions.filter(edition => edition.name == name).flat_map(edition => edition.parents)
}

// Strikes out the editions whose parents are all gone. Any that stay are on or below a cycle.
fn has_cycle(editions: [Edition]) -> Bool {
  left = editions.filter(edition => editions.any(other => edition.parents.has(other.name)))
  if left.size == editions.size { left.size > 0 } else { has_cycle(left) }
}

// Whether the problem comes to an edition from where it began, by none of the editions in `below`.
fn has_origin(editions: [Edition], marks: [Mark], name: Text, below: List<Text> = []) -> Bool {
  if marks.has(:introduced(name)) or marks.has(:reintroduced(name)) { return true }
  if marks.has(:fixed(name)) or below.has(name) { return false }
  editions.any(other => {
    (parents_of(editions, name).has(other.name) or marks.has(:carried_over(name, other.name)))
      and has_origin(editions, marks, other.name, below + [name])
  })
}

fn faults(editions: [Edition], marks: [Mark]) -> List<Fault> {
  var found = List<Fault>(), named = List<Text>()
  if not marks.any(mark => mark is :introduced(_)) { found.push(:never_introduced) }
  for mark in marks {
    match mark {
      :fixed(name) => {
        named.push(name)
        if is_too_early(editions, marks, name) { found.push(:fixed_before_introduced(name)) }
      }
      :introduced(name) | :reintroduced(name) => {
        named.push(name)
        if marks.has(:fixed(name)) { found.push(:contradiction(name)) }
      }
      :carried_over(to, from) => {
        named.extend([to, from])
        if marks.has(:fixed(to)) { found.push(:contradiction(to)) }
        if to == from {
          found.push(:own_source(to))
        } else if not has_origin(editions, marks, from) {
          found.push(:nothing_to_carry(to, from))
        }
      }
    }
  }

  for name in named {
    if not editions.any(edition => edition.name == name) { found.push(:unknown_edition(name)) }
  }

  found
}

// Returns every refusal that would be true of the input, except for cycles.
fn refusals(editions: [Edition], notices: [Notice]) -> List<Refusal> {
  var found = List<Refusal>()
  names = editions.map(edition => edition.name)
  for edition in editions {
    if names.count(name => name == edition.name) > 1 {
      found.push(:duplicate_edition(edition.name))
    }

    for parent in edition.parents {
      if not names.has(parent) { found.push(:unknown_parent(edition.name, parent)) }
    }
  }

  for notice in notices {
    if notices.count(other => other.id == notice.id) > 1 {
      found.push(:duplicate_notice(notice.id))
    }

    for fault in faults(editions, notice.marks) { found.push(:bad_notice(notice.id, fault)) }
    for name in notice.signed_off {
      if not names.has(name) { found.push(:bad_notice(notice.id, :unknown_edition(name))) }
    }

    for workaround in notice.workarounds {
      if notice.workarounds.count(other => other.id == workaround.id) > 1 {
        found.push(:duplicate_workaround(notice.id, workaround.id))
      }

      if workaround.marks.is_empty() { continue }
      for fault in faults(editions, workaround.marks) {
        found.push(:bad_workaround(notice.id, workaround.id, fault))
      }
    }
  }

  found
}

fn refusal_of(editions: [Edition], notices: [Notice], policy: Policy) -> Refusal? {
  _ = Catalog(editions, notices, policy) catch refusal { return refusal }
  none
}

// Sound input is accepted, and the rest is refused for a true reason, whatever the policy.
fn is_judged_rightly(editions: [Edition], notices: [Notice]) -> Bool {
  outcome = refusal_of(editions, notices, :any_parent)
  Policy.all.all(policy => refusal_of(editions, notices, policy) == outcome) and match outcome {
    none => refusals(editions, notices).is_empty() and not has_cycle(editions)
    some(:cycle(names)) => is_cycle(editions, names)
    some(refusal) => refusals(editions, notices).has(refusal)
  }
}

// Returns each mark that can be made of these names.
fn all_marks(names: [Text]) -> List<Mark> {
  names.flat_map(name => {
    names.map(from => Mark.carried_over(name, from))
      + [Mark.introduced(name), :reintroduced(name), :fixed(name)]
  })
}

test "every lineage of three editions is judged rightly" {
  parents: List<List<Text>> = [[], ["a"], ["b"], ["c"], ["?"], ["b", "a"], ["a", "c"], ["b", "b"]]
  choices = ["a", "b", "c"].flat_map(name => parents.map(own => Edition { name, parents: own }))
  for first in choices {
    for second in choices {
      for third in choices { expect is_judged_rightly([first, second, third], []) }
    }
  }
}

test "every list of three marks on a small merge is judged rightly" {
  editions = [
    Edition { name: "a" },
    Edition { name: "b" },
    Edition { name: "c", parents: ["a", "b"] },
  ]
  choices = all_marks(["a", "b", "c", "?"])
  for first in choices {
    for second in choices {
      for third in choices {
        expect is_judged_rightly(editions, [Notice { id: "leak", marks: [first, second, third] }])
      }
    }
  }
}

// Adds a mark or drops one. That may well leave them sound.
fn slip_in_marks(edit marks: List<Mark>, names: [Text], edit rng: random.Rng) {
  if marks.size > 0 and rng.below(3) == 0 {
    marks.remove(rng.below(marks.size))
    return
  }

  choices = all_marks(names)
  marks.insert(rng.below(marks.size + 1), choices[rng.below(choices.size)])
}

test "a sound world with a slip or two is judged rightly" (seed: u64) {
  world = random_world(seed)
  names = world.names + ["typo"]
  var rng = random.new(~seed)
  for _ in 0..20 {
    var editions = world.editions(), notices = copy world.notices
    for _ in 0..1 + rng.below(2) {
      name = names[rng.below(names.size)]
      edit edition = editions[rng.below(world.names.size)]
      edit notice = notices[rng.below(world.notices.size)]
      match rng.below(11) {
        0 => edition.name = name
        1 => edition.parents.push(name)
        2 => edition.parents.clear()
        3 => notice.id = world.notices[0].id
        4..=6 => slip_in_marks(edit notice.marks, names, edit rng)
        7 => notice.signed_off.push(name)
        else => if notice.workarounds.size > 0 {
          edit workaround = notice.workarounds[rng.below(notice.workarounds.size)]
          if rng.below(4) == 0 {
            workaround.id = ["tape", "clamp", "glue"][rng.below(3)]
          } else {
            slip_in_marks(edit workaround.marks, names, edit rng)
          }
        }
      }
    }

    expect is_judged_rightly(editions, notices)
  }
}

test "a sound list with two marks' editions swapped is judged rightly" (seed: u64) {
  world = random_world(seed)
  for notice in world.notices {
    for first, mark in notice.marks {
      for second, other in notice.marks {
        :introduced(start) = mark else continue
        :fixed(end) = other else continue
        var marks = copy notice.marks
        marks[first] = :introduced(end)
        marks[second] = :fixed(start)
        expect is_judged_rightly(world.editions(), [Notice { id: "leak", marks }])
      }
    }
  }
}

test "a copy that names one edition twice is refused as that, whatever else is marked" (
  seed: u64,
  policy: Policy,
) {
  world = random_world(seed)
  for notice in world.notices {
    for name in world.names {
      marks = notice.marks + [Mark.carried_over(name, name)]
      expect refusal_of(world.editions(), [Notice { id: "leak", marks }], policy)
        == :bad_notice("leak", :own_source(name))
    }
  }
}

test "an unknown sign-off is refused as a fix there would be, whatever else is wrong" (
  seed: u64,
  policy: Policy,
) {
  world = random_world(seed)
  var rng = random.new(~seed)
  for notice in world.notices {
    var marks = copy notice.marks
    slip_in_marks(edit marks, world.names + ["typo"], edit rng)
    signed = Notice { ..notice, marks, signed_off: notice.signed_off + ["?"] }
    fixed = Notice { ..notice, marks: marks + [Mark.fixed("?")] }
    expect refusal_of(world.editions(), [signed], policy)
      == refusal_of(world.editions(), [fixed], policy)
  }
}
