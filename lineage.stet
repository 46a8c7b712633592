// Which edition descends from which. Names are only ever looked up here, and the rules work on
// positions, so they can't depend on how names sort.

part proofs/lineage

import graph { Cycle, Graph }
import ./refusal { Fault, Refusal }

// An edition with no parents starts a line, and one with several is a merge.
pub data Edition { name: Text, parents: List<Text> = [] }

// An edition's place in a Lineage, which is after those of all its parents.
pub type Position = Size

pub type Lineage {
  pub readonly names: List<Text>,
  pub readonly parents: List<List<Position>>,
  pub readonly children: List<List<Position>>,
  positions: Map<Text, Position>,
}
  claim @parents.size == @names.size and @children.size == @names.size
  claim every at, parents in @parents {
    every parent in parents { parent < at }
  }
  claim every at, children in @children {
    every child in children { child < @names.size and @parents[child].has(at) }
  }
  claim every at, parents in @parents {
    every parent in parents { @children[parent].has(at) }
  }
  claim every name, at in @positions { at < @names.size and @names[at] == name }
  claim every at, name in @names { @positions.get(name) == at }

// The editions may come in any order. They keep it, except that parents move ahead of children.
pub fn Lineage.new(editions: [Edition]) -> Lineage fails Refusal {
  claim if succeeds {
    result.names.size == editions.size and every edition in editions { result.records(edition) }
  }

  claim if succeeds {
    every refusal: Refusal { not is_true_of_editions(refusal, editions) }
  }

  claim if fails refusal { is_true_of_editions(refusal, editions) }

  var lineage = Lineage { names: [], parents: [], children: [], positions: Map() }
  order = parents_first(editions)
  for done, index in order {
    invariant lineage.names.size == done
    invariant every at in 0..done { lineage.records_at(at, editions[order[at]]) }

    lineage.add(editions[index])
  }

  prove every refusal: Refusal { not is_true_of_editions(refusal, editions) } by {
    if refusal is :cycle(names) { no_cycle_is_recorded(lineage, editions, names) }
  }

  lineage
}

fn Lineage.find(self, name: Str) -> Position? { @positions.get(name) }

pub fn Lineage.position(self, name: Str) -> Position fails Refusal {
  claim succeeds == @names.has(name)
  claim if succeeds { result < @names.size and @names[result] == name }

  @find(name) else fail :unknown_edition(name)
}

// The same for a name in a mark.
pub fn Lineage.locate(self, name: Str) -> Position fails Fault {
  @find(name) else fail :unknown_edition(name)
}

// The edition's parents have to be here already.
fn Lineage.add(edit self, edition: Edition) fails Refusal {
  claim succeeds
    == (not (old @names).has(edition.name)
      and edition.parents.all(parent => (old @names).has(parent)))
  claim if succeeds {
    @names == old @names + [edition.name]
      and (old @parents).is_prefix_of(@parents)
      and @records_at(old @names.size, edition)
  }

  if @positions.has(edition.name) { fail :duplicate_edition(edition.name) }
  var parents = List<Position>()
  for parent in edition.parents { parents.push(@position(parent)) }
  for parent in parents { @children[parent].push(@names.size) }
  @children.push([])
  @positions[edition.name] = @names.size
  @names.push(edition.name)
  @parents.push(parents)
}

// Returns the indexes of the editions, with each one after those of its parents.
fn parents_first(editions: [Edition]) -> List<u32> fails Refusal {
  claim if succeeds {
    result.size == editions.size
      and result.all(index => index < editions.size)
      and every index in 0..editions.size { result.has(u32.wrap(index)) and index < 1 << 32 }
  }

  claim if succeeds {
    are_named_apart(editions) and is_parents_first(editions, result)
  }

  claim if fails refusal { is_true_of_editions(refusal, editions) }

  edges = parent_edges(editions)
  ancestry = Graph.from_edges(editions.size, edges) else panic("a graph holds 2^30 nodes and edges")
  order = ancestry.reverse_toposort() catch cycle { fail :cycle(names_round(cycle, editions)) }
  proof none_comes_twice(order)
  order
}

// Returns the indexes of each edition and each of its parents, in pairs.
fn parent_edges(editions: [Edition]) -> List<(Int, Int)> fails Refusal {
  claim if fails refusal { is_true_of_editions(refusal, editions) }
  claim if succeeds {
    are_named_apart(editions) and are_edges_of(editions, editions.size, result)
  }

  var indexes = Map<Str, Int>()
  for index, edition in editions {
    invariant every name, other in indexes { 0 <= other < index and editions[other].name == name }
    invariant every other in 0..index { indexes.get(editions[other].name) == other }

    if indexes.put(edition.name, index) is not none { fail :duplicate_edition(edition.name) }
  }

  var edges = List<(Int, Int)>()
  for index, edition in editions {
    for parent in edition.parents {
      invariant are_edges_of(editions, index, edges)

      edges.push((index, indexes.get(parent) else fail :unknown_parent(edition.name, parent)))
    }
  }

  edges
}

// The graph package doesn't claim that a cycle that it reports is real, so that's checked here.
fn names_round(cycle: Cycle, editions: [Edition]) -> List<Text> {
  claim is_cycle(editions, result)

  members = cycle.nodes.map(index => editions.get(index) else panic("each node is an edition"))
  if members.is_empty() { panic("a cycle has a node") }
  for index, member in members {
    child = members[if index == 0 { members.size - 1 } else { index - 1 }]
    if not child.parents.has(member.name) { panic("each node of a cycle leads to the next") }
  }

  members.map(member => member.name)
}

// Whether a refusal's words are true of these editions.
pub spec fn is_true_of_editions(refusal: Refusal, editions: [Edition]) -> Bool {
  match refusal {
    :duplicate_edition(name) => any index, edition in editions {
      edition.name == name and any earlier in 0..index { editions[earlier].name == name }
    }
    :unknown_parent(child, parent) => has_parent(editions, child, parent)
      and every edition in editions { edition.name != parent }
    :cycle(names) => is_cycle(editions, names)
    else => false
  }
}

spec fn is_cycle(editions: [Edition], names: [Text]) -> Bool {
  names.size > 0
    and has_parent(editions, names[names.size - 1], names[0])
    and every index in 1..names.size { has_parent(editions, names[index - 1], names[index]) }
}

spec fn has_parent(editions: [Edition], child: Str, parent: Str) -> Bool {
  any edition in editions { edition.name == child and edition.parents.has(parent) }
}

// Whether the lineage has this edition, with exactly the parents that it declared.
pub spec fn Lineage.records(self, edition: Edition) -> Bool {
  any at in 0..@names.size { @records_at(at, edition) }
}

spec fn Lineage.records_at(self, at: Int, edition: Edition) -> Bool {
  0 <= at < @names.size
    and @names[at] == edition.name
    and @parents[at].size == edition.parents.size
    and every index, parent in @parents[at] { @names[parent] == edition.parents[index] }
}

// Whether an edition is the ancestor itself, or one of its descendants.
pub spec fn Lineage.is_at_or_below(self, at: Int, ancestor: Int) -> Bool {
  claim if result { 0 <= ancestor <= at }
  decreases at

  0 <= at < @parents.size
    and (at == ancestor or any parent in @parents[at] { @is_at_or_below(parent, ancestor) })
}
