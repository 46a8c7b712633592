// Why every sound list of editions gets an order, and no cycle does.
part of lineage

spec fn are_named_apart(editions: [Edition]) -> Bool {
  every index, edition in editions {
    every earlier in 0..index { editions[earlier].name != edition.name }
  }
}

// Whether the edges have all the parents of the first `count` editions.
spec fn are_edges_of(editions: [Edition], count: Int, edges: [(Int, Int)]) -> Bool {
  count <= editions.size and every index in 0..count {
    every parent in editions[index].parents { has_edge_to(editions, edges, index, parent) }
  }
}

spec fn has_edge_to(editions: [Edition], edges: [(Int, Int)], index: Int, parent: Str) -> Bool {
  any edge in edges {
    edge.0 == index and 0 <= edge.1 < editions.size and editions[edge.1].name == parent
  }
}

spec fn is_parents_first(editions: [Edition], order: [u32]) -> Bool {
  (every index in order { index < editions.size }) and every at, index in order {
    (every earlier in 0..at { order[earlier] != index })
      and every parent in editions[index].parents {
        any earlier in 0..at { editions[order[earlier]].name == parent }
      }
  }
}

proof fn none_comes_twice(order: [u32]) {
  require every index in 0..order.size { index < 1 << 32 and order.has(u32.wrap(index)) }
  claim every at, index in order {
    every earlier in 0..at { order[earlier] != index }
  }

  pigeonhole(range_list(0, order.size), index => u32.wrap(index), order)
}

// Positions fall from each edition to its parent, so they can't come round again.
proof fn no_cycle_is_recorded(lineage: Lineage, editions: [Edition], names: [Text]) {
  require every edition in editions { lineage.records(edition) }
  claim not is_cycle(editions, names)

  if not is_cycle(editions, names) { return }
  prove every index in 1..names.size {
    rank(lineage, names[index]) < rank(lineage, names[index - 1])
  } by {
    a_parent_comes_first(lineage, editions, names[index - 1], names[index])
  }

  // Yet the last has the first as a parent, which would put that lower still.
  a_parent_comes_first(lineage, editions, names[names.size - 1], names[0])
}

proof fn a_parent_comes_first(lineage: Lineage, editions: [Edition], child: Str, parent: Str) {
  require every edition in editions { lineage.records(edition) }
  require has_parent(editions, child, parent)
  claim rank(lineage, parent) < rank(lineage, child)
}

spec fn rank(lineage: Lineage, name: Str) -> Int { lineage.positions.get(name) else 0 }

pub proof fn descent_passes_up(lineage: Lineage, below: Int, at: Position, parent: Position) {
  require at < lineage.parents.size and lineage.parents[at].has(parent)
  claim if lineage.is_at_or_below(below, at) { lineage.is_at_or_below(below, parent) }
  decreases below

  if not lineage.is_at_or_below(below, at) { return }
  prove every next in lineage.parents[below] {
    if lineage.is_at_or_below(next, at) { lineage.is_at_or_below(next, parent) }
  } by {
    descent_passes_up(lineage, next, at, parent)
  }
}

proof fn descent_starts_at_a_child(lineage: Lineage, below: Int, at: Position) {
  claim if below != at and lineage.is_at_or_below(below, at) {
    any child, parents in lineage.parents {
      parents.has(at) and lineage.is_at_or_below(below, child)
    }
  }

  decreases below

  if below == at or not lineage.is_at_or_below(below, at) { return }
  prove every next in lineage.parents[below] {
    if next != at and lineage.is_at_or_below(next, at) {
      any child, parents in lineage.parents {
        parents.has(at) and lineage.is_at_or_below(next, child)
      }
    }
  } by {
    descent_starts_at_a_child(lineage, next, at)
  }
}

pub proof fn descent_comes_by_children(lineage: Lineage, below: Int, at: Position) {
  require at < lineage.parents.size
  claim (below != at and lineage.is_at_or_below(below, at))
    == any child in lineage.children[at] { lineage.is_at_or_below(below, child) }

  descent_starts_at_a_child(lineage, below, at)
  prove every child in lineage.children[at] {
    if lineage.is_at_or_below(below, child) { below != at and lineage.is_at_or_below(below, at) }
  } by {
    descent_passes_up(lineage, below, child, at)
  }
}

pub proof fn descent_is_transitive(lineage: Lineage, below: Int, middle: Int, above: Int) {
  require lineage.is_at_or_below(middle, above)
  claim if lineage.is_at_or_below(below, middle) { lineage.is_at_or_below(below, above) }
  decreases below

  if not lineage.is_at_or_below(below, middle) { return }
  prove every parent in lineage.parents[below] {
    if lineage.is_at_or_below(parent, middle) { lineage.is_at_or_below(parent, above) }
  } by {
    descent_is_transitive(lineage, parent, middle, above)
  }
}

// Whether each edition has a twin of its own in the other lineage, whose parents are its parents'
// twins.
pub spec fn are_twins(lineage: Lineage, other: Lineage, twins: [Position]) -> Bool {
  twins.size == lineage.parents.size and every own, twin in twins {
    twin < other.parents.size
      and other.parents[twin] == lineage.parents[own].map(parent => twins[parent])
      and every earlier in 0..own { twins[earlier] != twin }
  }
}

pub proof fn twins_have_the_same_ancestors(
  lineage: Lineage,
  other: Lineage,
  twins: [Position],
  at: Position,
  above: Position,
) {
  require are_twins(lineage, other, twins) and at < twins.size
  claim other.is_at_or_below(twins[at], above)
    == any own, twin in twins { twin == above and lineage.is_at_or_below(at, own) }
  decreases at

  prove every parent in lineage.parents[at] {
    other.is_at_or_below(twins[parent], above)
      == any own, twin in twins { twin == above and lineage.is_at_or_below(parent, own) }
  } by {
    twins_have_the_same_ancestors(lineage, other, twins, parent, above)
  }
}
