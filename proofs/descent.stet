// How an edition's being an ancestor can be told from its children.
part of descent

spec fn is_at_or_above_any(lineage: Lineage, ends: [Position], at: Int) -> Bool {
  any end in ends { lineage.is_at_or_below(end, at) }
}

// Whether an edition has a child, at position `from` or later, that's at or above one of the ends.
spec fn has_child_above(lineage: Lineage, ends: [Position], at: Position, from: Int) -> Bool {
  any child in lineage.children[at] { child >= from and is_at_or_above_any(lineage, ends, child) }
}

proof fn ancestry_comes_by_children(lineage: Lineage, ends: [Position]) {
  claim every at in 0..lineage.parents.size {
    is_at_or_above_any(lineage, ends, at) == (ends.has(at) or has_child_above(lineage, ends, at, 0))
  }

  prove every at in 0..lineage.parents.size, end in ends {
    (end != at and lineage.is_at_or_below(end, at))
      == any child in lineage.children[at] { lineage.is_at_or_below(end, child) }
  } by {
    descent_comes_by_children(lineage, end, at)
  }
}
