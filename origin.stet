// Checks that each carry-over has something to carry. The verdicts can't tell, since in them a copy
// may count as its own source.
import ./lineage { Lineage, Position }
import ./refusal { Fault }
import ./rules { Mark }

// The problem has to get to each source from an `introduced` or `reintroduced` mark, by descent and
// by carry-overs, without meeting a fix. No policy plays a part.
pub fn check_sources(lineage: Lineage, marks: [Mark]) fails Fault {
  routes = Routes(lineage, marks)
  var search = Search { is_found: List.filled(lineage.names.size, false), found: [], done: 0 }
  search.visit(routes.starts, routes.is_fixed)
  for mark in marks {
    :carried_over(to, from) = mark else continue
    if not search.gets_to(lineage.locate(from), lineage, routes) {
      fail :nothing_to_carry(to, from)
    }
  }
}

// What a list of marks says about the ways that a problem can travel.
type Routes {
  starts: List<Position>,
  is_fixed: List<Bool>,
  // For each edition that the problem was copied from, those that it was copied to.
  copies: Map<Position, List<Position>>,
}

fn Routes.new(lineage: Lineage, marks: [Mark]) -> Routes fails Fault {
  var routes = Routes {
    starts: [],
    is_fixed: List.filled(lineage.names.size, false),
    copies: Map(),
  }

  for mark in marks {
    at = lineage.locate(mark.edition())
    match mark {
      :introduced(_) | :reintroduced(_) => routes.starts.push(at)
      :fixed(_) => routes.is_fixed[at] = true
      :carried_over(_, from) => routes.copies.get_or_insert(lineage.locate(from), []).push(at)
    }
  }

  routes
}

// A breadth-first search, which has followed the routes from the first `done` editions that it
// found.
type Search { is_found: List<Bool>, found: List<Position>, done: Size }

// Searches no further than it has to, and carries on from there the next time.
fn Search.gets_to(edit self, goal: Position, lineage: Lineage, routes: Routes) -> Bool {
  while not @is_found[goal] and @done < @found.size {
    at = @found[@done]
    @visit(lineage.children[at], routes.is_fixed)
    if routes.copies.get(at) is some(targets) { @visit(targets, routes.is_fixed) }
    @done += 1
  }

  @is_found[goal]
}

fn Search.visit(edit self, editions: [Position], is_fixed: [Bool]) {
  for at in editions {
    if @is_found[at] or is_fixed[at] { continue }
    @is_found[at] = true
    @found.push(at)
  }
}
