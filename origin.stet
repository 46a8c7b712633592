// Checks that each carry-over has something to carry. The verdicts can't tell, since in them a copy
// may count as its own source.
part proofs/origin

import ./faults {
  Steps, begins_at, comes_within, has_origin, has_problem, is_copied, is_fixed_at, is_true_of,
  leads,
}
import ./lineage { Lineage, Position }
import ./refusal { Fault }
import ./rules { Mark }

// The problem has to get to each source from an `introduced` or `reintroduced` mark, by descent and
// by carry-overs, without meeting a fix. No policy plays a part.
pub fn check_sources(lineage: Lineage, marks: [Mark]) fails Fault {
  proved require every mark in marks {
    if mark is :carried_over(to, from) { to != from }
  }

  claim terminates
  claim if fails fault { is_true_of(fault, lineage, marks) }
  claim if succeeds {
    every mark in marks {
      if mark is :carried_over(_, from) {
        lineage.names.has(from) and has_problem(lineage, marks, from)
      }
    }
  }

  routes = Routes(lineage, marks)
  var search = Search { is_found: List.filled(lineage.names.size, false), found: [], done: 0 }
  search.visit(routes.starts, routes.is_fixed)
  for mark in marks {
    invariant search.is_right(routes)

    :carried_over(to, from) = mark else continue
    if not search.gets_to(lineage.locate(from), routes) { fail :nothing_to_carry(to, from) }
  }
}

// What a list of marks says about the ways that a problem can travel.
type Routes {
  lineage: read Lineage,
  marks: [Mark],
  starts: List<Position>,
  is_fixed: List<Bool>,
  // For each edition that the problem was copied from, those that it was copied to.
  copies: Map<Position, List<Position>>,
}

fn Routes.new(lineage: Lineage, marks: [Mark]) -> Routes fails Fault {
  claim if fails fault { is_true_of(fault, lineage, marks) }
  claim if succeeds {
    identical(result.lineage, lineage) and result.marks == marks and result.are_for(marks)
  }

  claim if succeeds {
    every mark in marks {
      if mark is :carried_over(_, from) { lineage.names.has(from) }
    }
  }

  is_fixed = List.filled(lineage.names.size, false)
  var routes = Routes { lineage, marks, starts: [], is_fixed, copies: Map() }
  for done, mark in marks {
    invariant routes.are_for(marks[..done])

    at = lineage.locate(mark.edition())
    match mark {
      :introduced(_) | :reintroduced(_) => routes.starts.push(at)
      :fixed(_) => routes.is_fixed[at] = true
      :carried_over(_, from) => routes.copies.get_or_insert(lineage.locate(from), []).push(at)
    }
  }

  routes
}

// A breadth-first search, which has followed the routes from the first `done` editions that it
// found.
type Search { is_found: List<Bool>, found: List<Position>, done: Size }

// Searches no further than it has to, and carries on from there the next time.
fn Search.gets_to(edit self, goal: Position, routes: Routes) -> Bool {
  proved require routes.are_for(routes.marks) and @is_right(routes) and goal < @is_found.size
  claim @is_right(routes) and result == has_origin(routes.lineage, routes.marks, goal)

  while not @is_found[goal] and @done < @found.size {
    invariant @is_right(routes)
    decreases @is_found.count(is_found => not is_found) + @found.size - @done

    at = @found[@done]
    proof origin_passes_on(routes.lineage, routes.marks, at)
    @visit(routes.lineage.children[at], routes.is_fixed)
    if routes.copies.get(at) is some(targets) { @visit(targets, routes.is_fixed) }
    @done += 1
  }

  prove if @done == @found.size {
    every steps: Steps {
      @is_found[goal] or not comes_within(routes.lineage, routes.marks, goal, steps.count)
    }
  } by {
    prove every steps: Steps {
      @is_found[goal] or not comes_within(routes.lineage, routes.marks, goal, steps.count)
    } by {
      none_is_missed(routes.lineage, routes.marks, @is_found, goal, steps.count)
    }
  }

  @is_found[goal]
}

fn Search.visit(edit self, editions: [Position], is_fixed: [Bool]) {
  proved require is_fixed.size == @is_found.size and every at in editions { at < is_fixed.size }
  proved require @is_in_step()
  claim @is_in_step() and @done == old @done and @is_found.size == is_fixed.size
  claim (old @found).is_prefix_of(@found)
  claim every at, is_found in @is_found {
    is_found == ((old @is_found)[at] or (editions.has(at) and not is_fixed[at]))
  }

  claim @is_found.count(is_found => not is_found) + @found.size
    == old (@is_found.count(is_found => not is_found) + @found.size)

  for at in editions {
    if @is_found[at] or is_fixed[at] { continue }
    @is_found[at] = true
    @found.push(at)
  }
}
