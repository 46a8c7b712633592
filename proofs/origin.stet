// Why the search finds exactly the editions that the problem can get to.
part of origin

spec fn Routes.are_for(self, marks: [Mark]) -> Bool {
  names = @lineage.names
  @is_fixed.size == names.size
    and (every at in @starts { at < names.size })
    and (every _, targets in @copies {
      every at in targets { at < names.size }
    })
    and (every at, name in names { @starts.has(at) == begins_at(marks, name) })
    and (every at, name in names { @is_fixed[at] == is_fixed_at(marks, name) })
    and every from in 0..names.size, to in 0..names.size {
      (@copies.get(from) is some(targets) and targets.has(to))
        == is_copied(marks, names[to], names[from])
    }
}

spec fn Search.is_in_step(self) -> Bool {
  @done <= @found.size
    and (every at in @found { at < @is_found.size and @is_found[at] })
    and every at, is_found in @is_found { not is_found or @found.has(at) }
}

// All that it has found has the problem, and nothing next to what it has done is left out.
spec fn Search.is_right(self, routes: Routes) -> Bool {
  names = routes.lineage.names
  @is_found.size == names.size
    and @is_in_step()
    and (every at, is_found in @is_found {
      not is_found or has_origin(routes.lineage, routes.marks, at)
    })
    and (every at, name in names {
      @is_found[at] or not begins_at(routes.marks, name) or is_fixed_at(routes.marks, name)
    })
    and every index in 0..@done, to in 0..names.size {
      @is_found[to] or not leads(routes.lineage, routes.marks, @found[index], to)
    }
}

pub proof fn origin_passes_on(lineage: Lineage, marks: [Mark], from: Position) {
  require has_origin(lineage, marks, from)
  claim every to in 0..lineage.names.size {
    if leads(lineage, marks, from, to) { has_origin(lineage, marks, to) }
  }

  prove every to in 0..lineage.names.size {
    if leads(lineage, marks, from, to) { has_origin(lineage, marks, to) }
  } by {
    prove every steps: Steps {
      if comes_within(lineage, marks, from, steps.count) { has_origin(lineage, marks, to) }
    } by {
      origin_by(lineage, marks, to, Steps { count: steps.count + 1 })
    }
  }
}

proof fn origin_by(lineage: Lineage, marks: [Mark], at: Int, steps: Steps) {
  require comes_within(lineage, marks, at, steps.count)
  claim has_origin(lineage, marks, at)
}

proof fn none_is_missed(lineage: Lineage, marks: [Mark], is_found: [Bool], at: Int, steps: Int) {
  require is_found.size == lineage.names.size
  require every start, name in lineage.names {
    is_found[start] or not begins_at(marks, name) or is_fixed_at(marks, name)
  }

  require every from in 0..is_found.size {
    every to in 0..is_found.size {
      if is_found[from] and leads(lineage, marks, from, to) { is_found[to] }
    }
  }

  claim if comes_within(lineage, marks, at, steps) { is_found[at] }
  decreases steps

  if steps <= 0 { return }
  prove every from in 0..is_found.size {
    if comes_within(lineage, marks, from, steps - 1) { is_found[from] }
  } by {
    none_is_missed(lineage, marks, is_found, from, steps - 1)
  }
}
