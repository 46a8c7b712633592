// Draws small random lineages with notices that make sense. The package gets their editions
// shuffled, under names in no useful order.
import editions { Mark, Notice, Policy, Workaround }
import random
import ./slow_model { World, is_too_early }

// With is_renamed, a seed gives the same world under other names.
pub fn random_world(seed: u64, is_renamed: Bool = false) -> World {
  var rng = random.new(seed)
  size = 1 + rng.below(10)
  var parents = List<List<Int>>()
  for at in 0..size {
    count = if at == 0 { 0 } else { [0, 1, 1, 1, 2, 2, 2, 3][rng.below(8)] }
    parents.push(List.filled_by(count, _ => rng.below(at)))
  }

  var names: List<Text> = ["1", "2", "10", "1.9", "1.10", "a", "A", "", "é", "1 "]
  var order = List.filled_by(size, at => at)
  rng.shuffle(edit names)
  rng.shuffle(edit order)
  if is_renamed { names.reverse() }
  var world = World { parents, names: names[..size], order }
  for id in ["z", "a", "m"] {
    var notice = Notice { id, summary: "about {id}", marks: world.random_marks(edit rng) }

    // Notices share their workarounds' ids, so that one can be mistaken for another's.
    for tool in ["tape", "clamp", "glue"][..rng.below(4)] {
      marks = if rng.below(3) == 0 { List<Mark>() } else { world.random_marks(edit rng) }
      notice.workarounds.push(Workaround { id: tool, text: "{tool} for {id}", marks })
    }

    world.notices.push(notice)
  }

  for edit notice in world.notices {
    notice.signed_off = List.filled_by([0, 0, 1, 3][rng.below(4)], _ => names[rng.below(size)])
  }

  world
}

// A world that starts with a criss-cross merge, which `random_world` hardly ever draws. Editions 0
// and 1 have the problem, 2 and 3 fix it, and 4 and 5 each merge one's problem with the other's
// fix.
pub fn crossed_world(seed: u64) -> World {
  var rng = random.new(seed)
  var parents: List<List<Int>> = [[], [], [0], [1], [0, 3], [1, 2], [4, 5]]
  var marks: List<Mark> = [:introduced("0"), :introduced("1"), :fixed("2"), :fixed("3")]
  for at in 7..12 {
    parents.push([at - 1 - rng.below(2)] + List.filled_by(rng.below(2), _ => rng.below(at)))
    if rng.below(2) == 0 { parents[at].reverse() }
    if rng.below(5) == 0 {
      marks.push([Mark.fixed("{at}"), :reintroduced("{at}")][rng.below(2)])
    }
  }

  names = List.filled_by(parents.size, at => "{at}")
  var order = List.filled_by(parents.size, at => at)
  rng.shuffle(edit order)
  signed_off = List.filled_by(rng.below(3), _ => names[4 + rng.below(names.size - 4)])
  workarounds = [Workaround { id: "tape", marks }]
  notices = [
    Notice { id: "leak", marks, signed_off },
    Notice { id: "rust", marks: marks[..2], workarounds, signed_off },
  ]

  World { parents, names, order, notices }
}

// An edition may get several marks that agree, and a copy may come from any other edition that has
// the problem, even one that only has it by another copy or under one policy.
fn World.random_marks(self, edit rng: random.Rng) -> List<Mark> {
  size = @names.size
  var marks: List<Mark> = [:introduced(@names[rng.below(min(size, 3))])]
  for _ in 0..rng.below(size + 1) {
    at = rng.below(size)
    name = @names[at]
    mark: Mark =
      [Mark.introduced(name), :reintroduced(name), :fixed(name), :fixed(name)][rng.below(4)]
    if @mark(marks, at) is some(own) and (own is :fixed(_)) != (mark is :fixed(_)) { continue }
    marks.push(mark)
  }

  for _ in 0..rng.below(4) {
    to = rng.below(size)
    sources =
      @order.filter(at => at != to and Policy.all.any(policy => @applies(marks, at, policy)))
    if sources.is_empty() or @mark(marks, to) is some(:fixed(_)) { continue }
    marks.push(:carried_over(@names[to], @names[sources[rng.below(sources.size)]]))
  }

  // Dropping a fix that's too early may leave the next one with no mark above it.
  editions = @editions()
  while marks.find_where(mark => mark is :fixed(name) and is_too_early(editions, marks, name))
      is some(index) {
    marks.remove(index)
  }

  rng.shuffle(edit marks)
  marks
}
