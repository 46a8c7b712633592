// Times `latest_marks` on the shapes of history that make it slow, which are those where one notice
// has many marks that stand for long. Its argument is the number of editions.
import editions { Catalog, Edition, Mark, Notice }

// Each has a trunk, "t", and as many side editions, "s".
type Shape =
  // Each side edition starts from the root, has a mark, and is merged into the trunk.
  | merged_branches
  // Each trunk edition has a mark, and a child on the side that's declared after the whole trunk.
  | late_leaves

fn lineage(shape: Shape, size: Int) -> List<Edition> {
  trunk = List.filled_by(size, at => {
    var parents = List<Text>()
    if at > 0 { parents.push("t{at - 1}") }
    if at > 0 and shape == :merged_branches { parents.push("s{at}") }
    Edition { name: "t{at}", parents }
  })

  trunk + List.filled_by(size, at => {
    Edition { name: "s{at}", parents: [if shape == :merged_branches { "t0" } else { "t{at}" }] }
  })
}

fn main() -> u8 {
  numbers = Env.args().filter_map(arg => arg.to_int())
  if numbers.size != 1 or numbers[0] < 2 {
    Log.line("give the number of editions (2 or more)")
    return 2
  }

  size = numbers[0] / 2
  for shape in Shape.all {
    declared = lineage(shape, size)
    marks = List.filled_by(size, at => {
      name = if shape == :merged_branches { "s{at}" } else { "t{at}" }
      if at % 2 == 0 { Mark.introduced(name) } else { Mark.fixed(name) }
    })

    start = Clock.monotonic()
    catalog = Catalog(declared, [Notice { id: "leak", marks }], :latest_marks)
    fixes = catalog.explain("t{size - 1}", "leak").standing_fixes
    Console.print("{shape}: contested by {fixes.size} fixes, in {Clock.monotonic() - start}")
  }

  0
}
