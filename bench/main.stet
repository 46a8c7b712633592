// Times each call on a large lineage, under the cautious policy and under `latest_marks`. Its
// arguments are the numbers of editions and of notices.
import editions { Catalog, Edition, Notice, Policy }

// One long line in which every tenth edition is a merge, declared newest first.
fn lineage(size: Int) -> List<Edition> {
  List
    .filled_by(size, at => {
      var parents = List<Text>()
      if at > 0 { parents.push("e{at - 1}") }
      if at > 0 and at % 10 == 0 { parents.push("e{at - 7}") }
      Edition { name: "e{at}", parents }
    })
    .reversed()
}

fn main() -> u8 {
  numbers = Env.args().filter_map(arg => arg.to_int())
  if numbers.size != 2 or numbers[0] < 2 or numbers[1] < 1 {
    Log.line("give the number of editions (2 or more), and the number of notices (1 or more)")
    return 2
  }

  size = numbers[0]
  last = "e{size - 1}"
  declared = lineage(size)
  notices = List.filled_by(numbers[1], n => {
    Notice { id: "n{n}", marks: [:introduced("e{n % (size - 1)}"), :fixed(last)] }
  })

  for policy in [Policy.any_parent, :latest_marks] {
    Console.print("{policy}")
    var start = Clock.monotonic()
    catalog = Catalog(declared, notices, policy)
    lap(edit start, "build: {catalog.editions().size} editions")
    lap(edit start, "report: {catalog.report("e{size - 2}").affecting.size} notices")
    lap(edit start, "explain: {catalog.explain("e{size - 2}", "n0").path.size} editions")
    nearest = catalog.nearest_free("e0", notices.map(notice => notice.id))
    lap(edit start, "nearest: {nearest.map(free => free.edition).join(" ")}")
  }

  0
}

fn lap(edit start: MonotonicTime, label: Str) {
  Console.print("{label} in {Clock.monotonic() - start}")
  start = Clock.monotonic()
}
