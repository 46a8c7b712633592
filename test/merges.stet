// Puts 1,000 notices on a trunk of 50,000 merges, under `latest_marks`. Each is fixed on a side
// branch, and the odd ones come back.
import editions { Catalog, Edition, Mark, Notice }
import ./timing { check_time }

const size = 50_000

fn trunk_of_merges() -> List<Edition> {
  var declared: List<Edition> = [Edition { name: "t0" }]
  for at in 1..=size {
    parents: List<Text> = if at == 1 { ["t0"] } else { ["t{at - 1}", "s{at - 1}"] }
    declared.push(Edition { name: "s{at}", parents: ["t{at - 1}"] })
    declared.push(Edition { name: "t{at}", parents })
  }

  declared
}

fn fixed_on_a_branch(number: Int) -> Notice {
  at = 40 * number
  var marks: List<Mark> = [:introduced("t{at}"), :fixed("s{at + 10}")]
  if number % 2 == 1 { marks.push(:reintroduced("t{at + 20}")) }
  Notice { id: "{number}", marks }
}

fn main() {
  start = Clock.monotonic()
  catalog = Catalog(trunk_of_merges(), List.filled_by(1000, fixed_on_a_branch), :latest_marks)
  report = catalog.report("t{size}")
  path = catalog.explain("t{size}", "1").path
  time = Clock.monotonic() - start
  Console.print("{report.affecting.size} notices and {report.flags.size} flags, in {time}")

  if report.affecting.map(finding => finding.notice) != List.filled_by(500, n => "{2 * n + 1}") {
    panic("just the odd notices should apply")
  }

  if not report.flags.is_empty() { panic("nothing should be flagged") }
  if path.map(step => step.edition) != List.filled_by(size - 59, n => "t{60 + n}") {
    panic("the path should follow the trunk from the reintroduction")
  }

  check_time(time)
}
