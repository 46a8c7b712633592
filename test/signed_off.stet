// Signs off each of 1,000 notices in a lineage of 100,000 editions, under every policy. It
// also puts many sign-offs on one notice.
import editions { Catalog, Edition, Notice, Policy }
import ./timing { check_time }

const size = 100_000
const notice_count = 1000

// A line that starts by merging "bad" and "good", and in which every tenth edition is a merge.
fn disputed_line() -> List<Edition> {
  line = List.filled_by(size, at => {
    var parents: List<Text> = if at == 0 { ["bad", "good"] } else { ["e{at - 1}"] }
    if at > 0 and at % 10 == 0 { parents.push("e{at - 7}") }
    Edition { name: "e{at}", parents }
  })

  line + [Edition { name: "bad" }, Edition { name: "good" }]
}

// Each would be flagged all down the line. Their sign-offs are spread evenly along it.
fn signed_notice(number: Int) -> Notice {
  Notice {
    id: "{number}",
    marks: [:introduced("bad"), :fixed("good")],
    signed_off: ["e{number * size / notice_count}"],
  }
}

// Times a catalog of one notice, whose flag at the end of the line should be lifted.
fn check_alone(label: Str, declared: [Edition], signed: Notice) {
  start = Clock.monotonic()
  catalog = Catalog(declared, [signed], :any_parent)
  time = Clock.monotonic() - start
  Console.print("{signed.signed_off.size} sign-offs {label}, in {time}")
  if not catalog.verdict("e{size - 1}", "0").signed_off { panic("the end should be signed off") }
  check_time(time)
}

fn main() {
  declared = disputed_line()

  // The oldest covers the rest, so they should cost next to nothing, in any order.
  everywhere = List.filled_by(size, at => "e{at}").reversed()
  check_alone("along the line", declared, Notice { ..signed_notice(0), signed_off: everywhere })

  // Each of these takes its own passes.
  branches = List.filled_by(1000, n => Edition { name: "b{n}", parents: ["e{n * size / 1000}"] })
  apart = branches.map(branch => branch.name) + ["e{size - 1}"]
  check_alone("that don't cover each other", declared + branches, Notice {
    ..signed_notice(0),
    signed_off: apart,
  })

  notices = List.filled_by(notice_count, signed_notice)
  for policy in Policy.all {
    start = Clock.monotonic()
    catalog = Catalog(declared, notices, policy)
    halfway = catalog.report("e{size / 2 - 1}").flags
    newest = catalog.report("e{size - 1}").flags
    time = Clock.monotonic() - start
    Console.print("{policy}: {halfway.size} flags halfway and {newest.size} at the end, in {time}")

    if halfway.map(flag => flag.notice) != notices[notice_count / 2..].map(later => later.id) {
      panic("just the notices that are signed off later should be flagged halfway")
    }

    if not newest.is_empty() { panic("nothing should be flagged at the end") }
    check_time(time)
  }
}
