// A caller that signs off a notice under `latest_marks`, and makes each of the package's calls.
import editions { Catalog, Edition, Notice, Workaround }

fn main() {
  lineage = [
    Edition { name: "bad" },
    Edition { name: "good" },
    Edition { name: "merged", parents: ["bad", "good"] },
    Edition { name: "checked", parents: ["merged"] },
    Edition { name: "mended", parents: ["checked"] },
  ]

  leak = Notice {
    id: "leak",
    marks: [:introduced("bad"), :fixed("good"), :fixed("mended")],
    workarounds: [Workaround { id: "tape", marks: [:introduced("checked")] }],
    signed_off: ["checked"],
  }

  catalog = Catalog(lineage, [leak], :latest_marks)
  for name in catalog.editions() {
    Console.print("{catalog.explain(name, "leak")}")
    Console.print("{catalog.explain_workaround(name, "leak", "tape")}")
    for free in catalog.nearest_free(name, ["leak"]) { Console.print(free.edition) }
  }

  if not catalog.verdict("checked", "leak").signed_off or catalog.report("checked").flags.size > 0 {
    panic("the sign-off should lift the flag")
  }
}
