// A pump has three lines of models. This prints what the owner of each model should know.
//
// Mk1 ── Mk2 ── Mk2a ──────────┐
//  │      └──── Marine ─────── Mk3 ── Mk4
//  └──── Mini
import editions { Catalog, Edition, Notice, Workaround }

fn pumps() -> Catalog {
  lineage = [
    Edition { name: "Mk1" },
    Edition { name: "Mk2", parents: ["Mk1"] },
    Edition { name: "Mk2a", parents: ["Mk2"] },
    Edition { name: "Marine", parents: ["Mk2"] },
    Edition { name: "Mk3", parents: ["Mk2a", "Marine"] },
    Edition { name: "Mk4", parents: ["Mk3"] },
    Edition { name: "Mini", parents: ["Mk1"] },
  ]

  leak = Notice {
    id: "N-1",
    summary: "The shaft seal leaks",
    marks: [:introduced("Mk2"), :fixed("Mk2a"), :fixed("Mk4"), :carried_over("Mini", "Mk2")],
    workarounds: [
      Workaround { id: "slow", text: "Run it below 2,000 rpm" },
      Workaround { id: "collar", text: "Fit the marine collar", marks: [:introduced("Marine")] },
    ],
  }

  hum = Notice {
    id: "N-2",
    summary: "The housing hums",
    marks: [:introduced("Mk1"), :fixed("Mk2"), :reintroduced("Mk3"), :fixed("Mk4")],
  }

  Catalog(lineage, [leak, hum], :any_parent)
}

fn describe(catalog: Catalog, edition: Str) {
  report = catalog.report(edition)
  Console.print(if report.affecting.is_empty() { "{edition} is clear" } else { "{edition}" })
  for finding in report.affecting {
    Console.print("  {finding.notice}: {finding.summary}")
    Console.print("    why: {catalog.explain(edition, finding.notice)}")
    for advice in finding.workarounds { Console.print("    workaround: {advice.text}") }
  }

  for flag in report.flags {
    subject = if flag.workaround is some(id) {
      "{flag.notice}'s workaround {id}"
    } else {
      flag.notice
    }

    Console.print("  check: its ancestors disagree about {subject}")
  }

  if report.affecting.is_empty() { return }
  nearest = catalog.nearest_free(edition, report.affecting.map(finding => finding.notice))
  names = nearest.map(free => free.edition).join(" or ")
  Console.print("  nearest without these: {if nearest.is_empty() { "none yet" } else { names }}")
}

fn main() {
  catalog = pumps()
  for edition in catalog.editions() { describe(catalog, edition) }
}
