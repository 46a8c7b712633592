import editions { Catalog, Flag, Mark, Notice, Policy, Status, Verdict, Workaround }
import ./samples { family, two_lines, with_leak }

// The leak is in 1.1 and all that comes after it, except for 1.3.
fn with_workarounds(workarounds: List<Workaround>, policy: Policy = :any_parent) -> Catalog {
  leak = Notice { id: "leak", marks: [:introduced("1.1"), :fixed("1.3")], workarounds }
  Catalog(family(), [leak], policy)
}

fn offered(catalog: Catalog, edition: Str) -> List<Text> {
  catalog.report(edition).affecting
    .flat_map(finding => { finding.workarounds.map(advice => advice.workaround) })
}

fn tape() -> Workaround { Workaround { id: "tape", text: "Tape the seam" } }

// This one works from 1.0 on, and stops working at 2.1.
fn clamp() -> Workaround {
  Workaround { id: "clamp", marks: [:introduced("1.0"), :fixed("2.1")] }
}

test "a workaround is offered where it works and its notice applies" {
  catalog = with_workarounds([tape(), clamp()])
  expect offered(catalog, "2.0") == ["tape", "clamp"]
  expect offered(catalog, "2.1") == ["tape"]
  expect offered(catalog, each("1.0", "1.3", "lite-1")).is_empty()
  expect catalog.report("2.1").affecting[0].workarounds[0].text == "Tape the seam"
}

test "a workaround on which parents disagree follows the policy, and is flagged either way" {
  policy = each(Policy.all)
  catalog = with_workarounds([tape(), clamp()], policy)
  is_offered = policy == :any_parent
  expect offered(catalog, "3.0").has("clamp") == is_offered
  verdict = Verdict {
    status: if is_offered { :applies } else { :fixed },
    parents_disagree: true,
    depends_on_policy: true,
    by_latest_marks: policy == :latest_marks,
  }

  expect catalog.report("3.0").flags == [Flag { notice: "leak", workaround: "clamp", verdict }]
}

test "a workaround has a deciding path of its own, or else its notice's" {
  catalog = with_workarounds([tape(), clamp()])
  expect "{catalog.explain_workaround("2.0", "leak", "clamp")}" == "introduced at 1.0 -> 1.1 -> 2.0"
  expect catalog.explain_workaround("2.0", "leak", "tape") == catalog.explain("2.0", "leak")
  expect catalog.explain_workaround("2.0", "leak", "glue") fails :unknown_workaround("leak", "glue")
}

test "a workaround's own marks don't explain it where its notice is fixed" {
  catalog = with_workarounds([tape(), clamp()])
  expect offered(catalog, "1.3").is_empty()
  expect "{catalog.explain_workaround("1.3", "leak", "tape")}" == "fixed at 1.3"
  expect "{catalog.explain_workaround("1.3", "leak", "clamp")}" == "fixed at 1.3"
}

// Returns the clamp's verdict and its printed path.
fn explained(catalog: Catalog, edition: Str) -> (Verdict, Text) {
  explanation = catalog.explain_workaround(edition, "leak", "clamp")
  (explanation.verdict, "{explanation}")
}

fn verdict_of(status: Status, is_flagged: Bool = false) -> Verdict {
  Verdict { status, parents_disagree: is_flagged, depends_on_policy: is_flagged }
}

test "where its notice doesn't apply, a workaround is explained as the notice is" {
  catalog = with_leak(two_lines(), [:introduced("1.1"), :fixed("1.2")], clamp: [:introduced("1.0")])
  expect explained(catalog, "1.1") == (verdict_of(:applies), "introduced at 1.0 -> 1.1")
  expect explained(catalog, "1.2") == (verdict_of(:fixed), "fixed at 1.2")
  expect explained(catalog, "2.0") == (verdict_of(:absent), "absent from 1.0 -> 2.0")
}

test "a workaround's explanation has its notice's flags only where the policy cleared the notice" {
  leak: List<Mark> = [:introduced("1.0"), :fixed("1.2")]
  expect explained(with_leak(two_lines(), leak, :fix_wins, clamp: [:introduced("1.0")]), "3.0")
    == (verdict_of(:fixed, is_flagged: true), "fixed at 1.2 -> 3.0 (parents disagree)")
  expect explained(with_leak(two_lines(), leak, :any_parent, clamp: [:introduced("1.0")]), "3.0")
    == (verdict_of(:applies), "introduced at 1.0 -> 2.0 -> 2.1 -> 3.0")
}

test "a workaround is only explained for a known edition, and under its own notice" {
  leak = Notice { id: "leak", marks: [:introduced("1.1")], workarounds: [tape()] }
  catalog = Catalog(family(), [leak, Notice { id: "hum", marks: leak.marks }], :any_parent)
  expect catalog.explain_workaround("9", "leak", "tape") fails :unknown_edition("9")
  expect catalog.explain_workaround("2.0", "drip", "tape") fails :unknown_notice("drip")
  expect catalog.explain_workaround("1.0", "leak", "glue") fails :unknown_workaround("leak", "glue")
  expect catalog.explain_workaround("2.0", "hum", "tape") fails :unknown_workaround("hum", "tape")
}

test "workarounds are checked as notices are" {
  expect with_workarounds([tape(), tape()]) fails :duplicate_workaround("leak", "tape")
  expect with_workarounds([
    Workaround { id: "glue", marks: [:fixed("2.0")] },
  ]) fails :bad_workaround("leak", "glue", :never_introduced)
}
