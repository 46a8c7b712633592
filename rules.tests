import ./lineage { Edition }

// Edition n is named "n", and has the parents that are listed at n.
fn lineage_of(parents: List<List<Int>>) -> Lineage {
  Lineage(List.filled_by(parents.size, at => {
    Edition { name: "{at}", parents: parents[at].map(parent => "{parent}") }
  }))
}

fn statuses(verdicts: [Verdict]) -> List<Status> { verdicts.map(verdict => verdict.status) }

test "a fix clears its own line until a reintroduction, and no other" {
  lineage = lineage_of([[], [0], [1], [2], [3], [4], [1]])
  marks =
    Map<Position, Mark>.of_pairs([(1, :introduced("1")), (2, :fixed("2")), (4, :reintroduced("4"))])

  verdicts = spread(lineage, marks, each(Policy.all))
  expect statuses(verdicts) == [:absent, :applies, :fixed, :fixed, :applies, :applies, :applies]
  expect not verdicts.any(verdict => verdict.parents_disagree or verdict.depends_on_policy)
}

// Returns the verdicts on a merge of editions with these statuses, and on the merge's child.
fn merge(parents: List<Status>, policy: Policy, own: Mark? = none) -> (Verdict, Verdict) {
  var marks = Map<Position, Mark>.of_pairs([(0, :introduced("0")), (1, :fixed("1"))])
  if own is some(mark) { marks[3] = mark }
  verdicts =
    spread(lineage_of([[], [], [], parents.map(status => Int(status)), [3]]), marks, policy)
  (verdicts[3], verdicts[4])
}

test "disagreeing parents follow the policy, and only the merge is flagged" {
  // The outcomes are under any_parent, all_parents, first_parent and fix_wins.
  cases: List<(List<Status>, List<Status>)> = [
    ([:applies, :fixed], [:applies, :fixed, :applies, :fixed]),
    ([:fixed, :applies], [:applies, :fixed, :fixed, :fixed]),
    ([:applies, :absent], [:applies, :absent, :applies, :applies]),
    ([:absent, :applies], [:applies, :absent, :absent, :applies]),
    ([:absent, :applies, :fixed], [:applies, :fixed, :absent, :fixed]),
  ]

  (parents, outcomes) = cases[each(0..cases.size)]
  policy = each(Policy.all)
  status = outcomes[Int(policy)]
  (merged, child) = merge(parents, policy)
  expect merged == Verdict { status, parents_disagree: true, depends_on_policy: true }
  expect child == Verdict { status, parents_disagree: false, depends_on_policy: true }
}

test "a parent that never had the problem agrees with one where it's fixed" {
  (merged, _) = merge([:absent, :fixed], each(Policy.all))
  expect merged == Verdict { status: :fixed, parents_disagree: false, depends_on_policy: false }
}

test "a merge's own mark settles it, and it's still flagged" {
  policy = each(Policy.all)
  (fixed, _) = merge([:applies, :fixed], policy, Mark.fixed("3"))
  expect fixed == Verdict { status: :fixed, parents_disagree: true, depends_on_policy: false }
  (broken, _) = merge([:fixed, :applies], policy, Mark.reintroduced("3"))
  expect broken == Verdict { status: :applies, parents_disagree: true, depends_on_policy: false }
}
