import ./lineage { Edition }

// Edition n is named "n", and has the parents that are listed at n.
fn lineage_of(parents: List<List<Int>>) -> Lineage {
  Lineage(List.filled_by(parents.size, at => {
    Edition { name: "{at}", parents: parents[at].map(parent => "{parent}") }
  }))
}

fn statuses(verdicts: [Verdict]) -> List<Status> { verdicts.map(verdict => verdict.status) }

test "a fix clears its own line until a reintroduction, and no other" {
  lineage = lineage_of([[], [0], [1], [2], [3], [4], [1]])
  marks =
    Map<Position, Mark>.of_pairs([(1, :introduced("1")), (2, :fixed("2")), (4, :reintroduced("4"))])

  verdicts = spread(lineage, marks, each(Policy.all))
  expect statuses(verdicts) == [:absent, :applies, :fixed, :fixed, :applies, :applies, :applies]
  expect not verdicts.any(verdict => verdict.parents_disagree or verdict.depends_on_policy)
}

// A verdict with none of its flags set.
fn plain(status: Status, policy: Policy) -> Verdict {
  by_latest_marks = policy == :latest_marks
  Verdict { status, parents_disagree: false, depends_on_policy: false, by_latest_marks }
}

// Returns the verdicts on a merge of editions with these statuses, and on the merge's child.
fn merge(parents: List<Status>, policy: Policy, own: Mark? = none) -> (Verdict, Verdict) {
  var marks = Map<Position, Mark>.of_pairs([(0, :introduced("0")), (1, :fixed("1"))])
  if own is some(mark) { marks[3] = mark }
  verdicts =
    spread(lineage_of([[], [], [], parents.map(status => Int(status)), [3]]), marks, policy)
  (verdicts[3], verdicts[4])
}

test "disagreeing parents follow the policy, and only the merge is flagged" {
  // The outcomes are under any_parent, all_parents, first_parent, fix_wins and latest_marks.
  cases: List<(List<Status>, List<Status>)> = [
    ([:applies, :fixed], [:applies, :fixed, :applies, :fixed, :applies]),
    ([:fixed, :applies], [:applies, :fixed, :fixed, :fixed, :applies]),
    ([:applies, :absent], [:applies, :absent, :applies, :applies, :applies]),
    ([:absent, :applies], [:applies, :absent, :absent, :applies, :applies]),
    ([:absent, :applies, :fixed], [:applies, :fixed, :absent, :fixed, :applies]),
  ]

  (parents, outcomes) = cases[each(0..cases.size)]
  policy = each(Policy.all)
  status = outcomes[Int(policy)]
  (merged, child) = merge(parents, policy)
  contested = policy == :latest_marks and parents.has(:fixed)
  expect child == Verdict { ..plain(status, policy), depends_on_policy: true, contested }
  expect merged == Verdict { ..child, parents_disagree: true }
}

test "a parent that never had the problem agrees with one where it's fixed" {
  policy = each(Policy.all)
  (merged, _) = merge([:absent, :fixed], policy)
  expect merged == plain(:fixed, policy)
}

test "a merge's own mark settles it, and it's still flagged" {
  policy = each(Policy.all)
  (fixed, _) = merge([:applies, :fixed], policy, Mark.fixed("3"))
  expect fixed == Verdict { ..plain(:fixed, policy), parents_disagree: true }
  (broken, _) = merge([:fixed, :applies], policy, Mark.reintroduced("3"))
  expect broken == Verdict { ..plain(:applies, policy), parents_disagree: true }
}
