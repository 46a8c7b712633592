# editions

A Stet package that decides which notices and workarounds apply to an edition in a branching
lineage. You give it the editions, the notices and a policy for editions whose parents disagree. It
says what affects an edition, shows the deciding path, and finds the nearest descendants that are
free of the notices you choose. Names are only labels, and are never sorted or parsed.

Add it to your project with `stet add PATH/TO/THIS/FOLDER local/editions`, and then:

```stet
import local/editions { Catalog, Edition, Notice, Workaround }

fn main() {
  lineage = [
    Edition { name: "1.0" },
    Edition { name: "1.1", parents: ["1.0"] },
    Edition { name: "2.0", parents: ["1.0"] },
    Edition { name: "3.0", parents: ["2.0", "1.1"] },
    Edition { name: "3.1", parents: ["3.0"] },
  ]

  leak = Notice {
    id: "leak",
    summary: "The seal leaks",
    marks: [:introduced("1.0"), :fixed("1.1"), :fixed("3.1")],
    workarounds: [Workaround { id: "tape", text: "Tape the seam" }],
  }

  catalog = Catalog(lineage, [leak], :any_parent)
  report = catalog.report("3.0")
  for finding in report.affecting {
    Console.print("{finding.summary}: {catalog.explain("3.0", finding.notice)}")
    for advice in finding.workarounds { Console.print("Try: {advice.text}") }
  }

  for flag in report.flags { Console.print("Check by hand: {flag.notice}") }
  for free in catalog.nearest_free("3.0", ["leak"]) { Console.print("Move to {free.edition}") }
}
```

```text
The seal leaks: introduced at 1.0 -> 2.0 -> 3.0 (parents disagree)
Try: Tape the seam
Check by hand: leak
Move to 3.1
```

demo/main.stet is a longer example.

## Calls

| Call | What it gives |
|-|-|
| `Catalog(editions, notices, policy)` | A catalog. Editions and marks may come in any order. |
| `report(edition)` | The notices that affect it, each with its workarounds, and its flags. |
| `verdict(edition, notice)` | `:applies`, `:fixed` or `:absent`, and whether it's flagged. |
| `explain(edition, notice)` | The verdict, the mark that decided it, the path from that mark, and any fixes that contest it. |
| `explain_workaround(edition, notice, workaround)` | The same for a workaround. It says `:applies` exactly where `report` offers it. |
| `nearest_free(edition, notices)` | The descendants free of all those notices that are the fewest steps away, with all ties. |
| `editions()` | The editions' names, parents first. |

A call fails with a `Refusal` if it's given a name that it doesn't know. `Catalog` also refuses a
repeated name, a cycle, and these faults in a notice's or a workaround's marks, under every policy:

| Fault | What's wrong |
|-|-|
| `:unknown_edition(name)` | A mark, or one of a notice's sign-offs, names something that isn't an edition. |
| `:never_introduced` | No mark is `introduced`. |
| `:contradiction(edition)` | The problem both begins and ends there. |
| `:nothing_to_carry(to, from)` | The source doesn't have the problem under any policy, or would only have it because of that copy. |
| `:own_source(edition)` | A carry-over names that edition twice, whether or not it has the problem. |
| `:fixed_before_introduced(edition)` | Its fix has no mark of that list on any ancestor, and an `introduced` mark on a descendant, as when the two were swapped. `reintroduced` and `carried_over` don't count as `introduced`. |

Any other fix that clears nothing is accepted, since it may be a precaution. So **not every swap is
caught.** The input can't show one between two separate lines, or one whose fix has another mark
above it, and the editions that have the problem may then be called fixed, with no flag.

Nor can it always show **a carry-over that's entered backward.** The target comes first, as in
`:carried_over(to, from)`. The swap is accepted if the real target has the problem under some policy
even without the copy, as it does below a merge with an affected line. That target then has no mark,
and may be called fixed, with no flag.

## Marks, policies and flags

An edition's own mark decides it. Without one, it inherits from its parents, or under
`:latest_marks` from the marks on its ancestors.

| Mark | Meaning |
|-|-|
| `:introduced(edition)` | The problem begins here. There can be several. |
| `:fixed(edition)` | It ends here. Mark a backported fix in the same way. |
| `:reintroduced(edition)` | It's back. |
| `:carried_over(to, from)` | It was copied into `to` from another edition. |

A workaround with no marks applies wherever its notice does. To narrow that, mark it `introduced`
where it starts to work, and `fixed` where it stops. Where the notice applies, `explain_workaround`
goes by those marks. Everywhere else, and for a workaround with no marks, it gives just what
`explain` gives for the notice.

| Policy | If a notice applies to some parents and not to others |
|-|-|
| `:any_parent` | It applies. This is the cautious choice: mark a merge `fixed` once you've checked it. |
| `:all_parents` | It doesn't apply, even if nobody fixed it. |
| `:first_parent` | The edition is like the first parent that it lists. |
| `:fix_wins` | It applies unless a parent has it fixed, even by a fix older than a reintroduction on the other side. |
| `:latest_marks` | It applies if a mark of the problem hasn't been superseded by a later mark. See below. |

Such an edition's verdict has `parents_disagree`. Wherever another policy would change whether the
notice applies, at that edition or below it, the verdict has `depends_on_policy`. A report's `flags`
lists the verdicts for which `is_flagged()` is true, including the notices that the policy cleared.
Under the first four policies, that's both kinds, unless a [sign-off](#signing-off-a-notice) lifts
the second.

### `:latest_marks`

Choose this for a history with ordinary merges, which keep both sides' changes, as a three-way merge
does. The other policies can't see that one parent's mark is older than the other's. **It assumes
that every merge is like that, so a merge that dropped a fix needs a `reintroduced` mark.** Without
one, the editions below it are called fixed, with no flag.

Of the marks on an edition and its ancestors, one is *superseded* if another of them, of any kind,
is on a descendant of its edition. The rest *stand*. A carry-over is a mark on its target, and its
source plays no part.

| What stands | Verdict |
|-|-|
| Only marks of the problem: `introduced`, `reintroduced` or `carried_over` | `:applies` |
| A mark of the problem, and a fix | `:applies`, and `contested` |
| Only fixes | `:fixed` |
| Nothing | `:absent` |

That holds even where the parents agree, so a merge is fixed if each parent brings the fix that the
other lacks.

**But the problem may have survived such a merge.** When two lines each merge the other and are then
merged again, git can keep it with no conflict, and the marks can't tell. So a fixed verdict on an
edition with no mark of its own has `fix_in_doubt` if the notice applies to all its parents, or if
any parent's verdict has `fix_in_doubt`. It isn't `contested`, its explanation reads as any fix's
does, and `nearest_free` still offers the edition. To answer the flag, look for the problem in the
flagged edition, starting with the merge itself:

- If it's gone, mark that edition `fixed`, or [sign it off](#signing-off-a-notice). The mark ends
  the doubt. A sign-off only lifts the flag where it covers, and the verdicts keep `fix_in_doubt`.
- If it's still there, mark that edition `reintroduced`.

A workaround's marks follow the same rules. So a contested one is offered, with a flag, and one with
`fix_in_doubt` is flagged and not offered. The notice's sign-offs don't lift those flags.

A verdict is flagged exactly when its parents disagree, or the history can't settle it and it isn't
signed off. That's when it's `contested` or has `fix_in_doubt`. `depends_on_policy` keeps its
meaning, but doesn't call for a look. The verdict's field `by_latest_marks` tells `is_flagged()` so,
and is true of every verdict under this policy.

The deciding path starts at a standing mark that has the edition's status, so the path of a fix may
pass editions where the notice still applied. A contested explanation lists the editions of all the
standing fixes in `standing_fixes`, and prints as in
`reintroduced at q -> m (parents disagree); but fixed at s, p`.

## Signing off a notice

Once you've checked a flagged notice by hand and found its verdict right, add that edition to the
notice's `signed_off`, so that later reports don't ask again:

```stet
Notice { id: "leak", marks: [:introduced("1.0"), :fixed("1.2")], signed_off: ["3.1"] }
```

A sign-off *covers* its own edition, and each descendant for which both of these hold:

- Every mark of the notice on that descendant or its ancestors is on the signed-off edition or its
  ancestors. A carry-over is a mark on its target, and a workaround's marks play no part.
- The notice applies at both editions, or at neither.

So it stops at any mark that you hadn't seen, even one that's merged in from another line and agrees
with the verdict. Each sign-off is judged alone, and one that covers an edition is enough. There,
`is_flagged()` is false and the report leaves the notice out of its `flags`, under every policy.

**An edition whose own parents disagree stays flagged,** even if it's covered. So each such merge
still shows in its own report, and the editions below it are covered as usual.

**A sign-off can outlive the verdict that you checked.** It names an edition, and not what you found
there. If a mark is later recorded at or above that edition, or the policy changes, its verdict can
turn into the opposite and stay unflagged, and so can those that it covers. The input can't show
that. So when you record a mark, check that notice's sign-offs at or below it again, and when you
change the policy, check them all again.

- A sign-off isn't a mark. The verdict keeps its status, `depends_on_policy`, `contested` and
  `fix_in_doubt`, and its explanation reads as before. Its field `signed_off` is true just where a
  flag was lifted.
- It covers that notice alone. A workaround with marks keeps its own flags, and one without has the
  notice's verdict.
- The list may be in any order, repeat an edition, or name one where nothing is flagged. A name that
  isn't an edition is refused with `:bad_notice(id, :unknown_edition(name))`, as in a mark.

## Size

A catalog works out all its verdicts when it's built, and keeps about a byte for each pair of an
edition and a notice (or a workaround that has marks). In bench/main.stet, 100,000 editions and
1,000 notices took 0.8 s and 140 MB to build. A report then took under 1 ms, and `nearest_free` for
all the notices took 25 ms. That call goes through the whole lineage, however near the answer is,
which took 1 ms for one notice. Checking carry-overs may search the lineage once for each list of
marks that has any. When every notice needed a full search, the build took 2 s. A list with a fix
that has no mark above it takes one more pass, which adds little.

Each sign-off takes three more passes through the lineage, unless another on the same notice covers
it, and the verdicts take no more room. So **a notice's time grows with the lineage's size times its
number of sign-offs** that no other covers. In 100,000 editions, 1,000 such sign-offs on one notice
took 0.5 s. With a sign-off on each of 1,000 notices, the build took about 1 s, and 1.5 s under
`:latest_marks` (test/signed_off.stet).

Under `:latest_marks` a catalog is the same size, and that benchmark took 1.4 s to build. A trunk
of 50,000 merges with 1,000 notices took 1.2 s (test/merges.stet), and a chain of a million editions
with 200,000 marks took 0.5 s (test/million.stet). An explanation goes through the whole lineage,
however short its path is, which took 4 ms for 100,000 editions.

**It's slow where one list has very many marks that each stand for long.** For every 64 marks, it
takes a pass from the first of them to the last edition where one stands, in the order of
`editions()`. So at worst its time grows with the lineage's size times the number of marks.
bench/shapes.stet times two such histories, with one notice and a mark on half of the editions:

| History | 100,000 editions | A million |
|-|-|-|
| Each mark is on a branch of its own, and they're all merged, so none supersedes another | 0.3 s | 45 s |
| The marks are on a trunk, and each has a side branch that's declared after the whole trunk | 0.2 s | 21 s |

## What's proved

The proofs are about the marks that you give, and can't tell whether those are right. They take the
claims of Stet's `graph` package and standard library as given.

Short of running out of memory, every call ends, and no question that's put to a catalog panics.
Building one can only panic while it puts the editions in order (see **Checked at run time**), and
the rules below hold whenever it doesn't.

**What's accepted**

- `Catalog` refuses its input exactly when it has one of the faults that are listed under Calls, and
  the refusal is true of that input. So sound input is never refused, whatever the policy.
- The catalog has exactly the editions, parents and notices that it was given, and no mark is lost
  or misplaced. Of several marks on one edition, the first is the one shown.
- `report`, `verdict`, `explain`, `explain_workaround` and `nearest_free` fail exactly when a name
  is unknown, and the refusal gives a name that is.

**Verdicts,** on notices and on workarounds with marks

- Under the first four policies, an edition's own mark decides its status. Without one, its parents
  do, by the table of policies if they disagree. No verdict is contested.
- Under `:latest_marks`, a notice applies exactly where a mark of the problem stands, and is
  contested exactly where a fix stands too. It's fixed exactly where only fixes stand.
- Under `:latest_marks`, a problem that's marked on an ancestor applies if every line from there to
  the edition is free of fixes. One such line isn't enough.
- Under `:latest_marks`, if an ancestor has a fix, and every line from there to the edition is free
  of marks of the problem, the edition is fixed or contested.
- A verdict has `parents_disagree` exactly when the notice applies to some of the edition's parents
  and not to others. It's then flagged.
- A verdict has `fix_in_doubt` exactly when the policy is `:latest_marks`, it's fixed with no mark
  of its own, and the notice applies to all the edition's parents or one of them has `fix_in_doubt`.
- Sign-offs aside, the only other flagged verdicts are those that are contested or have
  `fix_in_doubt` under `:latest_marks`, and those with `depends_on_policy` under the other four. All
  of those are flagged.
- A notice that applies to all of a merge's parents is never cleared there without a mark on that
  merge, a flag, or a sign-off that covers it.
- A verdict without `depends_on_policy` has the same status under all five policies. One with it
  applies under `:any_parent`, and doesn't under `:all_parents`.
- A fix, like any mark, changes no verdict outside its edition and that edition's descendants.
- A notice applies only where a line of descent with no fix on it leads from a place where the
  problem began or was copied to. Under `:any_parent`, it applies to all such editions.
- Wherever it applies, it can be traced through parents and carry-overs, and past no fix, to an
  `introduced` or `reintroduced` mark.
- A notice is absent from each ancestor of an `introduced` mark, unless that edition or one of its
  own ancestors is marked as having the problem. Elsewhere, an edition that never had the problem
  can be called fixed.
- Renaming editions, or declaring them in another order, changes no verdict, as long as each one
  lists its parents in the same order.

**Sign-offs**

- Where one of its sign-offs covers an edition, a notice is flagged exactly if that edition's own
  parents disagree. No other flag is lifted, on a notice or on a workaround with marks.
- A sign-off never lifts a flag at an edition that has a mark in its history that the signed-off
  edition lacks, or where the notice applies at just one of the two. That goes by the marks and the
  policy as they are now, and not as they were when you checked.
- A sign-off changes no deciding path, and no field of a verdict but `signed_off`. The same
  workarounds and nearest free descendants are offered with it as without.
- It changes no verdict on another notice, or outside its edition and that edition's descendants.

**Answers**

- `editions()` has each edition once, after all its parents.
- A report has exactly the notices that apply, each with its own summary and exactly the workarounds
  that apply. Each is there once, in the order given.
- A report's flags are exactly the flagged notices, and the flagged workarounds that have marks of
  their own and whose notice applies. These too are there once each, in the order given.
- A deciding path, of a notice or a workaround, is a real line of descent that ends at the edition.
  It starts at the mark that it names, or else at an edition with no parents, and passes no other
  mark.
- Under the first four policies, and for an absent notice, the path has one status all the way. At a
  merge, it comes through the first parent with that status.
- Under `:latest_marks`, wherever a mark stands, the path starts at a standing mark that has the
  edition's status. Of a merge's parents that are at or below such a mark, it comes through the
  first with that status, or else the first.
- A contested explanation lists each standing fix once, in the order of `editions()`, and nothing
  else. No other explanation lists any.
- `explain_workaround` says that a workaround applies exactly where the report offers it. Wherever
  the notice doesn't apply, its whole answer is that of `explain`.
- `nearest_free` returns only free descendants, at their true distance, and misses none that's as
  near or nearer. Each is there once, in the order of `editions()`. "Free" goes by the catalog's
  policy, and an answer has `depends_on_policy` exactly when a chosen notice's verdict there does.

**Only tested**

- The order of `editions()`, beyond parents coming first.
- That renaming editions changes no path, and doesn't reorder `nearest_free`'s ties.
- Which refusal you get when several are true. It's the same under every policy, `:own_source` comes
  ahead of a list's other faults, and an unknown sign-off ranks as an unknown fix would.
- The printed text of explanations and refusals.
- Speed. The scripts in test/ time a chain of a million editions, a trunk of 50,000 merges, and
  1,000 notices that are signed off.
- That a program which imports the package can be proved and released. test/caller.sh releases the
  first example in a project of its own. slow/callers.sh releases two more callers, and proves every
  claim with no saved proofs, as a caller has to. Run that after you change a claim or its code.

**Checked at run time,** with a panic if one broke: that a cycle which `graph` reports is real, and
that a lineage has at most 2^30 editions and 2^30 links to parents.

## Changing the package

A program that imports this package proves its claims again when it's released. It doesn't get the
proofs saved in proofs/found/, and its prover gives up sooner than `stet prove --thorough` does. So
a claim can be proved here and still stop a caller's release. The proof steps marked "Keep this step
for callers" spell out facts that the prover would otherwise take too long to find. They have to
stay even if the proofs here pass without them.

After you change one of them, a claim, or the code that a claim is about, run `slow/callers.sh`. It
takes a minute or two, and proves every claim as a caller has to.
