# editions

When a product, design or document has several lines of descent, a defect rarely affects a simple
range of editions. This Stet package works out which ones it does affect. You say which edition
comes from which, and where each problem began and ended. It tells you which notices and workarounds
apply to an edition, why they do, and which descendants are the nearest without them. Names are only
labels, and are never sorted or parsed.

## A first program

Add the package to your project with `stet add PATH/TO/THIS/FOLDER local/editions`. Save this as
src/main.stet, and run it with `stet run`:

```stet
import local/editions { Catalog, Edition, Notice, Workaround }

fn main() {
  lineage = [
    Edition { name: "1.0" },
    Edition { name: "1.1", parents: ["1.0"] },
    Edition { name: "2.0", parents: ["1.0"] },
    Edition { name: "3.0", parents: ["2.0", "1.1"] },
    Edition { name: "3.1", parents: ["3.0"] },
  ]

  leak = Notice {
    id: "leak",
    summary: "The seal leaks",
    marks: [:introduced("1.0"), :fixed("1.1"), :fixed("3.1")],
    workarounds: [Workaround { id: "tape", text: "Tape the seam" }],
  }

  catalog = Catalog(lineage, [leak], :any_parent)
  report = catalog.report("3.0")
  for finding in report.affecting {
    Console.print("{finding.summary}: {catalog.explain("3.0", finding.notice)}")
    for advice in finding.workarounds { Console.print("Try: {advice.text}") }
  }

  for flag in report.flags { Console.print("Check by hand: {flag.notice}") }

  // An edition can be called free and still have the problem, so look before you move.
  for free in catalog.nearest_free("3.0", ["leak"]) {
    if catalog.verdict(free.edition, "leak").fix_in_doubt {
      Console.print("Check {free.edition} first: its fix is in doubt")
    } else if free.depends_on_policy {
      Console.print("Check {free.edition} first: it's free only by the policy")
    } else {
      Console.print("Move to {free.edition}")
    }
  }
}
```

It prints:

```text
The seal leaks: introduced at 1.0 -> 2.0 -> 3.0 (parents disagree)
Try: Tape the seam
Check by hand: leak
Move to 3.1
```

3.0 merges a line that has the leak with one that fixed it. The policy `:any_parent` calls such a
merge affected, and the report flags it for a person to check. demo/main.stet is a longer example.

## Marks

A *notice* describes one problem, and its *marks* say where that began and ended. A mark decides its
own edition, and is handed down to the descendants until another mark takes over.

| Mark | Meaning |
|-|-|
| `:introduced(edition)` | The problem begins here. A notice needs at least one of these. |
| `:fixed(edition)` | It ends here. Mark a backported fix in the same way. |
| `:reintroduced(edition)` | It's back. |
| `:carried_over(to, from)` | It was copied into `to`, as by a cherry-pick. This is a mark on `to`. |

At each edition, a notice has a *verdict*, whose status is `:applies`, `:fixed` or `:absent`.

A workaround with no marks has its notice's verdict, so it applies wherever the notice does. To
narrow that, mark it `introduced` where it starts to work, and `fixed` where it stops. Its marks
follow the same rules and policy as a notice's.

## Policies and flags

The *policy* decides a merge that has no mark of its own.

| Policy | If a notice applies to some parents and not to others |
|-|-|
| `:any_parent` | It applies. This is the cautious choice: mark a merge `fixed` once you've checked it. |
| `:all_parents` | It doesn't apply, even if nobody fixed it. |
| `:first_parent` | The merge is like the first parent that it lists. |
| `:fix_wins` | It applies unless a parent has it fixed, even by a fix older than a reintroduction on the other side. |
| `:latest_marks` | The parents don't decide, even if they agree. [The latest marks do](#the-policy-latest_marks). |

A *flag* asks a person to check a verdict, and `is_flagged()` says whether it has one.

- A verdict has `parents_disagree` if the notice applies to some of the edition's parents and not to
  others. It's then always flagged, even if the edition has its own mark.
- A verdict has `depends_on_policy` wherever another policy would change whether the notice applies.
  The first four policies flag that too, unless you [sign it off](#signing-off-a-notice).

## Calls

| Call | What it gives |
|-|-|
| `Catalog(editions, notices, policy)` | A catalog. Editions and marks may come in any order. |
| `report(edition)` | The notices that apply, with their workarounds, and the flags, all in the order given. |
| `verdict(edition, notice)` | One verdict. |
| `explain(edition, notice)` | The verdict, the mark that decided it, and the path from that mark. |
| `explain_workaround(edition, notice, workaround)` | The same for a workaround that has marks and whose notice applies. Otherwise it gives what `explain` does. |
| `nearest_free(edition, notices)` | The descendants free of all those notices that are the fewest steps away, with all ties. |
| `editions()` | The editions' names, parents first. Ties and `standing_fixes` are in this order too. |

A report's flags include notices that the policy cleared. They include a workaround only if it has
marks and its notice applies.

### Before you move to a free descendant

**A descendant that `nearest_free` offers may still have the problem.** Look for both of these:

- **It may be free only by the policy.** Under `:all_parents`, a merge can be free though nobody
  fixed anything. The answer then has `depends_on_policy`.
- **Its fix may be in doubt,** under `:latest_marks`. The answer doesn't show that, so ask for
  `catalog.verdict(free.edition, notice).fix_in_doubt` for each notice.

## What's refused

A call fails with a `Refusal` if it's given a name that it doesn't know. `Catalog` also refuses a
repeated name, a cycle, and these faults in marks, under every policy. It reports them as
`:bad_notice(notice, fault)` or `:bad_workaround(notice, workaround, fault)`.

| Fault | What's wrong |
|-|-|
| `:unknown_edition(name)` | A mark or a sign-off names something that isn't an edition. |
| `:never_introduced` | No mark is `introduced`. |
| `:contradiction(edition)` | The problem both begins and ends there. |
| `:own_source(edition)` | A carry-over names that edition twice. |
| `:nothing_to_carry(to, from)` | The source doesn't have the problem under any policy, or would only have it because of that copy. |
| `:fixed_before_introduced(edition)` | Its fix has no mark on any ancestor, and an `introduced` mark on a descendant, as when the two were swapped. |

Any other fix that clears nothing is accepted, since it may be a precaution. But **a problem that
really begins below a precautionary fix is refused** if you mark it `introduced` and that fix has no
mark above it. If the notice already has an `introduced` mark on another line, record this one as
`reintroduced`.

Two slips can get through, and leave affected editions called fixed, with no flag:

- **An introduction and a fix that are swapped** aren't caught if they're on separate lines, or if
  the fix has another mark above it.
- **A carry-over that's entered backward** is accepted if the real target has the problem under some
  policy even without the copy, as it does below a merge with an affected line.

## Signing off a notice

Once you've checked a flagged verdict and found it right, add its edition to the notice's
`signed_off`, so that later reports don't ask again. The list may be in any order, repeat an
edition, or name one where nothing is flagged.

```stet
Notice { id: "leak", marks: [:introduced("1.0"), :fixed("1.2")], signed_off: ["3.1"] }
```

A sign-off *covers* its own edition, and each descendant for which both of these hold:

- Every mark of the notice on that descendant or its ancestors is on the signed-off edition or its
  ancestors. So it stops at any mark that you hadn't seen, even one that agrees with the verdict.
- The notice applies at both editions, or at neither.

Wherever any one sign-off covers, the notice's flag is lifted, except that **an edition whose own
parents disagree stays flagged.** The verdict has `signed_off` just where a flag was lifted, and is
otherwise unchanged. A workaround with marks keeps its own flags.

**A sign-off can outlive the verdict that you checked.** If a mark is later recorded at or above its
edition, or the policy changes, the verdicts that it covers can turn into the opposite and stay
unflagged. So when you record a mark, check that notice's sign-offs at or below it again, and when
you change the policy, check them all.

## The policy `:latest_marks`

Choose this for a history whose merges keep both sides' changes, as a three-way merge does. The
other policies can't see that one mark is older than another. **It assumes that every merge is like
that, so a merge that dropped a fix needs a `reintroduced` mark.** Without one, the editions below
it are called fixed, with no flag.

Of the marks on an edition and its ancestors, one is *superseded* if another of them is on a
descendant of its edition. The rest *stand*. A carry-over's source plays no part.

| What stands | Verdict |
|-|-|
| Only marks of the problem: `introduced`, `reintroduced` or `carried_over` | `:applies` |
| A mark of the problem, and a fix | `:applies`, and `contested` |
| Only fixes | `:fixed` |
| Nothing | `:absent` |

So a merge of affected parents is fixed if each brings the fix that the other lacks. **But the
problem may have survived such a merge.** When two lines each merge the other and are then merged
again, git can keep it with no conflict. So a fixed verdict with no mark of its own has
`fix_in_doubt` if the notice applies to all its parents, or if any parent has `fix_in_doubt`. Look
for the problem there, starting with the merge:

- If it's gone, mark that edition `fixed`, which ends the doubt, or sign it off, which only lifts
  the flag.
- If it's still there, mark that edition `reintroduced`.

Only this policy sets `contested`, `fix_in_doubt` and `by_latest_marks`. It flags the first two,
unless they're signed off, and doesn't flag `depends_on_policy`. A contested workaround is offered,
and one with `fix_in_doubt` isn't. Both are flagged.

An explanation doesn't print that a fix is in doubt, and the path of a fix may pass editions where
the notice still applied. A contested one lists every fix that stands in `standing_fixes`, and
prints as in `reintroduced at q -> m (parents disagree); but fixed at s, p`.

## What's proved, and what's only tested

The proofs can't tell whether the marks that you give are right. They take the claims of Stet's
`graph` package and standard library as given. These things are **proved**:

- Short of running out of memory, every call ends, and no question that's put to a catalog panics.
- A call is refused exactly when its input has one of the faults above, and the refusal is true.
- A catalog has exactly the editions, parents and notices that it was given, and no mark is lost or
  misplaced. Of several marks on one edition, the first is the one shown.
- Each verdict's status, fields and flag follow the rules above for marks, policies and sign-offs.
- A verdict without `depends_on_policy` has the same status under all five policies. One with it
  applies under `:any_parent`, and doesn't under `:all_parents`.
- A mark changes no verdict outside its edition and that edition's descendants. Renaming or
  reordering editions changes none, as long as each lists its parents in the same order.
- A notice applies only where a line with no fix on it leads from where the problem began or was
  copied to, and each copy can be traced to where it began. Under `:any_parent`, it applies to all
  such editions.
- A notice that applies to all of a merge's parents is never cleared there without a mark, a flag or
  a sign-off that covers it.
- A notice is absent from each ancestor of an `introduced` mark, unless the problem is marked on or
  above that ancestor. Elsewhere, an edition that never had the problem can be called fixed.
- Under `:latest_marks`, a problem on an ancestor applies if every line from there is free of fixes,
  and one such line isn't enough. A fix leaves the edition fixed or contested if every line from it
  is free of marks of the problem.
- A sign-off changes no status, path, workaround or nearest free descendant, and nothing that it
  doesn't cover.
- A report has exactly the notices, workarounds and flags that are due, once each and in order.
  `explain_workaround` says `:applies` exactly where the report offers the workaround.
- An explanation's path is a real line of descent to the edition. It starts at the mark that it
  names, or else at an edition with no parents, and passes no other mark. It has one status all the
  way, and at a merge it takes the first parent with that status, except in the next case.
- Under `:latest_marks`, if any mark stands, the path starts at a standing one with the edition's
  status. Of a merge's parents that lead back to such a mark, it takes the first with that status,
  or else the first. `standing_fixes` is exact, and is empty unless the verdict is contested.
- `nearest_free` gives exactly the nearest descendants that the policy calls free, once each and in
  order, with their true distance. An answer has `depends_on_policy` exactly when a chosen notice's
  verdict there does.
- `editions()` has each edition once, after its parents.

These are **only tested**:

- The rest of the order of `editions()`, and that renaming editions changes no path and reorders no
  ties.
- Which refusal you get when several are true. NOTES.md gives the order for a list of marks.
- The printed text of explanations and refusals.
- Speed, which the scripts in test/ time on large lineages.
- That a program which imports the package can be proved and released. test/caller.sh does so with
  the first example, and checks what it prints.

Two things are **checked at run time** while a catalog is built, with a panic if one fails: that a
lineage has at most 2^30 editions and 2^30 links to parents, and that a cycle which `graph` reports
is real. Nothing else there can panic, and the proofs hold whenever it doesn't.

## Speed and size

A catalog works out all its verdicts when it's built, and keeps about a byte for each pair of an
edition and a notice (or a workaround that has marks). With 100,000 editions and 1,000 notices,
bench/main.stet took 0.8 s and 140 MB to build one, or 1.4 s under `:latest_marks`. A report then
took under 1 ms. These things cost more:

- **Carry-overs** may take a search of the lineage for each list of marks that has any. When every
  notice needed one, the build took 2 s.
- **Each sign-off** takes three passes through the lineage, unless another on its notice covers it.
  So a notice's time grows with the lineage's size times its sign-offs, and 1,000 took 0.5 s.
- **`nearest_free` goes through the whole lineage,** however near the answer is. It took 1 ms for
  one notice, and 25 ms for all. An explanation under `:latest_marks` does so too, and took 4 ms.
  So asking either about every edition takes time that grows with the square of the lineage.
- **`:latest_marks` is slow where one list has very many marks that each stand for long.** At worst,
  it takes a pass through the lineage for every 64 marks. bench/shapes.stet marks half of the
  editions in two such histories. They took up to 0.3 s with 100,000 editions, and up to 45 s with a
  million.

## Changing the package

A program that imports this package proves its claims again. It doesn't get the proofs saved in
proofs/found/, and its prover gives up sooner than `stet prove --thorough` does, so a claim can be
proved here and still stop a caller's release. The proof steps marked "Keep this step for callers"
state facts that the prover has been too slow to find by itself. Keep them, even if the proofs here
pass without them.

After you change one of them, a claim, or the code that a claim is about, run `slow/callers.sh`. It
takes a minute or two, and proves every claim as a caller has to.
