# Notes

## Open questions about the spec
None.

## Rules that must always hold
1. A fix clears only the edition that it names and that edition's descendants.
2. A fix lasts until the problem is brought back, and no problem comes from nowhere. An edition is
   affected only if a line of descent with no fix on it leads there from where the problem began or
   was copied to, and each copy can be traced back to where it began.
3. Status comes from the lineage alone, and never from how names sort.
4. An edition with disagreeing parents follows the declared policy, and is flagged, even where the
   notice is signed off.
5. A verdict that doesn't depend on the policy has the same status under every policy.
6. Under `latest_marks`, a notice applies exactly where a problem mark stands, and is contested
   exactly where a fix stands too. Of the marks on an edition and its ancestors, one stands unless
   another of them is on a descendant of its edition.
7. A notice that applies to all of a merge's parents is never cleared there without a mark on that
   merge, a flag or a sign-off.
8. The deciding path is a real line of descent, from the mark that decided to the edition. Under
   `latest_marks`, wherever any mark stands, that's a standing mark with the edition's status.
9. The nearest free descendants really are descendants and free, and none is nearer or left out.
10. A workaround is offered only for an edition that its notice affects and that its own marks
    allow. `explain_workaround` says that it applies exactly where the report offers it.
11. A sign-off only lifts its own notice's flags, at its edition and that edition's descendants, and
    changes no status, path, workaround or nearest free descendant. It never lifts one at an edition
    that has a mark in its history that the signed-off edition lacks, or where the notice applies at
    just one of the two.
12. A catalog is refused exactly when its input has one of the faults that README.md lists, under
    every policy, and the refusal is true of that input. So it never has a carry-over whose target
    is its source, or a fix with no mark on any ancestor and an `introduced` mark on a descendant.
13. A program that imports the package can be proved and released.

## Other rules
- A parent that never had a problem agrees with one where it's fixed, and their merge has it fixed.
- Under `any_parent`, a merge is offered a workaround that works for only one of its parents, with a
  flag.
- Under `fix_wins`, a fix on one side clears a merge, with a flag, even if the problem first began
  after that fix.
- "Nearest" doesn't mean the first free edition on every line, and an edition isn't its own
  descendant. With no notices chosen, every edition is free, so the nearest are its children.
- A sign-off compares a descendant with its own edition, and not with those between them. So it can
  cover an edition below one that it doesn't cover.
- Names and ids are compared byte for byte, and any text will do, even an empty one.
- Printed paths and refusals are for people. They don't escape names, and paths and cycles don't
  quote them, so a program should read the fields.
- Editions are listed in the order that they were given, except that parents move ahead of their
  children. Those that move come in the order that their child lists them, as far as their own
  ancestry allows.
- A deciding path takes one parent at each merge, so a verdict can depend on the policy through a
  merge that isn't on its path. Under `latest_marks`, it chooses each parent by the status and the
  standing marks of the edition that was asked about, and not by those of the merge.
- A path starts at a `carried_over` mark and names its source, but doesn't go on through the source.
  A caller that goes on by explaining each source may come back to the same mark.
- A mark that repeats what's already so is accepted, such as a reintroduction with no fix before it.
- A carry-over from another edition, even a descendant, is accepted if the problem can get to that
  source from an `introduced` or `reintroduced` mark, by descent and other carry-overs, with no fix
  on the way. The copy is affected, with no flag for its source, even if the policy clears that
  source.
- A list of marks with several faults is refused for the first of these: a copy from an edition to
  itself; a mark on an unknown edition or a contradiction; an unknown sign-off; no `introduced`
  mark; a copy from an unknown edition; nothing to carry; and a fix before the introduction. Among
  equals, it goes by the order of the list, so the copy that's named needn't be the head of a chain.
