# Notes

## Open questions about the spec
None.

## Rules that must always hold
1. A fix clears only the edition that it names and that edition's descendants.
2. A fix lasts until the problem is brought back: an edition is affected only if a line of descent
   with no fix on it leads there from where the problem began.
3. Status comes from the lineage alone, and never from how names sort.
4. An edition with disagreeing parents follows the declared policy, and is flagged, even where the
   notice is signed off.
5. The deciding path is a real line of descent, from the mark that decided to the edition.
6. The nearest free descendants really are descendants and free, and none is nearer or left out.
7. A workaround is offered only for an edition that its notice affects and that its own marks allow.
   `explain_workaround` says that it applies exactly where the report offers it.
8. A catalog is refused exactly when its input has one of the faults that README.md lists, under
   every policy, and the refusal is true of that input.
9. No problem comes from nowhere: each copy can be traced back to where the problem began.
10. A fix with no mark on any ancestor has no `introduced` mark on any descendant.
11. No carry-over has the same edition as its target and its source.
12. Under `latest_marks`, a notice applies exactly where a problem mark stands, and is contested
    exactly where a fix stands too. Of the marks on an edition and its ancestors, one stands unless
    another of them is on a descendant of its edition. No other policy calls a verdict contested.
13. Under `latest_marks`, wherever any mark stands, the deciding path is a real line of descent from
    a standing mark that has the edition's status.
14. A verdict that doesn't depend on the policy has the same status under all five.
15. A sign-off changes no status, no deciding path, and nothing in which workarounds or nearest free
    descendants are offered.
16. A sign-off changes nothing for another notice, or outside the edition that it names and that
    edition's descendants.
17. A program that imports the package can be proved and released.
18. A sign-off never lifts a flag at an edition that has a mark in its history that the signed-off
    edition lacks, or where the notice applies at just one of the two.
19. Under `latest_marks`, a notice that applies to all of a merge's parents is never cleared there
    without a mark on that merge, a flag or a sign-off.

## Other rules
- "Carried over" means that the problem was copied into an edition from another one, as by a
  cherry-pick. A fix that's copied to another line is just one more `fixed` mark.
- Parents disagree if one has the problem and another doesn't, even one that never had it. One that
  never had it and one where it's fixed agree.
- An edition's own mark wins over disagreeing parents, and the edition is still flagged.
- "Nearest" means the fewest parent-to-child steps, with all ties, and not the first free edition on
  every line. An edition isn't its own descendant, so it's never in the answer.
- A workaround belongs to a notice, and its own marks follow the same rules and policy as a
  notice's. So under `any_parent`, a merge is offered a workaround that works for only one of its
  parents, with a flag.
- Except under `latest_marks`, the ages of marks play no part at a merge. So under `fix_wins`, a fix
  on one side clears it, with a flag, even if the other side has undone that fix or the problem
  first began after it.
- Under `latest_marks`, a carry-over is a mark on its target, and its source plays no part. The
  standing marks decide even where the parents agree, so a merge of two affected parents is fixed,
  with `fix_in_doubt`, if each brings the fix that the other lacks.
- Under `latest_marks`, a verdict is flagged exactly when its parents disagree, or it's contested
  or has `fix_in_doubt` and isn't signed off. `is_flagged()` and a report's flags agree on that.
- `nearest_free` offers an edition whose fix is in doubt like any other, and doesn't say so.
- A sign-off compares a descendant with its own edition, and not with those between them. So it can
  cover an edition below one that it doesn't cover, and `fixed` and `absent` count as the same.
- A verdict says `signed_off` only where a sign-off lifted its flag. So one that has no flag to lift
  changes no answer.
- A sign-off that names no edition is refused as if it were a `fixed` mark at the end of its
  notice's marks.
- A contested explanation gives the editions of all the standing fixes, in the order of
  `editions()`. No other explanation gives any.
- Names and ids are compared byte for byte, and any text will do, even an empty one.
- Printed paths and refusals are for people. They don't escape names, and paths and cycles don't
  quote them, so a program should read the fields.
- Editions are listed in the order that they were given, except that parents move ahead of their
  children. Those that move come in the order that their child lists them, as far as their own
  ancestry allows. Notices and workarounds keep the order that they were given in.
- Where several parents have an edition's status, its deciding path takes the first one listed. So a
  verdict can depend on the policy through a merge that isn't on its path.
- Under `latest_marks`, a path considers only the parents at or below a mark that it may start from,
  and takes the first of those if none has the status. At every merge on the way, the status and the
  standing marks are those of the edition that was asked about.
- A path starts at a `carried_over` mark and names its source, but doesn't go on through the source.
  A caller that goes on by explaining each source may come back to the same mark.
- A mark that repeats what's already so is accepted, such as a reintroduction with no fix before it,
  or a fix where there was no problem, unless it breaks rule 10. Of several agreeing marks on one
  edition, the first is shown.
- A carry-over from another edition, even a descendant, is accepted if the problem can get to that
  source from an `introduced` or `reintroduced` mark, by descent and other carry-overs, with no fix
  on the way. One such line is enough, so every policy accepts the same input. The copy is affected,
  with no flag for its source, even if the policy clears that source.
- Input with several faults is refused for one of them. If a chain of copies has nothing to carry,
  that's the first of them that's listed, which needn't be the head of the chain. Within a list of
  marks, a copy from an edition to itself is named ahead of any other fault.
- If one parent has a notice fixed and the others never had it, the merge has it fixed.
- A workaround is flagged in a report only if it has marks of its own and its notice applies.
- With no notices chosen, every edition is free, so the nearest are the edition's children.
