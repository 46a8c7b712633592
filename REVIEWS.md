# Reviews

## 2027-01-08, at 4cf226a: no bug found

**Tried,** from another project that imported the package by `stet add`:

- 10,060 random catalogs under all five policies, against a separate model of README.md and
  NOTES.md. Every verdict, report, printed explanation, nearest free descendant and refusal agreed.
  They had sign-offs, workarounds with marks, repeated parents, shuffled editions, odd names (empty,
  NUL, look-alike accents), faulty marks, and lists of 64 to 130 marks.
- 5,000 arbitrary graphs. Each one with a cycle was refused, and the cycle that it named was real.
- Large input: a chain and a cycle of a million editions, a merge of 100,000 parents with as many
  ties, two million links among 2,000 editions, 200,000 notices or workarounds, 500,000 sign-offs, a
  chain of 100,000 copies listed backward, and 1,000 signed-off notices with 100 marks each in
  100,000 shuffled editions. The last was the slowest to build, at 3.5 s under `:latest_marks`.
- README.md's first example, which prints what it says.

**For the owner to decide.** README.md or NOTES.md allows each of these, but they could hurt a user.
The editions are 1.0; 1.1 from 1.0; 1.2 from 1.1; 1.3 from 1.2; 2.0 from 1.0; 3.0 from 2.0 and 1.2;
3.1 from 3.0; and 3.2 from 3.1.

1. **A sign-off hides a problem that came back after the check.** Add 4.0 from 3.2 and 1.3, and 4.1
   from 4.0. Leak is introduced at 1.0, fixed at 1.2, signed off at 3.1 and reintroduced at 3.2.
   Under `:fix_wins` or `:all_parents`, 4.1's report is empty, though nobody fixed or checked the
   reintroduction. Only 4.0's own report has a flag. Without the sign-off, 4.1's has one too. Should
   a sign-off stop at a later mark, or at a later merge whose parents disagree?
2. **Some swapped marks are accepted, and affected editions are called fixed with no flag.** If
   "introduced at 2.0, fixed at 1.3" is entered the other way round, 2.0 and 3.2 are fixed under
   every policy, and `nearest_free` offers 3.0 with no doubt. Swapping a reintroduction and its fix
   does the same to the editions between them. Should a fix that clears nothing be flagged?
3. **Under `:latest_marks`, a merge that dropped a fix is flagged only in its own report.** With
   leak introduced at 1.0 and fixed at 1.2, 3.1's report is empty, whether or not 3.0 kept the fix.
   Nothing but `depends_on_policy` hints that 3.0 may need a `reintroduced` mark.
4. **`nearest_free` can offer an edition that nobody fixed.** Under `:all_parents`, with leak just
   introduced at 2.0, it offers 3.0. The answer has `depends_on_policy`, but README.md's example
   prints "Move to" without looking at that.
5. **Signing off a flagged merge doesn't lift that merge's flag.** With leak introduced at 1.0,
   fixed at 1.2 and signed off at 3.0, 3.0's report still flags it, under every policy. The ticket
   says that it shouldn't, and SPEC.md that it should. This is the open question in NOTES.md.
6. **`:latest_marks` is slow on very many marks that all stand.** One notice with 500,000 marks on
   merged branches, in a million editions, took 35 s to build, and 0.6 s under `:any_parent`.
