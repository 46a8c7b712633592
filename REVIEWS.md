# Reviews

## 2027-01-08, at 4cf226a: no bug found

**Tried,** from another project that imported the package by `stet add`:

- 10,060 random catalogs under all five policies, against a separate model of README.md and
  NOTES.md. Every verdict, report, printed explanation, nearest free descendant and refusal agreed.
  They had sign-offs, workarounds with marks, repeated parents, shuffled editions, odd names (empty,
  NUL, look-alike accents), faulty marks, and lists of 64 to 130 marks.
- 5,000 arbitrary graphs. Each one with a cycle was refused, and the cycle that it named was real.
- Large input: a chain and a cycle of a million editions, a merge of 100,000 parents with as many
  ties, two million links among 2,000 editions, 200,000 notices or workarounds, 500,000 sign-offs, a
  chain of 100,000 copies listed backward, and 1,000 signed-off notices with 100 marks each in
  100,000 shuffled editions. The last was the slowest to build, at 3.5 s under `:latest_marks`.
- README.md's first example, which prints what it says.

**For the owner to decide.** README.md or NOTES.md allows each of these, but they could hurt a user.
The editions are 1.0; 1.1 from 1.0; 1.2 from 1.1; 1.3 from 1.2; 2.0 from 1.0; 3.0 from 2.0 and 1.2;
3.1 from 3.0; and 3.2 from 3.1.

1. **A sign-off hides a problem that came back after the check.** Add 4.0 from 3.2 and 1.3, and 4.1
   from 4.0. Leak is introduced at 1.0, fixed at 1.2, signed off at 3.1 and reintroduced at 3.2.
   Under `:fix_wins` or `:all_parents`, 4.1's report is empty, though nobody fixed or checked the
   reintroduction. Only 4.0's own report has a flag. Without the sign-off, 4.1's has one too. Should
   a sign-off stop at a later mark, or at a later merge whose parents disagree?
2. **Some swapped marks are accepted, and affected editions are called fixed with no flag.** If
   "introduced at 2.0, fixed at 1.3" is entered the other way round, 2.0 and 3.2 are fixed under
   every policy, and `nearest_free` offers 3.0 with no doubt. Swapping a reintroduction and its fix
   does the same to the editions between them. Should a fix that clears nothing be flagged?
3. **Under `:latest_marks`, a merge that dropped a fix is flagged only in its own report.** With
   leak introduced at 1.0 and fixed at 1.2, 3.1's report is empty, whether or not 3.0 kept the fix.
   Nothing but `depends_on_policy` hints that 3.0 may need a `reintroduced` mark.
4. **`nearest_free` can offer an edition that nobody fixed.** Under `:all_parents`, with leak just
   introduced at 2.0, it offers 3.0. The answer has `depends_on_policy`, but README.md's example
   prints "Move to" without looking at that.
5. **Signing off a flagged merge doesn't lift that merge's flag.** With leak introduced at 1.0,
   fixed at 1.2 and signed off at 3.0, 3.0's report still flags it, under every policy. The ticket
   says that it shouldn't, and SPEC.md that it should. This is the open question in NOTES.md.
6. **`:latest_marks` is slow on very many marks that all stand.** One notice with 500,000 marks on
   merged branches, in a million editions, took 35 s to build, and 0.6 s under `:any_parent`.

## 2027-01-09, at 7284a99: one bug

### Bug: a program that builds a catalog can't be released

**Input.** Run `stet new app tool`, empty its src/ and remove its test/. There, run
`stet add PATH/TO/THIS/FOLDER local/editions`, and save README.md's first example as src/main.stet.
Run `stet check --fix`, and then `stet release`.

**The right answer** is a release in out/. SPEC.md asks for "a package that other programs import",
this is README.md's own recipe, and `stet release` is how a Stet program ships.

**What it did.** After about 35 s it exited with 1, and built nothing:

```text
deps/local.editions/entry.stet:46: not proved: no proof was found. The search reached its limit ...
  It couldn't prove `result.is_for(lineage, policy)`.
The release wasn't built.
release: FAILED: the claim at deps/local.editions/entry.stet:46 isn't proved.
```

- All three callers that I tried failed so, even one that only builds a catalog of one edition and
  no notices. The caller's `stet prove` fails too. Its `stet run` and `stet build` work.
- It's a regression. With the package at d2ca858, just before sign-offs, the same program is
  released. At ff01ffd it isn't. The ticket says "Callers that give no sign-offs work unchanged".
- `--fresh`, `--thorough` and `--no-tests` don't help, nor does copying proofs/found/ to the caller.
- The package's own `stet prove --thorough` and `stet release` pass, and so does `stet prove deps` in
  the caller. So the claim is true, and those checks don't show the failure.

### Also tried, with no bug found

- Real merges. In 200 random histories that git merged, I compared 127,484 verdicts for each policy
  with what the files held. Each one that differed was flagged, but see 7.
- 3,000 catalogs, each changed in five ways that should leave its verdicts alone: adding later
  editions, putting editions between parents and children, repeating marks and parents, dropping
  another notice, and adding an unrelated lineage. None changed.
- The same 3,000 through a caller's JavaScript and Wasm builds, which printed what the native one did.
- 3,000 tasks asking one catalog, and 100,000 builds in one process, most of them refused. The
  answers matched those of a plain loop, and memory stayed at 14 MB.
- Times for evenly spaced marks, names of 1,000 bytes, a summary of 10 MB, and many questions to one
  catalog. The slowest is in 11.

### For the owner to decide

README.md or NOTES.md allows each of these. The numbers go on from the last review's, and 8 to 10
use its editions.

7. **`:latest_marks` can call an edition fixed, with no flag, where git's clean merges keep the
   problem.** The editions are r; a and b from r; a2 from a; b2 from b; x from a and b2; y from b and
   a2; and z from x and y. Leak is introduced at a, carried over to b from a, and fixed at a2 and b2.
   In git, with a cherry-pick and two reverts, all three merges are clean and z has the bad line.
   The package says that x and y are affected, but z's report is empty. README.md recommends this
   policy for three-way merges. Should a fixed merge whose parents are all affected be flagged?
8. **A sign-off still holds when the verdict that was checked turns into its opposite.** Under
   `:fix_wins`, leak is introduced at 2.0, and signed off at 3.1, where it applies. Then record a
   precautionary fix at 1.2, or change the policy to `:all_parents`. Either way 3.1's report is now
   empty, though the person found it affected. Should a sign-off say which status was checked?
9. **A swapped carry-over can be accepted too** (compare 2). Leak is introduced at 1.0, fixed at 1.2
   and copied to 3.1 from 1.1. If that's entered as `:carried_over("1.1", "3.1")`, `:latest_marks`
   calls 3.1 fixed, with no flag, though under that policy the source doesn't have the problem.
10. **A true history can get the whole catalog refused.** Leak is introduced at 2.0, and fixed at 1.1
    as a precaution. If it's later `introduced` at 1.3, the catalog is refused with "is fixed at
    "1.1" before it was introduced". `reintroduced` is accepted there, but the refusal doesn't say so.
11. **Asking about every edition takes time that grows with the square of the lineage.** On a chain
    of 100,000 editions, with answers at most six steps away, `nearest_free` for each took 24 s in
    all. `explain` for each took 18 s under `:latest_marks`, and 16 ms under `:any_parent`.
    demo/main.stet has such a loop.
