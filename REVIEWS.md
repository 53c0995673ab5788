# Reviews

## 2027-01-07, at 18c9133
One bug, which stops importers from shipping. No wrong answer or panic was found.

### Bug: a program that uses the package can't be released
**Input.** A new program that's just README.md's first example:

```sh
stet new user tool empty
cd user
stet add PATH_TO_THIS_FOLDER local/survival
# Put README.md's first example in src/main.stet.
stet release
```

**Right answer.** It builds out/main. SPEC.md asks for "a package that other programs import", and
`stet release` is how those ship. The same steps do build it with the package as it was at 63ae9b6.

**What happened.** Nothing is built, and the user is told to mend proofs inside the package:

```
release: FAILED: 2 claims aren't proved (deps/local.survival/src/proofs/risk.stet:27,
deps/local.survival/src/proofs/risk.stet:37).
```

For each, it "couldn't prove that `time` fits in an Int". The importer's `stet prove` fails in the
same way, with or without `--thorough`, and did before outlooks were added (aea9c29). README.md's
other two examples can't be released either, nor can a one-line program that calls `RiskTable` or
`Curve`. One that only calls `Item` can.

It's easy to miss. The importer's `stet run`, `stet build` and `stet prove deps` all pass, and so do
the package's own `stet prove` and `stet release`. test/importer.sh only uses `stet run`.

### For the owner to decide
README.md or NOTES.md names each of these, and each could hurt a user.

1. **One early ending can decide a whole curve.** One item ends at 2. Then 1,000 enter at 5, and just
   10 of those end. The median is 2, and survival is 0 at 5,000, long after the last exit. Nothing in
   those answers warns that they rest on one item.
2. **An old program can stop building,** though the ticket says that none may. `Curve { rows } = curve`
   ran at aea9c29, and is now a compile error. This is NOTES.md's open question.
3. **Ratios against a large reference are slow with many groups.** With 500,000 endings in the
   reference, and 500,000 more shared among the other groups, 100 groups took 2 s, 1,000 took 10 s and
   10,000 took 68 s. The same groups took 0.1 s against a small reference. `compare` is slow with many
   groups too: a million items took 6 s in 100 groups, and 45 s in 1,000.
4. **Equal curves can have different outlooks.** One item ends at 2, and three enter at 5 and end at
   7, 8 and 12. Their curves at 95% and 60% are `==`, but the outlooks at 5 aren't. A program that
   keeps its old curve when the new one is equal would show bands at the wrong confidence.
5. **A median's interval can stay open when every item has exited.** If 100 contracts are withdrawn
   at 3 and the other 900 end at 12, it's "12 to not reached". The owner has already settled this.

### What was tried
All from programs that import the package.
- 10,000 random sets of items against a separate model in exact fractions, with 725,000 answers and
  no mismatch: tables, curves, bands, medians, outlooks and their outlooks, shares and their standard
  errors, and comparisons and ratios with and without strata. They had up to 150 items in up to seven
  groups, many ties, late entry, gaps with nobody at risk, empty groups, endings at 0, times up to the
  largest Int, and confidences from 0.01 to 0.999999.
- 5,000 of those with the items and groups shuffled, and in one stratum. No digit changed.
- A million items that were sorted, reversed, nearly all tied, resting at exactly one half, or each of
  its own kind. Each call took 1.1 s or less, and no outlook took longer than its curve.
- Survival too small for a float, which behaves as NOTES.md says, and has the right outlook afterward.
- Small programs against the package before and after outlooks. Only the pattern in 2 differed.
