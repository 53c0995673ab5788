# Reviews

## 2027-01-07, a second review, at fb72f25
One new bug, which is small and needs a lot of items. The code is the same as at the review below, and
**that review's bug is still open and is the worse one:** an importer's `stet release` fails as before.

### Bug: a share near 1 can get a standard error of 0, and a band with no width
**Input.** About a million items, a few of them watched from the start and the rest entering late.
All of them end, and just one ends in the second way.

```stet
import local/survival { Item }

fn main() {
  var items: List<Item> = [Item(0, 1, :ended("worn")), Item(0, 4, :ended("worn"))]
  items.push(Item(2, 3, :ended("lost")))
  for i in 0..1_000_000 { items.push(Item(2, 5 + i, :ended("worn"))) }

  for kind, shares in survival.cumulative_shares(items) {
    if shares.at(2_000_000) is some(share) { Console.print("{kind}: {share}") }
  }
}
```

**Right answer.** "worn" has a share of 0.9999995, a standard error of 6.1237e-7 and a band of about
0.9999945 to 0.99999995. Survival is 0 by then, so the two shares add up to 1 and must have the same
standard error, and the program itself gives 6.1237e-7 for "lost". The delta method, which README.md
names, gives the same for "worn" when it's worked out to 60 digits. NOTES.md only lets a share's
standard error lose its digits under about 1e-154.

**What happened.** "worn" is reported as certain, while "lost" is only known to be 4e-8 to 5e-6:

```
worn: Estimate { value: 0.9999994999799884, standard_error: 0, band: some(Band { low: 0.9999994999799884, high: 0.9999994999799884 }) }
```

It errs in both directions. With 100,000 in place of the million, the standard error is 0.4% too
large. It's 32% too large with 400,000, 58% too small with 500,000, and 0 with 750,000. In 18 random
sets of a million late items, with 2 to 100 early ones and 1 or 10 rare endings, it was up to 9% off.
It was right to four digits in six sets with no early items. The program does the same at aea9c29.

The share itself is right to ten places, so this only hurts someone who works in parts per million.

### For the owner to decide
1. **A comparison of many groups is slow even with few items.** `compare_stratified` took 20 s for
   50,000 items in matched pairs among 5,000 groups, and their ratios took under 0.1 s. README.md says
   that this time grows with the cube of the number of groups.
2. **`stet publish` passes, but with two warnings.** Programs that trust the published package will
   still have to prove the claims that they rely on, and tests/outlook.tests won't run for its users,
   since it has `import /src/samples`.
3. **Items, curves and medians can't go straight into JSON.** An importer has to copy them into its own
   types first. The spec doesn't ask for more.

### What was tried
The review below checked values on up to 150 items. This one checked them on large inputs, from
programs that import the package, against a separate model with 60 digits.
- Curves and shares, with their standard errors, on ten sets of 10,000 to a million items: a rare kind
  of ending, few early items, entries that keep coming, and survival down to 1e-22 and beyond. About
  one row in 1,000 was compared, and the last 49. Only the bug above showed.
- Comparisons, with and without strata: one item beside a million, two pairs of large groups that only
  one item links, a chain of 201 groups, and a p-value of 1e-250. The degrees of freedom all matched,
  and no statistic was off by more than 1e-6.
- A million times chosen to upset a sort or a hash: multiples of 2^40, a cluster with one outlier at
  the largest Int, powers of two, and saw-tooth orders. Each run took under a second. A million items
  in strata with 200-byte labels, or nearly one stratum each, took under 1.5 s a call.
- An importer's own tests on 100,000 items, which were quick. Curves in constants, in tasks and in
  generic code, `must not panic` in the caller, and another package that wraps this one. Those that
  were also tried at aea9c29 behaved alike. Editing an item or a curve from outside doesn't compile.
- Confidences of 0, 1, 95 and NaN, which `Confidence.of` refuses, and from 5e-324 to just under 1.
- The demo, built as README.md says.

A wrapping package built for Python, JavaScript and wasm, but those builds weren't run.

## 2027-01-07, at 18c9133
One bug, which stops importers from shipping. No wrong answer or panic was found.

### Bug: a program that uses the package can't be released
**Input.** A new program that's just README.md's first example:

```sh
stet new user tool empty
cd user
stet add PATH_TO_THIS_FOLDER local/survival
# Put README.md's first example in src/main.stet.
stet release
```

**Right answer.** It builds out/main. SPEC.md asks for "a package that other programs import", and
`stet release` is how those ship. The same steps do build it with the package as it was at 63ae9b6.

**What happened.** Nothing is built, and the user is told to mend proofs inside the package:

```
release: FAILED: 2 claims aren't proved (deps/local.survival/src/proofs/risk.stet:27,
deps/local.survival/src/proofs/risk.stet:37).
```

For each, it "couldn't prove that `time` fits in an Int". The importer's `stet prove` fails in the
same way, with or without `--thorough`, and did before outlooks were added (aea9c29). README.md's
other two examples can't be released either, nor can a one-line program that calls `RiskTable` or
`Curve`. One that only calls `Item` can.

It's easy to miss. The importer's `stet run`, `stet build` and `stet prove deps` all pass, and so do
the package's own `stet prove` and `stet release`. test/importer.sh only uses `stet run`.

### For the owner to decide
README.md or NOTES.md names each of these, and each could hurt a user.

1. **One early ending can decide a whole curve.** One item ends at 2. Then 1,000 enter at 5, and just
   10 of those end. The median is 2, and survival is 0 at 5,000, long after the last exit. Nothing in
   those answers warns that they rest on one item.
2. **An old program can stop building,** though the ticket says that none may. `Curve { rows } = curve`
   ran at aea9c29, and is now a compile error. This is NOTES.md's open question.
3. **Ratios against a large reference are slow with many groups.** With 500,000 endings in the
   reference, and 500,000 more shared among the other groups, 100 groups took 2 s, 1,000 took 10 s and
   10,000 took 68 s. The same groups took 0.1 s against a small reference. `compare` is slow with many
   groups too: a million items took 6 s in 100 groups, and 45 s in 1,000.
4. **Equal curves can have different outlooks.** One item ends at 2, and three enter at 5 and end at
   7, 8 and 12. Their curves at 95% and 60% are `==`, but the outlooks at 5 aren't. A program that
   keeps its old curve when the new one is equal would show bands at the wrong confidence.
5. **A median's interval can stay open when every item has exited.** If 100 contracts are withdrawn
   at 3 and the other 900 end at 12, it's "12 to not reached". The owner has already settled this.

### What was tried
All from programs that import the package.
- 10,000 random sets of items against a separate model in exact fractions, with 725,000 answers and
  no mismatch: tables, curves, bands, medians, outlooks and their outlooks, shares and their standard
  errors, and comparisons and ratios with and without strata. They had up to 150 items in up to seven
  groups, many ties, late entry, gaps with nobody at risk, empty groups, endings at 0, times up to the
  largest Int, and confidences from 0.01 to 0.999999.
- 5,000 of those with the items and groups shuffled, and in one stratum. No digit changed.
- A million items that were sorted, reversed, nearly all tied, resting at exactly one half, or each of
  its own kind. Each call took 1.1 s or less, and no outlook took longer than its curve.
- Survival too small for a float, which behaves as NOTES.md says, and has the right outlook afterward.
- Small programs against the package before and after outlooks. Only the pattern in 2 differed.
