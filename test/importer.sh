#!/bin/sh
# Uses the package from another program, which is allowed less than the package's own tests are.
set -eu

package=$PWD
work=$(mktemp -d)
trap 'rm -rf "$work"' EXIT

stet new "$work/empty" tool empty
(cd "$work/empty" && stet add "$package" local/survival)

# Makes its input the whole of a new program, and proves, releases and runs that.
ship() (
  echo "Shipping $1"
  cp -R "$work/empty" "$work/$1"
  cd "$work/$1"
  cat > src/main.stet
  stet prove
  stet release
  out/main > "$work/printed"
)

# README.md's examples print what their comments say.
run_example() {
  awk -v wanted="$1" '/^```/ { inside = ($0 == "```stet" && ++seen == wanted); next } inside' \
    "$package/README.md" | ship "example_$1"
}

run_example 1
diff - "$work/printed" <<'END'
2: 4 at risk, survival 0.75
3: 2 at risk, survival 0.75
5: 3 at risk, survival 0.5
9: 2 at risk, survival 0.25
12: 1 at risk, survival 0.25
5
not reached
0.06 to 0.84
canceled: 0.5
card failed: 0.25
p = 0.30
END

run_example 2
diff - "$work/printed" <<'END'
Another 2 years: 0.80
0.20 to 0.97
Median years left: 6
1 to not reached
END

run_example 3
diff - "$work/printed" <<'END'
p = 0.45
north, basic: 2 ended, 1.33 expected
north, family: 1 ended, 1.67 expected
south, basic: 1 ended, 0.83 expected
south, family: 1 ended, 1.17 expected
basic: 2.25
0.26 to 19.16
family: 1.00
END

# Items, and every kind of result, can be compared with ==.
ship equality <<'END'
import local/survival { Curve, Group, Item, RiskTable, StratifiedGroup, StratifiedItem }

fn main() -> u8 {
  a = [Item(0, 2, :ended("broke")), Item(0, 3, :withdrawn)]
  b = [Item(0, 2, :ended("broke")), Item(0, 4, :withdrawn)]
  groups = [Group { name: "a", items: a }, Group { name: "b", items: b }]
  stratified = groups.map(group => StratifiedGroup {
    name: group.name,
    items: group.items.map(item => StratifiedItem { stratum: "", item }),
  })

  is_right = a[0] == b[0]
    and RiskTable(a) != RiskTable(b)
    and Curve(a) != Curve(b)
    and Curve(a, 0.6) != Curve(a)
    and Curve(a[1..], 0.6) == Curve(a[1..])  // With no bands, the rows are the same.
    and Curve(a).outlook(1) != Curve(b).outlook(1)
    and Curve(a).median_interval() == Curve(b).median_interval()
    and survival.cumulative_shares(a) == survival.cumulative_shares(a.reversed())
    and survival.cumulative_shares(a) != survival.cumulative_shares(b)
    and survival.compare(groups) == survival.compare(groups, "broke")
    and survival.compare_stratified(stratified) == survival.compare_stratified(stratified, "broke")
    and survival.hazard_ratios(groups, 0) == survival.hazard_ratios_stratified(stratified, 0)

  if is_right { 0 } else { 1 }
}
END
