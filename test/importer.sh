#!/bin/sh
# Uses the package from another program, which is allowed less than the package's own tests are.
set -eu

package=$PWD
work=$(mktemp -d)
trap 'rm -rf "$work"' EXIT

stet new "$work/empty" tool empty
(cd "$work/empty" && stet add "$package" local/survival)

# Makes its input the whole of a new program, and proves, releases and runs that.
ship() (
  echo "Shipping $1"
  cp -R "$work/empty" "$work/$1"
  cd "$work/$1"
  cat > src/main.stet
  stet prove
  stet release
  out/main > "$work/printed"
)

# README.md's example prints what its comments say.
awk '/^```/ { inside = ($0 == "```stet"); next } inside' "$package/README.md" | ship example
diff - "$work/printed" <<'END'
2: 4 at risk, survival 0.75
3: 2 at risk, survival 0.75
5: 3 at risk, survival 0.5
9: 2 at risk, survival 0.25
12: 1 at risk, survival 0.25
5
not reached
0.06 to 0.84
canceled: 0.5
card failed: 0.25
p = 0.30
END

# So do the two short demos.
ship_demo() {
  sed 's|^import survival|import local/survival|' "$package/demo/$1.stet" | ship "$1_demo"
}

ship_demo outlook
diff - "$work/printed" <<'END'
Another 2 years: 0.80
0.20 to 0.97
Median years left: 6
1 to not reached
END

ship_demo strata
diff - "$work/printed" <<'END'
p = 0.45
north, basic: 2 ended, 1.33 expected
north, family: 1 ended, 1.67 expected
south, basic: 1 ended, 0.83 expected
south, family: 1 ended, 1.17 expected
basic: 2.25
0.26 to 19.16
family: 1.00
END

# Items, and every kind of result, can be compared with ==.
ship equality <<'END'
import local/survival { Curve, Group, Item, RiskTable, StratifiedGroup, StratifiedItem }

fn main() -> u8 {
  a = [Item(0, 2, :ended("broke")), Item(0, 3, :withdrawn)]
  b = [Item(0, 2, :ended("broke")), Item(0, 4, :withdrawn)]
  groups = [Group { name: "a", items: a }, Group { name: "b", items: b }]
  stratified = groups.map(group => StratifiedGroup {
    name: group.name,
    items: group.items.map(item => StratifiedItem { stratum: "", item }),
  })

  is_right = a[0] == b[0]
    and RiskTable(a) != RiskTable(b)
    and Curve(a) != Curve(b)
    and Curve(a, 0.6) != Curve(a)
    and Curve(a[1..], 0.6) != Curve(a[1..])  // With no bands, only the confidence differs.
    and Curve(a, 0.95) == Curve(a.reversed())
    and Curve(a).outlook(1) != Curve(b).outlook(1)
    and Curve(a).median_interval() == Curve(b).median_interval()
    and survival.cumulative_shares(a) == survival.cumulative_shares(a.reversed())
    and survival.cumulative_shares(a) != survival.cumulative_shares(b)
    and survival.compare(groups) == survival.compare(groups, "broke")
    and survival.compare_stratified(stratified) == survival.compare_stratified(stratified, "broke")
    and survival.hazard_ratios(groups, 0) == survival.hazard_ratios_stratified(stratified, 0)

  if is_right { 0 } else { 1 }
}
END

# A release proves again the package's claims that its calls rely on, and those can fail there though
# they pass here. So each call has to ship alone.
ship_call() {
  ship "$1" <<END
import local/survival

fn main() {
  item = survival.Item(0, 2, :ended("broke"))
  _ = $2
}
END
}

group='survival.Group { name: "a", items: [item] }'
stratified='survival.StratifiedGroup {
    name: "a",
    items: [survival.StratifiedItem { stratum: "", item }],
  }'

ship_call table 'survival.RiskTable([item])'
ship_call curve 'survival.Curve([item])'
ship_call outlook 'survival.Curve([item]).outlook(1)'
ship_call shares 'survival.cumulative_shares([item])'
ship_call comparison "survival.compare(List.filled(2, $group)) catch _ { return }"
ship_call ratios "survival.hazard_ratios(List.filled(2, $group), 0)"
ship_call stratified "survival.compare_stratified(List.filled(2, $stratified)) catch _ { return }"
ship_call stratified_ratios "survival.hazard_ratios_stratified(List.filled(2, $stratified), 0)"

# A program with claims of its own relies on more of the package's. This one makes every call, on any
# input.
ship claims <<'END'
import local/survival { Confidence, Curve, Group, Item, RiskTable, StratifiedGroup }

must only panic explicitly

pub fn at_risk(items: [Item], time: Int) -> Int {
  claim never panics
  claim result == items.count(item => item.is_at_risk(time))

  RiskTable(items).at(time).at_risk
}

pub fn chance(items: [Item], confidence: Confidence, age: Int, further: Int) -> F64? {
  claim never panics except ["deep recursion"]
  claim if result is some(value) { 0.0 <= value <= 1.0 }

  outlook = try Curve(items, confidence).outlook(age)
  _ = (outlook.median(), outlook.median_interval())
  outlook.at(further)?.value
}

pub fn share(items: [Item], kind: Str, time: Int) -> F64? {
  claim never panics except ["deep recursion"]
  claim if result is some(value) { 0.0 <= value <= 1.0 }

  survival.cumulative_shares(items).get(kind)?.at(time)?.value
}

pub fn listed(groups: [Group]) -> (Int, Int) {
  claim if succeeds { result == (groups.size, groups.size) }

  (survival.compare(groups).groups.size, survival.hazard_ratios(groups, 0).size)
}

pub fn listed_with_strata(groups: [StratifiedGroup]) -> (Int, Int) {
  claim if succeeds { result == (groups.size, groups.size) }

  comparison = survival.compare_stratified(groups)
  (comparison.overall.groups.size, survival.hazard_ratios_stratified(groups, 0).size)
}

fn main() {}
END
