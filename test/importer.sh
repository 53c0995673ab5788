#!/bin/sh
# Uses the package from another program, which is allowed less than the package's own tests are.
set -eu

package=$PWD
work=$(mktemp -d)
trap 'rm -rf "$work"' EXIT

stet new "$work/user" tool empty
cd "$work/user"
stet add "$package" local/survival

# README.md's example prints what its comments say.
awk '/^```/ { inside = ($0 == "```stet"); next } inside' "$package/README.md" > src/main.stet
stet run src/main.stet > "$work/printed"
diff - "$work/printed" <<'END'
2: 4 at risk, survival 0.75
3: 2 at risk, survival 0.75
5: 3 at risk, survival 0.5
9: 2 at risk, survival 0.25
12: 1 at risk, survival 0.25
5
not reached
0.06 to 0.84
canceled: 0.5
card failed: 0.25
p = 0.30
END

# Items, and every kind of result, can be compared with ==.
cat > src/main.stet <<'END'
import local/survival { Curve, Group, Item, RiskTable }

fn main() -> u8 {
  a = [Item(0, 2, :ended("broke")), Item(0, 3, :withdrawn)]
  b = [Item(0, 2, :ended("broke")), Item(0, 4, :withdrawn)]
  groups = [Group { name: "a", items: a }, Group { name: "b", items: b }]
  is_right = a[0] == b[0]
    and RiskTable(a) != RiskTable(b)
    and Curve(a) != Curve(b)
    and Curve(a).median_interval() == Curve(b).median_interval()
    and survival.cumulative_shares(a) == survival.cumulative_shares(a.reversed())
    and survival.cumulative_shares(a) != survival.cumulative_shares(b)
    and survival.compare(groups) == survival.compare(groups, "broke")

  if is_right { 0 } else { 1 }
}
END
stet run src/main.stet
