// A share's variance, by the delta method.
//
// The usual formula subtracts large terms, and can lose every digit for a share near 1. This one is
// the same, rearranged so that no term is negative. At each time, n items are at risk, of which
// `own` end in the share's way, `other` end in another, and `left` don't end. That adds:
//
//   own / (n·left) · (survival now + the other kinds' share since then)²
//     + other / (n·left) · (this share since then)²
//     + own·other / n · (survival just before then / n)²
//
// If none are left, there's just the last term.

must not panic

import ./curve { Curve, greenwood_term }
import ./risk { Counts }

pub type Spread { own: Squares, other: Squares, ties: F64 }

pub fn Spread.new() -> Spread { Spread { own: Squares {}, other: Squares {}, ties: 0.0 } }

// Passes a stretch in which only other kinds end. They take `lost` from survival, and `greenwood`
// is the sum of their Greenwood terms.
pub fn Spread.add_other_endings(edit self, lost: F64, greenwood: F64) {
  @own.grow_by(lost)
  @other.weight += greenwood
}

// Passes a time when `own` of the endings are of the share's kind. Each item that's at risk stands
// for `part` of survival.
pub fn Spread.add_endings(edit self, counts: Counts, own: Size, part: F64) {
  other = counts.ended - own
  @own.grow_by(part * F64(other))
  @other.grow_by(part * F64(own))

  per_ending = greenwood_term(counts) / F64(counts.ended)
  @own.weight += per_ending * F64(own)
  @other.weight += per_ending * F64(other)
  @ties += F64(own) * F64(other) / F64(counts.at_risk) * part * part
}

pub fn Spread.standard_error(self, survival: F64) -> F64 {
  (@own.grown_by(survival) + @other.squares + @ties).sqrt()
}

// The sums of w, w·x and w·x², over weights w whose numbers x start at 0 and all grow together.
type Squares { weight: F64 = 0.0, sum: F64 = 0.0, squares: F64 = 0.0 }

// What `squares` would be if each x were that much larger.
fn Squares.grown_by(self, step: F64) -> F64 { @squares + step * (2.0 * @sum + step * @weight) }

fn Squares.grow_by(edit self, step: F64) {
  @squares = @grown_by(step)
  @sum += step * @weight
}

// A running sum of Greenwood terms. It keeps what rounding leaves out, so that the difference of
// two is right even if it's tiny beside them.
pub type GreenwoodSum { rounded: F64, rest: F64 }

pub fn GreenwoodSum.since(self, earlier: GreenwoodSum) -> F64 {
  (@rounded - earlier.rounded) + (@rest - earlier.rest)
}

// Returns the sums over the curve's first 0, 1, 2 and more rows.
pub fn greenwood_sums(curve: Curve) -> List<GreenwoodSum> {
  claim result.size == curve.rows.size + 1

  var sum = GreenwoodSum { rounded: 0.0, rest: 0.0 }
  var sums: List<GreenwoodSum> = [sum]
  for row in curve.rows {
    term = greenwood_term(row.counts)
    rounded = sum.rounded + term
    left_out = min(sum.rounded, term) - (rounded - max(sum.rounded, term))
    sum = GreenwoodSum { rounded, rest: sum.rest + left_out }
    sums.push(sum)
  }

  sums
}
