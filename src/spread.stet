// A share's variance, by the delta method.
//
// The usual formula subtracts large terms, and can lose every digit for a share near 1. This one is
// the same, rearranged so that no term is negative. At each time, n items are at risk, of which
// `own` end in the share's way, `other` end in another, and `left` don't end. That adds a term to
// each of a Spread's fields:
//
//   own_terms:    own / (n·left) · (survival now + the other kinds' share since then)²
//   other_terms:  other / (n·left) · (this share since then)²
//   tie_terms:    own·other / n · (survival just before then / n)²
//
// If none are left, there's just the last term.

must not panic

import ./curve { greenwood_term }
import ./gaps { Gap }
import ./risk { Counts }

// "Survival now" is left out of `own_terms` until the standard error is taken.
pub type Spread { own_terms: Squares, other_terms: Squares, tie_terms: F64 }

pub fn Spread.new() -> Spread {
  Spread { own_terms: Squares {}, other_terms: Squares {}, tie_terms: 0.0 }
}

// Only other kinds end in a gap, so their share grows by all that survival loses.
pub fn Spread.pass_gap(edit self, gap: Gap) {
  @own_terms.grow_by(gap.survival_lost)
  @other_terms.add_term(gap.greenwood_sum)
}

// Passes a time when `own` of the endings are of the share's kind. Each item that's at risk stands
// for `part` of survival.
pub fn Spread.pass_endings(edit self, counts: Counts, own: Size, part: F64) {
  other = counts.ended - own

  // The earlier terms of each sort hold the share of the opposite sort since their time.
  added_to_others = part * F64(other)
  added_to_share = part * F64(own)
  @own_terms.grow_by(added_to_others)
  @other_terms.grow_by(added_to_share)

  per_ending = greenwood_term(counts) / F64(counts.ended)  // This is 1 / (n·left).
  @own_terms.add_term(per_ending * F64(own))
  @other_terms.add_term(per_ending * F64(other))
  @tie_terms += F64(own) * F64(other) / F64(counts.at_risk) * part * part
}

pub fn Spread.standard_error(self, survival: F64) -> F64 {
  (@own_terms.grown_by(survival) + @other_terms.squares + @tie_terms).sqrt()
}

// Terms w·x², whose weights w are fixed and whose numbers x all grow together. It keeps the sums of
// w, w·x and w·x², so that growing them takes one step, however many terms there are.
type Squares { weight: F64 = 0.0, sum: F64 = 0.0, squares: F64 = 0.0 }

// The new term's x starts at 0.
fn Squares.add_term(edit self, weight: F64) { @weight += weight }

// What `squares` would be if each x were that much larger.
fn Squares.grown_by(self, step: F64) -> F64 { @squares + step * (2.0 * @sum + step * @weight) }

fn Squares.grow_by(edit self, step: F64) {
  @squares = @grown_by(step)
  @sum += step * @weight
}
