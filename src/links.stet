// The covariances of a comparison's groups, added up over the times of the endings.

must not panic

import ./rising { is_rising }

// For j < i, links[i][j] is minus the covariance of those two groups' endings, so it's never
// negative. A group's variance is the sum of its links to all the others.
pub type Links = List<List<F64>>

pub spec fn is_triangle(links: Links, size: Int) -> Bool {
  links.size == size and every i, row in links { row.size == i }
}

pub fn no_links(group_count: Size) -> Links {
  claim is_triangle(result, group_count)

  List.filled_by(group_count, later => List.filled(later, 0.0))
}

// Adds the links among some of the groups, given where each of those is in the total.
pub fn add_links(edit total: Links, some_links: Links, positions: [Int]) {
  proved require is_triangle(total, total.size) and is_triangle(some_links, positions.size)
  proved require is_rising(positions) and every position in positions { 0 <= position < total.size }

  claim is_triangle(total, (old total).size)

  for i, row in some_links {
    for j, link in row { total[positions[i]][positions[j]] += link }
  }
}

// A link is the sum of each time's weight, times the two groups' numbers at risk. Few of those
// numbers change from one time to the next, so a link is only updated when one of its two does.
pub type LinkSums { links: Links, stretches: List<Stretch> }
  claim is_triangle(@links, @stretches.size)

// A group's number at risk, and the total weight of the times since that last changed.
type Stretch { at_risk: Int = 0, weight: F64 = 0.0 }

pub spec fn LinkSums.group_count(self) -> Int { @stretches.size }

pub fn LinkSums.new(group_count: Size) -> LinkSums {
  claim result.group_count() == group_count

  LinkSums { links: no_links(group_count), stretches: List.filled(group_count, Stretch {}) }
}

// Adds one time, given each group's number at risk.
pub fn LinkSums.add(edit self, at_risk: [Int], weight: F64) {
  proved require at_risk.size == @group_count()

  claim @group_count() == at_risk.size

  for group, count in at_risk {
    if count != @stretches[group].at_risk { @start_stretch(group, count) }
  }

  for edit stretch in @stretches { stretch.weight += weight }
}

pub fn LinkSums.finish(take self) -> Links {
  claim is_triangle(result, (old self).group_count())

  for group in 0..@stretches.size { @start_stretch(group, 0) }
  @links
}

// First adds the stretch that's ending to the group's links. A link was last updated when the later
// of its two stretches began, and that's the one with less weight. So nothing is subtracted, and
// rounding can't turn a small link into 0.
fn LinkSums.start_stretch(edit self, group: Int, at_risk: Int) {
  proved require 0 <= group < @stretches.size

  claim @stretches.size == old @stretches.size

  own = replace(edit @stretches[group], Stretch { at_risk })
  for i, other in @stretches {
    if i == group { continue }

    // The counts are multiplied first, so that a link rounds alike whichever group comes first.
    pairs = F64(own.at_risk) * F64(other.at_risk)
    @links[max(group, i)][min(group, i)] += min(own.weight, other.weight) * pairs
  }
}
