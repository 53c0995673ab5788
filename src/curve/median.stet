// A curve's median, and the confidence interval for it.

part of curve

pub type Median = reached(Int) | not_reached

pub data MedianInterval { low: Median, high: Median }

Median is Shown {
  fn text(self) -> Text {
    match self {
      :reached(time) => "{time}"
      :not_reached => "not reached"
    }
  }
}

// Returns the first time when survival is one half or less.
pub fn Curve.median(self) -> Median {
  claim (result is :not_reached) == @rows.all(row => row.survival.value > 0.5)
  claim if result is :reached(time) {
    @rows.any(row => row.counts.time == time)
      and @rows.all(row => (row.survival.value <= 0.5) == (row.counts.time >= time))
  }

  @first_time(survival => survival.value <= 0.5)
}

// Returns the confidence interval for the median: the first times when the band's lower and upper
// edges are one half or less. A curve that drops to 0 has no band there, so that drop can start the
// interval but can't end it.
pub fn Curve.median_interval(self) -> MedianInterval {
  claim @is_first_time(result.low, survival => match survival.band {
    some(band) => band.low <= 0.5
    none => survival.value <= 0.5
  })

  claim @is_first_time(result.high, survival => (survival.band?.high else 1.0) <= 0.5)

  MedianInterval {
    low: @first_time(survival => (survival.band?.low else survival.value) <= 0.5),
    high: @first_time(survival => survival.band is some(band) and band.high <= 0.5),
  }
}

spec fn Curve.is_first_time(self, first: Median, has_fallen: fn(Estimate) -> Bool) -> Bool {
  match first {
    :not_reached => not @rows.any(row => has_fallen(row.survival))
    :reached(time) => @rows.any(row => row.counts.time == time and has_fallen(row.survival))
      and not @rows.any(row => row.counts.time < time and has_fallen(row.survival))
  }
}

fn Curve.first_time(self, has_fallen: fn(Estimate) -> Bool) -> Median {
  row = @rows.first_where(row => has_fallen(row.survival)) else return :not_reached
  :reached(row.counts.time)
}
