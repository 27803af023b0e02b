// The share of a need that's met. It's kept as a fraction, so that rounding never makes a tie.

// Compare these with `is_below`, since `==` tells 1/2 from 2/4.
pub data Coverage { have: Size, need: Size } where have > 0 or need > 0

// The coverage of something that can't run short, which is above that of anything that can.
pub const ample = Coverage { have: 1, need: 0 }

pub const nothing = Coverage { have: 0, need: 1 }

pub fn Coverage.is_full(self) -> Bool { @have >= @need }

pub fn Coverage.is_below(self, other: Coverage) -> Bool {
  claim result == is_smaller_share(self, other)

  i128(@have) * i128(other.need) < i128(other.have) * i128(@need)
}

// Returns the percentage, rounded down, or none if it's ample.
pub fn Coverage.percent(self) -> Int? {
  if @need == 0 { none } else { @have * 100 / @need }
}

// Returns the position of the least coverage, or of the first of those that tie.
pub fn find_least(coverages: [Coverage]) -> Size? {
  claim (result is none) == coverages.is_empty()
  claim if result is some(least) {
    least < coverages.size
      and every at in 0..coverages.size { not is_smaller_share(coverages[at], coverages[least]) }
      and every at in 0..least { is_smaller_share(coverages[least], coverages[at]) }
  }

  if coverages.is_empty() { return none }
  var least: Size = 0
  for at, coverage in coverages {
    if coverage.is_below(coverages[least]) { least = at }
  }

  least
}

// Returns the position of the greatest coverage, or of the first of those that tie.
pub fn find_greatest(coverages: [Coverage]) -> Size? {
  claim (result is none) == coverages.is_empty()
  claim if result is some(greatest) {
    greatest < coverages.size
      and every at in 0..coverages.size { not is_smaller_share(coverages[greatest], coverages[at]) }
  }

  if coverages.is_empty() { return none }
  var greatest: Size = 0
  for at, coverage in coverages {
    if coverages[greatest].is_below(coverage) { greatest = at }
  }

  greatest
}

pub spec fn is_smaller_share(a: Coverage, b: Coverage) -> Bool { a.have * b.need < b.have * a.need }
