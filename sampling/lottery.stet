// Picks an index with a chance in proportion to its weight.

// A random number.
pub type Fraction = F64 where 0.0 <= it < 1.0

pub type Lottery {
  // Where each entry's share ends, apart from the last one's, which ends at `total`.
  ends: List<F64>,
  pub readonly total: F64,
}

// No weight may be negative. Returns none if there are no weights.
pub fn Lottery.new(weights: [F64]) -> Lottery? {
  claim (result is none) == weights.is_empty()

  var total = try weights.first(), ends = List<F64>()
  for weight in weights[1..] {
    ends.push(total)
    total += weight
  }

  Lottery { ends, total }
}

pub fn Lottery.pick(self, number: Fraction) -> Int {
  ticket = number * @total
  @ends.partition_point(end => end <= ticket)
}
