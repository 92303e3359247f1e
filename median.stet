// The median of any number of rates, in a fixed size.

import ./decay { Rate, rate_count }

pub type Median {
  // For each rate, how many of those that were added are no slower.
  no_slower: [Size; rate_count] = [0; rate_count],
  pub readonly added: ProofOnly<List<Rate>> = proof_only([]),
}
  claim every rate in 0..rate_count { @no_slower[rate] == @added.count(each => each <= rate) }

pub fn Median.new() -> Median {
  claim result.added == []

  Median {}
}

pub fn Median.add(edit self, rate: Rate) {
  proved require @added.size < 1 << 40
  claim @added == old @added + [rate]

  for slower in Int(rate)..rate_count { @no_slower[slower] += 1 }
  @added = proof_only(@added + [rate])
}

// Of two in the middle, it's the slower.
pub fn Median.rate(self) -> Rate? {
  claim (result is none) == (@added.size == 0)
  claim if result is some(middle) {
    @added.count(rate => rate < middle) <= @added.size / 2 < @added.count(rate => rate <= middle)
  }

  // Whichever one is odd, another is as fast as the median, and another is as slow.
  claim if result is some(middle) and @added.size >= 3 {
    @added.count(rate => rate <= middle) >= 2 and @added.count(rate => rate >= middle) >= 2
  }

  count = @no_slower[rate_count - 1]
  Rate(try @no_slower.find_where(no_slower => no_slower > count / 2))
}
