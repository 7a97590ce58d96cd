// Measures shares of the processor in whole units, so that they add up without drift.

const max_units = 1 << 60

// A share of the processor, in the units of some Scale.
pub type Load = Int where 0 <= it <= max_units

// A share of the processor, as a fraction.
pub data Share { part: Int, whole: Int } where 0 <= part <= whole and whole > 0

// `units` is how many units the whole processor has.
pub type Scale { units: Load }

// Returns a scale that measures each of `shares` exactly, so that three thirds fill the processor
// and no more. If their common denominator is too large for that, the earlier shares are the exact
// ones, and a unit is less than 2 parts in 10^18.
pub fn Scale.new(shares: [Share]) -> Scale {
  var common = 1
  for share in shares {
    denominator = share.whole / share.whole.gcd(share.part)
    factor = denominator / denominator.gcd(common)
    if factor <= max_units / common { common *= factor }
  }

  Scale { units: max_units / common * common }
}

// Rounds up, since a load that was rounded down could overfill the processor.
pub fn Scale.measure(self, share: Share) -> Load {
  claim (result - 1) * share.whole < @units * share.part <= result * share.whole

  @units.mul_div(share.part, share.whole, :ceiling) else panic("a share is at most the whole")
}
