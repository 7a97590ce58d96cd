// Measures shares of the processor in whole units, so that they add up without drift.

const max_units = 1 << 60

// A share of the processor, in the units of some Scale.
pub type Load = Int where 0 <= it <= max_units

// A share of the processor, as a fraction.
pub data Share { part: Int, whole: Int } where 0 <= part <= whole and whole > 0

// `units` is how many units the whole processor has.
pub type Scale { pub readonly units: Load }
  claim @units > max_units / 2

// Returns a scale that measures each of `shares` exactly, so that three thirds fill the processor
// and no more. If their common denominator is too large for that, the earlier shares are the exact
// ones, and a unit is less than 2 parts in 10^18.
pub fn Scale.new(shares: [Share]) -> Scale {
  claim if shares.first() is some(first) and first.whole <= max_units {
    result.units * first.part % first.whole == 0
  }

  var common = 1
  for done, share in shares {
    invariant 1 <= common <= max_units
    invariant if done == 0 {
      common == 1
    } else if shares[0].whole <= max_units {
      common * shares[0].part % shares[0].whole == 0
    }

    denominator = share.whole / share.whole.gcd(share.part)
    factor = denominator / denominator.gcd(common)
    if factor <= max_units / common { common *= factor }
  }

  Scale { units: max_units / common * common }
}

// Whether `load` is the fewest units that hold the fraction `part / whole` of the processor.
pub spec fn Scale.rounds_up_to(self, load: Int, part: Int, whole: Int) -> Bool {
  (load - 1) * whole < @units * part <= load * whole
}

// Rounds up, since a load that was rounded down could overfill the processor.
pub fn Scale.measure(self, share: Share) -> Load {
  claim @rounds_up_to(result, share.part, share.whole)

  @units.mul_div(share.part, share.whole, :ceiling) else panic("a share is at most the whole")
}
