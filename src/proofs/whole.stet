// A heap or a sort is only proved to work if its comparison always returns, and a product of any
// two Wholes might not fit in memory. These lemmas show that the products of bounded ones do.
part of whole

pub spec fn Whole.is_bounded(self) -> Bool { -(1 << 256) < @value() < (1 << 256) }

pub proof fn product_returns(a: Whole, b: Whole) {
  require a.is_bounded(), b.is_bounded()
  claim a.times(b) returns _

  few_limbs(a.to_big().magnitude)
}

pub proof fn sum_returns(a: Whole, b: Whole) {
  require a.is_bounded(), b.is_bounded()
  claim a.plus(b) returns _, a.minus(b) returns _

  few_limbs(a.to_big().magnitude)
}

pub proof fn abs_returns(a: Whole) {
  require a.is_bounded()
  claim a.abs() returns _

  sum_returns(Whole(0), a)
}

proof fn few_limbs(n: big.Nat) {
  claim if n.limbs.size > 4 { n.value() >= (1 << 256) }

  if n.limbs.size > 4 { top_limb_counts(n.limbs) }
}

proof fn top_limb_counts(limbs: [u64]) {
  require limbs.size > 0, limbs[limbs.size - 1] != 0
  claim big.limbs_value(limbs) >= big.place_value(2 * (limbs.size - 1))
}
