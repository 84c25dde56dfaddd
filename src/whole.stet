// Whole numbers of any size, with exact arithmetic.
//
// Comparing two crossings of 64-bit segments takes over 300 bits, but an ordinary drawing never
// leaves an i128. So each operation tries an i128 first, and only allocates if that overflows.
import big

part proofs/whole

// A :large may hold a small number, so compare Wholes with `compare` and not with `==`.
pub type Whole = small(i128) | large(big.Integer)

pub spec fn Whole.value(self) -> Int {
  match self {
    :small(n) => n
    :large(n) => n.value()
  }
}

// -1, 0 or 1, for a number that's negative, zero or positive.
pub type Sign = Int where -1 <= it <= 1

pub spec fn sign_of(n: Int) -> Int {
  if n < 0 { -1 } else if n == 0 { 0 } else { 1 }
}

pub fn Whole.new(n: Int) -> Whole {
  claim result.value() == n

  :small(n)
}

fn Whole.from_big(take n: big.Integer) -> Whole {
  claim result.value() == (old n).value()

  if n.to_i128() is some(small) { :small(small) } else { :large(n) }
}

fn Whole.to_big(self) -> big.Integer {
  claim result.value() == @value()

  match self {
    :small(n) => big.Integer.from_i128(n)
    :large(n) => n
  }
}

pub fn Whole.plus(self, other: Whole) -> Whole {
  claim result.value() == @value() + other.value()

  if self is :small(a) and other is :small(b) and a.checked_add(b) is some(n) { return :small(n) }
  Whole.from_big(@to_big().add(other.to_big()))
}

pub fn Whole.minus(self, other: Whole) -> Whole {
  claim result.value() == @value() - other.value()

  if self is :small(a) and other is :small(b) and a.checked_sub(b) is some(n) { return :small(n) }
  Whole.from_big(@to_big().sub(other.to_big()))
}

pub fn Whole.times(self, other: Whole) -> Whole {
  claim result.value() == @value() * other.value()

  if self is :small(a) and other is :small(b) and a.checked_mul(b) is some(n) { return :small(n) }
  Whole.from_big(@to_big().mul(other.to_big()))
}

pub fn Whole.compare(self, other: Whole) -> Sign {
  claim result == sign_of(@value() - other.value())

  if self is :small(a) and other is :small(b) {
    return if a < b { -1 } else if a == b { 0 } else { 1 }
  }

  @to_big().compare(other.to_big())
}

pub fn Whole.sign(self) -> Sign {
  claim result == sign_of(@value())

  @compare(Whole(0))
}

pub fn Whole.abs(self) -> Whole {
  claim result.value() == max(@value(), -@value())

  if @sign() < 0 { Whole(0).minus(self) } else { self }
}

// `rounded` is the first whole number from `top / bottom` on, going away from zero.
pub spec fn is_rounded_outward(rounded: Int, top: Int, bottom: Int) -> Bool {
  if top >= 0 {
    top <= rounded * bottom < top + bottom
  } else {
    top - bottom < rounded * bottom <= top
  }
}

// Divides, and rounds away from zero.
pub fn Whole.divided_outward(self, divisor: Whole) -> Whole {
  require divisor.sign() > 0
  claim is_rounded_outward(result.value(), @value(), divisor.value())

  // Rounding down takes a negative number away from zero.
  negative = Whole(0).minus(@abs())
  division = negative.to_big().div_rem_floor(divisor.to_big()) else panic("the divisor isn't 0")
  quotient = Whole.from_big(division.quotient)
  if @sign() < 0 { quotient } else { quotient.abs() }
}

pub fn Whole.to_int(self) -> Int? { @to_big().to_int() }

// Writes a fraction in its lowest terms, as in "-7/2", or as "3" if it's whole.
pub fn fraction_text(numerator: Whole, denominator: Whole) -> Text {
  require denominator.sign() > 0

  if numerator is :small(top) and denominator is :small(wide) and Int.of(wide) is some(bottom) {
    common = bottom.gcd(Int(top % bottom))
    return if common == bottom { "{top / common}" } else { "{top / common}/{bottom / common}" }
  }

  big_fraction_text(numerator.to_big(), denominator.to_big())
}

fn big_fraction_text(numerator: big.Integer, denominator: big.Integer) -> Text {
  common = numerator.magnitude.gcd(denominator.magnitude).to_integer()
  top = numerator.div_rem_truncated(common) else panic("the denominator isn't 0")
  bottom = denominator.div_rem_truncated(common) else panic("the denominator isn't 0")
  if common == denominator { "{top.quotient}" } else { "{top.quotient}/{bottom.quotient}" }
}
