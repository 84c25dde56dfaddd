fn product(factors: [Int]) -> Whole {
  var total = Whole(1)
  for factor in factors { total = total.times(Whole(factor)) }
  total
}

expect fraction_text(Whole(6), Whole(4)) == "3/2"
expect fraction_text(Whole(-14), Whole(4)) == "-7/2"
expect fraction_text(Whole(-12), Whole(4)) == "-3"
expect fraction_text(Whole(0), Whole(9)) == "0"

expect [-7, -6, 0, 1, 6, 7].map(n => Whole(n).divided_outward(Whole(3)).to_int())
  == [-3, -2, 0, 1, 2, 3]

test "arithmetic goes on past an i128, and comes back" {
  low = Int.min_value()
  huge = product([low, low, low])
  expect fraction_text(huge, Whole(1))
    == "-784637716923335095479473677900958302012794430558004314112"
  expect huge.sign() == -1
  expect huge.plus(Whole(1)).compare(huge) == 1
  expect huge.plus(Whole(5)).minus(huge) is :small(5)
}

test "a fraction is written the same, however large its common factor" (
  top: Int,
  bottom: Int,
  factor: Int,
) {
  if bottom <= 0 or factor == 0 { return }
  scaled_top = product([top, factor, factor, Int.max_value()])
  scaled_bottom = product([bottom, factor, factor, Int.max_value()])
  expect fraction_text(scaled_top, scaled_bottom) == fraction_text(Whole(top), Whole(bottom))
}
