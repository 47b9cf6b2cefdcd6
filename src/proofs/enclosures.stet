// Why the results at the operands' bounds enclose those of all the values between them.
part of bounds

proof fn still_contains(inner: Bounds, outer: Bounds, value: Ratio) {
  require inner.contains(value)
  require ratios.of_scaled(outer.low).at_most(ratios.of_scaled(inner.low))
  require ratios.of_scaled(inner.high).at_most(ratios.of_scaled(outer.high))
  claim outer.contains(value)
}

proof fn contains_between(kept: Bounds, low: Ratio, value: Ratio, high: Ratio) {
  require ratios.of_scaled(kept.low).at_most(low), low.at_most(value)
  require value.at_most(high), high.at_most(ratios.of_scaled(kept.high))
  claim kept.contains(value)

  ratios.in_order(ratios.of_scaled(kept.low), low, value)
  ratios.in_order(value, high, ratios.of_scaled(kept.high))
}

proof fn product_between(kept: Bounds, x: Ratio, low: Ratio, y: Ratio, high: Ratio) {
  require low.at_most(y), y.at_most(high), kept.contains(x.times(low)), kept.contains(x.times(high))
  claim kept.contains(x.times(y))

  ratios.products_in_order(low, y, x)
  ratios.products_in_order(y, high, x)
}

// A quotient is least at the dividend's lower bound, and at whichever end of the divisor suits that
// bound's sign. The same goes for the greatest.
proof fn quotient_between(low: Ratio, x: Ratio, high: Ratio, small: Ratio, y: Ratio, large: Ratio) {
  spec quotient = x.times(y.inverse())

  require low.at_most(x), x.at_most(high), small.top > 0, small.at_most(y), y.at_most(large)

  claim y.top > 0 and large.top > 0
  claim low.times((if low.top < 0 { small } else { large }).inverse()).at_most(quotient)
  claim quotient.at_most(high.times((if high.top < 0 { large } else { small }).inverse()))

  prove y.top > 0 and large.top > 0
  (least, middle, greatest) = (large.inverse(), y.inverse(), small.inverse())
  ratios.products_in_order(low, x, middle)
  ratios.products_in_order(x, high, middle)  // The upper bound goes the same way.
  ratios.products_in_order(least, middle, low)
  ratios.products_in_order(middle, greatest, low)
  ratios.products_in_order(least, middle, high)
  ratios.products_in_order(middle, greatest, high)
  ratios.in_order(
    low.times(if low.top < 0 { greatest } else { least }),
    low.times(middle),
    quotient,
  )
  ratios.in_order(
    quotient,
    high.times(middle),
    high.times(if high.top < 0 { least } else { greatest }),
  )
}
