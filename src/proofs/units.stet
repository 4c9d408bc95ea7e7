// Proofs have whole numbers but no fractions. So they count weights in units of 1/scale, for any
// scale that makes all of the weights whole. That turns sums of fractions into sums of integers.
import ../fraction { Fraction }

// Lets a claim range over scales of any size, and not only those that fit in an Int.
pub spec data Unit { scale: Int }

// The weight times the scale, if that's a whole number.
pub spec fn units(weight: Fraction, scale: Int) -> Int {
  opaque

  weight.top() * scale / weight.bottom()
}

pub spec fn is_whole_at(weight: Fraction, scale: Int) -> Bool {
  opaque

  weight.equals(units(weight, scale), scale)
}

// Whether the weight is exactly count / scale.
pub spec fn has_units(weight: Fraction, scale: Int, count: Int) -> Bool {
  is_whole_at(weight, scale) and units(weight, scale) == count
}

proof fn counted(weight: Fraction, scale: Int, count: Int) {
  require weight.equals(count, scale)
  claim is_whole_at(weight, scale) and units(weight, scale) == count
}

pub proof fn units_of_zero(weight: Fraction, scale: Int) {
  require scale > 0
  claim if weight.top() == 0 { is_whole_at(weight, scale) and units(weight, scale) == 0 }
  claim if weight.top() != 0 and is_whole_at(weight, scale) { units(weight, scale) != 0 }
}

pub proof fn units_of_sum(a: Fraction, b: Fraction, sum: Fraction, scale: Int) {
  require is_whole_at(a, scale), is_whole_at(b, scale)
  require sum.equals(a.top() * b.bottom() + b.top() * a.bottom(), a.bottom() * b.bottom())
  claim is_whole_at(sum, scale) and units(sum, scale) == units(a, scale) + units(b, scale)

  counted(sum, scale, units(a, scale) + units(b, scale))
}

pub proof fn units_of_difference(a: Fraction, b: Fraction, difference: Fraction, scale: Int) {
  require is_whole_at(a, scale), is_whole_at(b, scale)
  require difference.equals(a.top() * b.bottom() - b.top() * a.bottom(), a.bottom() * b.bottom())
  claim has_units(difference, scale, units(a, scale) - units(b, scale))

  counted(difference, scale, units(a, scale) - units(b, scale))
}

pub proof fn units_of_signed(weight: Fraction, sign: Int, signed: Fraction, scale: Int) {
  require is_whole_at(weight, scale)
  require signed.top() == sign * weight.top(), signed.bottom() == weight.bottom()
  claim is_whole_at(signed, scale) and units(signed, scale) == sign * units(weight, scale)

  counted(signed, scale, sign * units(weight, scale))
}

pub proof fn units_of_scaled(weight: Fraction, factor: Fraction, product: Fraction, scale: Int) {
  require is_whole_at(weight, scale)
  require product.equals(weight.top() * factor.top(), weight.bottom() * factor.bottom())
  claim has_units(product, scale * factor.bottom(), factor.top() * units(weight, scale))

  counted(product, scale * factor.bottom(), factor.top() * units(weight, scale))
}

pub proof fn units_of_product(a: Fraction, b: Fraction, product: Fraction, scale: Int) {
  require is_whole_at(a, scale), is_whole_at(b, scale)
  require product.equals(a.top() * b.top(), a.bottom() * b.bottom())
  claim has_units(product, scale * scale, units(a, scale) * units(b, scale))

  counted(product, scale * scale, units(a, scale) * units(b, scale))
}

pub proof fn units_of_equal(a: Fraction, b: Fraction, scale: Int) {
  require scale > 0, is_whole_at(a, scale), is_whole_at(b, scale)
  claim a.equals(b.top(), b.bottom()) == (units(a, scale) == units(b, scale))
}

pub proof fn whole_at_multiple(weight: Fraction, scale: Int, times: Int) {
  require is_whole_at(weight, scale)
  claim is_whole_at(weight, scale * times)

  counted(weight, scale * times, units(weight, scale) * times)
}

// A scale at which all of the weights are whole.
pub spec fn common_scale(weights: [Fraction]) -> Int {
  claim result > 0

  last = weights.last() else return 1
  common_scale(weights[..weights.size - 1]) * last.bottom()
}

pub proof fn whole_at_common_scale(weights: [Fraction], at: Int) {
  require 0 <= at < weights.size
  claim is_whole_at(weights[at], common_scale(weights))

  others = common_scale(weights[..weights.size - 1])
  weight = weights[at]
  if at == weights.size - 1 {
    counted(weight, common_scale(weights), weight.top() * others)
  } else {
    whole_at_common_scale(weights[..weights.size - 1], at)
    counted(
      weight,
      common_scale(weights),
      units(weight, others) * weights[weights.size - 1].bottom(),
    )
  }
}
