import big { Integer }
import random

type NonZero = Int where it != 0

// A product of two of these is often too large for the small form.
type Ratio { top: Int, bottom: NonZero }

fn Ratio.fraction(self) -> Fraction { Fraction(@top, @bottom) }

expect Fraction(1, 3).add(Fraction(1, 6)) == Fraction(1, 2)
expect Fraction(1, 3).sub(Fraction(1, 2)) == Fraction(-1, 6)
expect Fraction(2, 3).mul(Fraction(-9, 4)) == Fraction(3, -2)
expect Fraction(2, 3).div(Fraction(-4, 9)) == Fraction(-3, 2)
expect Fraction(1).div(Fraction(0)) is none
expect Fraction.from_big(Integer.from_int(1), Integer.from_int(0)) is none
expect "{Fraction(6, -8)} {Fraction(4, 2)} {Fraction(0, -5)}" == "-3/4 2 0"

test "a number grows past an Int, and comes back to the same form" {
  most = Fraction(Int.max_value())
  least = Fraction(Int.min_value())
  expect "{most.mul(most)}" == "85070591730234615847396907784232501249"
  expect "{least.neg()}" == "9223372036854775808" and least.is_whole()
  expect least.neg().sub(Fraction(1)) == most
  expect most.mul(most).div(most) == most
  expect Fraction(Int.min_value(), Int.min_value()) == Fraction(1)
}

test "a large fraction prints with its denominator" {
  square = Fraction(Int.max_value()).mul(Fraction(Int.max_value()))
  half = square.mul(Fraction(-1, 2))
  tiny = Fraction(1).div(square) else panic("it isn't zero")
  expect not half.is_whole() and "{half}" == "-85070591730234615847396907784232501249/2"
  expect not tiny.is_whole() and "{tiny}" == "1/85070591730234615847396907784232501249"
}

// Euclid's algorithm, to check the library's faster one, which isn't proved.
fn share_no_factor(a: Integer, b: Integer) -> Bool {
  division = a.div_rem_truncated(b) else return a.abs().to_int() == 1
  share_no_factor(b, division.remainder)
}

test "every answer is in lowest terms, and is small if it can be" (x: Ratio, y: Ratio, z: Ratio) {
  (a, b) = (x.fraction().mul(y.fraction()), z.fraction().mul(y.fraction()))
  for answer in [a, a.neg(), a.add(b), a.sub(b), a.mul(b), a.div(b) else b] {
    expect share_no_factor(answer.numerator(), answer.denominator())
    fits = [answer.numerator().abs(), answer.denominator()].all(part => part.to_int() is not none)
    expect (answer.form is :small(_, _)) == fits
  }
}

test "a large common factor is taken out" (x: Ratio, factor: NonZero) {
  common = Integer.from_int(factor).shl(70)
  expect Fraction.from_big(common.mul_int(x.top), common.mul_int(x.bottom)) == x.fraction()
}

test "equal numbers are equal however they were reached" (x: Ratio, y: Ratio, z: Ratio) {
  (a, b, c) = (x.fraction(), y.fraction(), z.fraction())
  expect a.add(b).sub(b) == a
  expect a.add(b).add(c) == c.add(b).add(a)
  expect a.mul(b.add(c)) == a.mul(b).add(a.mul(c))
  expect b.is_zero() or a.mul(b).div(b) == a
}

type Operation = add | sub | mul | div

fn Operation.apply(self, left: Fraction, right: Fraction) -> Fraction {
  match self {
    :add => left.add(right)
    :sub => left.sub(right)
    :mul => left.mul(right)
    :div => left.div(right) else panic("the divisor isn't zero")
  }
}

type Power = Int where -40 <= it <= 40

// With so few primes, two of these nearly always have factors to cancel.
type Powers { factor: i8, of_primes: [Power; 4] }

fn Powers.fraction(self) -> Fraction {
  var top = Integer.from_int(@factor), bottom = Integer.from_int(1)
  for at, prime in [2, 3, 7, 1_000_003] {
    top = top.mul(Integer.from_int(prime).pow(max(@of_primes[at], 0)))
    bottom = bottom.mul(Integer.from_int(prime).pow(max(-@of_primes[at], 0)))
  }

  Fraction.from_big(top, bottom) else panic("it isn't zero")
}

test "canceling early gives the same form as reducing at the end" (x: Powers, y: Powers) {
  left = x.fraction()
  for right in [y.fraction(), y.fraction().sub(left), left.neg()] {
    (a, b, c, d) = (left.numerator(), left.denominator(), right.numerator(), right.denominator())
    expect Fraction.from_big(a.mul(d).add(c.mul(b)), b.mul(d)) == left.add(right)
    expect Fraction.from_big(a.mul(c), b.mul(d)) == left.mul(right)
    expect Fraction.from_big(a.mul(d), b.mul(c)) == left.div(right)
  }
}

// Every total, weight and pivot comes from these operations. If one of them takes time that's
// quadratic in the long fraction's 100,000 bits, the test runs out of steps.
test "any operation on a long fraction and a short one is quick" {
  (operation, is_long_first) = (each(Operation.all), each(true, false))
  (top, bottom) = (Integer.from_int(6).pow(38_700), Integer.from_int(35).pow(19_500))
  long = Fraction.from_big(top, bottom) else panic("it isn't zero")
  var rng = random.new(1)
  for _ in 0..1000 {
    short = Fraction(1 + rng.below(1 << 40), 1 + rng.below(1 << 40))
    (left, right) = if is_long_first { (long, short) } else { (short, long) }
    expect operation.apply(left, right).compare(short) != 0
  }
}

test "compare agrees with cross multiplication" (x: Ratio, y: Ratio) {
  (left, right) = (i128(x.top) * y.bottom, i128(y.top) * x.bottom)
  order = if left < right { -1 } else if left == right { 0 } else { 1 }
  expect x.fraction().compare(y.fraction()) == order * x.bottom.sign() * y.bottom.sign()
}

expect Fraction.from_float(-0.375) == Fraction(-3, 8)
expect Fraction.from_float(0.1) == Fraction(3_602_879_701_896_397, 1 << 55)
expect Fraction.from_float(F64.infinity()) is none and Fraction.from_float(0.0 / 0.0) is none
expect Fraction(1, 3).to_float() == 1.0 / 3.0

test "a finite float comes back unchanged" (any_float: F64) {
  for number in [any_float, F64.max_value(), F64.from_bits(1), -0.0] {
    expect Fraction.from_float(number)?.to_float() == if number.is_finite() { number } else { none }
  }
}

test "a fraction that's too large has no float" {
  most = Fraction.from_float(F64.max_value()) else panic("it's finite")
  expect most.add(most).to_float() is none
}
