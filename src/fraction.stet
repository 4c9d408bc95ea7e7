// Exact fractions of any size. One that fits in two Ints allocates nothing.
import big { Integer }

type Numerator = Int where it > Int.min_value()
type Denominator = Int where it > 0

data Large { numerator: Integer, denominator: Integer }
  where not denominator.negative and not denominator.is_zero()

// A fraction is in lowest terms, and is `large` only if it can't be `small`. So each number has one
// form, which is what lets `==` compare the parts.
type Form = small(Numerator, Denominator) | large(Frozen<Large>)

pub type Fraction { form: Form }

Fraction is Equal

// Prints as "3" or "-3/4".
Fraction is Shown {
  fn text(self) -> Text {
    if @is_whole() { "{@numerator()}" } else { "{@numerator()}/{@denominator()}" }
  }
}

// The numerator and denominator as claims see them, with no limit on their size.
pub spec fn Fraction.top(self) -> Int {
  match @form {
    :small(numerator, _) => numerator
    :large(large) => large.numerator.value()
  }
}

pub spec fn Fraction.bottom(self) -> Int {
  claim result > 0

  match @form {
    :small(_, denominator) => denominator
    :large(large) => large.denominator.value()
  }
}

// Whether this is the number top / bottom.
pub spec fn Fraction.equals(self, top: Int, bottom: Int) -> Bool {
  @top() * bottom == top * @bottom()
}

// `Fraction(3)` is 3, and `Fraction(3, 4)` is three quarters.
pub fn Fraction.new(numerator: Int, denominator: Int = 1) -> Fraction {
  require denominator != 0
  claim result.equals(numerator, denominator)
  claim if denominator == 1 and numerator > Int.min_value() { result.bottom() == 1 }

  reduce(numerator, denominator)
}

// Returns none if the denominator is zero.
pub fn Fraction.from_big(numerator: Integer, denominator: Integer) -> Fraction? {
  claim (result is none) == (denominator.value() == 0)
  claim if result is some(fraction) { fraction.equals(numerator.value(), denominator.value()) }

  if denominator.is_zero() { none } else { reduce_big(numerator, denominator) }
}

// The float's exact value, so 0.1 is a little over a tenth. Returns none for an infinity or a NaN.
pub fn Fraction.from_float(number: F64) -> Fraction? {
  // A float has 53 significant bits, so the scaled mantissa is a whole number.
  (mantissa, exponent) = number.frexp()
  whole = try Integer.from_float(mantissa * F64(1 << 53))
  shift = exponent - 53
  reduce_big(whole.shl(max(shift, 0)), Integer.from_int(1).shl(max(-shift, 0)))
}

// The nearest float, or none if that would be infinite.
pub fn Fraction.to_float(self) -> F64? { @numerator().divide_to_float(@denominator()) }

// The numerator in lowest terms, which has the fraction's sign.
pub fn Fraction.numerator(self) -> Integer {
  claim result.value() == @top()

  match @form {
    :small(numerator, _) => Integer.from_int(numerator)
    :large(large) => large.numerator
  }
}

// The denominator in lowest terms, which is positive.
pub fn Fraction.denominator(self) -> Integer {
  claim result.value() == @bottom()

  match @form {
    :small(_, denominator) => Integer.from_int(denominator)
    :large(large) => large.denominator
  }
}

// Returns -1, 0 or 1.
pub fn Fraction.sign(self) -> Int {
  claim result == if @top() < 0 { -1 } else if @top() == 0 { 0 } else { 1 }

  match @form {
    :small(numerator, _) => numerator.sign()
    :large(large) => large.numerator.compare(Integer.from_int(0))
  }
}

pub fn Fraction.is_zero(self) -> Bool {
  claim result == (@top() == 0)

  @sign() == 0
}

pub fn Fraction.is_whole(self) -> Bool {
  claim result == (@bottom() == 1)

  match @form {
    :small(_, denominator) => denominator == 1
    :large(large) => large.denominator.to_int() == 1
  }
}

pub fn Fraction.neg(self) -> Fraction {
  claim result.top() == -@top() and result.bottom() == @bottom()

  match @form {
    :small(numerator, denominator) => Fraction { form: :small(-numerator, denominator) }
    :large(large) => from_lowest_terms(large.numerator.neg(), copy large.denominator)
  }
}

// Multiplies by 1 or -1, which needs no reducing.
internal fn Fraction.times_sign(self, sign: Int) -> Fraction {
  require sign == 1 or sign == -1
  claim result.top() == sign * @top() and result.bottom() == @bottom()

  if sign == 1 { self } else { @neg() }
}

pub fn Fraction.add(self, other: Fraction) -> Fraction {
  claim result.equals(@top() * other.bottom() + other.top() * @bottom(), @bottom() * other.bottom())

  if @form is :small(a, b) and other.form is :small(c, d) {
    return reduce(i128(a) * d + i128(c) * b, i128(b) * d)
  }

  add_big(@numerator(), @denominator(), other.numerator(), other.denominator())
}

pub fn Fraction.sub(self, other: Fraction) -> Fraction {
  claim result.equals(@top() * other.bottom() - other.top() * @bottom(), @bottom() * other.bottom())

  @add(other.neg())
}

pub fn Fraction.mul(self, other: Fraction) -> Fraction {
  claim result.equals(@top() * other.top(), @bottom() * other.bottom())

  if @form is :small(a, b) and other.form is :small(c, d) {
    return reduce(i128(a) * c, i128(b) * d)
  }

  multiply_big(@numerator(), @denominator(), other.numerator(), other.denominator())
}

// Returns none if `divisor` is zero.
pub fn Fraction.div(self, divisor: Fraction) -> Fraction? {
  claim (result is none) == (divisor.top() == 0)
  claim if result is some(quotient) {
    quotient.equals(@top() * divisor.bottom(), @bottom() * divisor.top())
  }

  if divisor.is_zero() { return none }
  if @form is :small(a, b) and divisor.form is :small(c, d) {
    return reduce(i128(a) * d, i128(b) * c)
  }

  multiply_big(@numerator(), @denominator(), divisor.denominator(), divisor.numerator())
}

// Returns -1, 0 or 1, as this is less than, equal to or greater than `other`.
pub fn Fraction.compare(self, other: Fraction) -> Int {
  spec difference = @top() * other.bottom() - other.top() * @bottom()

  claim result == if difference < 0 { -1 } else if difference == 0 { 0 } else { 1 }

  @sub(other).sign()
}

fn reduce(numerator: i128, denominator: i128) -> Fraction {
  require denominator != 0
  claim result.equals(numerator, denominator)

  limit = i128(Int.max_value())
  if not (-limit <= numerator <= limit and -limit <= denominator <= limit) {
    return reduce_big(Integer.from_i128(numerator), Integer.from_i128(denominator))
  }

  (top, bottom) = (Int(numerator), Int(denominator))
  if bottom == 1 { return Fraction { form: :small(top, 1) } }
  common = top.gcd(bottom) * bottom.sign()
  Fraction { form: :small(top / common, bottom / common) }
}

fn reduce_big(numerator: Integer, denominator: Integer) -> Fraction {
  require not denominator.is_zero()
  claim result.equals(numerator.value(), denominator.value())

  (top, bottom, _) = cancel(numerator, denominator)
  from_lowest_terms(top, bottom)
}

// A gcd takes quadratic time if both numbers are long. So the next two functions take fractions in
// lowest terms, and cancel before they multiply (Knuth, TAOCP 4.5.1). A long fraction and a short
// one then take linear time.

// Returns a/b + c/d.
fn add_big(a: Integer, b: Integer, c: Integer, d: Integer) -> Fraction {
  require not b.is_zero(), not d.is_zero()
  claim result.equals(a.value() * d.value() + c.value() * b.value(), b.value() * d.value())

  // Only a factor that the denominators share can cancel with the new numerator.
  (b_rest, d_rest, common) = cancel(b, d)
  (top, common_rest, _) = cancel(a.mul(d_rest).add(c.mul(b_rest)), common)
  from_lowest_terms(top, b_rest.mul(d_rest).mul(common_rest))
}

// Returns a/b times c/d.
fn multiply_big(a: Integer, b: Integer, c: Integer, d: Integer) -> Fraction {
  require not b.is_zero(), not d.is_zero()
  claim result.equals(a.value() * c.value(), b.value() * d.value())

  (a_rest, d_rest, _) = cancel(a, d)
  (c_rest, b_rest, _) = cancel(c, b)
  from_lowest_terms(a_rest.mul(c_rest), b_rest.mul(d_rest))
}

// Divides both numbers by their greatest common factor, and returns them and then that factor. It
// has the sign of `bottom`, so what's left of that is positive.
fn cancel(top: Integer, bottom: Integer) -> (Integer, Integer, Integer) {
  require not bottom.is_zero()
  claim result.0.value() * result.2.value() == top.value()
  claim result.1.value() * result.2.value() == bottom.value()

  common = Integer.from_sign_and_magnitude(bottom.negative, top.magnitude.gcd(bottom.magnitude))
  (divide_exactly(top, common), divide_exactly(bottom, common), common)
}

// The library's gcd isn't proved, so this checks that it really divides.
fn divide_exactly(number: Integer, divisor: Integer) -> Integer {
  claim result.value() * divisor.value() == number.value()

  division = number.div_rem_truncated(divisor) else panic("a common divisor is zero")
  if not division.remainder.is_zero() { panic("a common divisor leaves a remainder") }
  division.quotient
}

fn from_lowest_terms(take numerator: Integer, take denominator: Integer) -> Fraction {
  claim result.top() == (old numerator).value() and result.bottom() == (old denominator).value()

  if numerator.to_int() is some(top)
      and top > Int.min_value()
      and denominator.to_int() is some(bottom) {
    return Fraction { form: :small(top, bottom) }
  }

  Fraction { form: :large(Frozen.of(Large { numerator, denominator })) }
}
