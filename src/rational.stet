// The numbers that claims about amounts are made in. Unlike a Fraction, one can be any size.
pub spec type Rational { top: Int, bottom: Int } where top >= 0 and bottom > 0

// This gives lowest terms, by Euclid's algorithm, so `==` compares the values that it makes.
pub spec fn of(top: Int, bottom: Int) -> Rational {
  opaque

  decreases bottom
  claim if top >= 0 and bottom > 0 { result.top * bottom == top * result.bottom }

  if top <= 0 or bottom <= 0 { return Rational { top: 0, bottom: 1 } }
  if top % bottom == 0 { return Rational { top: top / bottom, bottom: 1 } }
  rest = of(bottom, top % bottom)
  Rational { top: top / bottom * rest.top + rest.bottom, bottom: rest.top }
}

pub spec fn zero() -> Rational { of(0, 1) }

pub spec fn Rational.plus(self, other: Rational) -> Rational {
  opaque
  of(@top * other.bottom + other.top * @bottom, @bottom * other.bottom)
}

pub spec fn Rational.times(self, other: Rational) -> Rational {
  opaque
  of(@top * other.top, @bottom * other.bottom)
}

pub spec fn Rational.divided_by(self, other: Rational) -> Rational {
  opaque
  of(@top * other.bottom, @bottom * other.top)
}

pub spec fn Rational.is_at_most(self, other: Rational) -> Bool {
  opaque
  @top * other.bottom <= other.top * @bottom
}

// ## The school rules for a/b and c/d

pub proof fn equal_ratios(a: Int, b: Int, c: Int, d: Int) {
  require a >= 0, b > 0, c >= 0, d > 0, a * d == c * b
  decreases b
  claim of(a, b) == of(c, d)

  whole = a / b
  prove (c - whole * d) * b == a % b * d
  prove c / d == whole

  if a % b > 0 { equal_ratios(b, a % b, d, c % d) }
}

pub proof fn sum_of(a: Int, b: Int, c: Int, d: Int) {
  require a >= 0, b > 0, c >= 0, d > 0
  claim of(a, b).plus(of(c, d)) == of(a * d + c * b, b * d)

  (x, y) = (of(a, b), of(c, d))
  equal_ratios(x.top * y.bottom + y.top * x.bottom, x.bottom * y.bottom, a * d + c * b, b * d)
}

pub proof fn product_of(a: Int, b: Int, c: Int, d: Int) {
  require a >= 0, b > 0, c >= 0, d > 0
  claim of(a, b).times(of(c, d)) == of(a * c, b * d)

  (x, y) = (of(a, b), of(c, d))
  equal_ratios(x.top * y.top, x.bottom * y.bottom, a * c, b * d)
}

pub proof fn quotient_of(a: Int, b: Int, c: Int, d: Int) {
  require a >= 0, b > 0, c > 0, d > 0
  claim of(a, b).divided_by(of(c, d)) == of(a * d, b * c)

  (x, y) = (of(a, b), of(c, d))
  equal_ratios(x.top * y.bottom, x.bottom * y.top, a * d, b * c)
}

pub proof fn order_of(a: Int, b: Int, c: Int, d: Int) {
  require a >= 0, b > 0, c >= 0, d > 0
  claim of(a, b).is_at_most(of(c, d)) == (a * d <= c * b)
}

// ## Order

pub proof fn order_carries_over(a: Rational, b: Rational, c: Rational) {
  claim if a.is_at_most(b) and b.is_at_most(c) { a.is_at_most(c) }
}

pub proof fn sums_keep_order(a: Rational, b: Rational, c: Rational, d: Rational) {
  require a.is_at_most(b), c.is_at_most(d)
  claim a.plus(c).is_at_most(b.plus(d))

  adding_keeps_order(a, b, c)
  adding_keeps_order(c, d, b)
}

proof fn adding_keeps_order(a: Rational, b: Rational, extra: Rational) {
  require a.is_at_most(b)
  claim a.plus(extra).is_at_most(b.plus(extra))

  order_of(
    a.top * extra.bottom + extra.top * a.bottom,
    a.bottom * extra.bottom,
    b.top * extra.bottom + extra.top * b.bottom,
    b.bottom * extra.bottom,
  )
}

pub proof fn scaling_keeps_order(a: Rational, b: Rational, factor: Rational) {
  require a.is_at_most(b)
  claim a.times(factor).is_at_most(b.times(factor))

  order_of(
    a.top * factor.top,
    a.bottom * factor.bottom,
    b.top * factor.top,
    b.bottom * factor.bottom,
  )
}

// ## Zero

pub proof fn adding_zero(top: Int, bottom: Int) {
  require top >= 0, bottom > 0
  claim of(top, bottom).plus(zero()) == of(top, bottom)
  claim zero().plus(of(top, bottom)) == of(top, bottom)

  sum_of(top, bottom, 0, 1)
}

pub proof fn scaling_zero(factor: Rational) { claim zero().times(factor) == zero() }

pub proof fn zero_plus_product(a: Rational, b: Rational) {
  about a.times(b)
  claim zero().plus(a.times(b)) == a.times(b)

  adding_zero(a.top * b.top, a.bottom * b.bottom)
}
