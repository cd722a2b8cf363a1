// Exact numbers that are never negative. A third of a batch stays a third through any depth of
// sauces, and nothing is rounded until it's printed.
import big { Nat }
import ./rational { Rational }

// It's kept in lowest terms, so `==` compares values.
pub type Fraction { pub readonly numerator: Nat, pub readonly denominator: Nat }
  claim not @denominator.is_zero()

pub type Positive = Fraction where not it.is_zero(), "must be more than 0"

pub type Rounding = down | nearest | up

pub spec fn Fraction.top(self) -> Int { @numerator.value() }
pub spec fn Fraction.bottom(self) -> Int { @denominator.value() }
pub spec fn Fraction.exact(self) -> Rational { rational.of(@top(), @bottom()) }

// Whether this number equals top / bottom.
pub spec fn Fraction.is_ratio(self, top: Int, bottom: Int) -> Bool {
  @top() * bottom == top * @bottom()
}

pub fn whole(number: u64) -> Fraction {
  claim result.exact() == rational.of(number, 1)

  Fraction { numerator: Nat.from_u64(number), denominator: Nat.from_u64(1) }
}

pub fn ratio(numerator: u64, denominator: u64) -> Fraction {
  require denominator > 0
  claim result.exact() == rational.of(numerator, denominator)

  reduced(Nat.from_u64(numerator), Nat.from_u64(denominator))
}

fn reduced(numerator: Nat, denominator: Nat) -> Fraction {
  require not denominator.is_zero()
  claim result.is_ratio(numerator.value(), denominator.value())
  claim result.is_zero() == numerator.is_zero()
  claim result.exact() == rational.of(numerator.value(), denominator.value()) by {
    rational.equal_ratios(result.top(), result.bottom(), numerator.value(), denominator.value())
  }

  common = numerator.gcd(denominator)
  Fraction {
    numerator: without_factor(numerator, common),
    denominator: without_factor(denominator, common),
  }
}

fn without_factor(number: Nat, factor: Nat) -> Nat {
  claim result.value() * factor.value() == number.value() and factor.value() > 0

  division = number.div_rem(factor) else panic("a denominator's factor isn't 0")
  if not division.remainder.is_zero() { panic("a common factor leaves no remainder") }
  division.quotient
}

pub fn Fraction.is_zero(self) -> Bool { @numerator.is_zero() }

pub fn Fraction.is_at_most(self, other: Fraction) -> Bool {
  claim result == (@top() * other.bottom() <= other.top() * @bottom())
  claim result == @exact().is_at_most(other.exact())

  proof rational.order_of(@top(), @bottom(), other.top(), other.bottom())
  @numerator.mul(other.denominator).compare(other.numerator.mul(@denominator)) <= 0
}

pub fn Fraction.plus(self, other: Fraction) -> Fraction {
  claim result.is_ratio(
    @top() * other.bottom() + other.top() * @bottom(),
    @bottom() * other.bottom(),
  )
  claim result.exact() == @exact().plus(other.exact())

  proof rational.sum_of(@top(), @bottom(), other.top(), other.bottom())
  numerator = @numerator.mul(other.denominator).add(other.numerator.mul(@denominator))
  reduced(numerator, @denominator.mul(other.denominator))
}

pub fn Fraction.times(self, other: Fraction) -> Fraction {
  claim result.is_ratio(@top() * other.top(), @bottom() * other.bottom())
  claim result.exact() == @exact().times(other.exact())

  proof rational.product_of(@top(), @bottom(), other.top(), other.bottom())
  reduced(@numerator.mul(other.numerator), @denominator.mul(other.denominator))
}

pub fn Fraction.divided_by(self, other: Positive) -> Fraction {
  claim result.is_ratio(@top() * other.bottom(), @bottom() * other.top())
  claim result.exact() == @exact().divided_by(other.exact())

  proof rational.quotient_of(@top(), @bottom(), other.top(), other.bottom())
  reduced(@numerator.mul(other.denominator), @denominator.mul(other.numerator))
}

pub fn Fraction.rounded(self, rounding: Rounding) -> Nat {
  claim match rounding {
    :down => 0 <= @top() - result.value() * @bottom() < @bottom()
    :up => 0 <= result.value() * @bottom() - @top() < @bottom()
    :nearest => -@bottom() < 2 * (result.value() * @bottom() - @top()) <= @bottom()
  }

  division = @numerator.div_rem(@denominator) else panic("a denominator isn't 0")
  left_over = division.remainder
  goes_up = match rounding {
    :down => false
    :nearest => left_over.add(left_over).compare(@denominator) >= 0
    :up => not left_over.is_zero()
  }

  if goes_up { division.quotient.add(Nat.from_u64(1)) } else { division.quotient }
}

// The number with exactly this many digits after the point.
pub fn Fraction.to_fixed(self, places: u8, rounding: Rounding) -> Text {
  digits = @times(power_of_ten(places)).rounded(rounding).decimal().pad_start(Int(places) + 1, '0')
  point = digits.size - places
  if places == 0 { digits } else { "{digits[..point]}.{digits[point..]}" }
}

fn power_of_ten(exponent: Int) -> Fraction {
  power = Nat.from_u64(10).pow(exponent.abs())
  if exponent < 0 { reduced(Nat.from_u64(1), power) } else { reduced(power, Nat.from_u64(1)) }
}

pub Fraction is Shown {
  fn text(self) -> Text { "{@numerator}/{@denominator}" }
}

pub Fraction is FromText {
  is_number = true
  misfit = "must be a number that isn't negative, or a fraction such as 1/3"

  fn read(text: Str) -> Fraction? {
    (above, some(below)) = text.cut('/') else return read_decimal(text)
    denominator = try Nat.parse_decimal(below)
    if denominator.is_zero() { none } else { reduced(try Nat.parse_decimal(above), denominator) }
  }
}

// This covers every float that a server could write. With no limit, the few bytes of 1e999999999
// would fill the memory.
const max_exponent = 400

fn read_decimal(text: Str) -> Fraction? {
  lower_case = text.lower_ascii()
  (mantissa, written_exponent) = lower_case.cut('e')
  exponent = try (written_exponent else "0").to_int()
  (units, after_point) = mantissa.cut('.')
  decimals = after_point else "0"
  if units.is_empty() or decimals.is_empty() { return none }
  if not -max_exponent <= exponent <= max_exponent { return none }

  digits = try Nat.parse_decimal("{units}{decimals}")
  reduced(digits, Nat.from_u64(1)).times(power_of_ten(exponent - decimals.size))
}
