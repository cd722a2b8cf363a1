// Why a range can be worked out from its two ends, without listing the amounts between them.
import ./rational { Rational }

pub spec data Bounds { low: Rational, high: Rational }

// Whether these are the least and the greatest of the amounts.
pub spec fn Bounds.span(self, amounts: [Rational]) -> Bool {
  opaque
  amounts.has(@low)
    and amounts.has(@high)
    and every amount in amounts { @low.is_at_most(amount) and amount.is_at_most(@high) }
}

// Each way to add one of the first to one of the second.
pub spec fn sums(first: [Rational], second: [Rational]) -> [Rational] {
  opaque
  first.flat_map(a => second.map(b => a.plus(b)))
}

pub spec fn scaled(amounts: [Rational], factor: Rational) -> [Rational] {
  opaque
  amounts.map(amount => amount.times(factor))
}

pub spec fn only(amount: Rational) -> Bounds { Bounds { low: amount, high: amount } }

pub spec fn Bounds.plus(self, other: Bounds) -> Bounds {
  Bounds { low: @low.plus(other.low), high: @high.plus(other.high) }
}

pub spec fn Bounds.times(self, factor: Rational) -> Bounds {
  Bounds { low: @low.times(factor), high: @high.times(factor) }
}

pub spec fn Bounds.widened_to(self, other: Bounds) -> Bounds {
  Bounds {
    low: if @low.is_at_most(other.low) { @low } else { other.low },
    high: if other.high.is_at_most(@high) { @high } else { other.high },
  }
}

pub proof fn span_of_one(amount: Rational) {
  about only(amount)
  claim only(amount).span([amount])
}

pub proof fn span_of_sums(a: Bounds, first: [Rational], b: Bounds, second: [Rational]) {
  require a.span(first), b.span(second)

  about a.span(first), b.span(second), sums(first, second)
  claim a.plus(b).span(sums(first, second))

  // No sum is below that of the two lows, or above that of the two highs.
  prove every x in first {
    every y in second {
      a.plus(b).low.is_at_most(x.plus(y)) and x.plus(y).is_at_most(a.plus(b).high)
    }
  } by {
    rational.sums_keep_order(a.low, x, b.low, y)
    rational.sums_keep_order(x, a.high, y, b.high)
  }
}

pub proof fn span_of_scaled(ends: Bounds, amounts: [Rational], factor: Rational) {
  require ends.span(amounts)

  about ends.span(amounts), scaled(amounts, factor)
  claim ends.times(factor).span(scaled(amounts, factor))

  wide = ends.times(factor)

  // A factor is never negative, so each end stays an end.
  prove every amount in amounts {
    wide.low.is_at_most(amount.times(factor)) and amount.times(factor).is_at_most(wide.high)
  } by {
    rational.scaling_keeps_order(ends.low, amount, factor)
    rational.scaling_keeps_order(amount, ends.high, factor)
  }
}

pub proof fn span_of_either(a: Bounds, first: [Rational], b: Bounds, second: [Rational]) {
  require a.span(first), b.span(second)

  about a.span(first), b.span(second), a.widened_to(b)
  claim a.widened_to(b).span(first + second)

  wide = a.widened_to(b)

  // Each amount is within its own bounds, and both of those are within the wider ones.
  prove every amount in first + second {
    wide.low.is_at_most(amount) and amount.is_at_most(wide.high)
  } by {
    rational.order_carries_over(wide.low, a.low, amount)
    rational.order_carries_over(wide.low, b.low, amount)
    rational.order_carries_over(amount, a.high, wide.high)
    rational.order_carries_over(amount, b.high, wide.high)
  }
}
