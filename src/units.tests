import ./fixtures { number, quantity }

test "weights need nothing stated" {
  (written, grams) = each(
    ("250 mg", "0.25"),
    ("7 g", "7"),
    ("1.5 kg", "1500"),
    ("16 oz", "453.59237"),
    ("2 lb", "907.18474"),
  )
  expect quantity(written).grams(StatedWeights {}) == number(grams)
}

test "a volume is weighed by its density" {
  oil = StatedWeights { grams_per_ml: number("0.92") }
  expect quantity(each("2 tbsp", "6 tsp", "30 ml", "0.03 l")).grams(oil) == number("27.6")
}

test "pieces and servings each have their own weight, which doesn't stand in for a density" {
  lime = StatedWeights { grams_per_piece: number("60"), grams_per_serving: number("20") }
  expect quantity("1/2 piece").grams(lime) == number("30")
  expect quantity("2 serving").grams(lime) == number("40")
  expect quantity("1 tsp").grams(lime) is none
}

test "a share of a batch in the same dimension needs nothing stated" {
  expect quantity("2 tbsp").share_of(quantity("1 l"), StatedWeights {}) == number("0.03")
  expect quantity("2 serving").share_of(quantity("6 serving"), StatedWeights {}) == number("1/3")
}

test "a share between volume and weight needs a density, either way round" {
  syrup = StatedWeights { grams_per_ml: number("1.25") }
  expect quantity("2 tbsp").share_of(quantity("1 kg"), syrup) == number("0.0375")
  expect quantity("250 g").share_of(quantity("1 l"), syrup) == number("0.2")
  expect quantity("2 tbsp").share_of(quantity("1 kg"), StatedWeights {}) is none
  expect quantity("250 g").share_of(quantity("1 l"), StatedWeights {}) is none
}
