import json

test "numbers are read exactly, however they're written" {
  expect Fraction.read(each("0.25", "1/4", "2/8", "25e-2", "2.5E-1", "0.025e+1")) == ratio(1, 4)
  expect json.decode<List<Fraction>>(`[0.1, "1/3", 2, 1e-05]`)
    == [ratio(1, 10), ratio(1, 3), whole(2), ratio(1, 100_000)]
}

test "what isn't an amount is refused" {
  text = each("", ".", "1.", ".5", "-1", "1/0", "1/", "1.5/2", "1 1/2", "1,5", "1e", "1e999999999")
  expect Fraction.read(text) is none
}

test "thirds and tenths add up exactly" {
  expect ratio(1, 3).plus(ratio(1, 3)).plus(ratio(1, 3)) == whole(1)
  expect ratio(1, 10).plus(ratio(2, 10)) == ratio(3, 10)
}

test "dividing undoes multiplying, even past 64 bits" (a: u64, b: u64, c: u64) {
  if b == 0 or c == 0 { return }
  expect whole(a).times(ratio(b, c)).divided_by(ratio(b, c)) == whole(a)
}

test "each way of rounding" {
  expect Rounding.all.map(way => ratio(1, 3).to_fixed(2, way)) == ["0.33", "0.33", "0.34"]
  expect Rounding.all.map(way => ratio(5, 2).to_fixed(0, way)) == ["2", "3", "3"]
  expect Rounding.all.map(way => ratio(999, 100).to_fixed(1, way)) == ["9.9", "10.0", "10.0"]
  expect whole(0).to_fixed(2, each(Rounding.all)) == "0.00"
}
