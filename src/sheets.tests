import ./fixtures { day, number, sheet_of }

const soy_sauce = [
  `{"id": "S-1", "ingredient": "soy-sauce", "name": "Soy sauce", "supplier": "Acme",`,
  `"valid_from": "2027-01-04", "valid_until": "2027-01-10", "grams_per_ml": 1.2,`,
  `"allergens": ["Soy", " WHEAT "], "may_contain": ["sesame"], "per_100g": {"energy_kcal": 53,`,
  `"fat": 2, "saturates": 1, "carbohydrate": 5, "sugars": 3, "protein": 8, "salt": 14},`,
  `"made_of": [{"ingredient": "extract", "name": "Soy extract", "percent": 85.5},`,
  `{"ingredient": "salt", "name": "Salt", "percent": 14.5}]}`,
].join(" ")

test "a sheet is read from JSON" {
  sheet = json.decode_strict<Sheet>(soy_sauce)
  expect sheet.stated.value.grams_per_ml == number("1.2")
  expect Nutrient.all.map(nutrient => sheet.per_100g.amount_of(nutrient))
    == ["53", "2", "1", "5", "3", "8", "14"].map(number)
  expect sheet.warnings() == [
    Warning { presence: :contains, allergen: "soy" },
    Warning { presence: :contains, allergen: "wheat" },
    Warning { presence: :may_contain, allergen: "sesame" },
  ]
}

test "a sheet that leaves something in doubt is refused" {
  (right, wrong) = each(
    (`"allergens": ["Soy", " WHEAT "],`, ""),
    (`["Soy", " WHEAT "]`, "null"),
    (`"may_contain"`, `"traces"`),
    (`"may_contain"`, `"allergens"`),
    (`"fat": 2,`, ""),
    (`"fat": 2,`, `"fat": 101,`),
    ("85.5", "85"),
    ("2027-01-10", "2027-02-30"),
    ("2027-01-10", "2026-01-10"),
    ("Soy sauce", `Soy\nsauce`),
  )
  expect json.decode_strict<Sheet>(soy_sauce.replace(right, wrong)) fails json.Error { .. }
}

test "a sheet is valid on its first and last days, and not outside them" {
  sheet = json.decode_strict<Sheet>(soy_sauce)
  expect sheet.is_valid_on(day("2027-01-04")) and sheet.is_valid_on(day("2027-01-10"))
  expect not sheet.is_valid_on(day(each("2027-01-03", "2027-01-11", "2026-02-05", "2028-01-05")))
}

test "a sheet with no last day doesn't expire" {
  expect sheet_of("salt").is_valid_on(day("9999-12-31"))
}

test "case and spaces are ignored in allergens beyond ASCII too" {
  expect allergen_name(each("sésame", "SÉSAME", "\u{a0}Sésame\u{2003}")) == "sésame"
}

// The claims name allergens by `allergen_name`, so they'd still hold if it dropped a word.
test "no part of an allergen's name is lost" (written: Name) {
  expect allergen_name("Cereals (Wheat, barley) & 2 more") == "cereals (wheat, barley) & 2 more"
  expect unicode.name_key(allergen_name(written)) == unicode.name_key(written)
}
