import ./fixtures { catalog_of, for_two, number, recipe_of, sheet_of }
import ./fraction
import ./sheets { Sheet }

fn printed(known: Catalog, recipe: Str) -> Text {
  dish_text(known, for_two(recipe), labels.for_dish(known, for_two(recipe)))
}

test "a whole label" {
  known = catalog_of(
    [
      recipe_of("Toast", "4 serving", ["200 g bread", "20 g Spread", "10 g jam or 10 g Spread"]),
      recipe_of("Spread", "1 kg", ["1 kg butter", "1 g salt"]),
    ],
    [
      Sheet { ..sheet_of("bread", ["Wheat"]), may_contain: ["Sesame"] },
      sheet_of("butter", ["Milk"]),
      sheet_of("jam"),
      sheet_of("salt"),
    ],
  )
  expect printed(known, "Toast") == """
    == Toast, 2 servings ==
    Ingredients in the box, by weight:
      bread   100.0 g
      butter  10.0 to 15.0 g
      jam     0.0 to 5.0 g
      salt    0.0 to 0.1 g
    Nutrition per serving:
      Energy                51 to 52 kcal
      Fat                   5.7 to 5.8 g
        of which saturates  0.0 g
      Carbohydrate          0.0 g
        of which sugars     0.0 g
      Protein               0.0 g
      Salt                  0.00 g
    Allergens: milk, wheat
      milk
        Toast > Spread > butter [Acme, sheet butter-1]
        Toast > Spread (instead of jam) > as above
      wheat
        Toast > bread [Acme, sheet bread-1]
    May contain: sesame
      sesame
        Toast > bread [Acme, sheet bread-1]

    """
}

test "substitutes' allergens and traces are printed, even from inside another substitute" {
  known = catalog_of(
    [
      recipe_of("Bowl", "2 serving", ["9 g oil or 9 g ghee or 9 g Pesto"]),
      recipe_of("Pesto", "1 kg", ["1 g oil or 1 g cashews"]),
    ],
    [
      sheet_of("oil"),
      Sheet { ..sheet_of("ghee"), may_contain: ["Soy"] },
      Sheet { ..sheet_of("cashews", ["Tree nuts"]), may_contain: ["Peanuts"] },
    ],
  )
  expect printed(known, "Bowl").ends_with("""
    Allergens: tree nuts
      tree nuts
        Bowl > Pesto (instead of oil) > cashews (instead of oil) [Acme, sheet cashews-1]
    May contain: peanuts, soy
      peanuts
        Bowl > Pesto (instead of oil) > cashews (instead of oil) [Acme, sheet cashews-1]
      soy
        Bowl > ghee (instead of oil) [Acme, sheet ghee-1]

    """)
}

test "a chain names the food whose sheet gives the allergen, and not another that may be packed" {
  known = catalog_of(
    [recipe_of("Fry", "2 serving", ["9 g oil"])],
    [
      Sheet { ..sheet_of("oil"), id: "S-1", name: "Sunflower oil" },
      Sheet { ..sheet_of("oil", ["peanuts"]), id: "G-1", name: "Groundnut oil", supplier: "Best" },
    ],
  )
  expect printed(known, "Fry").ends_with("""
    Allergens: peanuts
      peanuts
        Fry > Groundnut oil [Best, sheet G-1]
    May contain: none declared

    """)
}

test "a blocked dish shows each reason once, and no part of a label" {
  known = catalog_of(
    [
      recipe_of("Stew", "4 serving", [
        "1 g salt", "2 g salt", "1 tbsp oil", "1 l Stock", "9 g Roux",
      ]),
      recipe_of("Stock", "1 kg", ["1 serving Stew"]),
    ],
    [sheet_of("oil", ["sesame"])],
  )
  expect printed(known, "Stew") == """
    == Stew, 2 servings ==
    NO LABEL
      in Stew, ingredient salt has no sheet that's valid on 2027-01-11
      in Stew, ingredient oil is measured by the tbsp, but sheet oil-1 states no density (grams_per_ml)
      in Stew, recipe Stock is measured by the l, unlike its batch, but states no density (grams_per_ml)
      in Stew, recipe Roux isn't on the recipe server
      a recipe contains itself: Stew > Stock > Stew

    """
}

test "a printed range covers the exact one" (low: u32, extra: u16) {
  range = Range { low: fraction.ratio(low, 7000), high: fraction.ratio(u64(low) + extra + 1, 7000) }
  text = range_text(range, each(0, 1, 2))
  (from, some(to)) = text.cut_text(" to ") else panic("not a range")
  expect number(from).is_at_most(range.low) and range.high.is_at_most(number(to))
}

test "a fixed amount is rounded to the nearest, but never to nothing" {
  (amount, shown) = each(("12.34", "12.3"), ("0.05", "0.1"), ("0.049", "under 0.1"), ("0", "0.0"))
  expect range_text(Range { low: number(amount), high: number(amount) }, 1) == shown
}

test "an allergen is listed once, however its case and accents were typed" {
  (first, second, listed) = each(
    ("sésame", "Se\u{301}same", "sésame"),
    ("Eiweiß", "EIWEISS", "eiweiss"),
    ("αραχίδες", "ΑΡΑΧΊΔΕΣ", "αραχίδες"),
  )
  known = catalog_of(
    [recipe_of("Bowl", "2 serving", ["9 g paste", "9 g oil"])],
    [sheet_of("paste", [first]), sheet_of("oil", [second])],
  )
  expect printed(known, "Bowl").contains("\nAllergens: {listed}\n")
}
