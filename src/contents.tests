import ./fixtures { catalog_of, for_two, number, recipe_of, sheet_of }
import ./sheets { Component }
import ./units { StatedWeights }

fn between(low: Str, high: Str) -> Range { Range { low: number(low), high: number(high) } }

test "salt from a dish, its sauce and a supplier's sheet is added up, and scaled to the box" {
  made_of: List<Component> = [
    Component { ingredient: "beans", name: "Beans", percent: number("90") },
    Component { ingredient: "salt", name: "Salt", percent: number("10") },
  ]
  bowl = recipe_of("Bowl", "6 serving", ["3 g salt", "100 g Sauce"])
  sauce = recipe_of("Sauce", "1 kg", ["20 g salt", "400 g miso"])
  known = catalog_of([bowl, sauce], [sheet_of("salt"), Sheet { ..sheet_of("miso"), made_of }])

  box = of_dish(known, for_two("Bowl"))
  expect box.amount(:grams_of("salt")) == between("3", "3")  // A third of 3 + 2 + 4.
  expect box.amount(:grams_of("beans")) == between("12", "12")
  expect box.amount(:grams_of("miso")) == between("0", "0")
  expect box.amount(:nutrient(:fat)) == between("1.5", "1.5")
}

test "a substitute replaces its line, and isn't added to it" {
  toast = recipe_of("Toast", "2 serving", ["5 g oil", "30 g butter or 20 g oil"])
  box = of_dish(catalog_of([toast], [sheet_of("butter"), sheet_of("oil")]), for_two("Toast"))
  expect box.amount(:grams_of("butter")) == between("0", "30")
  expect box.amount(:grams_of("oil")) == between("5", "25")
  expect box.amount(:nutrient(:fat)) == between("2.5", "3.5")
}

test "the range covers every valid sheet" {
  eggs = ["50", "65"].map(grams => sheet_of("egg", stated: StatedWeights {
    grams_per_piece: number(grams),
  }))

  known = catalog_of([recipe_of("Omelet", "1 serving", ["2 piece egg"])], eggs)
  expect of_dish(known, for_two("Omelet")).amount(:grams_of("egg")) == between("200", "260")
}

test "100 levels of thirds, with 3^100 paths, lose nothing" {
  levels = List.filled_by(101, level => {
    line = if level == 100 { "1 g salt" } else { "1/3 serving R{level + 1}" }
    recipe_of("R{level}", "1 serving", [line, line, line])
  })

  box = of_dish(catalog_of(levels, [sheet_of("salt")]), for_two("R0"))
  expect box.amount(:grams_of("salt")) == between("6", "6")
}
