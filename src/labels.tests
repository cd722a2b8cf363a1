import ./fixtures { catalog_of, for_two, recipe_of, sheet_of }
import ./sheets { Component, Sheet }

test "ingredients go by their greatest weight, then their least, then their names" {
  salad = recipe_of("Salad", "2 serving", [
    "5 g dill",
    "5 g basil or 20 g mint",
    "5 g chives",
    "10 g kale",
  ])
  known = catalog_of([salad], ["basil", "chives", "dill", "kale", "mint"].map(id => sheet_of(id)))
  :labeled(label) = for_dish(known, for_two("Salad")) else panic("blocked")
  expect label.ingredients.map(listed => listed.id) == ["mint", "kale", "chives", "dill", "basil"]
}

// A food that's all salt, which its sheet calls by this name.
fn salt_called(name: Name, food: Str) -> Sheet {
  salt = Component { ingredient: "salt", name, percent: fraction.whole(100) }
  Sheet { ..sheet_of(food), made_of: [salt] }
}

test "an ingredient has the name that's nearest to the dish, and the first if two are as near" {
  (first, second, name) = each(
    ("1 g Brine", "1 g flakes", "Flaky salt"),
    ("1 g flakes", "1 g Brine", "Flaky salt"),
    ("1 g rocks", "1 g flakes", "Rock salt"),
  )
  known = catalog_of(
    [recipe_of("Soup", "2 serving", [first, second]), recipe_of("Brine", "1 g", ["1 g rocks"])],
    [salt_called("Flaky salt", "flakes"), salt_called("Rock salt", "rocks")],
  )
  :labeled(label) = for_dish(known, for_two("Soup")) else panic("blocked")
  expect label.ingredients.map(listed => listed.name) == [name]
}
