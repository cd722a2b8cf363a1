import ./fixtures { catalog_of, for_two, recipe_of, sheet_of }

test "ingredients go by their greatest weight, then their least, then their names" {
  salad = recipe_of("Salad", "2 serving", [
    "5 g dill",
    "5 g basil or 20 g mint",
    "5 g chives",
    "10 g kale",
  ])
  known = catalog_of([salad], ["basil", "chives", "dill", "kale", "mint"].map(id => sheet_of(id)))
  :labeled(label) = for_dish(known, for_two("Salad")) else panic("blocked")
  expect label.ingredients.map(listed => listed.id) == ["mint", "kale", "chives", "dill", "basil"]
}
