import ./fixtures { number, portion_of, recipe_of }

const dressing = [
  `{"id": "Dressing", "name": "Dressing", "makes": {"amount": 1, "unit": "l"},`,
  `"grams_per_ml": 0.9, "lines": [{"amount": "1/3", "unit": "l", "of": {"ingredient": "oil"},`,
  `"substitutes": [{"amount": 300, "unit": "g", "of": {"recipe": "Mayo"}, "approved": true}]}]}`,
].join(" ")

test "a recipe is read from JSON" {
  stated = StatedWeights { grams_per_ml: number("0.9") }
  expect json.decode_strict<Recipe>(dressing)
    == recipe_of("Dressing", "1 l", ["1/3 l oil or 300 g Mayo"], stated)
}

test "a recipe that leaves something in doubt is refused" {
  (right, wrong) = each(
    (`"substitutes"`, `"substitues"`),
    (`, "approved": true`, ""),
    (`"unit": "g"`, `"unit": "cup"`),
    (`"amount": 1,`, `"amount": 0,`),
    (`300`, `-300`),
    (`0.9`, `0`),
    (`"recipe": "Mayo"`, `"recipe": "Mayo", "ingredient": "egg"`),
  )
  expect json.decode_strict<Recipe>(dressing.replace(right, wrong)) fails json.Error { .. }
}

test "only approved substitutes are choices" {
  toast = recipe_of("Toast", "1 serving", [
    "1 piece bread",
    "5 g butter or unapproved 5 g lard or 4 g oil",
  ])
  expect toast.choices() == ["1 piece bread", "5 g butter", "4 g oil"].map(portion_of)
}
