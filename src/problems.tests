import ./fixtures { catalog_of, day, for_two, number, portion_of, recipe_of, sheet_of }
import ./sheets { Sheet }
import ./units { StatedWeights }

// The problems of a soup whose stock has just this line.
fn with_stock(line: Str, on_file: [Sheet]) -> List<Problem> {
  soup = recipe_of("Soup", "4 serving", ["1 l Stock"])
  find(catalog_of([soup, recipe_of("Stock", "2 l", [line])], on_file), for_two("Soup"))
}

fn in_stock(portion: Str, gap: Gap) -> Problem { :unusable(portion_of(portion), "Stock", gap) }

test "a substitute deep in a dish needs a sheet, but only if it's approved" {
  expect with_stock("9 g salt or 9 g miso", [sheet_of("salt")])
    == [in_stock("9 g miso", :no_valid_sheet)]
  expect with_stock("9 g salt or unapproved 9 g miso", [sheet_of("salt")]).is_empty()
}

test "a substitute's sheet doesn't make up for the one that it replaces" {
  expect with_stock("9 g salt or 9 g miso", [sheet_of("miso")])
    == [in_stock("9 g salt", :no_valid_sheet)]
}

test "sheets for just before and just after the packing date don't count" {
  expired = Sheet { ..sheet_of("salt"), valid_until: day("2027-01-10") }
  coming = Sheet { ..sheet_of("salt"), valid_from: day("2027-01-12") }
  expect with_stock("9 g salt", [expired, coming]) == [in_stock("9 g salt", :no_valid_sheet)]
}

test "even water needs a density, on each of its valid sheets" {
  dense = Sheet {
    ..sheet_of("water", stated: StatedWeights { grams_per_ml: number("1") }),
    id: "water-2",
  }

  expect with_stock("2 l water", [dense]).is_empty()
  expect with_stock("2 l water", [dense, sheet_of("water")])
    == [in_stock("2 l water", :not_stated_by_sheet("water-1", :volume))]
}

test "a dish that's made by the liter needs both a serving's weight and a density" {
  known = catalog_of([recipe_of("Soup", "2 l", ["9 g salt"])], [sheet_of("salt")])
  box = portion_of("2 serving Soup")
  expect find(known, for_two("Soup")) == [
    :unusable(box, none, :not_stated_by_recipe(:servings)),
    :unusable(box, none, :not_stated_by_recipe(:volume)),
  ]
}

test "a recipe that couldn't be fetched isn't called missing" {
  var known = catalog_of([], [])
  box = portion_of("2 serving Soup")
  expect find(known, for_two("Soup")) == [:unusable(box, none, :no_recipe)]

  known.failures[:recipe("Soup")] = "timed out"
  expect find(known, for_two("Soup")) == [:unusable(box, none, :not_fetched("timed out"))]
}

test "a recipe can't contain itself, even as a substitute" {
  expect with_stock("1 l Stock", []) == [:cycle(["Stock"])]
  expect with_stock("9 g salt or 1 serving Soup", [])
    == [in_stock("9 g salt", :no_valid_sheet), :cycle(["Soup", "Stock"])]
}
