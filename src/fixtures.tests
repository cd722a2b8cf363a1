// Short ways for tests to write the servers' documents.
import format { Flat }
import time { Date }
import ./catalog { Catalog }
import ./fraction { Fraction }
import ./names { Name }
import ./recipes { Dish, Item, Line, Portion, Recipe, Substitute }
import ./sheets { Nutrition, Sheet }
import ./units { Quantity, StatedWeights, Unit }

pub fn number(text: Str) -> Fraction { Fraction.read(text) else panic("not a number") }

// Reads a quantity such as "2 tbsp".
pub fn quantity(text: Str) -> Quantity {
  (amount, some(unit)) = text.cut(' ') else panic("no unit")
  Quantity { amount: number(amount), unit: Unit.from_name(unit) else panic("not a unit") }
}

// Reads a portion such as "2 tbsp oil". A capital letter, as in "1 l Stock", makes it a recipe.
pub fn portion_of(text: Str) -> Portion {
  (size, some(id)) = text.cut_last(' ') else panic("no item")
  Quantity { amount, unit } = quantity(size)
  item: Item = if id == id.lower_ascii() { :ingredient(id) } else { :recipe(id) }
  Portion { amount, unit, of: item }
}

// Reads a line such as "5 g butter or 4 g oil or unapproved 5 g lard".
fn line_of(text: Str) -> Line {
  parts = text.split_text(" or ").list()
  substitutes = parts[1..].map(part => Substitute {
    portion: Flat(portion_of(part.trim_prefix("unapproved "))),
    approved: not part.starts_with("unapproved "),
  })

  Line { portion: Flat(portion_of(parts[0])), substitutes }
}

pub fn recipe_of(
  id: Str,
  makes: Str,
  lines: [Str],
  stated: StatedWeights = StatedWeights {},
) -> Recipe {
  Recipe { id, name: id, makes: quantity(makes), stated: Flat(stated), lines: lines.map(line_of) }
}

pub fn day(text: Str) -> Date { Date.read(text) else panic("not a date") }

// A sheet that's valid from the start of 2027, for a food that's a tenth fat.
pub fn sheet_of(
  ingredient: Str,
  allergens: List<Name> = [],
  stated: StatedWeights = StatedWeights {},
) -> Sheet {
  zero = number("0")
  Sheet {
    id: "{ingredient}-1",
    ingredient,
    name: ingredient,
    supplier: "Acme",
    valid_from: day("2027-01-01"),
    stated: Flat(stated),
    allergens,
    per_100g: Nutrition {
      energy_kcal: number("90"),
      fat: number("10"),
      saturates: zero,
      carbohydrate: zero,
      sugars: zero,
      protein: zero,
      salt: zero,
    },
  }
}

// A catalog for packing on 2027-01-11.
pub fn catalog_of(all_recipes: [Recipe], all_sheets: [Sheet]) -> Catalog {
  var known = Catalog { packing_date: day("2027-01-11") }
  for recipe in all_recipes { known.recipes[recipe.id] = recipe }
  for sheet in all_sheets { known.sheets.get_or_insert(sheet.ingredient, []).push(sheet) }
  known
}

pub fn for_two(recipe: Str) -> Dish { Dish { recipe, servings: 2 } }
