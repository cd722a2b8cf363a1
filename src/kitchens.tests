// Makes up the documents for one dish, with every unit, nutrient and kind of substitute and sheet.
// There are few foods and few numbers, so that routes meet and weights tie.
import format { Flat }
import random { Rng }
import ./fixtures { day, number, sheet_of }
import ./fraction { Fraction, Positive }
import ./names { Name }
import ./recipes { Dish, Item, Line, Portion, Recipe, Substitute }
import ./sheets { Component, Nutrition, Sheet }
import ./units { Quantity, StatedWeights, Unit }

// It's packed on 2027-01-11.
pub data Kitchen { dish: Dish, recipes: List<Recipe> = [], sheets: List<Sheet> = [] }

const foods: List<Name> = ["salt", "miso", "nuts", "oil", "rice", "egg"]
const allergen_words: List<Name> = ["milk", " Milk ", "SOY", "soy", "Sésame", "tree nuts", "nuts"]

// Each recipe can use those before it. The model packs every box, so each has a limit on the number
// of ways to pack it.
const levels = [("Paste", 6), ("Stock", 16), ("Sauce", 48), ("Dish", 200)]

pub fn from_seed(seed: u64) -> Kitchen {
  var rng = random.new(seed)
  var kitchen = Kitchen { dish: Dish { recipe: "Dish", servings: rng.between(1, 5) } }
  var ways = Map<Item, Int>()
  for food in foods {
    count = rng.between(1, 2)
    for at in 0..count {
      kitchen.sheets.push(valid_sheet(edit rng, food, "{food}-{at}"))
    }

    ways[:ingredient(food)] = count
    if rng.chance(0.3) {
      kitchen.sheets.insert(0, out_of_date(edit rng, valid_sheet(edit rng, food, "{food}-old")))
    }
  }

  for (id, max_ways) in levels {
    kitchen.recipes.push(any_recipe(edit rng, edit ways, id, max_ways))
  }

  if rng.chance(0.4) { add_flaw(edit rng, edit kitchen) }
  kitchen
}

fn pick<T: Copy>(edit rng: Rng, options: [T]) -> T { options[rng.below(options.size)] }

fn any_amount(edit rng: Rng) -> Positive { number(pick(edit rng, ["1", "1", "3", "0.7", "1/3"])) }

fn any_percent(edit rng: Rng) -> Fraction { number("{rng.below(60)}/3") }

fn any_unit(edit rng: Rng) -> Unit {
  if rng.chance(0.3) { :g } else { pick(edit rng, Unit.all) }
}

fn any_weights(edit rng: Rng) -> Flat<StatedWeights> {
  Flat(StatedWeights {
    grams_per_ml: any_amount(edit rng),
    grams_per_piece: any_amount(edit rng),
    grams_per_serving: any_amount(edit rng),
  })
}

// Each name says which sheet it's from.
fn valid_sheet(edit rng: Rng, food: Name, id: Name) -> Sheet {
  var sheet = Sheet {
    ..sheet_of(food),
    id,
    name: "{food} of {id}",
    supplier: pick(edit rng, ["Acme", "Best"]),
    valid_from: day(pick(edit rng, ["2026-12-31", "2027-01-11"])),
    stated: any_weights(edit rng),
    allergens: rng.sample(allergen_words, rng.below(3)),
    may_contain: rng.sample(allergen_words, rng.below(3)),
    per_100g: Nutrition {
      energy_kcal: any_percent(edit rng),
      fat: any_percent(edit rng),
      saturates: any_percent(edit rng),
      carbohydrate: any_percent(edit rng),
      sugars: any_percent(edit rng),
      protein: any_percent(edit rng),
      salt: any_percent(edit rng),
    },
  }

  if rng.chance(0.5) {
    sheet.valid_until = day(pick(edit rng, ["2027-01-11", "2027-02-01"]))
  }

  if rng.chance(0.3) {
    sheet.made_of = ["37.5", "37.5", "25"].map(percent => {
      ingredient = pick(edit rng, foods + ["water"])
      Component { ingredient, name: "{ingredient} in {id}", percent: number(percent) }
    })
  }

  sheet
}

fn out_of_date(edit rng: Rng, take sheet: Sheet) -> Sheet {
  only_day = day(pick(edit rng, ["2027-01-10", "2027-01-12"]))
  Sheet { ..sheet, valid_from: only_day, valid_until: only_day }
}

// It's made of the items in `ways`, and is then added to them.
fn any_recipe(edit rng: Rng, edit ways: Map<Item, Int>, id: Str, max_ways: Int) -> Recipe {
  var lines = List<Line>(), total = 1
  while lines.is_empty() or (lines.size < 4 and rng.chance(0.9)) {
    portion = any_portion(edit rng, ways.keys())
    substitutes = List.filled_by(rng.below(4), _ => Substitute {
      portion: any_portion(edit rng, ways.keys()),
      approved: rng.chance(0.7),
    })

    line_ways = ways[portion.value.of]
      + substitutes.sum(other => if other.approved { ways[other.portion.value.of] } else { 0 })
    if total * line_ways > max_ways { continue }
    lines.push(Line { portion, substitutes })
    total *= line_ways
  }

  ways[:recipe(id)] = total
  makes = Quantity { amount: any_amount(edit rng), unit: any_unit(edit rng) }
  Recipe { id, name: "The {id}", makes, stated: any_weights(edit rng), lines }
}

fn any_portion(edit rng: Rng, items: [Item]) -> Flat<Portion> {
  // The recipes are last, and are favored so that they nest deeply.
  of = pick(edit rng, if rng.chance(0.4) { items.last_items(2) } else { items })
  Flat(Portion { amount: any_amount(edit rng), unit: any_unit(edit rng), of })
}

// Spoils something, which the dish may or may not need.
fn add_flaw(edit rng: Rng, edit kitchen: Kitchen) {
  recipe_at = rng.below(kitchen.recipes.size)
  match rng.below(5) {
    0 => {
      food = pick(edit rng, foods)
      for edit sheet in kitchen.sheets {
        if sheet.ingredient == food { sheet = out_of_date(edit rng, sheet) }
      }
    }
    1 => for edit sheet in kitchen.sheets { forget_weight(edit rng, edit sheet.stated.value) }
    2 => for edit recipe in kitchen.recipes { forget_weight(edit rng, edit recipe.stated.value) }
    3 => _ = kitchen.recipes.remove(recipe_at)
    else => kitchen.recipes[recipe_at].lines[0].portion.value.of = :recipe("Dish")
  }
}

// Half of the time, this takes one of the weights away.
fn forget_weight(edit rng: Rng, edit stated: StatedWeights) {
  match rng.below(6) {
    0 => stated.grams_per_ml = none
    1 => stated.grams_per_piece = none
    2 => stated.grams_per_serving = none
    else => {}
  }
}
