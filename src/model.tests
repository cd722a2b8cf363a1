// Compares labels with a slow model that packs every possible box, one by one. The model has its
// own types and arithmetic, and calls none of the program's code.
import ./catalog { Catalog }
import ./contents { Range }
import ./fixtures { catalog_of, day, for_two, recipe_of, sheet_of }
import ./fraction
import ./labels
import ./sheets { Component, Sheet }
import ./units { StatedWeights }

// ## A small kitchen

// The dish serves three. It can use the sauce and the base, and the sauce can use the base.
data Kitchen {
  dish: [Row; 2],
  sauce: [Row; 2],
  base: Row,
  sauce_unit: Scoop,
  base_unit: Scoop,
  has_two_suppliers: [Bool; 3],
  flaw: Flaw?,
}

data Row { usual: Pick, substitute: Pick?, is_approved: Bool }

// It's the recipe that many levels down if there is one, and otherwise the food.
data Pick { count: Count, scoop: Scoop, levels_down: Levels, food: Food }
type Count = Int where 1 <= it <= 4
type Levels = Int where 0 <= it <= 2

// Everything weighs 2 g a milliliter and 4 g a piece, where that's stated.
table Scoop | grams: Int {
  g         | 1
  tsp       | 10
  piece     | 4
}

// Miso is a quarter salt.
type Food = salt | miso | nuts
type Flaw = expired(Food) | food_has_no_density(Food) | recipes_have_no_density

const recipe_ids = ["Dish", "Sauce", "Base"]

fn Kitchen.rows(self, level: Int) -> List<Row> {
  match level {
    0 => copy @dish[..]
    1 => copy @sauce[..]
    else => [@base]
  }
}

// A batch of sauce or base is three of these.
fn Kitchen.batch_unit(self, level: Int) -> Scoop {
  if level == 1 { @sauce_unit } else { @base_unit }
}

fn Kitchen.suppliers(self, food: Food) -> List<Int> {
  if @has_two_suppliers[Int(food)] { [1, 2] } else { [1] }
}

fn Pick.inner_level(self, level: Int) -> Int? {
  if @levels_down > 0 and level + @levels_down <= 2 { level + @levels_down } else { none }
}

fn percent_fat(food: Food, supplier: Int) -> Int { 7 * Int(food) + 20 * supplier }

// ## The model

// Weights are in these parts of a gram, so that every division comes out whole.
const parts = 4_320_000

data Packed { weights: [Int; 3] = [0; 3], fat: Int = 0, allergens: List<Text> = [] }
data NoLabel {}

fn every_batch(kitchen: Kitchen, level: Int) -> List<Packed> fails NoLabel {
  var batches: List<Packed> = [Packed {}]
  for row in kitchen.rows(level) {
    var extras = every_packing(kitchen, level, row.usual)
    if row.is_approved and row.substitute is some(pick) {
      extras += every_packing(kitchen, level, pick)
    }

    batches = batches.flat_map(batch => extras.map(extra => together(batch, extra)))
  }

  batches
}

fn together(take total: Packed, extra: Packed) -> Packed {
  for food in 0..3 { total.weights[food] += extra.weights[food] }
  total.fat += extra.fat
  total.allergens += extra.allergens
  total
}

fn every_packing(kitchen: Kitchen, level: Int, pick: Pick) -> List<Packed> fails NoLabel {
  inner = pick.inner_level(level) else return every_delivery(kitchen, pick)
  unit = kitchen.batch_unit(inner)
  if kitchen.flaw == :recipes_have_no_density and (pick.scoop == :tsp) != (unit == :tsp) {
    fail NoLabel {}
  }

  used = pick.count * pick.scoop.grams
  made = 3 * unit.grams
  var shares = every_batch(kitchen, inner)
  for edit share in shares {
    for edit weight in share.weights { weight = weight * used / made }
    share.fat = share.fat * used / made
  }

  shares
}

fn every_delivery(kitchen: Kitchen, pick: Pick) -> List<Packed> {
  if kitchen.flaw == :expired(pick.food) { fail NoLabel {} }
  if kitchen.flaw == :food_has_no_density(pick.food) and pick.scoop == :tsp { fail NoLabel {} }

  weight = pick.count * pick.scoop.grams * parts
  weights = match pick.food {
    :salt => [weight, 0, 0]
    :miso => [weight / 4, weight * 3 / 4, 0]
    :nuts => [0, 0, weight]
  }

  kitchen.suppliers(pick.food).map(supplier => Packed {
    weights,
    fat: weight * percent_fat(pick.food, supplier) / 100,
    allergens: ["{pick.food.name} {supplier}"],
  })
}

// ## The same kitchen as documents

fn stated_weights(has_density: Bool) -> StatedWeights {
  StatedWeights {
    grams_per_ml: if has_density { fraction.whole(2) } else { none },
    grams_per_piece: fraction.whole(4),
  }
}

fn Pick.written(self, level: Int) -> Text {
  id = if @inner_level(level) is some(inner) { recipe_ids[inner] } else { @food.name }
  "{@count} {@scoop.name} {id}"
}

fn Row.written(self, level: Int) -> Text {
  substitute = @substitute else return @usual.written(level)
  approval = if @is_approved { "" } else { "unapproved " }
  "{@usual.written(level)} or {approval}{substitute.written(level)}"
}

fn Kitchen.sheet(self, food: Food, supplier: Int) -> Sheet {
  stated = stated_weights(@flaw != :food_has_no_density(food))
  var sheet = sheet_of(food.name, ["{food.name} {supplier}"], stated)
  sheet.per_100g.fat = fraction.whole(u64(percent_fat(food, supplier)))
  if @flaw == :expired(food) { sheet.valid_until = day("2027-01-10") }
  if food == :miso {
    sheet.made_of = [
      Component { ingredient: "miso", name: "miso", percent: fraction.whole(75) },
      Component { ingredient: "salt", name: "sea salt", percent: fraction.whole(25) },
    ]
  }

  sheet
}

fn Kitchen.documents(self) -> Catalog {
  stated = stated_weights(@flaw != :recipes_have_no_density)
  all_recipes = List.filled_by(3, level => {
    unit = if level == 0 { "serving" } else { @batch_unit(level).name }
    lines = @rows(level).map(row => row.written(level))
    recipe_of(recipe_ids[level], "3 {unit}", lines.map(line => line[..]), stated)
  })

  all_sheets = Food.all.flat_map(food => @suppliers(food).map(supplier => @sheet(food, supplier)))
  catalog_of(all_recipes, all_sheets)
}

fn spread(amounts: [Int], servings: u64) -> Range {
  in_order = amounts.sorted()
  Range {
    low: fraction.ratio(u64(in_order[0]), parts * servings),
    high: fraction.ratio(u64(in_order[in_order.size - 1]), parts * servings),
  }
}

test "a label says exactly what packing every possible box shows" (kitchen: Kitchen) {
  outcome = labels.for_dish(kitchen.documents(), for_two("Dish"))
  batches = every_batch(kitchen, 0) catch NoLabel {} {
    expect outcome is :blocked(_)
    return
  }

  :labeled(label) = outcome else panic("the model has a label, and the program doesn't")
  expect label.allergens.map(found => found.warning.allergen)
    == Set.of(batches.flat_map(batch => batch.allergens)).keys().sorted()
  expect label.allergens.all(found => found.chains.any(chain => chain.source is :sheet(_, _)))
  expect label.per_serving.has((:fat, spread(batches.map(batch => batch.fat), 3)))

  present = Food.all.filter(food => batches.any(batch => batch.weights[Int(food)] > 0))
  expect label.ingredients.size == present.size
  for food in present {
    expect label.ingredients.first_where(listed => listed.id == food.name)?.grams
      == spread(batches.map(batch => 2 * batch.weights[Int(food)]), 3)
  }
}
