// Compares labels with a slow model that packs every possible box, one by one. The model only reads
// the documents' fields. It has its own arithmetic, and calls none of the program's code.
import big { Nat }
import ./contents { Range }
import ./fixtures { catalog_of, day }
import ./fraction { Fraction }
import ./kitchens { Kitchen }
import ./labels
import ./recipes { Item, Line, Portion, Recipe }
import ./report
import ./sheets { Nutrient, Presence, Sheet }
import ./units { StatedWeights, Unit }

// ## Arithmetic

// A fraction that's never reduced.
data Amount { top: Nat, bottom: Nat }

fn amount(top: Int, bottom: Int = 1) -> Amount {
  Amount { top: Nat.from_u64(u64(top)), bottom: Nat.from_u64(u64(bottom)) }
}

fn given(number: Fraction) -> Amount {
  Amount { top: number.numerator, bottom: number.denominator }
}

fn Amount.plus(self, other: Amount) -> Amount {
  top = @top.mul(other.bottom).add(other.top.mul(@bottom))
  Amount { top, bottom: @bottom.mul(other.bottom) }
}

fn Amount.times(self, other: Amount) -> Amount {
  Amount { top: @top.mul(other.top), bottom: @bottom.mul(other.bottom) }
}

fn Amount.over(self, other: Amount) -> Amount {
  @times(Amount { top: other.bottom, bottom: other.top })
}

fn Amount.compare(self, other: Amount) -> Int {
  @top.mul(other.bottom).compare(other.top.mul(@bottom))
}

// ## Reading the documents

data NoLabel {}

fn Kitchen.recipe(self, id: Str) -> Recipe {
  @recipes.first_where(recipe => recipe.id == id) else fail NoLabel {}
}

fn Kitchen.sheets_for(self, food: Str) -> List<Sheet> {
  date = day("2027-01-11")
  valid = @sheets.filter(sheet => {
    sheet.ingredient == food and sheet.valid_from <= date <= (sheet.valid_until else date)
  })

  if valid.is_empty() { fail NoLabel {} }
  valid
}

fn permitted(line: Line) -> List<Portion> {
  var portions: List<Portion> = [line.portion.value]
  for substitute in line.substitutes {
    if substitute.approved { portions.push(substitute.portion.value) }
  }

  portions
}

// One of the unit, in g, ml, pieces or servings.
fn definition(unit: Unit) -> (Amount, Unit) {
  match unit {
    :mg => (amount(1, 1000), :g)
    :kg => (amount(1000), :g)
    :lb => (amount(45_359_237, 100_000), :g)
    :oz => (amount(45_359_237, 16 * 100_000), :g)
    :l => (amount(1000), :ml)
    :tsp => (amount(5), :ml)
    :tbsp => (amount(15), :ml)
    :g | :ml | :piece | :serving => (amount(1), unit)
  }
}

fn grams_in(unit: Unit, stated: StatedWeights) -> Amount {
  (size, base) = definition(unit)
  weight = match base {
    :ml => stated.grams_per_ml
    :piece => stated.grams_per_piece
    :serving => stated.grams_per_serving
    else => return size
  }

  size.times(given(weight else fail NoLabel {}))
}

// ## Packing every box

type Part = food(Text) | nutrient(Nutrient)
type Packed = Map<Part, Amount>

fn add_to(edit box: Packed, part: Part, extra: Amount) {
  box[part] = extra.plus(box.get(part) else amount(0))
}

fn Kitchen.every_box(self) -> List<Packed> {
  @every_packing(amount(@dish.servings), :serving, :recipe(@dish.recipe), [])
}

// `inside` has the recipes that this portion is going into.
fn Kitchen.every_packing(
  self,
  count: Amount,
  unit: Unit,
  item: Item,
  inside: [Item],
) -> List<Packed> fails NoLabel {
  match item {
    :ingredient(id) => @sheets_for(id)
      .map(sheet => delivered(sheet, count.times(grams_in(unit, sheet.stated.value))))
    :recipe(_) if inside.has(item) => fail NoLabel {}
    :recipe(id) => {
      recipe = @recipe(id)
      batches = count.times(batches_in(unit, recipe))
      var boxes: List<Packed> = [Map()]
      for line in recipe.lines {
        extras = permitted(line).flat_map(portion => {
          @every_packing(
            batches.times(given(portion.amount)),
            portion.unit,
            portion.of,
            inside + [item],
          )
        })

        boxes = boxes.flat_map(box => extras.map(extra => together(box, extra)))
      }

      boxes
    }
  }
}

fn batches_in(unit: Unit, recipe: Recipe) -> Amount {
  (used, made) = (definition(unit), definition(recipe.makes.unit))
  stated = recipe.stated.value
  in_batch_units = if used.1 == made.1 {
    used.0.over(made.0)
  } else {
    grams_in(unit, stated).over(grams_in(recipe.makes.unit, stated))
  }

  in_batch_units.over(given(recipe.makes.amount))
}

fn together(take box: Packed, extra: Packed) -> Packed {
  for part, size in extra { add_to(edit box, part, size) }
  box
}

fn delivered(sheet: Sheet, grams: Amount) -> Packed {
  var per_100g: List<(Part, Fraction)> = [
    (:nutrient(:energy), sheet.per_100g.energy_kcal),
    (:nutrient(:fat), sheet.per_100g.fat),
    (:nutrient(:saturates), sheet.per_100g.saturates),
    (:nutrient(:carbohydrate), sheet.per_100g.carbohydrate),
    (:nutrient(:sugars), sheet.per_100g.sugars),
    (:nutrient(:protein), sheet.per_100g.protein),
    (:nutrient(:salt), sheet.per_100g.salt),
  ]
  for part in sheet.made_of else [] { per_100g.push((:food(part.ingredient), part.percent)) }

  var box: Packed = Map()
  if sheet.made_of is none { box[:food(sheet.ingredient)] = grams }
  for (part, size) in per_100g {
    add_to(edit box, part, grams.times(given(size)).over(amount(100)))
  }

  box
}

data Spread { least: Amount, most: Amount }

// How much of this each person gets, in the boxes that have the least and the most.
fn spread(boxes: [Packed], part: Part, people: Int = 1) -> Spread {
  shares = boxes.map(box => (box.get(part) else amount(0)).over(amount(people)))
  var found = Spread { least: shares[0], most: shares[0] }
  for share in shares {
    if share.compare(found.least) < 0 { found.least = share }
    if share.compare(found.most) > 0 { found.most = share }
  }

  found
}

fn Spread.matches(self, range: Range) -> Bool {
  @least.compare(given(range.low)) == 0 and @most.compare(given(range.high)) == 0
}

fn foods_in(boxes: [Packed]) -> List<Text> {
  parts = Set.of(boxes.flat_map(box => box.keys())).keys()
  parts.filter_map(part => if part is :food(id) { some(Text(id)) } else { none }).sorted()
}

// ## Following every route

// One way from the dish down to a sheet. The steps are worded as in a chain.
data Route { steps: List<Text>, sheet: Sheet }

// This is only for a dish that has a label.
fn Kitchen.every_route(self) -> List<Route> { @routes_from(:recipe(@dish.recipe), [], "") }

// `note` follows the item's name. A food is called what the route's own sheet calls it.
fn Kitchen.routes_from(self, item: Item, above: [Text], note: Str) -> List<Route> fails NoLabel {
  match item {
    :ingredient(id) =>
      @sheets_for(id).map(sheet => Route { steps: above + ["{sheet.name}{note}"], sheet })
    :recipe(id) => @recipe(id).lines.flat_map(line => permitted(line).flat_map(portion => {
      usual = line.portion.value.of
      instead = if portion.of == usual { "" } else { " (instead of {@name_of(usual)})" }
      @routes_from(portion.of, above + ["{@recipe(id).name}{note}"], instead)
    }))
  }
}

fn Kitchen.name_of(self, item: Item) -> Text {
  match item {
    :ingredient(id) => @sheets_for(id)[0].name
    :recipe(id) => @recipe(id).name
  }
}

fn Route.allergens(self, presence: Presence) -> List<Text> {
  written = if presence == :contains { @sheet.allergens } else { @sheet.may_contain }
  written.map(word => word.trim().lower_ascii())
}

fn allergens_along(routes: [Route], presence: Presence) -> List<Text> {
  Set.of(routes.flat_map(route => route.allergens(presence))).keys().sorted()
}

// The name that the first of the shortest routes gives this food.
fn nearest_name(routes: [Route], food: Str) -> Text {
  for route in routes.sorted_by(route => route.steps.size) {
    if route.sheet.made_of is some(parts) {
      if parts.first_where(part => part.ingredient == food) is some(part) { return part.name }
    } else if route.sheet.ingredient == food {
      return route.sheet.name
    }
  }

  panic("each food in a box comes by some route")
}

// ## What should be printed

fn decimal(digits: Nat, places: Int) -> Text {
  text = digits.decimal().pad_start(places + 1, '0')
  if places == 0 { text } else { "{text[..text.size - places]}.{text[text.size - places..]}" }
}

fn Amount.floor(self) -> Nat { @top.div_rem(@bottom)?.quotient else panic("divided by 0") }

fn Amount.ceiling(self) -> Nat {
  if @floor().mul(@bottom) == @top { @floor() } else { @plus(amount(1)).floor() }
}

fn Spread.figure(self, places: Int) -> Text {
  scale = amount(10.pow(places))
  (least, most) = (@least.times(scale), @most.times(scale))
  if least.compare(most) < 0 {
    return "{decimal(least.floor(), places)} to {decimal(most.ceiling(), places)}"
  }

  nearest = most.plus(amount(1, 2)).floor()
  if nearest.is_zero() and not most.top.is_zero() {
    return "under {decimal(Nat.from_u64(1), places)}"
  }

  decimal(nearest, places)
}

data Listed { name: Text, grams: Spread }

fn ingredient_rows(boxes: [Packed], routes: [Route]) -> List<Text> {
  rows = foods_in(boxes)
    .map(food => Listed { name: nearest_name(routes, food), grams: spread(boxes, :food(food)) })
  in_order = rows.sorted_by(
    row => (
      rows.count(other => other.grams.most.compare(row.grams.most) > 0),
      rows.count(other => other.grams.least.compare(row.grams.least) > 0),
      row.name[..],
    )
  )
  in_order.map(row => "{row.name} {row.grams.figure(1)} g")
}

fn nutrition_rows(boxes: [Packed], servings: Int) -> List<Text> {
  rows: List<(Str, Nutrient, Int, Str)> = [
    ("Energy", :energy, 0, "kcal"),
    ("Fat", :fat, 1, "g"),
    ("of which saturates", :saturates, 1, "g"),
    ("Carbohydrate", :carbohydrate, 1, "g"),
    ("of which sugars", :sugars, 1, "g"),
    ("Protein", :protein, 1, "g"),
    ("Salt", :salt, 2, "g"),
  ]
  rows.map(((title, nutrient, places, unit)) => {
    "{title} {spread(boxes, :nutrient(nutrient), servings).figure(places)} {unit}"
  })
}

// ## Reading what was printed

// This is none if the dish is blocked.
fn Kitchen.printed_label(self) -> Text? {
  known = catalog_of(@recipes, @sheets)
  outcome = labels.for_dish(known, @dish)
  if outcome is :labeled(_) { report.dish_text(known, @dish, outcome) } else { none }
}

// The lines that are indented below this heading, moved out by one level.
fn below(text: Str, heading: Str) -> Text {
  lines = text.lines()
  expect lines.count(line => line == heading) == 1

  var section = ""
  for line in lines[(lines.find(heading) else panic("it's there")) + 1..] {
    section += "{line.strip_prefix("  ") else break}\n"
  }

  section
}

fn rows_below(text: Str, heading: Str) -> List<Text> {
  below(text, heading).lines().map(line => line.words().list().join(" "))
}

// Replaces each "as above" with all the ways that the chains above it go on from that recipe.
fn spelled_out(chains: [Str]) -> List<Text> {
  var whole = List<Text>()
  for chain in chains {
    start = chain.strip_suffix(" > as above") else {
      whole.push(chain)
      continue
    }

    recipe = (start.cut_last('>').1 else panic("the dish can't be above")).cut('(').0.trim()
    endings = Set.of(whole.filter_map(above => ending_after(above, recipe))).keys()
    expect not endings.is_empty()
    whole += endings.map(ending => "{start} > {ending}")
  }

  whole
}

fn ending_after(chain: Str, recipe: Str) -> Text? {
  rest = try chain.cut_text("> {recipe} ").1
  try rest.cut_text("> ").1
}

// ## The comparisons

test "a label says exactly what packing every possible box shows" (seed: u64) {
  kitchen = kitchens.from_seed(seed)
  outcome = labels.for_dish(catalog_of(kitchen.recipes, kitchen.sheets), kitchen.dish)
  boxes = kitchen.every_box() catch NoLabel {} {
    expect outcome is :blocked(_)
    return
  }

  :labeled(label) = outcome else panic("the model has a label, and the program doesn't")
  expect label.ingredients.map(listed => listed.id).sorted() == foods_in(boxes)
  for listed in label.ingredients { expect spread(boxes, :food(listed.id)).matches(listed.grams) }

  expect label.per_serving.map(row => row.0) == Nutrient.all
  for (nutrient, range) in label.per_serving {
    expect spread(boxes, :nutrient(nutrient), kitchen.dish.servings).matches(range)
  }

  routes = kitchen.every_route()
  for presence in Presence.all {
    listed = label.allergens.filter(found => found.warning.presence == presence)
    expect listed.map(found => found.warning.allergen) == allergens_along(routes, presence)
  }

  expect label.allergens.all(found => found.chains.any(chain => chain.source is :sheet(_, _, _)))
}

test "the printed names, order and figures are the model's" (seed: u64) {
  kitchen = kitchens.from_seed(seed)
  text = kitchen.printed_label() else return
  boxes = kitchen.every_box()
  expect rows_below(text, "Ingredients in the box, by weight:")
    == ingredient_rows(boxes, kitchen.every_route())
  expect rows_below(text, "Nutrition per serving:") == nutrition_rows(boxes, kitchen.dish.servings)
}

test "each allergen is printed with every route that brings it in, and no other" (seed: u64) {
  kitchen = kitchens.from_seed(seed)
  text = kitchen.printed_label() else return
  routes = kitchen.every_route()
  for (presence, title) in [(Presence.contains, "Allergens"), (:may_contain, "May contain")] {
    allergens = allergens_along(routes, presence)
    summary = if allergens.is_empty() { "none declared" } else { allergens.join(", ") }
    section = below(text, "{title}: {summary}")
    headings = section.lines().filter(line => not line.starts_with(" "))
    expect headings.map(line => Text(line)) == allergens

    for allergen in allergens {
      chains = routes.filter(route => route.allergens(presence).has(allergen)).map(route => {
        "{route.steps.join(" > ")} [{route.sheet.supplier}, sheet {route.sheet.id}]"
      })

      expect spelled_out(below(section, allergen).lines()) == Set.of(chains).keys()
    }
  }
}

// Without this, the comparisons could pass because every dish was blocked, or simple.
test "the kitchens have blocked dishes, deep routes and substitutes inside substitutes" {
  var blocked = 0, deep = 0, nested = 0
  for seed in 0..100 {
    kitchen = kitchens.from_seed(u64(seed))
    _ = kitchen.every_box() catch NoLabel {} {
      blocked += 1
      continue
    }

    routes = kitchen.every_route().filter(route => not route.sheet.may_contain.is_empty())
    if routes.any(route => route.steps.size == 5) { deep += 1 }
    if routes.any(route => route.steps.count(step => step.contains("instead")) > 1) { nested += 1 }
  }

  expect 10 <= blocked <= 40 and deep >= 5 and nested >= 20
}
