// How much of each ingredient and nutrient a box can hold, over every choice of substitutes.
//
// Each line is chosen independently, so the least of anything is the sum of each line's least, and
// likewise the most. That gives exact ranges without trying the combinations.
import ./catalog { Catalog }
import ./fraction { Fraction }
import ./names { Id }
import ./recipes { Dish, Line, Portion }
import ./sheets { Nutrient, Sheet }

pub data Range { low: Fraction, high: Fraction }

fn exactly(amount: Fraction) -> Range { Range { low: amount, high: amount } }

fn Range.plus(self, other: Range) -> Range {
  Range { low: @low.plus(other.low), high: @high.plus(other.high) }
}

pub fn Range.times(self, factor: Fraction) -> Range {
  Range { low: @low.times(factor), high: @high.times(factor) }
}

fn Range.widened_to(self, other: Range) -> Range {
  Range {
    low: if @low.is_at_most(other.low) { @low } else { other.low },
    high: if other.high.is_at_most(@high) { @high } else { other.high },
  }
}

pub type Measure = grams_of(ingredient: Id) | nutrient(Nutrient)

pub type Contents { amounts: Map<Measure, Range> = Map() }

// What was never added weighs nothing.
pub fn Contents.amount(self, measure: Measure) -> Range {
  @amounts.get(measure) else exactly(fraction.whole(0))
}

fn Contents.add(edit self, measure: Measure, extra: Range) {
  @amounts[measure] = @amount(measure).plus(extra)
}

// Widens each range to allow for `other` being packed instead.
fn Contents.allow_for(edit self, other: Contents) {
  for measure in @amounts.keys() + other.amounts.keys() {
    @amounts[measure] = @amount(measure).widened_to(other.amount(measure))
  }
}

fn Contents.times(self, factor: Fraction) -> Contents {
  var scaled = Contents {}
  for measure, range in @amounts { scaled.amounts[measure] = range.times(factor) }
  scaled
}

// What's in one batch of each recipe, which is worked out once however often the recipe is used.
type Batches = Map<Text, Contents>

// This is only for a dish in which `problems.find` finds nothing.
pub fn of_dish(known: Catalog, dish: Dish) -> Contents {
  :sorted(order) = known.cooking_order(dish) else panic("a cycle blocks the label")
  var batches: Batches = Map()
  for id in order {
    recipe = known.recipes.get(id) else panic("a missing recipe blocks the label")
    var batch = Contents {}
    for line in recipe.lines {
      for measure, range in of_line(known, batches, line).amounts { batch.add(measure, range) }
    }

    batches[id] = batch
  }

  of_share(known, batches, dish.recipe, dish.portion())
}

fn of_line(known: Catalog, batches: Batches, line: Line) -> Contents {
  possibilities = line.choices().flat_map(portion => ways_to_pack(known, batches, portion))
  var covering = possibilities.first() else panic("a missing sheet blocks the label")
  for other in possibilities[1..] { covering.allow_for(other) }
  covering
}

fn ways_to_pack(known: Catalog, batches: Batches, portion: Portion) -> List<Contents> {
  match portion.of {
    :recipe(id) => [of_share(known, batches, id, portion)]
    :ingredient(_) => known.valid_sheets(portion.of).map(sheet => of_ingredient(sheet, portion))
  }
}

fn of_share(known: Catalog, batches: Batches, id: Id, portion: Portion) -> Contents {
  recipe = known.recipes.get(id) else panic("a missing recipe blocks the label")
  batch = batches.get(id) else panic("a recipe comes after those that it uses")
  share = portion.quantity().share_of(recipe.makes, recipe.stated.value)
    else panic("an unstated weight blocks the label")
  batch.times(share)
}

fn of_ingredient(sheet: Sheet, portion: Portion) -> Contents {
  grams =
    portion.quantity().grams(sheet.stated.value) else panic("an unstated weight blocks the label")
  hundredth = exactly(grams).times(fraction.ratio(1, 100))

  var found = Contents {}
  for component in sheet.components() {
    found.add(:grams_of(component.ingredient), hundredth.times(component.percent))
  }

  for nutrient in Nutrient.all {
    found.add(:nutrient(nutrient), hundredth.times(sheet.per_100g.amount_of(nutrient)))
  }

  found
}
