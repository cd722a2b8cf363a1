// How much of each ingredient and nutrient a box can hold, over every choice of substitutes.
//
// Each line is chosen independently, so the least of anything is the sum of each line's least, and
// likewise the most. That gives exact ranges without trying the combinations.
import ./bounds { Bounds }
import ./catalog { Catalog }
import ./fraction { Fraction }
import ./names { Id }
import ./rational
import ./recipes { Dish, Line, Portion }
import ./sheets { Nutrient, Sheet }

pub data Range { low: Fraction, high: Fraction }

pub spec fn Range.exact(self) -> Bounds { Bounds { low: @low.exact(), high: @high.exact() } }

fn exactly(amount: Fraction) -> Range { Range { low: amount, high: amount } }

fn Range.plus(self, other: Range) -> Range {
  claim result.exact() == @exact().plus(other.exact())

  Range { low: @low.plus(other.low), high: @high.plus(other.high) }
}

pub fn Range.times(self, factor: Fraction) -> Range {
  claim result.exact() == @exact().times(factor.exact())

  Range { low: @low.times(factor), high: @high.times(factor) }
}

fn Range.widened_to(self, other: Range) -> Range {
  claim result.exact() == @exact().widened_to(other.exact())

  Range {
    low: if @low.is_at_most(other.low) { @low } else { other.low },
    high: if other.high.is_at_most(@high) { @high } else { other.high },
  }
}

pub type Measure = grams_of(ingredient: Id) | nutrient(Nutrient)

pub type Contents { amounts: Map<Measure, Range> = Map() }

pub spec fn Contents.exact(self, measure: Measure) -> Bounds {
  if @amounts.get(measure) is some(range) { range.exact() } else { bounds.only(rational.zero()) }
}

// What was never added weighs nothing.
pub fn Contents.amount(self, measure: Measure) -> Range {
  claim result.exact() == @exact(measure)

  @amounts.get(measure) else exactly(fraction.whole(0))
}

fn Contents.add(edit self, measure: Measure, extra: Range) {
  claim @exact(measure) == (old self).exact(measure).plus(extra.exact())
  claim every other: Measure { other == measure or @exact(other) == (old self).exact(other) }

  @amounts[measure] = @amount(measure).plus(extra)
}

fn Contents.add_all(edit self, extra: Contents) {
  claim every measure: Measure {
    @exact(measure) == (old self).exact(measure).plus(extra.exact(measure))
  } by {
    adding_nothing(old self, measure)
  }

  for measure, range in extra.amounts {
    invariant every other: Measure {
      was = (old self).exact(other)
      is_done = extra.amounts.has(other) and not _rest.has(other)
      @exact(other) == if is_done { was.plus(extra.exact(other)) } else { was }
    }

    @add(measure, range)
  }
}

proof fn adding_nothing(contents: Contents, measure: Measure) {
  claim contents.exact(measure).plus(bounds.only(rational.zero())) == contents.exact(measure)

  rational.adding_zero(0, 1)
  if contents.amounts.get(measure) is some(range) {
    rational.adding_zero(range.low.top(), range.low.bottom())
    rational.adding_zero(range.high.top(), range.high.bottom())
  }
}

// Widens each range to allow for `other` being packed instead.
fn Contents.allow_for(edit self, other: Contents) {
  claim every measure: Measure {
    @exact(measure) == (old self).exact(measure).widened_to(other.exact(measure))
  }

  measures = @amounts.keys() + other.amounts.keys()
  for at, measure in measures {
    invariant every each: Measure {
      was = (old self).exact(each)
      @exact(each) == if measures[..at].has(each) { was.widened_to(other.exact(each)) } else { was }
    }

    @amounts[measure] = @amount(measure).widened_to(other.amount(measure))
  }
}

fn Contents.times(self, factor: Fraction) -> Contents {
  claim every measure: Measure {
    result.exact(measure) == @exact(measure).times(factor.exact())
  }

  proof rational.scaling_zero(factor.exact())
  var scaled = Contents {}
  for measure, range in @amounts {
    invariant every other: Measure {
      _rest.has(other) or scaled.exact(other) == @exact(other).times(factor.exact())
    }

    scaled.amounts[measure] = range.times(factor)
  }

  scaled
}

// What's in one batch of each recipe, which is worked out once however often the recipe is used.
type Batches = Map<Text, Contents>

// This is only for a dish in which `problems.find` finds nothing.
pub fn of_dish(known: Catalog, dish: Dish) -> Contents {
  :sorted(order) = known.cooking_order(dish) else panic("a cycle blocks the label")
  var batches: Batches = Map()
  for id in order {
    recipe = known.recipes.get(id) else panic("a missing recipe blocks the label")
    var batch = Contents {}
    for line in recipe.lines { batch.add_all(of_line(known, batches, line)) }
    batches[id] = batch
  }

  of_share(known, batches, dish.recipe, dish.portion())
}

fn of_line(known: Catalog, batches: Batches, line: Line) -> Contents {
  possibilities = line.choices().flat_map(portion => ways_to_pack(known, batches, portion))
  var covering = possibilities.first() else panic("a missing sheet blocks the label")
  for other in possibilities[1..] { covering.allow_for(other) }
  covering
}

fn ways_to_pack(known: Catalog, batches: Batches, portion: Portion) -> List<Contents> {
  match portion.of {
    :recipe(id) => [of_share(known, batches, id, portion)]
    :ingredient(_) => known.valid_sheets(portion.of).map(sheet => of_ingredient(sheet, portion))
  }
}

fn of_share(known: Catalog, batches: Batches, id: Id, portion: Portion) -> Contents {
  recipe = known.recipes.get(id) else panic("a missing recipe blocks the label")
  batch = batches.get(id) else panic("a recipe comes after those that it uses")
  share = portion.quantity().share_of(recipe.makes, recipe.stated.value)
    else panic("an unstated weight blocks the label")
  batch.times(share)
}

fn of_ingredient(sheet: Sheet, portion: Portion) -> Contents {
  grams =
    portion.quantity().grams(sheet.stated.value) else panic("an unstated weight blocks the label")
  hundredth = exactly(grams).times(fraction.ratio(1, 100))

  var found = Contents {}
  for component in sheet.components() {
    found.add(:grams_of(component.ingredient), hundredth.times(component.percent))
  }

  for nutrient in Nutrient.all {
    found.add(:nutrient(nutrient), hundredth.times(sheet.per_100g.amount_of(nutrient)))
  }

  found
}
