// How much of each ingredient and nutrient a box can hold, over every choice of substitutes.
//
// Each line is chosen independently, so the least of anything is the sum of each line's least, and
// likewise the most. That gives exact ranges without trying the combinations.
import ./bounds { Bounds }
import ./boxes
import ./catalog { Catalog }
import ./fraction { Fraction }
import ./names { Id }
import ./rational
import ./recipes { Dish, Line, Portion }
import ./sheets { Nutrient, Sheet }

pub data Range { low: Fraction, high: Fraction }

pub spec fn Range.exact(self) -> Bounds { Bounds { low: @low.exact(), high: @high.exact() } }

fn exactly(amount: Fraction) -> Range { Range { low: amount, high: amount } }

fn Range.plus(self, other: Range) -> Range {
  claim result.exact() == @exact().plus(other.exact())

  Range { low: @low.plus(other.low), high: @high.plus(other.high) }
}

pub fn Range.times(self, factor: Fraction) -> Range {
  claim result.exact() == @exact().times(factor.exact())

  Range { low: @low.times(factor), high: @high.times(factor) }
}

fn Range.widened_to(self, other: Range) -> Range {
  claim result.exact() == @exact().widened_to(other.exact())

  Range {
    low: if @low.is_at_most(other.low) { @low } else { other.low },
    high: if other.high.is_at_most(@high) { @high } else { other.high },
  }
}

pub type Measure = grams_of(ingredient: Id) | nutrient(Nutrient)

pub type Contents { amounts: Map<Measure, Range> = Map() }

pub spec fn Contents.exact(self, measure: Measure) -> Bounds {
  if @amounts.get(measure) is some(range) { range.exact() } else { bounds.only(rational.zero()) }
}

// What was never added weighs nothing.
pub fn Contents.amount(self, measure: Measure) -> Range {
  claim result.exact() == @exact(measure)

  @amounts.get(measure) else exactly(fraction.whole(0))
}

fn Contents.add(edit self, measure: Measure, extra: Range) {
  claim @exact(measure) == (old self).exact(measure).plus(extra.exact())
  claim every other: Measure { other == measure or @exact(other) == (old self).exact(other) }

  @amounts[measure] = @amount(measure).plus(extra)
}

fn Contents.add_all(edit self, extra: Contents) {
  claim every measure: Measure {
    @exact(measure) == (old self).exact(measure).plus(extra.exact(measure))
  } by {
    adding_nothing(old self, measure)
  }

  for measure, range in extra.amounts {
    invariant every other: Measure {
      was = (old self).exact(other)
      is_done = extra.amounts.has(other) and not _rest.has(other)
      @exact(other) == if is_done { was.plus(extra.exact(other)) } else { was }
    }

    @add(measure, range)
  }
}

proof fn adding_nothing(contents: Contents, measure: Measure) {
  claim contents.exact(measure).plus(bounds.only(rational.zero())) == contents.exact(measure)

  if contents.amounts.get(measure) is some(range) {
    rational.adding_zero(range.low.top(), range.low.bottom())
    rational.adding_zero(range.high.top(), range.high.bottom())
  }
}

// Widens each range to allow for `other` being packed instead.
fn Contents.allow_for(edit self, other: Contents) {
  claim every measure: Measure {
    @exact(measure) == (old self).exact(measure).widened_to(other.exact(measure))
  }

  measures = @amounts.keys() + other.amounts.keys()
  for at, measure in measures {
    invariant every each: Measure {
      was = (old self).exact(each)
      @exact(each) == if measures[..at].has(each) { was.widened_to(other.exact(each)) } else { was }
    }

    @amounts[measure] = @amount(measure).widened_to(other.amount(measure))
  }
}

fn Contents.times(self, factor: Fraction) -> Contents {
  claim every measure: Measure {
    result.exact(measure) == @exact(measure).times(factor.exact())
  }

  proof rational.scaling_zero(factor.exact())
  var scaled = Contents {}
  for measure, range in @amounts {
    invariant every other: Measure {
      _rest.has(other) or scaled.exact(other) == @exact(other).times(factor.exact())
    }

    scaled.amounts[measure] = range.times(factor)
  }

  scaled
}

// What's in one batch of each recipe, which is worked out once however often the recipe is used.
type Batches = Map<Text, Contents>

// Whether each range runs from the least that a box of this portion can hold to the most.
pub spec fn Contents.is_right_for(self, known: Catalog, portion: Portion, depth: Int) -> Bool {
  every measure: Measure {
    @exact(measure).span(boxes.in_portion(known, portion, measure, depth))
  }
}

spec fn Contents.is_right_for_any(self, known: Catalog, choices: [Portion], depth: Int) -> Bool {
  every measure: Measure {
    @exact(measure).span(boxes.in_any(known, choices, measure, depth))
  }
}

spec fn Contents.is_right_for_all(self, known: Catalog, lines: [Line], depth: Int) -> Bool {
  every measure: Measure {
    @exact(measure).span(boxes.in_all(known, lines, measure, depth))
  }
}

spec fn are_right(known: Catalog, batches: Batches, depth: Int) -> Bool {
  every id, batch in batches {
    depth > 0
      and known.recipes.get(id) is some(recipe)
      and batch.is_right_for_all(known, recipe.lines, depth - 1)
  }
}

// This is only for a dish in which `problems.find` finds nothing.
pub fn of_dish(known: Catalog, dish: Dish) -> Contents {
  claim any enough: Size {
    every depth: Int {
      if depth >= enough { result.is_right_for(known, dish.portion(), depth) }
    }
  }

  :sorted(order) = known.cooking_order(dish) else panic("a cycle blocks the label")
  var batches: Batches = Map()
  for at, id in order {
    invariant every depth: Int {
      if depth >= at { are_right(known, batches, depth) }
    }

    recipe = known.recipes.get(id) else panic("a missing recipe blocks the label")
    batches[id] = of_lines(known, batches, recipe.lines)
  }

  of_portion(known, batches, dish.portion())
}

fn of_lines(known: Catalog, batches: Batches, lines: [Line]) -> Contents {
  claim every depth: Int {
    if are_right(known, batches, depth) { result.is_right_for_all(known, lines, depth) }
  }

  var total = Contents {}
  proof bounds.span_of_one(rational.zero())
  for line in lines { total.add_all(of_choices(known, batches, line.choices())) }

  total
}

fn of_choices(known: Catalog, batches: Batches, choices: [Portion]) -> Contents {
  claim every depth: Int {
    if are_right(known, batches, depth) { result.is_right_for_any(known, choices, depth) }
  }

  var covering = of_portion(known, batches, choices[0])
  for at in 1..choices.size {
    invariant every depth: Int {
      if are_right(known, batches, depth) { covering.is_right_for_any(known, choices[..at], depth) }
    }

    covering.allow_for(of_portion(known, batches, choices[at]))
  }

  covering
}

fn of_portion(known: Catalog, batches: Batches, portion: Portion) -> Contents {
  claim every depth: Int {
    if are_right(known, batches, depth) { result.is_right_for(known, portion, depth) }
  }

  :recipe(id) = portion.of else return of_sheets(known.valid_sheets(portion.of), portion)
  recipe = known.recipes.get(id) else panic("a missing recipe blocks the label")
  batch = batches.get(id) else panic("a recipe comes after those that it uses")
  share = portion.quantity().share_of(recipe.makes, recipe.stated.value)
    else panic("an unstated weight blocks the label")
  batch.times(share)
}

fn of_sheets(valid: [Sheet], portion: Portion) -> Contents {
  claim every measure: Measure {
    result.exact(measure).span(boxes.in_foods(valid, portion, measure))
  }

  var covering =
    of_ingredient(valid.first() else panic("a missing sheet blocks the label"), portion)
  for at in 1..valid.size {
    invariant every measure: Measure {
      covering.exact(measure).span(boxes.in_foods(valid[..at], portion, measure))
    }

    covering.allow_for(of_ingredient(valid[at], portion))
  }

  covering
}

fn of_ingredient(sheet: Sheet, portion: Portion) -> Contents {
  claim every measure: Measure {
    result.exact(measure) == bounds.only(boxes.in_food(sheet, portion, measure))
  }

  grams =
    portion.quantity().grams(sheet.stated.value) else panic("an unstated weight blocks the label")
  hundredth = exactly(grams).times(fraction.ratio(1, 100))

  var found = Contents {}
  components = sheet.components()
  for at, component in components {
    invariant every id: Id {
      found.exact(:grams_of(id))
        == bounds.only(boxes.in_components(components[..at], grams.exact(), id))
    }

    found.add(:grams_of(component.ingredient), hundredth.times(component.percent))
  }

  for at, nutrient in Nutrient.all {
    invariant every measure: Measure {
      (measure is :nutrient(later) and not Nutrient.all[..at].has(later))
        or found.exact(measure) == bounds.only(boxes.in_food(sheet, portion, measure))
    }

    found.amounts[:nutrient(nutrient)] = hundredth.times(sheet.per_100g.amount_of(nutrient))
  }

  found
}
