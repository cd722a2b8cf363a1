// What the claims mean by a combined weight: how much of an ingredient or a nutrient is in each box
// that could be packed. These lists have an amount for every choice of substitutes and sheets.
import ./bounds { scaled, sums }
import ./catalog { Catalog }
import ./contents { Measure }
import ./rational { Rational }
import ./recipes { Line, Portion }
import ./rules
import ./sheets { Component, Nutrient, Nutrition, Sheet }

// This leaves out the boxes whose recipes nest more than `depth` deep.
pub spec fn in_portion(
  known: Catalog,
  portion: Portion,
  measure: Measure,
  depth: Int,
) -> [Rational] {
  decreases (depth, 0, 0)

  :recipe(id) =
    portion.of else return in_foods(rules.sheets_that_apply(known, portion.of), portion, measure)
  recipe = known.recipes.get(id) else return []
  if depth <= 0 { return [] }
  share = portion.quantity().exact_share_of(recipe.makes, recipe.stated.value)
  scaled(in_all(known, recipe.lines, measure, depth - 1), share)
}

// Something is packed for each line.
pub spec fn in_all(known: Catalog, lines: [Line], measure: Measure, depth: Int) -> [Rational] {
  decreases (depth, 2, lines.size)

  last = lines.last() else return [rational.zero()]
  earlier = in_all(known, lines[..lines.size - 1], measure, depth)
  sums(earlier, in_any(known, last.permitted(), measure, depth))
}

// Just one of the portions is packed.
pub spec fn in_any(known: Catalog, choices: [Portion], measure: Measure, depth: Int) -> [Rational] {
  decreases (depth, 1, choices.size)

  last = choices.last() else return []
  earlier = in_any(known, choices[..choices.size - 1], measure, depth)
  earlier + in_portion(known, last, measure, depth)
}

pub spec fn in_foods(valid: [Sheet], portion: Portion, measure: Measure) -> [Rational] {
  valid.map(sheet => in_food(sheet, portion, measure))
}

pub spec fn in_food(sheet: Sheet, portion: Portion, measure: Measure) -> Rational {
  opaque

  grams = portion.quantity().exact_grams(sheet.stated.value)
  match measure {
    :nutrient(nutrient) => percent_of(grams, stated_amount(sheet.per_100g, nutrient))
    :grams_of(id) => match sheet.made_of {
      some(components) => in_components(components, grams, id)
      none => if id == sheet.ingredient {
        percent_of(grams, rational.of(100, 1))
      } else {
        rational.zero()
      }
    }
  }
}

pub spec fn in_components(components: [Component], grams: Rational, id: Str) -> Rational {
  last = components.last() else return rational.zero()
  earlier = in_components(components[..components.size - 1], grams, id)
  if last.ingredient == id {
    earlier.plus(percent_of(grams, last.percent.exact()))
  } else {
    earlier
  }
}

pub spec fn percent_of(grams: Rational, percent: Rational) -> Rational {
  grams.times(rational.of(1, 100)).times(percent)
}

pub spec fn stated_amount(per_100g: Nutrition, nutrient: Nutrient) -> Rational {
  match nutrient {
    :energy => per_100g.energy_kcal.exact()
    :fat => per_100g.fat.exact()
    :saturates => per_100g.saturates.exact()
    :carbohydrate => per_100g.carbohydrate.exact()
    :sugars => per_100g.sugars.exact()
    :protein => per_100g.protein.exact()
    :salt => per_100g.salt.exact()
  }
}
