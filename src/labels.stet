// Decides whether a dish gets a label, and what's on it.
import ./allergens { Allergen }
import ./bounds
import ./boxes
import ./catalog { Catalog }
import ./contents { Contents, Range }
import ./fraction
import ./names { Id, Name }
import ./problems { Problem }
import ./rational
import ./recipes { Dish, Portion }
import ./rules
import ./sheets { Component, Nutrient, Sheet }

pub type Outcome = labeled(Label) | blocked(List<Problem>)

// Only `for_dish` makes one.
pub type Label {
  pub readonly ingredients: List<Ingredient>,  // For the whole box, heaviest first.
  pub readonly per_serving: List<(Nutrient, Range)>,
  pub readonly allergens: List<Allergen>,
}
  claim has_no_repeats(@ingredients)

pub spec fn has_no_repeats(listed: [Ingredient]) -> Bool {
  every id: Text { listed.count(ingredient => ingredient.id == id) <= 1 }
}

pub data Ingredient { id: Id, name: Name, grams: Range }

pub spec fn has_all_ingredients(known: Catalog, dish: Dish, listed: [Ingredient]) -> Bool {
  every id: Text {
    rules.has_ingredient(known, dish, id) == any ingredient in listed { ingredient.id == id }
  }
}

// Whether each figure runs from the least that any box holds to the most.
pub spec fn Label.has_exact_ranges(
  self,
  known: Catalog,
  box: Portion,
  servings: Int,
  depth: Int,
) -> Bool {
  (every listed in @ingredients {
    listed.grams.exact().span(boxes.in_portion(known, box, :grams_of(listed.id), depth))
  })
    and every (nutrient, range) in @per_serving {
      totals = boxes.in_portion(known, box, :nutrient(nutrient), depth)
      range.exact().span(bounds.scaled(totals, rational.of(1, servings)))
    }
}

pub fn for_dish(known: Catalog, dish: Dish) -> Outcome {
  // No allergen of anything that may be packed is left off, and none is made up.
  claim if result is :labeled(label) { allergens.lists_all(known, dish, label.allergens) }

  // Each chain is a real route.
  // - That no route is left out is only tested.
  claim if result is :labeled(label) { allergens.has_real_chains(known, dish, label.allergens) }

  // Every ingredient of anything that may be packed is listed, and no other. So is every nutrient.
  claim if result is :labeled(label) { has_all_ingredients(known, dish, label.ingredients) }
  claim if result is :labeled(label) { label.per_serving.map(row => row.0) == Nutrient.all }

  // Each has its total over all routes, and the range covers every box, to any depth.
  claim if result is :labeled(label) {
    any enough: Size {
      every depth: Int {
        if depth >= enough {
          label.has_exact_ranges(known, dish.portion(), dish.servings, depth)
        }
      }
    }
  }

  // There's no label if a sheet, a recipe, a density or the weight of a piece is missing.
  claim if result is :labeled(_) { rules.is_fully_documented(known, dish) }
  claim if result is :labeled(_) { rules.is_documented(known, dish.portion()) }

  // A blocked dish has a reason, and each is a fault in one of its own documents.
  // - Finding cycles is only tested.
  claim if result is :blocked(reasons) {
    reasons.size > 0 and every reason in reasons { problems.is_real(known, dish, reason) }
  }

  claim if result is :blocked(reasons) and reasons.any(reason => reason is :cycle(_)) {
    known.cooking_order(dish) is :cycle(_)
  }

  found = problems.find(known, dish)
  if not found.is_empty() { return :blocked(found) }

  box = contents.of_dish(known, dish)
  one_serving = fraction.ratio(1, u64(dish.servings))
  :labeled(Label {
    ingredients: ingredients_by_weight(known, dish, box),
    per_serving: Nutrient.all.map(
      nutrient => (nutrient, box.amount(:nutrient(nutrient)).times(one_serving))
    ),
    allergens: allergens.of_dish(known, dish),
  })
}

fn ingredients_by_weight(known: Catalog, dish: Dish, box: Contents) -> List<Ingredient> {
  claim has_no_repeats(result)
  claim has_all_ingredients(known, dish, result)
  claim every ingredient in result {
    ingredient.grams.exact() == box.exact(:grams_of(ingredient.id))
  }

  by_id = ingredient_names(known, dish)
  var listed = List<Ingredient>()
  for id, name in by_id {
    invariant every other: Text {
      (by_id.has(other) and not _rest.has(other))
        == any ingredient in listed { ingredient.id == other }
    }

    listed.push(Ingredient { id, name, grams: box.amount(:grams_of(id)) })
  }

  listed.sort_with(is_listed_before)
  listed
}

// If sheets disagree on a name, the one nearest to the dish wins.
fn ingredient_names(known: Catalog, dish: Dish) -> Map<Text, Name> {
  claim every id: Text { result.has(id) == rules.has_ingredient(known, dish, id) }

  var by_id = Map<Text, Name>()
  valid = sheets_nearest_first(known, dish)
  for at, sheet in valid {
    invariant every id: Text {
      by_id.has(id) == any done in valid[..at] { done.is_made_with(id) }
    }

    add_new_names(edit by_id, sheet.components())
  }

  by_id
}

fn sheets_nearest_first(known: Catalog, dish: Dish) -> List<Sheet> {
  claim every sheet: Sheet {
    result.has(sheet) == rules.describes_part_of(known, dish, sheet)
  }

  known.items_in(dish).flat_map(item => known.valid_sheets(item))
}

fn add_new_names(edit by_id: Map<Text, Name>, components: [Component]) {
  claim every id: Text {
    by_id.has(id) == ((old by_id).has(id) or components.any(part => part.ingredient == id))
  }

  for component in components {
    if not by_id.has(component.ingredient) { by_id[component.ingredient] = component.name }
  }
}

fn is_listed_before(a: Ingredient, b: Ingredient) -> Bool {
  if a.grams.high != b.grams.high { return b.grams.high.is_at_most(a.grams.high) }
  if a.grams.low != b.grams.low { return b.grams.low.is_at_most(a.grams.low) }
  a.name < b.name
}
