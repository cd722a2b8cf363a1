// Decides whether a dish gets a label, and what's on it.
import ./allergens { Allergen }
import ./catalog { Catalog }
import ./contents { Contents, Range }
import ./fraction
import ./names { Name }
import ./problems { Problem }
import ./recipes { Dish }
import ./rules
import ./sheets { Nutrient }

pub type Outcome = labeled(Label) | blocked(List<Problem>)

// Only `for_dish` makes one.
pub type Label {
  pub readonly ingredients: List<Ingredient>,  // For the whole box, heaviest first.
  pub readonly per_serving: List<(Nutrient, Range)>,
  pub readonly allergens: List<Allergen>,
}
  claim has_no_repeats(@ingredients)

pub spec fn has_no_repeats(listed: [Ingredient]) -> Bool {
  every id: Text { listed.count(ingredient => ingredient.id == id) <= 1 }
}

pub data Ingredient { id: Text, name: Name, grams: Range }

pub fn for_dish(known: Catalog, dish: Dish) -> Outcome {
  // No allergen of anything that may be packed is left off, and none is made up.
  claim if result is :labeled(label) { allergens.lists_all(known, dish, label.allergens) }

  // There's no label if a sheet, a recipe, a density or the weight of a piece is missing.
  claim if result is :labeled(_) { rules.is_fully_documented(known, dish) }
  claim if result is :labeled(_) { rules.is_documented(known, dish.portion()) }

  // A blocked dish has a reason, and each is a fault in one of its own documents.
  // - Finding cycles is only tested.
  claim if result is :blocked(reasons) {
    reasons.size > 0 and every reason in reasons { problems.is_real(known, dish, reason) }
  }

  claim if result is :blocked(reasons) and reasons.any(reason => reason is :cycle(_)) {
    known.cooking_order(dish) is :cycle(_)
  }

  found = problems.find(known, dish)
  if not found.is_empty() { return :blocked(found) }

  box = contents.of_dish(known, dish)
  one_serving = fraction.ratio(1, u64(dish.servings))
  :labeled(Label {
    ingredients: ingredients_by_weight(known, dish, box),
    per_serving: Nutrient.all.map(
      nutrient => (nutrient, box.amount(:nutrient(nutrient)).times(one_serving))
    ),
    allergens: allergens.of_dish(known, dish),
  })
}

fn ingredients_by_weight(known: Catalog, dish: Dish, box: Contents) -> List<Ingredient> {
  claim has_no_repeats(result)

  by_id = ingredient_names(known, dish)
  var listed = List<Ingredient>()
  for id, name in by_id {
    invariant every other: Text {
      listed.count(ingredient => ingredient.id == other) <= if _rest.has(other) { 0 } else { 1 }
    }

    listed.push(Ingredient { id, name, grams: box.amount(:grams_of(id)) })
  }

  listed.sort_with(is_listed_before)
  listed
}

// If sheets disagree on a name, the one nearest to the dish wins.
fn ingredient_names(known: Catalog, dish: Dish) -> Map<Text, Name> {
  var by_id = Map<Text, Name>()
  for sheet in known.items_in(dish).flat_map(item => known.valid_sheets(item)) {
    for component in sheet.components() {
      if not by_id.has(component.ingredient) { by_id[component.ingredient] = component.name }
    }
  }

  by_id
}

fn is_listed_before(a: Ingredient, b: Ingredient) -> Bool {
  if a.grams.high != b.grams.high { return b.grams.high.is_at_most(a.grams.high) }
  if a.grams.low != b.grams.low { return b.grams.low.is_at_most(a.grams.low) }
  a.name < b.name
}
