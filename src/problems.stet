// What blocks a dish's label. All of it is found at once, so that a planner can mend it in one go.
import ./catalog { Catalog }
import ./names { Id }
import ./recipes { Dish, Item, Portion }
import ./rules { goes_into, is_documented, is_fully_documented, is_lacking, may_be_packed }
import ./units { Dimension }

pub type Problem =
  | unusable(portion: Portion, used_in: Id?, gap: Gap)  // `used_in` is none for the dish itself.
  | cycle(List<Id>)

// What's lacking for one portion.
pub type Gap =
  | not_fetched(reason: Text)
  | no_recipe
  | no_valid_sheet
  | not_stated_by_sheet(sheet: Id, Dimension)
  | not_stated_by_recipe(Dimension)

// Whether a problem with a portion is about this dish, and that portion does lack something. This
// says nothing about a cycle.
pub spec fn is_real(known: Catalog, dish: Dish, problem: Problem) -> Bool {
  match problem {
    :unusable(portion, none, _) => dish.is_portion(portion) and is_lacking(known, portion)
    :unusable(portion, some(id), _) => may_be_packed(known, dish, :recipe(id))
      and goes_into(known, :recipe(id), portion)
      and is_lacking(known, portion)
    :cycle(_) => true
  }
}

pub fn find(known: Catalog, dish: Dish) -> List<Problem> {
  claim if result.is_empty() { is_fully_documented(known, dish) }
  claim if result.is_empty() { is_documented(known, dish.portion()) }
  claim every problem in result { is_real(known, dish, problem) }
  claim result.any(problem => problem is :cycle(_)) == (known.cooking_order(dish) is :cycle(_))

  var found = problems_with(known, dish.portion(), none)
  found.append(known.items_in(dish).flat_map(item => problems_in(known, item)))
  if known.cooking_order(dish) is :cycle(ids) { found.push(:cycle(ids)) }
  found
}

fn problems_in(known: Catalog, item: Item) -> List<Problem> {
  claim every portion: Portion {
    if result.is_empty() and goes_into(known, item, portion) { is_documented(known, portion) }
  }

  claim every problem in result {
    problem is :unusable(portion, some(id), _)
      and item == :recipe(id)
      and goes_into(known, item, portion)
      and is_lacking(known, portion)
  }

  :recipe(id) = item else return []
  known.portions_in(item).flat_map(portion => problems_with(known, portion, id))
}

fn problems_with(known: Catalog, portion: Portion, used_in: Id?) -> List<Problem> {
  gaps(known, portion).map(gap => Problem.unusable(portion, used_in, gap))
}

fn gaps(known: Catalog, portion: Portion) -> List<Gap> {
  claim result.is_empty() == not is_lacking(known, portion)

  if known.failures.get(portion.of) is some(reason) { return [:not_fetched(reason)] }
  match portion.of {
    :recipe(id) => recipe_gaps(known, id, portion)
    :ingredient(_) => sheet_gaps(known, portion)
  }
}

fn recipe_gaps(known: Catalog, id: Id, portion: Portion) -> List<Gap> {
  recipe = known.recipes.get(id) else return [:no_recipe]
  stated = recipe.stated.value
  if portion.quantity().share_of(recipe.makes, stated) is not none { return [] }

  unweighed = [portion.quantity(), recipe.makes].filter(size => size.grams(stated) is none)
  unweighed.map(size => Gap.not_stated_by_recipe(size.unit.dimension))
}

fn sheet_gaps(known: Catalog, portion: Portion) -> List<Gap> {
  valid = known.valid_sheets(portion.of)
  if valid.is_empty() { return [:no_valid_sheet] }

  silent = valid.filter(sheet => portion.quantity().grams(sheet.stated.value) is none)
  silent.map(sheet => Gap.not_stated_by_sheet(sheet.id, portion.unit.dimension))
}
