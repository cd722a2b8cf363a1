// What blocks a dish's label. All of it is found at once, so that a planner can mend it in one go.
import ./catalog { Catalog }
import ./names { Id }
import ./recipes { Dish, Item, Portion }
import ./rules { goes_into, is_documented, is_fully_documented }
import ./units { Dimension }

pub type Problem =
  | unusable(portion: Portion, used_in: Id?, gap: Gap)  // `used_in` is none for the dish itself.
  | cycle(List<Id>)

// What's lacking for one portion.
pub type Gap =
  | not_fetched(reason: Text)
  | no_recipe
  | no_valid_sheet
  | not_stated_by_sheet(sheet: Id, Dimension)
  | not_stated_by_recipe(Dimension)

pub fn find(known: Catalog, dish: Dish) -> List<Problem> {
  claim if result.is_empty() { is_fully_documented(known, dish) }
  claim if result.is_empty() { is_documented(known, dish.portion()) }

  var found = problems_with(known, dish.portion(), none)
  found.append(known.items_in(dish).flat_map(item => problems_in(known, item)))
  if known.cooking_order(dish) is :cycle(ids) { found.push(:cycle(ids)) }
  found
}

fn problems_in(known: Catalog, item: Item) -> List<Problem> {
  claim every portion: Portion {
    if result.is_empty() and goes_into(known, item, portion) { is_documented(known, portion) }
  }

  :recipe(id) = item else return []
  known.portions_in(item).flat_map(portion => problems_with(known, portion, id))
}

fn problems_with(known: Catalog, portion: Portion, used_in: Id?) -> List<Problem> {
  gaps(known, portion).map(gap => Problem.unusable(portion, used_in, gap))
}

fn gaps(known: Catalog, portion: Portion) -> List<Gap> {
  claim result.is_empty() == (is_documented(known, portion) and not known.failures.has(portion.of))

  if known.failures.get(portion.of) is some(reason) { return [:not_fetched(reason)] }
  match portion.of {
    :recipe(id) => recipe_gaps(known, id, portion)
    :ingredient(_) => sheet_gaps(known, portion)
  }
}

fn recipe_gaps(known: Catalog, id: Id, portion: Portion) -> List<Gap> {
  recipe = known.recipes.get(id) else return [:no_recipe]
  stated = recipe.stated.value
  if portion.quantity().share_of(recipe.makes, stated) is not none { return [] }

  unweighed = [portion.quantity(), recipe.makes].filter(size => size.grams(stated) is none)
  unweighed.map(size => Gap.not_stated_by_recipe(size.unit.dimension))
}

fn sheet_gaps(known: Catalog, portion: Portion) -> List<Gap> {
  valid = known.valid_sheets(portion.of)
  if valid.is_empty() { return [:no_valid_sheet] }

  silent = valid.filter(sheet => portion.quantity().grams(sheet.stated.value) is none)
  silent.map(sheet => Gap.not_stated_by_sheet(sheet.id, portion.unit.dimension))
}
