// All that the two servers said about a week's dishes. Labels are worked out from this alone.
import graph
import time { Date }
import ./names { Id, Name }
import ./recipes { Dish, Item, Portion, Recipe }
import ./sheets { Sheet }

pub data Catalog {
  packing_date: Date,
  recipes: Map<Text, Recipe> = Map(),
  sheets: Map<Text, List<Sheet>> = Map(),  // By ingredient.
  // Why an item couldn't be fetched. One that a server simply doesn't have isn't here.
  failures: Map<Item, Text> = Map(),
}

// Any of these may describe what's packed. The dates are checked here, whatever the server did.
pub fn Catalog.valid_sheets(self, item: Item) -> List<Sheet> {
  :ingredient(id) = item else return []
  on_file = @sheets.get(id) else return []
  on_file.filter(sheet => sheet.is_valid_on(@packing_date))
}

// All that may go directly into an item, which is nothing unless it's a known recipe.
pub fn Catalog.portions_in(self, item: Item) -> List<Portion> {
  :recipe(id) = item else return []
  recipe = @recipes.get(id) else return []
  recipe.choices()
}

// The dish's recipe and all that may go into it at any depth, each once and nearest first.
pub fn Catalog.items_in(self, dish: Dish) -> List<Item> {
  graph
    .reachable([Item.recipe(dish.recipe)], item => @portions_in(item).map(portion => portion.of))
    .keys()
}

// The recipes of a dish, each after those that it uses, unless some of them use each other.
pub fn Catalog.cooking_order(self, dish: Dish) -> graph.SortResult<Id> {
  var ids = List<Id>(), needs = List<(Id, Id)>()
  for item in @items_in(dish) {
    :recipe(id) = item else continue
    ids.push(id)
    for portion in @portions_in(item) {
      if portion.of is :recipe(inner) { needs.push((id, inner)) }
    }
  }

  graph.dependency_order(ids, needs)
}

// What people call an item, or its id if no document names it.
pub fn Catalog.name_of(self, item: Item) -> Name {
  match item {
    :recipe(id) => @recipes.get(id)?.name else id
    :ingredient(id) => @valid_sheets(item).first()?.name else id
  }
}
