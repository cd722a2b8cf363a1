// All that the two servers said about a week's dishes. Labels are worked out from this alone.
import graph
import time { Date }
import ./names { Id, Name }
import ./recipes { Dish, Item, Portion, Recipe }
import ./rules { applies, goes_into, may_be_packed }
import ./sheets { Sheet }

pub data Catalog {
  packing_date: Date,
  recipes: Map<Text, Recipe> = Map(),
  sheets: Map<Text, List<Sheet>> = Map(),  // By ingredient.
  // Why an item couldn't be fetched. One that a server simply doesn't have isn't here.
  failures: Map<Item, Text> = Map(),
}

// Any of these may describe what's packed. The dates are checked here, whatever the server did.
pub fn Catalog.valid_sheets(self, item: Item) -> List<Sheet> {
  claim every sheet: Sheet { result.has(sheet) == applies(self, item, sheet) }
  claim result == rules.sheets_that_apply(self, item)

  :ingredient(id) = item else return []
  on_file = @sheets.get(id) else return []
  on_file.filter(sheet => sheet.is_valid_on(@packing_date))
}

// All that may go directly into an item, which is nothing unless it's a known recipe.
pub fn Catalog.portions_in(self, item: Item) -> List<Portion> {
  claim every portion: Portion { result.has(portion) == goes_into(self, item, portion) }

  :recipe(id) = item else return []
  recipe = @recipes.get(id) else return []
  recipe.choices()
}

// The dish's recipe and all that may go into it at any depth, each once and nearest first.
pub fn Catalog.items_in(self, dish: Dish) -> List<Item> {
  claim every item: Item { result.has(item) == may_be_packed(self, dish, item) }

  proof rules.the_dish_is_packed(self, dish)
  var items: List<Item> = [:recipe(dish.recipe)]
  var seen = Set.of(items), done: Size = 0
  while done < items.size {
    invariant every item: Item { seen.has(item) == items.has(item) }
    invariant every item in items { may_be_packed(self, dish, item) }
    invariant every at in 0..done {
      every portion: Portion {
        if goes_into(self, items[at], portion) { seen.has(portion.of) }
      }
    }

    proof rules.its_portions_are_packed(self, dish, items[done])
    items.append(newly_seen(edit seen, @portions_in(items[done])))
    done += 1
  }

  proof rules.nothing_is_missed(self, dish, items)
  items
}

// Adds the portions' items to `seen`, and returns those that weren't there yet.
fn newly_seen(edit seen: Set<Item>, portions: [Portion]) -> List<Item> {
  claim every portion in portions { seen.has(portion.of) }
  claim every item in result {
    any portion in portions { portion.of == item }
  }

  claim every item: Item { seen.has(item) == ((old seen).has(item) or result.has(item)) }

  var added = List<Item>()
  for portion in portions {
    if seen.add(portion.of) { added.push(portion.of) }
  }

  added
}

// The recipes of a dish, each after those that it uses, unless some of them use each other.
pub fn Catalog.cooking_order(self, dish: Dish) -> graph.SortResult<Id> {
  var ids = List<Id>(), needs = List<(Id, Id)>()
  for item in @items_in(dish) {
    :recipe(id) = item else continue
    ids.push(id)
    for portion in @portions_in(item) {
      if portion.of is :recipe(inner) { needs.push((id, inner)) }
    }
  }

  graph.dependency_order(ids, needs)
}

// What people call an item, or its id if no document names it.
pub fn Catalog.name_of(self, item: Item) -> Name {
  match item {
    :recipe(id) => @recipes.get(id)?.name else id
    :ingredient(id) => @valid_sheets(item).first()?.name else id
  }
}
