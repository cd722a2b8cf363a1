// Follows a menu through the servers. Each document is asked for once, so all of a week's labels
// come from the same version of it.
import tasks
import ./catalog { Catalog }
import ./recipes { Item, Menu, Recipe }
import ./servers { Servers }
import ./sheets { Sheet }

const max_calls_at_once = 8

type Fetched = recipe(Recipe) | sheets(ingredient: Text, List<Sheet>) | failed(servers.Failure)

// A failure is recorded and not passed on, so that it blocks only the dishes that need that item.
pub fn catalog_for(apis: Servers, menu: Menu) -> Catalog {
  var known = Catalog { packing_date: menu.packing_date }, asked = Set<Item>()
  var wanted = Set.of(menu.dishes.map(dish => Item.recipe(dish.recipe))).keys()
  while not wanted.is_empty() {
    answers = tasks.map(wanted, max_tasks: max_calls_at_once, item => fetch_item(apis, menu, item))
    for at, answer in take answers { record(edit known, wanted[at], answer) }

    asked.extend(wanted)
    mentioned = wanted.flat_map(item => known.portions_in(item)).map(portion => portion.of)
    wanted = Set.of(mentioned).difference(asked).keys()
  }

  known
}

fn fetch_item(apis: Servers, menu: Menu, item: Item) -> Fetched {
  match item {
    :recipe(id) => Fetched.recipe(apis.recipe(id) catch e { return :failed(e) })
    :ingredient(id) =>
      Fetched.sheets(id, apis.sheets(id, menu.packing_date) catch e { return :failed(e) })
  }
}

fn record(edit known: Catalog, item: Item, take answer: Fetched) {
  match take answer {
    :recipe(recipe) => known.recipes[recipe.id] = recipe
    :sheets(id, on_file) => known.sheets[id] = on_file
    :failed(:missing) => {}
    :failed(:no_answer(reason)) | :failed(:bad_answer(reason)) => known.failures[item] = reason
  }
}
