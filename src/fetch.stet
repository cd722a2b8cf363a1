// Follows a menu through the servers. Each document is asked for once, so all of a week's labels
// come from the same version of it.
import tasks
import time { Date }
import ./catalog { Catalog }
import ./recipes { Item, Menu, Recipe }
import ./servers { Servers }
import ./sheets { Sheet }

const max_calls_at_once = 8

// If no call in a whole group is answered, the rest aren't made. Otherwise a server that hangs
// would keep a planner waiting for the timeouts of hundreds of ingredients.
const calls_per_group = 16

type Fetched = recipe(Recipe) | sheets(ingredient: Text, List<Sheet>) | failed(servers.Failure)

// A failure is recorded and not passed on, so that it blocks only the dishes that need that item.
pub fn catalog_for(apis: Servers, menu: Menu) -> Catalog {
  var known = Catalog { packing_date: menu.packing_date }
  var seen = Set.of(menu.dishes.map(dish => Item.recipe(dish.recipe)))
  var wanted = seen.keys()
  while not wanted.is_empty() {
    fetch_all(apis, edit known, wanted)
    mentioned = Set.of(wanted.flat_map(item => known.portions_in(item)).map(portion => portion.of))
    wanted = mentioned.difference(seen).keys().filter(item => item is :recipe(_))
    seen.add_all(mentioned)
  }

  fetch_all(apis, edit known, seen.keys().filter(item => item is :ingredient(_)))
  known
}

// The items are all from one server.
fn fetch_all(apis: Servers, edit known: Catalog, items: [Item]) {
  date = known.packing_date
  var is_down = false
  for group in items.chunks(calls_per_group) {
    if is_down {
      for item in group { known.failures[item] = "its server had stopped answering" }
      continue
    }

    answers = tasks.map(group, max_tasks: max_calls_at_once, item => fetch_item(apis, date, item))
    is_down = answers.all(answer => answer is :failed(:no_answer(_)))
    for at, answer in take answers { record(edit known, group[at], answer) }
  }
}

fn fetch_item(apis: Servers, date: Date, item: Item) -> Fetched {
  match item {
    :recipe(id) => Fetched.recipe(apis.recipe(id) catch e { return :failed(e) })
    :ingredient(id) => Fetched.sheets(id, apis.sheets(id, date) catch e { return :failed(e) })
  }
}

fn record(edit known: Catalog, item: Item, take answer: Fetched) {
  match take answer {
    :recipe(recipe) => known.recipes[recipe.id] = recipe
    :sheets(id, on_file) => known.sheets[id] = on_file
    :failed(:missing) => {}
    :failed(:no_answer(reason)) | :failed(:bad_answer(reason)) => known.failures[item] = reason
  }
}
