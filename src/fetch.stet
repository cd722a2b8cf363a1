// Follows a menu through the servers. Each document is asked for once, so all of a week's labels
// come from the same version of it.
import tasks
import time { Date }
import ./catalog { Catalog }
import ./recipes { Dish, Item, Menu, Recipe }
import ./servers { Servers }
import ./sheets { Sheet }

const max_calls_at_once = 8

// If no call in a whole group is answered, the rest are only made for the dishes that can still get
// a label. Otherwise a server that hangs would keep a planner waiting for the timeouts of hundreds
// of ingredients.
const calls_per_group = 16

// The same goes once the groups that had a failure have taken this long in all, since a server can
// hang for only some calls, or behind a proxy that answers for it. It's a time and not a count, so
// that a burst of quick failures isn't spread over every dish.
const max_time_lost = 1m

type Fetched = recipe(Recipe) | sheets(ingredient: Text, List<Sheet>) | failed(servers.Failure)

type Search { known: Catalog, asked: Set<Item> = Set(), time_lost: Duration = 0s }

// A failure is recorded and not passed on, so that it blocks only the dishes that need that item.
pub fn catalog_for(apis: Servers, menu: Menu) -> Catalog {
  var search = Search { known: Catalog { packing_date: menu.packing_date } }
  mentioned = search.follow(apis, menu.dishes)
  if not search.asked.has_all(mentioned) {
    search.finish_unblocked(apis, menu.dishes)
    search.give_up_on_the_rest(menu.dishes)
  }

  search.known
}

// Fetches the recipes a level at a time, and then the sheets. Returns every item that it came
// across, including any that it passed over.
fn Search.follow(edit self, apis: Servers, dishes: [Dish]) -> Set<Item> {
  var seen = Set.of(dishes.map(dish => Item.recipe(dish.recipe)))
  var wanted = seen.keys()
  while not wanted.is_empty() {
    @fetch_while_answered(apis, wanted)
    mentioned = Set.of(wanted.flat_map(item => @known.portions_in(item)).map(portion => portion.of))
    wanted = mentioned.difference(seen).keys().filter(item => item is :recipe(_))
    seen.add_all(mentioned)
  }

  @fetch_while_answered(apis, seen.keys().filter(item => item is :ingredient(_)))
  seen
}

// The items are all from one server.
fn Search.fetch_while_answered(edit self, apis: Servers, items: [Item]) {
  for group in items.chunks(calls_per_group) {
    if @time_lost >= max_time_lost or not @fetch_group(apis, group) { return }
  }
}

// The unanswered calls may all have been one dish's, so each of the others goes on until a call of
// its own fails. It makes one at a time, which is all that it costs if the server really does hang.
fn Search.finish_unblocked(edit self, apis: Servers, dishes: [Dish]) {
  for group in dishes.chunks(calls_per_group) {
    loop {
      wanted = Set.of(group.filter_map(dish => @next_call_for(dish))).keys()
      if wanted.is_empty() { break }
      _ = @fetch_group(apis, wanted)
    }
  }
}

// This is none once the dish has all of its answers, or a call that it needs has failed.
fn Search.next_call_for(self, dish: Dish) -> Item? {
  items = @known.items_in(dish)
  if items.any(item => @known.failures.has(item)) { return none }
  items.first_where(item => not @asked.has(item))
}

fn Search.give_up_on_the_rest(edit self, dishes: [Dish]) {
  for item in dishes.flat_map(dish => @known.items_in(dish)) {
    if not @asked.has(item) {
      @known.failures[item] = "not tried, after other calls had failed"
    }
  }
}

// Returns whether any call was answered.
fn Search.fetch_group(edit self, apis: Servers, group: [Item]) -> Bool {
  (date, started) = (@known.packing_date, Clock.monotonic())
  answers = tasks.map(group, max_tasks: max_calls_at_once, item => fetch_item(apis, date, item))
  is_answered = answers.any(answer => answer is not :failed(:no_answer(_)))
  for at, answer in take answers { record(edit @known, group[at], answer) }
  @asked.extend(group)
  if group.any(item => @known.failures.has(item)) { @time_lost += Clock.monotonic() - started }
  is_answered
}

fn fetch_item(apis: Servers, date: Date, item: Item) -> Fetched {
  match item {
    :recipe(id) => Fetched.recipe(apis.recipe(id) catch e { return :failed(e) })
    :ingredient(id) => Fetched.sheets(id, apis.sheets(id, date) catch e { return :failed(e) })
  }
}

fn record(edit known: Catalog, item: Item, take answer: Fetched) {
  match take answer {
    :recipe(recipe) => known.recipes[recipe.id] = recipe
    :sheets(id, on_file) => known.sheets[id] = on_file
    :failed(:missing) => {}
    :failed(:no_answer(reason)) | :failed(:bad_answer(reason)) => known.failures[item] = reason
  }
}
