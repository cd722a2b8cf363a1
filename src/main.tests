// These tests run the real main against fakes of the two servers, which serve the files in demo/.
import json
import random
import server/scenarios {
  Behavior, CommandResult, FakeResponse, PeerRequest, Peers, peer_address, run_command, set_peer,
  set_peer_behavior, start_command,
}
import tasks
import ./fixtures { catalog_of, day, for_two, recipe_of, sheet_of }
import ./kitchens
import ./recipes { Menu }
import ./sheets { Sheet }

with scenarios

const demo_files = embed "../demo/"
const week_two: Str = embed "../test/2027-W02.txt"

type Fault = dropped | stalled | stalled_behind_proxy | busy | busy_once | missing | garbled

shared type FakeServers {
  documents: Map<Text, Text>,
  faults: Map<Text, Fault> = Map(),  // By the id of a recipe or an ingredient.
  asked: List<Text> = [],
}

FakeServers is Peers {
  fn respond(edit self, request: PeerRequest) -> FakeResponse {
    expect request.route[0] == "GET"
    expect (request.peer == "sheets") == (request.route[1] == "ingredients")

    path = request.route[1..].join("/")
    @asked.push(if request.query.get("on") is some(date) { "{path} on {date}" } else { path })
    id = request.route[2]
    match @faults.get(id) {
      none => FakeResponse { body: @documents.get(path) else return FakeResponse { status: 404 } }
      some(:dropped) => FakeResponse { status: 0 }
      some(:stalled) => FakeResponse { status: 0, delay_ms: 20_000 }
      some(:stalled_behind_proxy) => FakeResponse { status: 504, delay_ms: 9000 }
      some(:busy) => FakeResponse { status: 503, delay_ms: 1000 }
      some(:busy_once) => {
        _ = @faults.swap_remove(id)
        FakeResponse { status: 503 }
      }
      some(:missing) => FakeResponse { status: 404 }
      some(:garbled) => FakeResponse { body: "<html>" }
    }
  }
}

with Peers = FakeServers {
  documents: Map.of(demo_files, ((path, bytes)) => (Text(path), bytes.utf8_lossy())),
}

fn serve_sheets(ingredient: Str, on_file: List<Sheet>) {
  Peers.documents["ingredients/{ingredient}/sheets"] = `{"sheets": ` + json.encode(on_file) + `}`
}

fn with_servers(scene: fn()) {
  variables: [Str] = [
    "RECIPES_URL={peer_address("recipes")}",
    "SHEETS_URL={peer_address("sheets")}",
  ]
  scenarios.run(main, autostart: false, settings: variables, scene)
}

test "a new sheet's allergen appears in the week that it takes effect" {
  with_servers(() => {
    expect run_command("2027-W02").stdout.contains("Allergens: peanuts, sesame, soy, wheat\n")
    later = run_command("2027-W03")
    expect later.exit_code == 0 and later.stderr == ""
    expect later.stdout.count("Allergens: egg, peanuts, sesame, soy, wheat\n") == 2
  })
}

test "a week with one label and one blocked dish" {
  with_servers(() => {
    expect run_command("2027-W02") == CommandResult {
      exit_code: 1,
      stdout: week_two,
      stderr: "boxlabels: no label for 1 of 2 dishes\n",
    }
  })
}

// The claims and the model start from a catalog, so this checks that fetching loses none of it.
test "a dish is printed as it would be from all that the servers have" (seed: u64) {
  kitchen = kitchens.from_seed(seed)
  known = catalog_of(kitchen.recipes, kitchen.sheets)
  menu = Menu { week: "W", packing_date: known.packing_date, dishes: [kitchen.dish] }
  Peers.documents["menus/W"] = json.encode(menu)
  for id, recipe in known.recipes { Peers.documents["recipes/{id}"] = json.encode(recipe) }
  for id, on_file in known.sheets { serve_sheets(id, on_file) }

  outcome = labels.for_dish(known, kitchen.dish)
  text = report.dish_text(known, kitchen.dish, outcome)
  with_servers(() => {
    run = run_command("W")
    expect run.stdout == "Week W: 1 dish, packed on 2027-01-11\n\n{text}"
    expect run.exit_code == if outcome is :labeled(_) { 0 } else { 1 }
  })
}

test "each document is asked for once, and sheets for the packing date" {
  with_servers(() => {
    _ = run_command("2027-W02")
    expect Peers.asked.size == 13 and Set.of(Peers.asked).size == 13
    expect Peers.asked.count(call => call.ends_with("/sheets on 2027-01-11")) == 9
    expect not Peers.asked.any(call => call.contains("almond-butter"))
  })
}

test "without any one of its documents, a dish has no label" {
  with_servers(() => {
    _ = run_command("2027-W03")
    for call in copy Peers.asked[1..] {
      path = call.cut(' ').0
      document = Peers.documents.swap_remove(path) else panic("the demo has it")
      run = run_command("2027-W03")
      expect run.exit_code == 1 and not run.stdout.contains("Allergens")
      Peers.documents[path] = document
    }
  })
}

test "a sheet that can't be fetched blocks only the dish that needs it" {
  with_servers(() => {
    set_peer_behavior("sheets", Behavior {
      path: "/ingredients/honey",
      response: each(:status(503), :drop, :stall),
    })

    run = run_command("2027-W02")
    expect run.exit_code == 1
    expect run.stdout.starts_with(week_two.cut_text("NO LABEL").0)
    expect run.stdout.contains("in honey-noodles, ingredient honey couldn't be fetched: ")
  })
}

test "a server that hangs is given up on, but not one that lacks sheets" {
  lines = List.filled_by(100, at => "1 g spice-{at}")
  long_recipe = recipe_of("satay-noodles", "1 serving", lines.map(line => line[..]))
  Peers.documents["recipes/satay-noodles"] = json.encode(long_recipe)
  with_servers(() => {
    expect run_command("2027-W03").stdout.count("has no sheet") == 200

    set_peer("sheets", :stall)
    started = Clock.now()
    run = run_command("2027-W03")
    expect run.exit_code == 1 and run.stdout.count("couldn't be fetched") == 200
    expect Clock.now() - started < 80s
  })
}

test "whatever calls fail, a dish has its whole label or none" {
  with_servers(() => {
    run = simulate(() => run_command("2027-W02"))
    if run.stderr.contains("can't get the menu") {
      expect run.exit_code == 3 and run.stdout == ""
      return
    }

    // The simulation can also kill the program, or fail its standard output.
    if run.exit_code == 137 { return }
    if run.stderr.contains("the output is incomplete") {
      expect run.exit_code == 4
      return
    }

    [_, satay, honey] = run.stdout.split_text("\n\n").list() else panic("a dish was left out")
    expect satay == week_two.split_text("\n\n").list()[1] or satay.contains("==\nNO LABEL\n")
    expect run.exit_code == 1 and honey.contains("==\nNO LABEL\n")
  })
}

test "with no menu, nothing is printed" {
  with_servers(() => {
    expect run_command("2027-W09") == CommandResult {
      exit_code: 3,
      stderr: "boxlabels: can't get the menu for 2027-W09: the recipe server doesn't have it\n",
    }

    set_peer("recipes", :status(503))
    run = run_command("2027-W02")
    expect run.exit_code == 3 and run.stdout == "" and run.stderr.contains("status 503")
  })
}

test "the week and both settings are required" {
  scenarios.run(main, autostart: false, settings: ["RECIPES_URL={peer_address("recipes")}"], () => {
    expect run_command("").exit_code == 2
    run = run_command("2027-W02")
    expect run.exit_code == 2 and run.stderr.contains("SHEETS_URL isn't set")
  })
}

test "lost output is reported" {
  with_servers(() => {
    process = start_command("2027-W03")
    process.close_output()
    expect process.wait_for_exit(1m) == 4
  })
}

// ## One dish's trouble doesn't cost another its label

fn serve_menu(week: Str, dishes: [Text]) {
  menu = Menu { week, packing_date: day("2027-01-11"), dishes: dishes.map(id => for_two(id)) }
  Peers.documents["menus/{week}"] = json.encode(menu)
}

// Serves the sheets of its ingredients too. An item with a capital letter is a recipe.
fn serve_recipe(id: Str, items: [Text]) {
  var lines = List<Text>()
  for item in items {
    is_ingredient = item == item.lower_ascii()
    lines.push(if is_ingredient { "1 g {item}" } else { "1 serving {item}" })
    if is_ingredient { serve_sheets(item, [sheet_of(item, [item])]) }
  }

  recipe = recipe_of(id, "2 serving", lines.map(line => line[..]))
  Peers.documents["recipes/{id}"] = json.encode(recipe)
}

fn numbered(stem: Str, count: Size) -> List<Text> { List.filled_by(count, at => "{stem}-{at}") }

fn fail_calls(ids: [Text], fault: Fault) {
  for id in ids { Peers.faults[id] = fault }
}

// What's printed for each dish.
fn dishes_in(run: CommandResult) -> List<Text> {
  run.stdout.split_text("\n\n")[1..].map(text => Text(text.trim_end()))
}

test "a dish keeps its label, however many of another's sheets get no answer" {
  spices = numbered("spice", each(15, 16, 17, 40))
  serve_menu("W", ["Curry", "Toast"])
  serve_recipe("Curry", spices)
  serve_recipe("Toast", ["bread"])
  with_servers(() => {
    toast = dishes_in(run_command("W"))[1]
    fail_calls(spices, each(:dropped, :stalled))
    run = run_command("W")
    expect run.exit_code == 1 and dishes_in(run)[1] == toast
    expect dishes_in(run)[0].count("couldn't be fetched") == spices.size
  })
}

test "on a long menu, the last dishes keep their labels though the first get no answer" {
  (dishes, foods) = (numbered("Dish", 40), numbered("food", 40))
  serve_menu("W", dishes)
  for at, dish in dishes { serve_recipe(dish, [foods[at]]) }
  fail_calls(each(dishes, foods)[..35], :dropped)
  with_servers(() => {
    has_label = dishes_in(run_command("W")).map(text => text.contains("\nAllergens: "))
    expect has_label == List.filled_by(40, at => at >= 35)
  })
}

test "a recipe that was passed over for a blocked dish is fetched for one that needs it deeper" {
  pastes = numbered("Paste", 16)
  serve_menu("W", ["Curry", "Pie"])
  serve_recipe("Curry", pastes + ["Stock"])
  serve_recipe("Pie", ["Filling"])
  serve_recipe("Filling", ["Gravy"])
  serve_recipe("Gravy", ["Stock"])
  serve_recipe("Stock", ["celery"])
  fail_calls(pastes, :dropped)
  with_servers(() => {
    expect dishes_in(run_command("W"))[1].contains("\nAllergens: celery\n")
  })
}

test "a server that hangs gets one group of calls, and then one for each other dish" {
  dishes = numbered("Dish", 5)
  serve_menu("W", dishes)
  for dish in dishes {
    spices = numbered("{dish.lower_ascii()}-spice", 20)
    serve_recipe(dish, spices)
    fail_calls(spices, :stalled)
  }

  with_servers(() => {
    expect run_command("W").stdout.count("couldn't be fetched") == 100
    expect Set.of(Peers.asked).count(call => call.starts_with("ingredients/")) == 16 + 4
  })
}

test "a server that hangs is given up on, even behind a proxy or if a cache has a few sheets" {
  dishes = numbered("Dish", 4)
  (fault, cached) = each((Fault.stalled_behind_proxy, 0), (Fault.stalled, 1))
  serve_menu("W", dishes)
  for dish in dishes {
    spices = numbered("{dish.lower_ascii()}-spice", 64)
    serve_recipe(dish, spices)
    for group in spices.chunks(16) { fail_calls(group[cached..], fault) }
  }

  with_servers(() => {
    started = Clock.now()
    expect run_command("W").stdout.count("NO LABEL") == 4
    expect Clock.now() - started < 4m
  })
}

test "a short burst of failures costs only the dishes whose calls it met" {
  dishes = numbered("Dish", 20)
  serve_menu("W", dishes)
  for dish in dishes {
    serve_recipe(dish, numbered("{dish.lower_ascii()}-spice", 16))
  }

  with_servers(() => {
    set_peer("sheets", :status(503))
    process = start_command("W")
    _ = tasks.sleep(1s)
    set_peer("sheets", :ok)
    expect process.wait_for_exit(1m) == 1
    expect process.stdout().count("NO LABEL") <= 3
  })
}

test "a dish still gets its retries after another has used many" {
  spices = numbered("spice", 120)
  serve_menu("W", ["Curry", "Toast"])
  serve_recipe("Curry", spices)
  serve_recipe("Toast", ["bread"])
  fail_calls(spices, :busy)
  fail_calls(["bread"], :busy_once)
  with_servers(() => {
    expect dishes_in(run_command("W"))[1].contains("\nAllergens: bread\n")
  })
}

// Four dishes draw on the same sauces and foods. Calls fail in long runs, so that whole groups do.
test "a dish loses its label only if one of its own documents fails" (seed: u64) {
  var rng = random.new(seed)
  (dishes, sauces, foods) = (numbered("Dish", 4), numbered("Sauce", 20), numbered("food", 40))
  serve_menu("W", dishes)

  var needs = Map.of(foods, food => (food, Set.of([food])))
  for at, id in sauces + dishes {
    // The first dish has enough sauces or foods to fill a group.
    (sauce_count, food_count) = if id == dishes[0] {
      [(17, 1), (1, 17)][rng.below(2)]
    } else {
      (rng.below(2), 2)
    }

    items = rng.sample(sauces.first_items(at), sauce_count) + rng.sample(foods, food_count)
    serve_recipe(id, items)
    needs[id] = Set.of([id] + items + items.flat_map(item => needs[item].keys()))
  }

  with_servers(() => {
    healthy = run_command("W")
    expect healthy.exit_code == 0

    failing = needs[dishes[0]].keys()[rng.between(1, 2)..19]
    fail_calls(failing, [Fault.dropped, :stalled, :busy][rng.below(3)])
    fail_calls(rng.sample(needs.keys(), 2), Fault.all[rng.below(Fault.all.size)])
    lost = Set.of(Peers.faults.filter((_, fault) => fault != :busy_once).keys())

    run = run_command("W")
    expect run.exit_code == 1 and dishes_in(run).size == dishes.size
    for at, text in dishes_in(run) {
      lacking = needs[dishes[at]].intersection(lost)
      if lacking.is_empty() {
        expect text == dishes_in(healthy)[at]
      } else {
        expect text.contains("==\nNO LABEL\n") and lacking.any(id => text.contains(" {id} "))
      }
    }
  })
}

// A slow call takes about half a minute to fail, so their number is what a planner waits for.
test "few slow calls are spent on a server that's down, however it fails" (seed: u64) {
  var rng = random.new(seed)
  dishes = numbered("Dish", rng.between(3, 5))
  serve_menu("W", dishes)

  var needs = Map<Text, List<Text>>()
  for dish in dishes {
    (sauces, foods) = (numbered("{dish}-sauce", 16), numbered("{dish.lower_ascii()}-food", 16))
    serve_recipe(dish, sauces)
    for at, sauce in sauces {
      serve_recipe(sauce, ["{sauce}-base"])
      serve_recipe("{sauce}-base", [foods[at]])
    }

    needs[dish] = sauces + sauces.map(sauce => "{sauce}-base") + foods
  }

  // Either server may be down, or both, for some calls or for all.
  ways: List<Fault> = [:dropped, :stalled, :stalled_behind_proxy, :busy]
  faults = rng.sample(ways, rng.between(1, 2))
  shares = List.filled_by(3, _ => [0.0, 0.0, 0.05, 0.5, 0.8, 1.0][rng.below(6)])
  for _, ids in needs {
    for at, id in ids {
      if rng.chance(shares[at / 16]) { Peers.faults[id] = faults[rng.below(faults.size)] }
    }
  }

  with_servers(() => {
    has_label = dishes_in(run_command("W")).map(text => text.contains("\nAllergens: "))
    expect has_label == dishes.map(dish => not needs[dish].any(id => Peers.faults.has(id)))

    asked = Set.of(Peers.asked).map(call => Text(call.split('/').list()[1]))
    slow = asked.count(id => Peers.faults.get(id) is some(:stalled | :stalled_behind_proxy))
    expect slow <= 2 * 16 + dishes.size
  })
}
