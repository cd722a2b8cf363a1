// boxlabels WEEK
//
// Prints a label for each dish on a week's menu. RECIPES_URL and SHEETS_URL say where the servers
// are.
import cli
import io
import system
import ./allergens
import ./catalog { Catalog }
import ./fetch
import ./labels { Outcome }
import ./names { Id }
import ./recipes { Dish }
import ./report
import ./servers

// Prints the ingredients, nutrition and allergens of each dish on a week's menu. Set RECIPES_URL
// and SHEETS_URL to the addresses of the recipe server and the sheet server.
data Options {
  week: Id,  // the week, as the recipe server names it, such as 2027-W02
}

Options is cli.Cli { week as "WEEK" }

table Trouble    | exit_code: u8 {
  dishes_blocked | 1
  bad_setting    | 2
  no_menu        | 3
  output_lost    | 4
}

data Failure { trouble: Trouble, message: Text }

fn print(text: Str) {
  io.write_stdout(text) catch e {
    fail Failure { trouble: :output_lost, message: "the output is incomplete: {e}" }
  }
}

// So that the claim below covers every label.
claim never uses report.dish_text except [print_dish]

fn print_dish(known: Catalog, dish: Dish) -> Outcome {
  // The printed label names every allergen of anything that may be packed, and no other.
  claim if succeeds and result is :labeled(label) {
    allergens.lists_all(known, dish, label.allergens)
      and io.printed() is some(text)
      and report.shows_allergens(text, label.allergens)
  }

  outcome = labels.for_dish(known, dish)
  print("\n{report.dish_text(known, dish, outcome)}")
  outcome
}

fn run(week: Str) {
  apis = servers.from_settings() catch e { fail Failure { trouble: :bad_setting, message: "{e}" } }
  menu = apis.menu(week) catch e {
    reason = match e {
      :missing => "the recipe server doesn't have it"
      :no_answer(why) | :bad_answer(why) => why
    }

    fail Failure { trouble: :no_menu, message: "can't get the menu for {week}: {reason}" }
  }

  known = fetch.catalog_for(apis, menu)
  dish_count = menu.dishes.size.with_noun("dish", "dishes")
  print("Week {week}: {dish_count}, packed on {menu.packing_date}\n")

  var blocked = 0
  for dish in menu.dishes {
    if print_dish(known, dish) is :blocked(_) { blocked += 1 }
  }

  if blocked > 0 {
    fail Failure { trouble: :dishes_blocked, message: "no label for {blocked} of {dish_count}" }
  }
}

fn main() -> u8 {
  options = cli.read<Options>("boxlabels") catch e { return cli.report(e) }
  run(options.week) catch e {
    return io.report(e.trouble.exit_code, "boxlabels: {system.unquoted_line(e.message)}")
  }

  0
}
