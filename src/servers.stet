// Calls to the recipe server and the sheet server. They only read, so they're safe to retry.
import error
import json { Json }
import settings
import time { Date }
import web
import ./recipes { Menu, Recipe }
import ./sheets { Sheet }

pub type Servers { recipe_api: web.Client, sheet_api: web.Client }

pub type Failure = missing | no_answer(reason: Text) | bad_answer(reason: Text)

pub fn from_settings() -> Servers {
  recipes_url = settings.url("RECIPES_URL") else fail error.bad_request("RECIPES_URL isn't set")
  sheets_url = settings.url("SHEETS_URL") else fail error.bad_request("SHEETS_URL isn't set")
  Servers { recipe_api: client_for(recipes_url), sheet_api: client_for(sheets_url) }
}

fn client_for(url: Url) -> web.Client {
  retry = web.Retry {
    max_attempts: 3,
    statuses: [429, 500, 502, 503, 504],
    time_limit: 35s,
    // It's shared by all calls, so one dish's failures could use up another's retries.
    budget: false,
  }

  web.Client { site: web.site(url), timeout: 10s, retry }
}

pub fn Servers.menu(self, week: Str) -> Menu {
  menu = get<Menu>(@recipe_api, "/menus/{week}")
  check_subject(menu.week, week)
  menu
}

pub fn Servers.recipe(self, id: Str) -> Recipe {
  recipe = get<Recipe>(@recipe_api, "/recipes/{id}")
  check_subject(recipe.id, id)
  recipe
}

data SheetList is Json { sheets: List<Sheet> }

pub fn Servers.sheets(self, ingredient: Str, date: Date) -> List<Sheet> {
  answer = get<SheetList>(@sheet_api, "/ingredients/{ingredient}/sheets?on={date}")
  for sheet in answer.sheets { check_subject(sheet.ingredient, ingredient) }
  answer.sheets
}

fn check_subject(answered: Str, asked: Str) {
  if answered != asked {
    fail Failure.bad_answer("the answer is about {answered} instead")
  }
}

// An unknown field is refused, since it could be a misspelled list of substitutes or allergens.
fn get<T: Json + Owned>(api: web.Client, path: Url) -> T {
  // A body needs no stated length, because a JSON object that's cut short doesn't parse.
  answer = api.send(path, web.Request { decompress: true, allow_close_delimited: true })
  :response(response) = answer else fail Failure.no_answer(answer.describe())
  if response.status == 404 { fail Failure.missing }
  if response.status != 200 {
    fail Failure.bad_answer("the server sent status {response.status}")
  }

  json.decode_strict<T>(response.body) catch e {
    fail Failure.bad_answer("the answer is invalid: {e}")
  }
}
