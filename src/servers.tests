import ./fixtures { day, recipe_of, sheet_of }

fn both() -> Servers {
  Servers {
    recipe_api: client_for("https://recipes.example"),
    sheet_api: client_for("https://sheets.example"),
  }
}

const salt_sheets = json.encode(SheetList { sheets: [sheet_of("salt")] })

test "a call is tried three times" {
  with Http = web.FakeHttp {
    replies: [web.reply(503), web.reply(500), web.reply(200, salt_sheets)],
  } {
    expect both().sheets("salt", day("2027-01-11")) == [sheet_of("salt")]
  }
}

test "a call isn't tried a fourth time" {
  status = each(429, 500, 502, 503, 504)
  var http = web.FakeHttp { replies: List.filled_by(4, _ => web.reply(u16(status))) }
  with Http = edit http { expect both().recipe("Soup") fails :bad_answer(_) }

  expect http.sent.size == 3
}

test "one invalid sheet spoils the whole answer, even if it has expired" {
  expired = Sheet { ..sheet_of("salt", ["celery"]), valid_until: day("2027-01-02") }
  answer = json.encode(SheetList { sheets: [sheet_of("salt"), expired] })
  with Http = web.FakeHttp {
    replies: [web.reply(200, answer), web.reply(200, answer.replace("celery", ""))],
  } {
    expect both().sheets("salt", day("2027-01-11")) == [sheet_of("salt"), expired]
    expect both().sheets("salt", day("2027-01-11")) fails :bad_answer(_)
  }
}

test "only a 404 means that something is missing" {
  with Http = web.FakeHttp { replies: [web.reply(404), web.reply(403), web.reply(200, "<html>")] } {
    expect both().recipe("Soup") fails :missing
    expect both().recipe("Soup") fails :bad_answer("the server sent status 403")
    expect both().recipe("Soup") fails :bad_answer(_)
  }
}

test "an answer about something else is refused" {
  stew = json.encode(recipe_of("Stew", "1 l", ["1 g salt"]))
  menu = json.encode(Menu { week: "2027-W01", packing_date: day("2027-01-04"), dishes: [] })
  with Http = web.FakeHttp {
    replies: [web.reply(200, salt_sheets), web.reply(200, stew), web.reply(200, menu)],
  } {
    expect both().sheets("miso", day("2027-01-11")) fails :bad_answer(
      "the answer is about salt instead"
    )
    expect both().recipe("Soup") fails :bad_answer("the answer is about Stew instead")
    expect both().menu("2027-W02") fails :bad_answer("the answer is about 2027-W01 instead")
  }
}
