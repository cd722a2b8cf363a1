import ./fixtures { catalog_of, day, for_two, recipe_of, sheet_of }
import ./sheets { Sheet }

fn through(recipe: Str) -> Link { Link { item: :recipe(recipe) } }

test "a trace in a substitute's substitute is found, with its chain" {
  known = catalog_of(
    [
      recipe_of("Bowl", "2 serving", ["9 g oil or 9 g Pesto"]),
      recipe_of("Pesto", "1 kg", ["1 g oil or 0.001 mg cashews"]),
    ],
    [sheet_of("oil"), sheet_of("cashews", ["Tree nuts"])],
  )
  links: List<Link> = [
    through("Bowl"),
    Link { item: :recipe("Pesto"), instead_of: :ingredient("oil") },
    Link { item: :ingredient("cashews"), instead_of: :ingredient("oil") },
  ]
  expect of_dish(known, for_two("Bowl")) == [
    Allergen {
      warning: Warning { presence: :contains, allergen: "tree nuts" },
      chains: [Chain { links, source: :sheet("cashews-1", "cashews", "Acme") }],
    },
  ]
}

test "every valid sheet counts, but not an expired one or an unapproved substitute's" {
  known = catalog_of(
    [recipe_of("Bowl", "2 serving", ["9 g pasta or unapproved 9 g prawns"])],
    [
      sheet_of("pasta", ["Wheat"]),
      sheet_of("pasta", ["wheat", "egg"]),
      Sheet { ..sheet_of("pasta", ["lupin"]), valid_until: day("2027-01-10") },
      sheet_of("prawns", ["crustaceans"]),
    ],
  )
  expect of_dish(known, for_two("Bowl")).map(found => found.warning.allergen) == ["egg", "wheat"]
}

test "a second route into a sauce is shown as far as that sauce" {
  known = catalog_of(
    [
      recipe_of("Bowl", "2 serving", ["9 g Glaze", "9 g rice", "9 g Base"]),
      recipe_of("Glaze", "1 kg", ["9 g Base"]),
      recipe_of("Base", "1 kg", ["9 g miso", "1 g miso"]),
    ],
    [sheet_of("rice"), sheet_of("miso", ["soy"])],
  )
  miso = Link { item: :ingredient("miso") }
  expect of_dish(known, for_two("Bowl"))[0].chains == [
    Chain {
      links: [through("Bowl"), through("Glaze"), through("Base"), miso],
      source: :sheet("miso-1", "miso", "Acme"),
    },
    Chain { links: [through("Bowl"), through("Base")], source: :earlier_chain },
  ]
}
