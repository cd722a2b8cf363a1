// A dish's allergens, and the chains of recipes that bring each one in.
import graph
import ./catalog { Catalog }
import ./names { Id, Name }
import ./recipes { Dish, Item, Line }
import ./rules { applies, carries, needs_warning }
import ./sheets { Sheet, Warning }

pub data Allergen { warning: Warning, chains: List<Chain> }

// The links run from the dish down to the source.
pub data Chain { links: List<Link>, source: Source }
pub data Link { item: Item, instead_of: Item? = none }

// A chain that reaches a recipe which an earlier chain went through stops there. That accounts for
// every route in few lines, though the routes can double with each level of recipes.
pub type Source = sheet(id: Id, food: Name, supplier: Name) | earlier_chain

// Whether the list has every warning of everything that may be packed, and no other.
pub spec fn lists_all(known: Catalog, dish: Dish, listed: [Allergen]) -> Bool {
  every warning: Warning {
    needs_warning(known, dish, warning) == any allergen in listed { allergen.warning == warning }
  }
}

// Whether each chain follows the recipes' lines down from the dish, and any sheet that it ends in
// gives its warning.
pub spec fn has_real_chains(known: Catalog, dish: Dish, listed: [Allergen]) -> Bool {
  every allergen in listed {
    every chain in allergen.chains { is_real(known, dish, allergen.warning, chain) }
  }
}

spec fn is_real(known: Catalog, dish: Dish, warning: Warning, chain: Chain) -> Bool {
  leads_down(known, dish, chain.links)
    and is_source(known, chain.links[chain.links.size - 1].item, warning, chain.source)
}

spec fn leads_down(known: Catalog, dish: Dish, links: [Link]) -> Bool {
  links.first() == Link { item: :recipe(dish.recipe) }
    and every at in 1..links.size { is_step(known, links[at - 1].item, links[at]) }
}

spec fn is_step(known: Catalog, outer: Item, link: Link) -> Bool {
  outer is :recipe(id)
    and known.recipes.get(id) is some(recipe)
    and any line in recipe.lines { is_choice(line, link) }
}

spec fn is_choice(line: Line, link: Link) -> Bool {
  (link.instead_of else link.item) == line.portion.value.of
    and any portion in line.permitted() { portion.of == link.item }
}

spec fn is_source(known: Catalog, item: Item, warning: Warning, source: Source) -> Bool {
  :sheet(id, food, supplier) = source else return item is :recipe(_)
  any sheet: Sheet {
    applies(known, item, sheet)
      and sheet.declares(warning)
      and sheet.id == id
      and sheet.name == food
      and sheet.supplier == supplier
  }
}

// In alphabetical order. Quantities play no part, so the smallest trace counts.
pub fn of_dish(known: Catalog, dish: Dish) -> List<Allergen> {
  claim lists_all(known, dish, result)
  claim has_real_chains(known, dish, result)

  items = known.items_in(dish)
  users = users_of_each(known, items)
  warnings_for(known, items).map(warning => {
    declaring = items.filter(item => not sources(known, item, warning).is_empty())
    carriers = graph.reachable(declaring, item => users.get(item) else [])
    Allergen { warning, chains: chains_to(known, dish, warning, carriers) }
  })
}

fn warnings_for(known: Catalog, items: [Item]) -> List<Warning> {
  claim every warning: Warning {
    result.has(warning) == any item in items { carries(known, item, warning) }
  }

  declared = items.flat_map(item => warnings_of(known, item))
  Set.of(declared).keys().sorted_by(warning => warning.allergen[..])
}

fn warnings_of(known: Catalog, item: Item) -> List<Warning> {
  claim every warning: Warning { result.has(warning) == carries(known, item, warning) }

  warnings_on(known.valid_sheets(item))
}

fn warnings_on(valid: [Sheet]) -> List<Warning> {
  claim every warning: Warning {
    result.has(warning) == any sheet in valid { sheet.declares(warning) }
  }

  valid.flat_map(sheet => sheet.warnings())
}

fn sources(known: Catalog, item: Item, warning: Warning) -> List<Source> {
  claim every source in result { is_source(known, item, warning, source) }

  declaring = known.valid_sheets(item).filter(sheet => sheet.warnings().has(warning))
  declaring.map(sheet => Source.sheet(sheet.id, sheet.name, sheet.supplier))
}

// The recipes that each item goes directly into.
fn users_of_each(known: Catalog, items: [Item]) -> Map<Item, List<Item>> {
  var users = Map<Item, List<Item>>()
  for item in items {
    for portion in known.portions_in(item) { users.get_or_insert(portion.of, []).push(item) }
  }

  users
}

// Searches depth first, in the order of the recipes' lines, among the items that carry the warning.
fn chains_to(known: Catalog, dish: Dish, warning: Warning, carriers: Set<Item>) -> List<Chain> {
  claim every chain in result { is_real(known, dish, warning, chain) }

  var chains = List<Chain>(), explained = Set<Item>()
  var pending: List<List<Link>> = [[Link { item: :recipe(dish.recipe) }]]
  while pending.pop() is some(links) {
    invariant every chain in chains { is_real(known, dish, warning, chain) }
    invariant every waiting in pending { leads_down(known, dish, waiting) }

    item = links[links.size - 1].item
    match item {
      :ingredient(_) => for source in sources(known, item, warning) {
        chains.push(Chain { links, source })
      }
      :recipe(_) if explained.has(item) => chains.push(Chain { links, source: :earlier_chain })
      :recipe(id) => {
        explained.add(item)
        for next in reverse links_from(known, id) {
          if carriers.has(next.item) { pending.push(links + [next]) }
        }
      }
    }
  }

  chains
}

fn links_from(known: Catalog, id: Id) -> List<Link> {
  claim every link in result { is_step(known, :recipe(id), link) }

  recipe = known.recipes.get(id) else panic("only a known recipe carries an allergen")
  Set.of(recipe.lines.flat_map(links_for)).keys()
}

fn links_for(line: Line) -> List<Link> {
  claim every link in result { is_choice(line, link) }

  usual = line.portion.value.of
  line.choices().map(choice => Link {
    item: choice.of,
    instead_of: if choice.of == usual { none } else { usual },
  })
}
