// The terms of the claims on `labels.for_dish`. They're defined by the servers' documents, and not
// by the code that searches them.
import ./catalog { Catalog }
import ./recipes { Dish, Item, Portion }
import ./sheets { Sheet, Warning }
import ./units { can_weigh }

// Whether `outer` is a recipe that has this portion as a line or as an approved substitute.
pub spec fn goes_into(known: Catalog, outer: Item, portion: Portion) -> Bool {
  outer is :recipe(id)
    and known.recipes.get(id) is some(recipe)
    and any line in recipe.lines { line.permits(portion) }
}

// Whether the route leads down from the dish to `end`, one portion at a time.
spec fn is_route(known: Catalog, dish: Dish, route: [Portion], end: Item) -> Bool {
  last = route.last() else return end == :recipe(dish.recipe)
  before = route[..route.size - 1]
  outer: Item = before.last()?.of else :recipe(dish.recipe)
  last.of == end and goes_into(known, outer, last) and is_route(known, dish, before, outer)
}

// Unlike a List, this can be any length.
spec data Route { portions: List<Portion> }

pub spec fn may_be_packed(known: Catalog, dish: Dish, item: Item) -> Bool {
  any route: Route { is_route(known, dish, route.portions, item) }
}

// Whether this is one of the item's sheets, and the packing date is within its dates.
pub spec fn applies(known: Catalog, item: Item, sheet: Sheet) -> Bool {
  item is :ingredient(id)
    and known.sheets.get(id) is some(on_file)
    and on_file.has(sheet)
    and sheet.valid_from <= known.packing_date
    and (if sheet.valid_until is some(last_day) { known.packing_date <= last_day } else { true })
}

pub spec fn sheets_that_apply(known: Catalog, item: Item) -> [Sheet] {
  :ingredient(id) = item else return []
  on_file = known.sheets.get(id) else return []
  on_file.filter(sheet => applies(known, item, sheet))
}

// Whether there's a sheet or a recipe for the portion, and a stated weight wherever its unit needs
// one.
pub spec fn is_documented(known: Catalog, portion: Portion) -> Bool {
  match portion.of {
    :ingredient(_) => (any sheet: Sheet { applies(known, portion.of, sheet) })
      and every sheet: Sheet {
        if applies(known, portion.of, sheet) { can_weigh(portion.unit, sheet.stated.value) }
      }
    :recipe(id) => known.recipes.get(id) is some(recipe)
      and (portion.unit.dimension == recipe.makes.unit.dimension
        or (can_weigh(portion.unit, recipe.stated.value)
          and can_weigh(recipe.makes.unit, recipe.stated.value)))
  }
}

// Whether that holds for every portion inside the dish.
pub spec fn is_fully_documented(known: Catalog, dish: Dish) -> Bool {
  every outer: Item, portion: Portion {
    if may_be_packed(known, dish, outer) and goes_into(known, outer, portion) {
      is_documented(known, portion)
    }
  }
}

// Whether the portion isn't documented, or its document couldn't be fetched.
pub spec fn is_lacking(known: Catalog, portion: Portion) -> Bool {
  not is_documented(known, portion) or known.failures.has(portion.of)
}

// Whether a valid sheet for the item gives this warning.
pub spec fn carries(known: Catalog, item: Item, warning: Warning) -> Bool {
  any sheet: Sheet { applies(known, item, sheet) and sheet.declares(warning) }
}

// Whether anything that may be packed in the dish gives this warning.
pub spec fn needs_warning(known: Catalog, dish: Dish, warning: Warning) -> Bool {
  any item: Item {
    may_be_packed(known, dish, item) and carries(known, item, warning)
  }
}

// Whether this is a valid sheet for anything that may be packed in the dish.
pub spec fn describes_part_of(known: Catalog, dish: Dish, sheet: Sheet) -> Bool {
  any item: Item {
    may_be_packed(known, dish, item) and applies(known, item, sheet)
  }
}

// Whether this is an ingredient of anything that may be packed in the dish.
pub spec fn has_ingredient(known: Catalog, dish: Dish, id: Str) -> Bool {
  any sheet: Sheet {
    describes_part_of(known, dish, sheet) and sheet.is_made_with(id)
  }
}

// Whether all that goes into these items is among them too.
pub spec fn is_closed(known: Catalog, items: [Item]) -> Bool {
  every outer in items {
    every portion: Portion {
      if goes_into(known, outer, portion) { items.has(portion.of) }
    }
  }
}

pub proof fn nothing_is_missed(known: Catalog, dish: Dish, items: [Item]) {
  require items.has(:recipe(dish.recipe)), is_closed(known, items)
  claim every item: Item {
    if may_be_packed(known, dish, item) { items.has(item) }
  }

  prove every route: Route, end: Item {
    if is_route(known, dish, route.portions, end) { items.has(end) }
  } by {
    route_stays_within(known, dish, items, route.portions, end)
  }
}

proof fn route_stays_within(
  known: Catalog,
  dish: Dish,
  items: [Item],
  route: [Portion],
  end: Item,
) {
  require items.has(:recipe(dish.recipe)),
    is_closed(known, items),
    is_route(known, dish, route, end)
  claim items.has(end)

  if route.size > 0 {
    before = route[..route.size - 1]
    route_stays_within(known, dish, items, before, before.last()?.of else :recipe(dish.recipe))
  }
}

pub proof fn the_dish_is_packed(known: Catalog, dish: Dish) {
  claim may_be_packed(known, dish, :recipe(dish.recipe))

  end_is_packed(known, dish, Route { portions: [] }, :recipe(dish.recipe))
}

pub proof fn its_portions_are_packed(known: Catalog, dish: Dish, outer: Item) {
  require may_be_packed(known, dish, outer)
  claim every portion: Portion {
    if goes_into(known, outer, portion) { may_be_packed(known, dish, portion.of) }
  }

  prove every route: Route, portion: Portion {
    if is_route(known, dish, route.portions, outer) and goes_into(known, outer, portion) {
      may_be_packed(known, dish, portion.of)
    }
  } by {
    end_is_packed(known, dish, Route { portions: route.portions + [portion] }, portion.of)
  }
}

proof fn end_is_packed(known: Catalog, dish: Dish, route: Route, end: Item) {
  require is_route(known, dish, route.portions, end)
  claim may_be_packed(known, dish, end)
}
