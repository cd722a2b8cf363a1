// Labels, and the reasons that a dish has none, as text for a planner.
import printf
import unicode
import ./allergens { Allergen, Chain, Link }
import ./catalog { Catalog }
import ./contents { Range }
import ./labels { Label, Outcome }
import ./problems { Gap, Problem }
import ./recipes { Dish, Portion }
import ./sheets { Nutrient, Presence }
import ./units { Dimension }

// Whether the text has an "Allergens" line and a "May contain" line that name exactly these.
pub spec fn shows_allergens(text: [u8], listed: [Allergen]) -> Bool {
  text.contains("\n" + summary_line("Allergens", with_presence(listed, :contains)))
    and text.contains("\n" + summary_line("May contain", with_presence(listed, :may_contain)))
}

spec fn with_presence(listed: [Allergen], presence: Presence) -> [Allergen] {
  listed.filter(found => found.warning.presence == presence)
}

spec fn summary_line(title: [u8], listed: [Allergen]) -> [u8] {
  if listed.is_empty() { return title + ": none declared\n" }
  title + ": " + listed.map(found => found.warning.allergen).join(", ") + "\n"
}

pub fn dish_text(known: Catalog, dish: Dish, outcome: Outcome) -> Text {
  claim if outcome is :labeled(label) { shows_allergens(result, label.allergens) }

  name = known.name_of(:recipe(dish.recipe))
  body = match outcome {
    :labeled(label) => label_text(known, label)
    :blocked(found) => blocked_text(known, found)
  }

  "== {name}, {dish.servings.with_noun("serving", "servings")} ==\n{body}"
}

// ## Labels

fn label_text(known: Catalog, label: Label) -> Text {
  claim shows_allergens(result, label.allergens)

  var text = "Ingredients in the box, by weight:\n"
  text += columns(label.ingredients.map(listed => row(listed.name, listed.grams, 1, "g")))
  text += "Nutrition per serving:\n"
  text += columns(label.per_serving.map(((nutrient, range)) => nutrient_row(nutrient, range)))

  contained = label.allergens.filter(found => found.warning.presence == :contains)
  traces = label.allergens.filter(found => found.warning.presence == :may_contain)
  text
    + allergens_text(known, "Allergens", contained)
    + allergens_text(known, "May contain", traces)
}

fn nutrient_row(nutrient: Nutrient, range: Range) -> List<Text> {
  match nutrient {
    :energy => row("Energy", range, 0, "kcal")
    :fat => row("Fat", range, 1, "g")
    :saturates => row("  of which saturates", range, 1, "g")
    :carbohydrate => row("Carbohydrate", range, 1, "g")
    :sugars => row("  of which sugars", range, 1, "g")
    :protein => row("Protein", range, 1, "g")
    :salt => row("Salt", range, 2, "g")
  }
}

fn row(title: Str, range: Range, places: u8, unit: Str) -> List<Text> {
  ["  {title}", "{range_text(range, places)} {unit}"]
}

fn columns(rows: [List<Text>]) -> Text {
  claim result.is_empty() or result.ends_with("\n")

  unicode.format_table(rows, [])
}

// A range is rounded outward, so that it still covers every box.
fn range_text(range: Range, places: u8) -> Text {
  upper_bound = range.high.to_fixed(places, :up)
  if range.low != range.high {
    return "{range.low.to_fixed(places, :down)} to {upper_bound}"
  }

  nearest = range.high.to_fixed(places, :nearest)
  would_vanish = not range.high.is_zero() and nearest.bytes.all(byte => byte is '0' | '.')
  if would_vanish { "under {upper_bound}" } else { nearest }
}

fn allergens_text(known: Catalog, title: Str, listed: [Allergen]) -> Text {
  claim summary_line(title, listed).is_prefix_of(result) and result.ends_with("\n")

  if listed.is_empty() { return "{title}: none declared\n" }

  var text = "{title}: {listed.map(found => found.warning.allergen).join(", ")}\n"
  for found in listed {
    text += "  {found.warning.allergen}\n"
    for chain in found.chains { text += "    {chain_text(known, chain)}\n" }
  }

  text
}

fn chain_text(known: Catalog, chain: Chain) -> Text {
  var steps = chain.links.map(link => link_text(known, link, known.name_of(link.item)))
  :sheet(id, food, supplier) = chain.source else return "{steps.join(" > ")} > as above"

  // An ingredient's sheets may be for different products, so the one that's cited names the food.
  last = steps.size - 1
  steps[last] = link_text(known, chain.links[last], food)
  "{steps.join(" > ")} [{supplier}, sheet {id}]"
}

fn link_text(known: Catalog, link: Link, name: Str) -> Text {
  if link.instead_of is some(usual) { "{name} (instead of {known.name_of(usual)})" } else { name }
}

// ## Blocked dishes

fn blocked_text(known: Catalog, found: [Problem]) -> Text {
  var text = "NO LABEL\n"
  for line in Set.of(found.map(problem => problem_text(known, problem))) { text += "  {line}\n" }
  text
}

// These go by ids and not names, since that's what a planner looks up to mend them.
fn problem_text(known: Catalog, problem: Problem) -> Text {
  match problem {
    :unusable(portion, some(recipe), gap) => "in {recipe}, {gap_text(known, portion, gap)}"
    :unusable(portion, none, gap) => "on the menu, {gap_text(known, portion, gap)}"
    :cycle(ids) => "a recipe contains itself: {ids.join(" > ")} > {ids[0]}"
  }
}

fn gap_text(known: Catalog, portion: Portion, gap: Gap) -> Text {
  item = match portion.of {
    :recipe(id) => "recipe {id}"
    :ingredient(id) => "ingredient {id}"
  }

  measured = "{item} is measured by the {portion.unit.name}"
  match gap {
    :not_fetched(reason) => "{item} couldn't be fetched: {printf.replace_control_chars(reason)}"
    :no_recipe => "{item} isn't on the recipe server"
    :no_valid_sheet => "{item} has no sheet that's valid on {known.packing_date}"
    :not_stated_by_sheet(sheet, dimension) =>
      "{measured}, but sheet {sheet} states no {weight_field(dimension)}"
    :not_stated_by_recipe(dimension) =>
      "{measured}, unlike its batch, but states no {weight_field(dimension)}"
  }
}

fn weight_field(dimension: Dimension) -> Str {
  match dimension {
    :volume => "density (grams_per_ml)"
    :pieces => "weight for a piece (grams_per_piece)"
    :servings => "weight for a serving (grams_per_serving)"
    :weight => panic("a weight needs nothing stated")
  }
}
