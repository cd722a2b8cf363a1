# What Is in the Box

`boxlabels WEEK` prints a label for each dish on a meal kit menu. It follows the dish through its sauces on a recipe server, and gets the suppliers' sheets for the packing date from a sheet server. A label has the ingredients by weight, nutrition ranges and allergens, and covers every approved substitute.

## Running it

Build it with `stet build`, which writes tmp/main. `RECIPES_URL` and `SHEETS_URL` say where the servers are. The files in demo/ can stand in for both:

    python3 -m http.server 8731 --bind 127.0.0.1 --directory demo

Then, in another terminal:

    RECIPES_URL=http://127.0.0.1:8731 SHEETS_URL=http://127.0.0.1:8731 tmp/main 2027-W02

Here is part of [what that prints](test/2027-W02.txt):

    == Satay noodles, 2 servings ==
    Ingredients in the box, by weight:
      Rice noodles   150.0 g
      Water          50.9 g
      Peanut butter  0.0 to 40.9 g
      Tahini         0.0 to 36.0 g
      …
    Nutrition per serving:
      Energy                391 to 403 kcal
      …
    Allergens: peanuts, sesame, soy, wheat
      peanuts
        Satay noodles > Satay sauce > Peanut butter [Stone Press, sheet PB-7]
      sesame
        Satay noodles > Satay sauce > Tahini (instead of Peanut butter) [Stone Press, sheet TA-3]
      …

    == Honey noodles, 4 servings ==
    NO LABEL
      in honey-noodles, ingredient honey is measured by the tbsp, but sheet HO-1 states no density (grams_per_ml)
      in honey-noodles, ingredient miso has no sheet that's valid on 2027-01-11

It exits with 0 if every dish has a label, 1 if any is blocked, 2 for a wrong argument or setting, 3 if it can't get the menu, and 4 if output was lost.

## What the servers send

| Server | GET | Example |
|-|-|-|
| Recipes | `/menus/WEEK` | [a menu](demo/menus/2027-W02) |
| Recipes | `/recipes/ID` | [a dish](demo/recipes/satay-noodles), [a sauce with substitutes](demo/recipes/satay-sauce) |
| Sheets | `/ingredients/ID/sheets?on=DATE` | [two revisions](demo/ingredients/rice-noodles/sheets), [a food with components](demo/ingredients/soy-sauce/sheets) |

- An amount is a number, or a fraction such as `"1/3"`. The units are `mg`, `g`, `kg`, `oz`, `lb`, `ml`, `l`, `tsp`, `tbsp`, `piece` and `serving`.
- A recipe's `makes` is the size of one finished batch. A recipe or a sheet may state `grams_per_ml`, `grams_per_piece` and `grams_per_serving`.
- `substitutes`, `valid_until`, `may_contain` and `made_of` may be left out too. Every other field is required, and an unknown one is refused, since it could be a misspelled list of substitutes or allergens.

## What's proved, and what's tested

The proofs start from the documents that were fetched, and cover a run that doesn't panic. "What may be packed" means through any depth of recipes and approved substitutes, with any sheet that's valid on the packing date. A bought-in food is taken as its own sheet describes it: the components in its `made_of` aren't looked up, so they add no allergens and aren't broken down further.

**Proved of the printed text** (`print_dish` in src/main.stet):

- A label has an "Allergens" line and a "May contain" line. They name every allergen that the sheets of what may be packed declare, on the line where its sheet puts it, and no other.

**Proved of a label before it's printed** (`for_dish` in src/labels.stet, with the terms in src/rules.stet and src/boxes.stet):

- Every ingredient of what may be packed is listed exactly once, and no other is. Ingredients go by their ids, so two ids with one name are both listed.
- An ingredient's weight is its total over all routes. Its range runs exactly from the least in any box to the most, and so does each nutrient's for a serving. That includes converting units and scaling batches, where a batch always comes to its `makes`, whatever is substituted.
- Each chain is a real route from the dish, and if it ends in a sheet, that sheet is valid, gives the allergen and has that name for the food.
- There's no label if a recipe or a valid sheet is missing, or if a volume, a piece or a serving has to be weighed and its density or weight isn't stated.
- A blocked dish has a reason. Each is one of those faults or a document that wasn't fetched, in that dish itself, or else a cycle that the search of its recipes reported.

**Checked on every call:** a common factor divides a fraction evenly, and a recipe is worked out after those that it uses. The program would stop if either failed.

**Only tested:**

- The rest of the printed text, including the rounded figures, the names, the ingredients' order, and that the chains leave out no route. These are compared with a model that packs every box and follows every route (src/model.tests). Its generated kitchens have every unit and nutrient, up to three substitutes to a line and four levels of recipes.
- Finding cycles, and that a sound dish gets its label with no panic, by the same model.
- Tidying an allergen's name (its case, spaces and accents) without losing any of it. The proofs start from the tidied name.
- Reading JSON, that no other line of a label contradicts the proved ones, and that a blocked dish prints "NO LABEL", the right reasons and no part of a label, by examples.
- Fetching, and that every dish on the menu is printed. Fake servers check that no document is lost, that one dish's failed calls cost no other its label, and that a server that hangs is given up on. They use generated weeks and injected faults. A week of 200 dishes runs over real sockets.
