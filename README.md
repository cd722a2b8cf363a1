# What Is in the Box

`boxlabels WEEK` prints a label for each dish on a meal kit menu. It follows the dish through its sauces on a recipe server, and gets the suppliers' sheets for the packing date from a sheet server. A label has the ingredients by weight, nutrition ranges and allergens, and covers every approved substitute.

## Running it

Build it with `stet build`, which writes tmp/main. `RECIPES_URL` and `SHEETS_URL` say where the servers are. The files in demo/ can stand in for both:

    python3 -m http.server 8731 --bind 127.0.0.1 --directory demo

Then, in another terminal:

    RECIPES_URL=http://127.0.0.1:8731 SHEETS_URL=http://127.0.0.1:8731 tmp/main 2027-W02

Here is part of [what that prints](test/2027-W02.txt):

    == Satay noodles, 2 servings ==
    Ingredients in the box, by weight:
      Rice noodles   150.0 g
      Water          50.9 g
      Peanut butter  0.0 to 40.9 g
      Tahini         0.0 to 36.0 g
      …
    Nutrition per serving:
      Energy                391 to 403 kcal
      …
    Allergens: peanuts, sesame, soy, wheat
      peanuts
        Satay noodles > Satay sauce > Peanut butter [Stone Press, sheet PB-7]
      sesame
        Satay noodles > Satay sauce > Tahini (instead of Peanut butter) [Stone Press, sheet TA-3]
      …

    == Honey noodles, 4 servings ==
    NO LABEL
      in honey-noodles, ingredient honey is measured by the tbsp, but sheet HO-1 states no density (grams_per_ml)
      in honey-noodles, ingredient miso has no sheet that's valid on 2027-01-11

It exits with 0 if every dish has a label, 1 if any is blocked, 2 for a wrong argument or setting, 3 if it can't get the menu, and 4 if output was lost.

## What the servers send

| Server | GET | Example |
|-|-|-|
| Recipes | `/menus/WEEK` | [a menu](demo/menus/2027-W02) |
| Recipes | `/recipes/ID` | [a dish](demo/recipes/satay-noodles), [a sauce with substitutes](demo/recipes/satay-sauce) |
| Sheets | `/ingredients/ID/sheets?on=DATE` | [two revisions](demo/ingredients/rice-noodles/sheets), [a food with components](demo/ingredients/soy-sauce/sheets) |

- An amount is a number, or a fraction such as `"1/3"`. The units are `mg`, `g`, `kg`, `oz`, `lb`, `ml`, `l`, `tsp`, `tbsp`, `piece` and `serving`.
- A recipe's `makes` is the size of one finished batch. A recipe or a sheet may state `grams_per_ml`, `grams_per_piece` and `grams_per_serving`.
- `substitutes`, `valid_until`, `may_contain` and `made_of` may be left out too. Every other field is required, and an unknown one is refused, since it could be a misspelled list of substitutes or allergens.

## What's proved, and what's tested

Given the documents that were fetched, these are proved of every label (src/labels.stet, with the terms in src/rules.stet):

- It has every allergen and "may contain" on every valid sheet of everything that may be packed, through any depth of recipes and approved substitutes.
- Every ingredient that may be packed has a sheet that's valid on the packing date, and no recipe is missing.
- Wherever a volume, a piece or a serving has to be weighed, the sheet or the recipe states its density or weight.
- No ingredient id is listed twice.

Adding, multiplying and dividing fractions is proved exact. That a common factor divides evenly is checked on every call.

The rest is only tested. A model that packs every possible box checks the combined weights, the ranges, that a sound dish does get a label, and that a label has no extra allergens. Examples cover the sizes of units, the order of ingredients, the chains, cycles, the folding of allergens' names and the printed text. Fetching is tested against fake servers with injected faults, and over real sockets with a week of 200 dishes.
