# Notes

## Open questions
- SPEC.md gives no API for either server, so README.md defines one, with no sign-in. Do the real servers match it?
- If several sheets for an ingredient are valid on the packing date, does the newest replace the others? For now any of them may be what's packed, so the label covers them all.
- Which spoons do the kitchens use? For now a teaspoon is 5 ml and a tablespoon 15 ml. Cups and fluid ounces differ too much between countries, and are refused.
- Which country's labeling law applies? None is built in. An allergen is whatever a sheet calls it, so "soy" and "soya" are both listed, and so is "none".
- Should the components in a sheet's `made_of` be looked up too? For now they aren't, and that has two costs. A sauce whose sheet has peanuts in `made_of` but no allergens gets "Allergens: none declared", even if the sheet for peanuts says otherwise. And 100 g of soy sauce, with 50 g more inside a bought-in glaze, is listed as "Soy sauce 50 g" beside the components of the 100 g. Looking them up would take our supplier's product to be the one in the glaze.
- Does a batch still come to its `makes` when a substitute weighs less or more? For now it does. If 250 g of tahini replaces 500 g of peanut butter in 1 kg of sauce, 100 g of it is labeled with up to 25 g of tahini. If the batch really shrinks to 750 g, it has 33 g.
- Do suppliers use the kitchen's ids in `made_of`? If not, "salt" and "Salt" are two ingredients, and the label lists Salt twice. They could be matched by name, or by a table of ids.
- Can one id's sheets be for different foods? For now the list has one name for an id, so it can say "Sunflower oil" when groundnut oil may be packed. The allergens cover both. The list could give every name.
- Must `made_of` add up to exactly 100? For now three components of 33.3 percent block the dish.
- Do the servers limit the rate of calls? For now calls aren't paced, so a limit of 100 a minute blocks every dish that needs a later call.

## Rules that always hold
1. If anything that may be packed has an allergen, even a substitute deep in a sauce, the label names it.
2. A dish gets no label unless everything that may be packed in it has a sheet that's valid on the packing date.
3. A volume never becomes a weight without a stated density, nor a piece without a stated weight.
4. An ingredient is listed once, with its combined weight, however many ways it gets into the dish.
5. Whichever approved substitutes are packed, the weights and the nutrition are within the label's ranges.
6. A blocked dish says why, and doesn't cost the other dishes their labels.

## Other rules
- A substitute has its own amount, and replaces a whole line. Each line is substituted independently of the others.
- A substitute that isn't approved is neither fetched nor counted.
- Weights are of what goes in, before cooking. A sauce that boils down says so in its `makes`.
- A share of a batch needs no density if both are volumes.
- A food whose sheet has `made_of` is listed as those components, which must add up to 100 percent. They need no sheets of their own: the allergens and nutrition are the food's.
- Two ingredients are the same if their ids are. If their sheets disagree on the name, the one nearest to the dish is printed, or the first in the recipes' order if several are as near.
- Ingredients are ordered by their greatest weight, then their least, then their names.
- A sheet is valid on its first and its last day. One with no `valid_until` doesn't expire.
- Allergens are matched without regard to case, surrounding spaces or how an accent is encoded, and are printed in lower case, with ß as ss. One can be under both "Allergens" and "May contain".
- A chain calls its food what the sheet that it cites does, even if the list of ingredients has another name for it.
- A chain that reaches a recipe already shown for that allergen ends in "as above".
- A range is rounded outward. A figure that's the same in every box is rounded to the nearest, and a trace prints as "under 0.1 g", never as 0.
- A dish is also blocked by a recipe that contains itself, or a document that can't be fetched, is invalid or is about something else. One invalid sheet spoils its whole answer, whatever its dates.
- Each document is asked for once in a run, with up to three attempts of 10 s. Redirects aren't followed.
- Calls go in groups of 16, eight at a time. If none in a group is answered, or the groups that had a failure have taken a minute in all, each dish goes on one call at a time, until one of its own fails. From then on a server that hangs costs at most one more call for each dish, and a dish that's blocked anyway may have documents that were never asked for.
