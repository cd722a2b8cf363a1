# Notes

## Open questions
- SPEC.md gives no API for either server, so this program defines one. Do the real servers match it?
- If several sheets for an ingredient are valid on the packing date, does the newest replace the others? For now any of them may be what's packed, so the label covers them all.
- Which spoons do the kitchens use? For now a teaspoon is 5 ml and a tablespoon 15 ml. Cups and fluid ounces differ too much between countries, and are refused.

## Rules that always hold
1. If anything that may be packed has an allergen, even a substitute deep in a sauce, the label names it.
2. A dish gets no label unless everything that may be packed in it has a sheet that's valid on the packing date.
3. A volume never becomes a weight without a stated density, nor a piece without a stated weight.
4. An ingredient is listed once, with its combined weight, however many ways it gets into the dish.
5. Whichever approved substitutes are packed, the weights and the nutrition are within the label's ranges.
6. A blocked dish says why, and doesn't cost the other dishes their labels.
