Week 2027-W02: 2 dishes, packed on 2027-01-11

== Satay noodles, 2 servings ==
Ingredients in the box, by weight:
  Rice noodles   150.0 g
  Water          50.9 g
  Peanut butter  0.0 to 40.9 g
  Tahini         0.0 to 36.0 g
  Lime           32.5 g
  Salt           3.8 g
  Soybeans       3.4 g
  Wheat          2.3 g
Nutrition per serving:
  Energy                391 to 403 kcal
  Fat                   10.2 to 10.8 g
    of which saturates  1.5 to 2.3 g
  Carbohydrate          63.8 to 65.0 g
    of which sugars     0.4 to 1.7 g
  Protein               8.4 to 10.5 g
  Salt                  2.00 g
Allergens: peanuts, sesame, soy, wheat
  peanuts
    Satay noodles > Satay sauce > Peanut butter [Stone Press, sheet PB-7]
  sesame
    Satay noodles > Satay sauce > Tahini (instead of Peanut butter) [Stone Press, sheet TA-3]
  soy
    Satay noodles > Satay sauce > Soy sauce [Old Barrel, sheet SS-2]
    Satay noodles > Soy sauce [Old Barrel, sheet SS-2]
  wheat
    Satay noodles > Satay sauce > Soy sauce [Old Barrel, sheet SS-2]
    Satay noodles > Soy sauce [Old Barrel, sheet SS-2]
May contain: tree nuts
  tree nuts
    Satay noodles > Satay sauce > Peanut butter [Stone Press, sheet PB-7]

== Honey noodles, 4 servings ==
NO LABEL
  in honey-noodles, ingredient honey is measured by the tbsp, but sheet HO-1 states no density (grams_per_ml)
  in honey-noodles, ingredient miso has no sheet that's valid on 2027-01-11
