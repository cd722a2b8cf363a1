{
  "id": "satay-sauce",
  "name": "Satay sauce",
  "makes": {"amount": 1, "unit": "l"},
  "lines": [
    {
      "amount": 1,
      "unit": "lb",
      "of": {"ingredient": "peanut-butter"},
      "substitutes": [
        {"amount": 400, "unit": "g", "of": {"ingredient": "tahini"}, "approved": true},
        {"amount": 1, "unit": "lb", "of": {"ingredient": "almond-butter"}, "approved": false}
      ]
    },
    {"amount": 8, "unit": "tbsp", "of": {"ingredient": "soy-sauce"}},
    {"amount": 450, "unit": "ml", "of": {"ingredient": "water"}}
  ]
}
