{
  "id": "honey-noodles",
  "name": "Honey noodles",
  "makes": {"amount": 2, "unit": "serving"},
  "lines": [
    {"amount": 150, "unit": "g", "of": {"ingredient": "rice-noodles"}},
    {"amount": 1, "unit": "tbsp", "of": {"ingredient": "honey"}},
    {
      "amount": 1,
      "unit": "tbsp",
      "of": {"ingredient": "soy-sauce"},
      "substitutes": [
        {"amount": 20, "unit": "g", "of": {"ingredient": "miso"}, "approved": true}
      ]
    }
  ]
}
