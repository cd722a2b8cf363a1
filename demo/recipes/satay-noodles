{
  "id": "satay-noodles",
  "name": "Satay noodles",
  "makes": {"amount": 4, "unit": "serving"},
  "lines": [
    {"amount": 300, "unit": "g", "of": {"ingredient": "rice-noodles"}},
    {"amount": 180, "unit": "ml", "of": {"recipe": "satay-sauce"}},
    {"amount": 2, "unit": "tsp", "of": {"ingredient": "soy-sauce"}},
    {"amount": 1, "unit": "piece", "of": {"ingredient": "lime"}},
    {"amount": 2, "unit": "g", "of": {"ingredient": "salt"}}
  ]
}
