{
  "sheets": [
    {
      "id": "SS-2",
      "ingredient": "soy-sauce",
      "name": "Soy sauce",
      "supplier": "Old Barrel",
      "valid_from": "2026-07-01",
      "grams_per_ml": 1.2,
      "allergens": ["soy", "wheat"],
      "per_100g": {"energy_kcal": 53, "fat": 0.6, "saturates": 0.1, "carbohydrate": 4.9, "sugars": 0.4, "protein": 8.1, "salt": 15},
      "made_of": [
        {"ingredient": "water", "name": "Water", "percent": 55},
        {"ingredient": "soybeans", "name": "Soybeans", "percent": 18},
        {"ingredient": "salt", "name": "Salt", "percent": 15},
        {"ingredient": "wheat", "name": "Wheat", "percent": 12}
      ]
    }
  ]
}
