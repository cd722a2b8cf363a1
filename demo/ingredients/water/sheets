{
  "sheets": [
    {
      "id": "WA-1",
      "ingredient": "water",
      "name": "Water",
      "supplier": "Own kitchen",
      "valid_from": "2026-07-01",
      "grams_per_ml": 1,
      "allergens": [],
      "per_100g": {"energy_kcal": 0, "fat": 0, "saturates": 0, "carbohydrate": 0, "sugars": 0, "protein": 0, "salt": 0}
    }
  ]
}
