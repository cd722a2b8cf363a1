{
  "sheets": [
    {
      "id": "LI-1",
      "ingredient": "lime",
      "name": "Lime",
      "supplier": "Green Crate",
      "valid_from": "2026-07-01",
      "grams_per_piece": 65,
      "allergens": [],
      "per_100g": {"energy_kcal": 30, "fat": 0.2, "saturates": 0, "carbohydrate": 7.7, "sugars": 1.7, "protein": 0.7, "salt": 0}
    }
  ]
}
