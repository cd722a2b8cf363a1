{
  "sheets": [
    {
      "id": "PB-7",
      "ingredient": "peanut-butter",
      "name": "Peanut butter",
      "supplier": "Stone Press",
      "valid_from": "2026-07-01",
      "allergens": ["peanuts"],
      "may_contain": ["tree nuts"],
      "per_100g": {"energy_kcal": 600, "fat": 50, "saturates": 10, "carbohydrate": 16, "sugars": 6, "protein": 25, "salt": 0}
    }
  ]
}
