{
  "sheets": [
    {
      "id": "SA-1",
      "ingredient": "salt",
      "name": "Salt",
      "supplier": "Mill Lane",
      "valid_from": "2026-07-01",
      "allergens": [],
      "per_100g": {"energy_kcal": 0, "fat": 0, "saturates": 0, "carbohydrate": 0, "sugars": 0, "protein": 0, "salt": 100}
    }
  ]
}
