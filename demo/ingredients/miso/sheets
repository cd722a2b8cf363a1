{
  "sheets": [
    {
      "id": "MI-1",
      "ingredient": "miso",
      "name": "Miso",
      "supplier": "Old Barrel",
      "valid_from": "2026-07-01",
      "valid_until": "2026-12-31",
      "allergens": ["soy"],
      "per_100g": {"energy_kcal": 198, "fat": 6, "saturates": 1, "carbohydrate": 21, "sugars": 6, "protein": 13, "salt": 9.3}
    }
  ]
}
