{
  "sheets": [
    {
      "id": "HO-1",
      "ingredient": "honey",
      "name": "Honey",
      "supplier": "Green Crate",
      "valid_from": "2026-07-01",
      "allergens": [],
      "per_100g": {"energy_kcal": 320, "fat": 0, "saturates": 0, "carbohydrate": 80, "sugars": 80, "protein": 0.3, "salt": 0}
    }
  ]
}
