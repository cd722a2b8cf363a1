{
  "sheets": [
    {
      "id": "TA-3",
      "ingredient": "tahini",
      "name": "Tahini",
      "supplier": "Stone Press",
      "valid_from": "2026-07-01",
      "allergens": ["sesame"],
      "per_100g": {"energy_kcal": 620, "fat": 54, "saturates": 7.5, "carbohydrate": 12, "sugars": 0.5, "protein": 17, "salt": 0}
    }
  ]
}
