{
  "sheets": [
    {
      "id": "RN-4",
      "ingredient": "rice-noodles",
      "name": "Rice noodles",
      "supplier": "Mill Lane",
      "valid_from": "2026-07-01",
      "valid_until": "2027-01-17",
      "allergens": [],
      "per_100g": {"energy_kcal": 360, "fat": 0.6, "saturates": 0.2, "carbohydrate": 80, "sugars": 0.1, "protein": 6, "salt": 0.1}
    },
    {
      "id": "RN-5",
      "ingredient": "rice-noodles",
      "name": "Rice noodles",
      "supplier": "Mill Lane",
      "valid_from": "2027-01-18",
      "allergens": ["egg"],
      "per_100g": {"energy_kcal": 365, "fat": 1.4, "saturates": 0.4, "carbohydrate": 78, "sugars": 0.1, "protein": 8, "salt": 0.1}
    }
  ]
}
