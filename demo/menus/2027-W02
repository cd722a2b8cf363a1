{
  "week": "2027-W02",
  "packing_date": "2027-01-11",
  "dishes": [
    {"recipe": "satay-noodles", "servings": 2},
    {"recipe": "honey-noodles", "servings": 4}
  ]
}
