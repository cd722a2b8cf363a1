{
  "week": "2027-W03",
  "packing_date": "2027-01-18",
  "dishes": [
    {"recipe": "satay-noodles", "servings": 2},
    {"recipe": "satay-noodles", "servings": 4}
  ]
}
