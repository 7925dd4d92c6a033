{
  "title": "The Salt Road",
  "seconds_per_day": 2,
  "starting_coins": 300,
  "caravan_load": 20,
  "goods": ["salt", "wool", "tea"],
  "towns": [
    {"name": "Brine", "market": {
      "salt": {"stock": 80, "price": 8, "recovery": 3},
      "wool": {"stock": 5, "price": 48, "step": 2},
      "tea": {"stock": 2, "price": 110, "step": 6}
    }},
    {"name": "Ford", "market": {
      "salt": {"stock": 20, "price": 26},
      "wool": {"stock": 20, "price": 32}
    }},
    {"name": "Hill", "market": {
      "salt": {"stock": 3, "price": 52, "step": 2},
      "wool": {"stock": 60, "price": 12, "recovery": 2}
    }},
    {"name": "Moor", "market": {
      "salt": {"stock": 10, "price": 36},
      "tea": {"stock": 4, "price": 90, "step": 4}
    }},
    {"name": "Far Gate", "market": {
      "wool": {"stock": 0, "price": 70, "step": 2},
      "tea": {"stock": 30, "price": 30, "step": 2}
    }}
  ],
  "roads": [
    {"from": "Brine", "to": "Ford", "days": 2},
    {"from": "Ford", "to": "Hill", "days": 3},
    {"from": "Ford", "to": "Moor", "days": 1},
    {"from": "Moor", "to": "Hill", "days": 3},
    {"from": "Hill", "to": "Far Gate", "days": 4}
  ]
}
