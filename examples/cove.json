{
  "surveyed_on": "2027-03-01",
  "curves": {
    "rockweed": {
      "biomass": [0, 1000, 2000, 4000],
      "seasons": [
        {"on": "01-15", "growth": [0, 0, -1, -4]},
        {"on": "04-15", "growth": [0, 6, 9, 1]},
        {"on": "07-15", "growth": [0, 8, 12, 0]},
        {"on": "10-15", "growth": [0, 2, 2, -2]}
      ]
    }
  },
  "beds": [
    {"name": "north-ledge", "neighbors": ["mill-cove"], "curve": "rockweed",
     "biomass": 2600, "floor": 1500, "recovery_days": 60},
    {"name": "mill-cove", "neighbors": ["north-ledge", "seal-rock"], "curve": "rockweed",
     "biomass": 1300, "floor": 1200, "recovery_days": 45, "last_cut": "2027-02-10"},
    {"name": "seal-rock", "neighbors": ["mill-cove"], "curve": "rockweed",
     "biomass": 3100, "floor": 1800, "recovery_days": 60}
  ]
}
