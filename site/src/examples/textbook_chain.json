{
  "name": "Textbook chain",
  "groups": [
    {"name": "Phytoplankton", "kind": "phytoplankton", "weight": 2000, "growth": 50, "across": 220},
    {"name": "Zooplankton", "kind": "zooplankton", "weight": 500, "growth": 10, "appetite": 100, "across": 400,
     "diet": {"Phytoplankton": 100}},
    {"name": "Anchovies", "kind": "small_fish", "weight": 250, "growth": 1, "appetite": 10, "across": 580,
     "diet": {"Zooplankton": 100}},
    {"name": "Tuna", "kind": "large_fish", "weight": 25, "growth": 0.5, "appetite": 5, "across": 760,
     "diet": {"Anchovies": 100}}
  ],
  "fleets": [
    {"name": "Seiners", "across": 520, "catches": {"Anchovies": 50, "Tuna": 5}}
  ]
}
