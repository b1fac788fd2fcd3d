{
  "name": "Polar Sound",
  "groups": [
    {"name": "Diatoms", "kind": "phytoplankton", "weight": 5000, "growth": 45, "across": 490},
    {"name": "Copepods", "kind": "zooplankton", "weight": 1500, "growth": 12, "appetite": 50, "across": 250,
     "diet": {"Diatoms": 100}},
    {"name": "Krill", "kind": "krill", "weight": 6000, "growth": 2.5, "appetite": 12, "across": 700,
     "diet": {"Diatoms": 85, "Copepods": 15}},
    {"name": "Silverfish", "kind": "small_fish", "weight": 1200, "growth": 0.9, "appetite": 4, "across": 160,
     "diet": {"Copepods": 70, "Krill": 30}},
    {"name": "Humpbacks", "kind": "whales", "weight": 900, "growth": 0.04, "appetite": 4, "across": 850,
     "diet": {"Krill": 100}},
    {"name": "Squid", "kind": "squid", "weight": 150, "growth": 2.5, "appetite": 9, "across": 440,
     "diet": {"Krill": 60, "Silverfish": 29, "Squid": 10, "Toothfish": 1}},
    {"name": "Penguins", "kind": "birds", "weight": 15, "growth": 0.2, "appetite": 70, "across": 660,
     "diet": {"Krill": 80, "Silverfish": 15, "Squid": 5}},
    {"name": "Toothfish", "kind": "large_fish", "weight": 200, "growth": 0.2, "appetite": 1.1, "across": 200,
     "diet": {"Silverfish": 55, "Squid": 45}},
    {"name": "Leopard seals", "kind": "seals", "weight": 0.6, "growth": 0.12, "appetite": 14, "across": 580,
     "diet": {"Krill": 30, "Penguins": 30, "Toothfish": 40}}
  ],
  "fleets": [
    {"name": "Longliners", "across": 260, "catches": {"Toothfish": 15}},
    {"name": "Krill trawlers", "across": 810, "catches": {"Krill": 2500}}
  ]
}
