{
  "name": "Herring Bay",
  "groups": [
    {"name": "Phytoplankton", "kind": "phytoplankton", "weight": 2000, "growth": 60, "across": 380},
    {"name": "Kelp", "kind": "seaweed", "weight": 1500, "growth": 4, "across": 830},
    {"name": "Zooplankton", "kind": "zooplankton", "weight": 900, "growth": 20, "appetite": 80, "across": 150,
     "diet": {"Phytoplankton": 95, "Zooplankton": 5}},
    {"name": "Krill", "kind": "krill", "weight": 400, "growth": 5, "appetite": 20, "across": 470,
     "diet": {"Phytoplankton": 70, "Zooplankton": 30}},
    {"name": "Mussels", "kind": "shellfish", "weight": 1200, "growth": 1.5, "appetite": 10, "across": 690,
     "diet": {"Phytoplankton": 90, "Kelp": 10}},
    {"name": "Herring", "kind": "small_fish", "weight": 800, "growth": 1.2, "appetite": 8, "across": 200,
     "diet": {"Zooplankton": 80, "Krill": 20}},
    {"name": "Crabs", "kind": "crabs", "weight": 200, "growth": 1.5, "appetite": 6, "across": 830,
     "diet": {"Kelp": 25, "Mussels": 70, "Crabs": 5}},
    {"name": "Cod", "kind": "large_fish", "weight": 250, "growth": 0.8, "appetite": 3.2, "across": 490,
     "diet": {"Krill": 25, "Herring": 50, "Crabs": 20, "Cod": 5}},
    {"name": "Seals", "kind": "seals", "weight": 20, "growth": 0.1, "appetite": 15, "across": 160,
     "diet": {"Herring": 70, "Cod": 30}}
  ],
  "fleets": [
    {"name": "Trawlers", "across": 400, "catches": {"Herring": 250, "Cod": 110}},
    {"name": "Inshore boats", "across": 750, "catches": {"Mussels": 400, "Crabs": 40}}
  ]
}
