{
  "name": "Mudflat Estuary",
  "groups": [
    {"name": "Detritus", "kind": "detritus", "across": 500},
    {"name": "Phytoplankton", "kind": "phytoplankton", "weight": 300, "growth": 60, "across": 310},
    {"name": "Eelgrass", "kind": "seaweed", "weight": 1000, "growth": 3, "across": 790},
    {"name": "Zooplankton", "kind": "zooplankton", "weight": 100, "growth": 20, "appetite": 80, "across": 150,
     "undigested": 40, "diet": {"Phytoplankton": 80, "Detritus": 20}},
    {"name": "Clams", "kind": "shellfish", "weight": 1000, "growth": 2, "appetite": 10, "across": 600,
     "diet": {"Phytoplankton": 40, "Detritus": 60}},
    {"name": "Shrimp", "kind": "krill", "weight": 200, "growth": 4, "appetite": 20, "across": 820,
     "diet": {"Detritus": 100}},
    {"name": "Flounder", "kind": "large_fish", "weight": 150, "growth": 0.8, "appetite": 4, "across": 450,
     "diet": {"Clams": 50, "Shrimp": 40, "Zooplankton": 10}},
    {"name": "Seals", "kind": "seals", "weight": 5, "growth": 0.1, "appetite": 15, "across": 330,
     "diet": {"Flounder": 40}, "outside": 60}
  ],
  "fleets": [
    {"name": "Netters", "across": 680, "catches": {"Clams": 500, "Flounder": 60}}
  ]
}
