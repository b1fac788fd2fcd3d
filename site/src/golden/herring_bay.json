{
  "name": "Herring Bay",
  "groups": [
    {
      "name": "Phytoplankton",
      "kind": "phytoplankton",
      "weight": 2000.000,
      "growth": 60.000,
      "across": 380
    },
    {
      "name": "Kelp",
      "kind": "seaweed",
      "weight": 1500.000,
      "growth": 4.000,
      "across": 830
    },
    {
      "name": "Zooplankton",
      "kind": "zooplankton",
      "weight": 900.000,
      "growth": 20.000,
      "appetite": 80.000,
      "diet": {
        "Phytoplankton": 95.0,
        "Zooplankton": 5.0
      },
      "across": 150
    },
    {
      "name": "Krill",
      "kind": "krill",
      "weight": 400.000,
      "growth": 5.000,
      "appetite": 20.000,
      "diet": {
        "Phytoplankton": 70.0,
        "Zooplankton": 30.0
      },
      "across": 470
    },
    {
      "name": "Mussels",
      "kind": "shellfish",
      "weight": 1200.000,
      "growth": 1.500,
      "appetite": 10.000,
      "diet": {
        "Phytoplankton": 90.0,
        "Kelp": 10.0
      },
      "across": 690
    },
    {
      "name": "Herring",
      "kind": "small_fish",
      "weight": 800.000,
      "growth": 1.200,
      "appetite": 8.000,
      "diet": {
        "Zooplankton": 80.0,
        "Krill": 20.0
      },
      "across": 200
    },
    {
      "name": "Crabs",
      "kind": "crabs",
      "weight": 200.000,
      "growth": 1.500,
      "appetite": 6.000,
      "diet": {
        "Kelp": 25.0,
        "Mussels": 70.0,
        "Crabs": 5.0
      },
      "across": 830
    },
    {
      "name": "Cod",
      "kind": "large_fish",
      "weight": 250.000,
      "growth": 0.800,
      "appetite": 3.200,
      "diet": {
        "Krill": 25.0,
        "Herring": 50.0,
        "Crabs": 20.0,
        "Cod": 5.0
      },
      "across": 490
    },
    {
      "name": "Seals",
      "kind": "seals",
      "weight": 20.000,
      "growth": 0.100,
      "appetite": 15.000,
      "diet": {
        "Herring": 70.0,
        "Cod": 30.0
      },
      "across": 160
    }
  ],
  "fleets": [
    {
      "name": "Trawlers",
      "catches": {
        "Herring": 250.000,
        "Cod": 110.000
      },
      "across": 400
    },
    {
      "name": "Inshore boats",
      "catches": {
        "Mussels": 400.000,
        "Crabs": 40.000
      },
      "across": 750
    }
  ]
}