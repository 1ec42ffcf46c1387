{
  "name": "Steinbock Pass",
  "time_zone": "Europe/Zurich",
  "lakes": {
    "upper": { "min_m3": 400000, "max_m3": 3000000 },
    "lower": { "min_m3": 300000, "max_m3": 2600000 }
  },
  "machines": [
    {
      "name": "Unit 1",
      "pump": { "max_mw": 140, "m3_per_mwh": 540 },
      "turbine": { "max_mw": 150, "m3_per_mwh": 680 }
    },
    {
      "name": "Unit 2",
      "pump": { "max_mw": 85, "m3_per_mwh": 525 },
      "turbine": { "max_mw": 90, "m3_per_mwh": 700 }
    }
  ]
}
