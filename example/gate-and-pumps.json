{
  "gates": [
    {
      "name": "Slipway",
      "line": [[1970, 210], [2030, 210]],
      "crest_m": 4.2,
      "closed_by_level": { "gauge": [2000, 150], "close_level_m": 0.8, "open_level_m": 0.5 }
    }
  ],
  "pumps": [
    {
      "name": "Marsh",
      "intake": [2200, 520],
      "outlet": [2200, 150],
      "m3_per_second": 6,
      "on_level_m": 0.65,
      "off_level_m": 0.5
    },
    {
      "name": "Underpass",
      "intake": [1600, 1000],
      "m3_per_second": 4,
      "on_level_m": 1.65,
      "off_level_m": 1.5
    }
  ]
}
