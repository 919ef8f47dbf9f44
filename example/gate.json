{
  "gates": [
    {
      "name": "Slipway",
      "line": [[1970, 210], [2030, 210]],
      "crest_m": 4.2,
      "closed_by_level": { "gauge": [2000, 150], "close_level_m": 0.8, "open_level_m": 0.5 }
    }
  ]
}
