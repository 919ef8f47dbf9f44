{
  "minutes": 180,
  "rain_mm_per_hour": [[0, 8], [50, 55], [80, 20], [110, 0]],
  "drains_mm_per_hour": 12,
  "rivers": [
    {
      "name": "Mill River",
      "line": [[1055, 1999], [1085, 1999]],
      "m3_per_second": [[0, 10], [90, 70], [180, 40]]
    }
  ],
  "tides": [
    {
      "name": "Sea",
      "line": [[0, 1], [3000, 1]],
      "level_m": [[0, 0], [60, 1.9], [120, 2.7], [180, 2.0]]
    }
  ]
}
