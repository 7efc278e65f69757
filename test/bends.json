{
  "sections": [
    {"left": [0, 7], "right": [1, -7], "depth_m": 0.6},
    {"left": [30, 6], "right": [38, -8], "depth_m": 1},
    {"left": [47, 31], "right": [64, 24], "depth_m": 5},
    {"left": [73, 49], "right": [76, 38], "depth_m": 3},
    {"left": [101, 45], "right": [99, 33], "depth_m": 0.5}
  ],
  "openings": [
    {"bank": "left", "from_m": 12, "to_m": 18},
    {"bank": "right", "from_m": 70, "to_m": 79}
  ],
  "piers": [
    {"name": "Bend", "bank": "right", "from_m": 27, "to_m": 42, "limit_cm": 20},
    {"name": "Across", "bank": "left", "from_m": 30, "to_m": 38, "limit_cm": 25, "width_m": 2},
    {"name": "Narrows", "bank": "left", "from_m": 90, "to_m": 120, "limit_cm": 20, "width_m": 9}
  ],
  "boats": [
    {
      "name": "Long boat",
      "wakes": [{"speed_kmh": 7, "height_cm": 8}, {"speed_kmh": 19, "height_cm": 33}]
    },
    {
      "name": "Taxi",
      "wakes": [
        {"speed_kmh": 6, "height_cm": 5},
        {"speed_kmh": 14, "height_cm": 24},
        {"speed_kmh": 25, "height_cm": 17}
      ]
    }
  ],
  "services": [
    {
      "name": "Out", "boat": "Long boat", "direction": "outbound", "speed_kmh": 17,
      "stops": ["Narrows", "Across", "Bend"], "boarding_s": 9, "departures": ["23:59:50", "23:59:21"]
    },
    {
      "name": "Back", "boat": "Taxi", "direction": "inbound", "speed_kmh": 23.5,
      "stops": ["Bend"], "boarding_s": 14, "departures": ["23:59:59"]
    }
  ],
  "wall_reflection": 0.9,
  "absorber_reflection": 0.45,
  "half_life_s": 11,
  "wake_s": 6
}
