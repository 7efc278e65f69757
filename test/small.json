{
  "sections": [
    {"left": [0, 10], "right": [0, -10], "depth_m": 3},
    {"left": [180, 10], "right": [182, -10], "depth_m": 2.5},
    {"left": [297, 32], "right": [301, 12], "depth_m": 2}
  ],
  "openings": [{"bank": "right", "from_m": 130, "to_m": 145}],
  "piers": [
    {"name": "Market", "bank": "left", "from_m": 70, "to_m": 90, "limit_cm": 18},
    {"name": "Temple", "bank": "right", "from_m": 220, "to_m": 240, "limit_cm": 22}
  ],
  "boats": [
    {
      "name": "Ferry",
      "wakes": [
        {"speed_kmh": 8, "height_cm": 6},
        {"speed_kmh": 12, "height_cm": 15},
        {"speed_kmh": 18, "height_cm": 30}
      ]
    }
  ],
  "services": [
    {
      "name": "Out", "boat": "Ferry", "direction": "outbound", "speed_kmh": 18,
      "stops": ["Market", "Temple"], "boarding_s": 30, "departures": ["07:00", "07:02"]
    },
    {
      "name": "Back", "boat": "Ferry", "direction": "inbound", "speed_kmh": 16,
      "stops": ["Temple"], "boarding_s": 20, "departures": ["07:01:10"]
    }
  ],
  "half_life_s": 15
}
