{
  "sections": [
    {"left": [0, 10], "right": [0, -10], "depth_m": 2.5},
    {"left": [600, 10], "right": [600, -10], "depth_m": 2.5}
  ],
  "piers": [{"name": "Market", "bank": "left", "from_m": 290, "to_m": 310, "limit_cm": 55}],
  "boats": [
    {
      "name": "Long boat",
      "wakes": [
        {"speed_kmh": 8, "height_cm": 6},
        {"speed_kmh": 14, "height_cm": 22},
        {"speed_kmh": 20, "height_cm": 33}
      ]
    }
  ],
  "services": [
    {
      "name": "East", "boat": "Long boat", "direction": "outbound", "speed_kmh": 20,
      "stops": ["Market"], "boarding_s": 40, "departures": ["12:00"], "late_s": 45
    },
    {
      "name": "West", "boat": "Long boat", "direction": "inbound", "speed_kmh": 20,
      "stops": [], "boarding_s": 40, "departures": ["12:00:50"]
    }
  ]
}
