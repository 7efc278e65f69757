{
  "sections": [
    {"left": [0.0, 11.0], "right": [0.0, -11.0], "depth_m": 2.6},
    {"left": [219.0, 9.9], "right": [221.0, -9.9], "depth_m": 2.8},
    {"left": [393.3, 46.0], "right": [398.8, 28.9], "depth_m": 2.5},
    {"left": [576.3, 127.4], "right": [581.3, 110.1], "depth_m": 2.2},
    {"left": [737.4, 153.0], "right": [737.0, 129.0], "depth_m": 2.4},
    {"left": [976.7, 112.0], "right": [970.4, 86.7], "depth_m": 3.0},
    {"left": [1165.7, 47.4], "right": [1161.9, 27.7], "depth_m": 2.7},
    {"left": [1383.6, 31.2], "right": [1382.9, 13.2], "depth_m": 2.3},
    {"left": [1563.2, 32.2], "right": [1563.2, 12.2], "depth_m": 2.5}
  ],
  "openings": [{"bank": "left", "from_m": 840, "to_m": 865}],
  "piers": [
    {"name": "Market", "bank": "left", "from_m": 290, "to_m": 310, "limit_cm": 25},
    {"name": "Hospital", "bank": "right", "from_m": 690, "to_m": 710, "limit_cm": 18},
    {"name": "Temple", "bank": "left", "from_m": 1040, "to_m": 1060, "limit_cm": 25},
    {"name": "School", "bank": "right", "from_m": 1390, "to_m": 1410, "limit_cm": 20}
  ],
  "boats": [
    {
      "name": "Long boat",
      "wakes": [
        {"speed_kmh": 8, "height_cm": 6},
        {"speed_kmh": 11, "height_cm": 12},
        {"speed_kmh": 14, "height_cm": 22},
        {"speed_kmh": 17, "height_cm": 36},
        {"speed_kmh": 20, "height_cm": 33}
      ]
    },
    {
      "name": "Electric ferry",
      "wakes": [
        {"speed_kmh": 8, "height_cm": 4},
        {"speed_kmh": 14, "height_cm": 14},
        {"speed_kmh": 17, "height_cm": 24},
        {"speed_kmh": 22, "height_cm": 20}
      ]
    }
  ],
  "services": [
    {
      "name": "Local east", "boat": "Long boat", "direction": "outbound", "speed_kmh": 20,
      "stops": ["Market", "Hospital", "Temple", "School"], "boarding_s": 40,
      "departures": ["07:00", "07:08", "07:16", "07:24", "07:32", "07:40", "07:48"]
    },
    {
      "name": "Local west", "boat": "Long boat", "direction": "inbound", "speed_kmh": 20,
      "stops": ["School", "Temple", "Hospital", "Market"], "boarding_s": 40,
      "departures": ["07:03", "07:11", "07:19", "07:27", "07:35", "07:43", "07:51"]
    },
    {
      "name": "Express east", "boat": "Electric ferry", "direction": "outbound", "speed_kmh": 22,
      "stops": ["Hospital"], "boarding_s": 30,
      "departures": ["07:05", "07:21", "07:37", "07:53"]
    }
  ]
}
