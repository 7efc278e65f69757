# Prints a made-up survey of the size of Bangkok's Saen Saep line: 18 km of canal with a section every
# 50 m, 27 piers, and 300 trips in a day. The piers are 20 m long, unless an argument gives a length.
# A second argument gives the seconds that every boat may run early or late, and a third the width
# of the berths.
import json
import math
import sys

pier_length = int(sys.argv[1]) if len(sys.argv) > 1 else 20
margin = int(sys.argv[2]) if len(sys.argv) > 2 else 0
width = int(sys.argv[3]) if len(sys.argv) > 3 else 4

sections, x, y = [], 0.0, 0.0
for i in range(361):
    course = 0.5 * math.sin(i / 9)
    half_width = 11 + 2 * math.sin(i / 4)
    dx, dy = -math.sin(course) * half_width, math.cos(course) * half_width
    depth = 2.6 + 0.5 * math.sin(i / 6)
    sections.append({"left": [x + dx, y + dy], "right": [x - dx, y - dy], "depth_m": depth})
    x, y = x + 50 * math.cos(course), y + 50 * math.sin(course)

piers = [
    {
        "name": f"Pier {i + 1}",
        "bank": ["left", "right"][i % 2],
        "from_m": 300 + 660 * i,
        "to_m": 300 + pier_length + 660 * i,
        "limit_cm": [25, 20, 30][i % 3],
        "width_m": width,
    }
    for i in range(27)
]
names = [pier["name"] for pier in piers]


def service(name, direction, speed, stops, first_minute, interval, trips):
    minutes = [first_minute + interval * trip for trip in range(trips)]
    return {
        "name": name,
        "boat": "Long boat",
        "direction": direction,
        "speed_kmh": speed,
        "stops": stops,
        "boarding_s": 40,
        "departures": [f"{minute // 60:02}:{minute % 60:02}" for minute in minutes],
        "early_s": margin,
        "late_s": margin,
    }


wakes = [(8, 6), (11, 12), (14, 22), (17, 36), (20, 33), (24, 30)]
print(json.dumps({
    "sections": sections,
    "piers": piers,
    "boats": [{"name": "Long boat", "wakes": [{"speed_kmh": s, "height_cm": h} for s, h in wakes]}],
    "services": [
        service("Local east", "outbound", 20, names, 330, 7, 120),
        service("Local west", "inbound", 20, names, 333, 7, 120),
        service("Express east", "outbound", 24, names[::4], 362, 25, 30),
        service("Express west", "inbound", 24, names[::4], 371, 25, 30),
    ],
}))
