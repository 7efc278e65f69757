// Small canals for the tests of every module.
import ./canal { Canal, Section }
import ./pier_day { PierDay }
import ./piers { Pier }
import ./survey { Survey }
import ./units { Height, Meters, Name }
import ./waves { millimeters_for }
import ./written { Boat, Row, Service }

// A section of a canal that's 20 m wide and runs along the x axis.
pub fn section(x: F64, depth: F64 = 3.0) -> Section {
  Section { left: [x, 10.0], right: [x, -10.0], depth_m: depth }
}

pub fn straight(length: F64) -> Canal { Canal([section(0.0), section(length)]) }

// Runs 100 m east, and then 100 m north.
pub fn corner() -> Canal {
  Canal([
    section(0.0, 2.0),
    Section { left: [90.0, 10.0], right: [110.0, -10.0], depth_m: 3.0 },
    Section { left: [90.0, 100.0], right: [110.0, 100.0], depth_m: 5.0 },
  ])
}

// A pier on the left bank that's 20 m long.
pub fn pier(name: Name, middle: Meters, limit_cm: Height = 15) -> Pier {
  Pier { name, bank: :left, from_m: middle - 10, to_m: middle + 10, limit_cm }
}

// Two boats that pass each other in 300 m of canal.
pub const small_json: Str = embed "../test/small.json"

pub fn small() -> Survey { Survey.read(small_json) }

// The small survey, with one piece of its text changed.
pub fn small_with(before: Str, after: Str) -> Survey {
  expect small_json.contains(before)
  Survey.read(small_json.replace(before, after))
}

// The sections of a straight canal that's 20 m wide and 2.5 m deep, as the operator writes them.
pub fn sections_at(places: [F64]) -> List<written.Section> {
  places.map(x => written.Section { left: [x, 10.0], right: [x, -10.0], depth_m: 2.5 })
}

// A boat's table, from each speed in km/h and its height in centimeters.
pub fn rows(measured: [(F64, F64)]) -> List<Row> {
  measured.map(((speed_kmh, height_cm)) => Row { speed_kmh, height_cm })
}

// A straight canal of 600 m, where a boat stops at one pier at noon.
pub fn market(from_m: Int, to_m: Int, limit_cm: F64) -> written.Survey {
  written.Survey {
    sections: sections_at([0.0, 600.0]),
    piers: [written.Pier { name: "Market", bank: "left", from_m, to_m, limit_cm }],
    boats: [Boat { name: "Long boat", wakes: rows([(8.0, 6.0), (14.0, 22.0), (20.0, 33.0)]) }],
    services: [
      Service {
        name: "Local",
        boat: "Long boat",
        direction: "outbound",
        speed_kmh: 20.0,
        stops: ["Market"],
        boarding_s: 40,
        departures: ["12:00"],
      },
    ],
  }
}

// The same canal, where East stops at the pier at noon and West passes it without stopping.
pub fn crossing(from_m: Int, to_m: Int, limit_cm: F64, west_leaves: Text) -> written.Survey {
  var survey = market(from_m, to_m, limit_cm)
  east = Service { ..survey.services[0], name: "East" }
  west = Service {
    ..east,
    name: "West",
    direction: "inbound",
    stops: [],
    departures: [west_leaves],
  }

  survey.services = [east, west]
  survey
}

// A second pier for that canal.
pub const temple = written.Pier {
  name: "Temple",
  bank: "right",
  from_m: 440,
  to_m: 460,
  limit_cm: 30.0,
}

// The same canal, where a boat in each direction stops at two piers.
pub fn two_piers(
  market_cm: F64,
  temple_from: Int,
  temple_cm: F64,
  west_leaves: Text,
) -> written.Survey {
  var survey = crossing(140, 160, market_cm, west_leaves)
  survey.piers.push(written.Pier {
    ..temple,
    from_m: temple_from,
    to_m: temple_from + 20,
    limit_cm: temple_cm,
  })

  survey.boats[0].wakes.insert(1, Row { speed_kmh: 11.0, height_cm: 12.0 })
  survey.services[0].stops = ["Market", "Temple"]
  survey.services[1].stops = ["Temple", "Market"]
  for edit service in survey.services { service.boarding_s = 30 }
  survey
}

// A canal that bends and has an opening, with its own reflections, half-life and wake.
pub fn bent() -> written.Survey {
  var survey = two_piers(30.0, 480, 45.0, "12:01:20")
  survey.piers[0] = written.Pier { ..survey.piers[0], from_m: 290, to_m: 310 }
  survey.piers[1].to_m = 495
  survey.services[0].speed_kmh = 18.5
  survey.services[1] = Service { ..survey.services[1], speed_kmh: 16.0, stops: ["Temple"] }
  written.Survey {
    ..survey,
    sections: [
      written.Section { left: [0.0, 10.0], right: [0.0, -10.0], depth_m: 2.0 },
      written.Section { left: [247.0, 10.0], right: [253.0, -10.0], depth_m: 3.0 },
      written.Section { left: [445.0, 158.0], right: [455.0, 142.0], depth_m: 1.6 },
      written.Section { left: [565.0, 248.0], right: [575.0, 232.0], depth_m: 2.2 },
    ],
    openings: [written.BankSection { bank: "right", from_m: 270, to_m: 285 }],
    wall_reflection: 0.9,
    absorber_reflection: 0.35,
    half_life_s: 20.0,
    wake_s: 15,
  }
}

// The height in millimeters in each second from midnight, until the last wave has gone.
pub fn heights_of(day: PierDay) -> List<Int> {
  List.filled_by(day.any_time.end(), second => millimeters_for(day.any_time.at(second)))
}
