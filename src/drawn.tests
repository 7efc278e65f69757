// Draws surveys and plans at random. Each is valid, and small enough for the full model.
import math { tau }
import random { Rng }
import ./full_model { places }
import ./written { BankSection, Boat, Pier, Plan, Row, Section, Service, Survey, Zone }

// The first boats leave up to a minute after `opens`, which is in seconds since midnight.
pub fn survey(edit rng: Rng, opens: Int) -> Survey {
  var drawn = Survey { sections: sections(edit rng), piers: [], boats: [], services: [] }
  length = length_of(drawn)
  for _ in 0..between(edit rng, 0, 2) { drawn.openings.push(bank_section(edit rng, length, 15)) }
  for i in 0..between(edit rng, 1, 3) {
    longest = [25, 80][between(edit rng, 0, 1)]
    BankSection { bank, from_m, to_m } = bank_section(edit rng, length, longest)
    limit_cm = F64(between(edit rng, 80, 300)) / 10.0
    width_m = fraction(edit rng, 1.0, [8.0, 8.0, 14.0][between(edit rng, 0, 2)])
    drawn.piers.push(Pier { name: "Pier {i}", bank, from_m, to_m, limit_cm, width_m })
  }

  for i in 0..2 {
    drawn.boats.push(Boat { name: "Boat {i}", wakes: wakes(edit rng) })
  }

  for i in 0..between(edit rng, 1, 2) {
    added = service(edit rng, drawn, "Service {i}", opens)
    drawn.services.push(added)
  }

  plain = between(edit rng, 300, 1000)
  drawn.wall_reflection = F64(plain) / 1000.0
  drawn.absorber_reflection = F64(between(edit rng, 0, plain)) / 1000.0
  drawn.half_life_s = fraction(edit rng, 1.0, 15.0)
  drawn.wake_s = between(edit rng, 1, 20)
  drawn
}

pub fn plan(edit rng: Rng, drawn: Survey) -> Plan {
  slowest =
    drawn.boats.map(boat => hundredths(boat.wakes[0].speed_kmh)).max() else panic("it has boats")
  var measures = Plan {}
  for _ in 0..between(edit rng, 0, 4) {
    BankSection { from_m, to_m, .. } = bank_section(edit rng, length_of(drawn), 40)
    if measures.slow_zones.all(zone => zone.to_m <= from_m or to_m <= zone.from_m) {
      speed_kmh = F64(between(edit rng, slowest, 2000)) / 100.0
      measures.slow_zones.push(Zone { from_m, to_m, speed_kmh })
    }

    wall = bank_section(edit rng, length_of(drawn), 40)
    if (drawn.openings + measures.absorbing_walls).all(other => are_apart(wall, other)) {
      measures.absorbing_walls.push(wall)
    }
  }

  measures
}

// Each margin is 0, a few seconds, a minute or two, or the most that's allowed.
pub fn give_margins(edit rng: Rng, edit drawn: Survey) {
  for edit listed in drawn.services {
    listed.early_s = [0, rng.below(10), rng.below(150), 1800][rng.below(4)]
    listed.late_s = [0, rng.below(10), rng.below(150), 1800][rng.below(4)]
  }
}

// One possible day, as a survey without margins. Its boats are often at an end of theirs.
pub fn possible_day(edit rng: Rng, drawn: Survey) -> Survey {
  on_day(drawn, (listed, _) => {
    anywhere = between(edit rng, -listed.early_s, listed.late_s)
    nearby = between(edit rng, -min(listed.early_s, 30), min(listed.late_s, 30))
    [-listed.early_s, listed.late_s, anywhere, nearby][rng.below(4)]
  })
}

// The survey without margins, and with each departure moved by the seconds that `move` gives it.
pub fn on_day(take drawn: Survey, move: fn(Service, Text) -> Int) -> Survey {
  for edit listed in drawn.services {
    departures = listed.departures.map(departure => {
      parts = departure.split(':').map(digits => digits.to_int() else panic("it's a time"))
      seconds = move(listed, departure)
      expect -listed.early_s <= seconds <= listed.late_s
      clock(3600 * parts[0] + 60 * parts[1] + parts[2] + seconds)
    })

    listed = Service { ..listed, departures, early_s: 0, late_s: 0 }
  }

  drawn
}

pub fn are_apart(a: BankSection, b: BankSection) -> Bool {
  a.bank != b.bank or a.to_m <= b.from_m or b.to_m <= a.from_m
}

pub fn length_of(drawn: Survey) -> Int { places(drawn).last() else panic("it has sections") }

// A canal that runs any way from a point in Bangkok's map grid, and turns up to 35 degrees at a
// time.
fn sections(edit rng: Rng) -> List<Section> {
  var found = List<Section>(), x = 660_000.0, y = 1_520_000.0, course = fraction(edit rng, 0.0, tau)
  for _ in 0..between(edit rng, 2, 5) {
    turn = fraction(edit rng, -0.6, 0.6)
    facing = course + turn / 2.0 + fraction(edit rng, -0.15, 0.15)
    half_width = fraction(edit rng, 3.0, 9.0)
    (dx, dy) = (-facing.sin() * half_width, facing.cos() * half_width)
    depth_m = 0.3 * F64.pow(20.0, rng.float())
    found.push(Section { left: [x + dx, y + dy], right: [x - dx, y - dy], depth_m })
    course += turn
    gap = fraction(edit rng, 20.0, 35.0)
    x += gap * course.cos()
    y += gap * course.sin()
  }

  found
}

// The heights mostly rise with the speed, but not always.
fn wakes(edit rng: Rng) -> List<Row> {
  var rows = List<Row>(), speed = between(edit rng, 500, 1000)
  for i in 0..between(edit rng, 1, 4) {
    height_cm = F64(between(edit rng, 60 * i, 100 + 140 * i)) / 10.0
    rows.push(Row { speed_kmh: F64(speed) / 100.0, height_cm })
    speed += between(edit rng, 200, 700)
  }

  rows
}

fn service(edit rng: Rng, drawn: Survey, take name: Text, opens: Int) -> Service {
  boat = drawn.boats[between(edit rng, 0, 1)]
  slowest = hundredths(boat.wakes[0].speed_kmh)
  fastest = hundredths(boat.wakes[boat.wakes.size - 1].speed_kmh)
  var stops = drawn.piers.map(pier => pier.name)
  rng.shuffle(edit stops)
  stops.truncate(between(edit rng, 0, 4))
  Service {
    name,
    boat: boat.name,
    direction: ["outbound", "inbound"][between(edit rng, 0, 1)],
    speed_kmh: F64(min(between(edit rng, slowest, 2 * fastest - slowest), fastest)) / 100.0,
    stops,
    boarding_s: between(edit rng, 1, 40),
    departures: List.filled_by(
      between(edit rng, 1, 2),
      _ => clock(opens + between(edit rng, 0, 59)),
    ),
  }
}

// Some reach an end of the canal.
fn bank_section(edit rng: Rng, length: Int, longest: Int) -> BankSection {
  from_m = max(between(edit rng, -5, length - 1), 0)
  to_m = min(from_m + between(edit rng, 1, longest), length)
  BankSection { bank: ["left", "right"][between(edit rng, 0, 1)], from_m, to_m }
}

pub fn clock(second: Int) -> Text {
  [second / 3600, second / 60 % 60, second % 60].map(part => part.zero_pad(2)).join(":")
}

fn hundredths(kmh: F64) -> Int { (100.0 * kmh).round().to_int() else panic("it's finite") }
fn between(edit rng: Rng, low: Int, high: Int) -> Int { low + rng.below(high - low + 1) }
fn fraction(edit rng: Rng, low: F64, high: F64) -> F64 { low + (high - low) * rng.float() }
