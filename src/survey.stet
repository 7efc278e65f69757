// Reads and checks what the operator supplies: the canal, its piers, the boats and the timetable.
import json { Json }
import time
import ./banks { Banks, Reflection }
import ./canal { Canal, Section }
import ./piers { Berths, Pier }
import ./plan { BankSection, Plan }
import ./timetable { BoardingSeconds, Direction, Service, Stop }
import ./units { Name, Span, Speed }
import ./wake_table { WakeTable }

type HalfLife = F64 where 1.0 <= it <= 600.0, "must be 1 to 600"
pub type WakeSeconds = Int where 1 <= it <= 60
type Departure = time.TimeOfDay where it.ms == 0, "must be a whole second"
type Departures = List<Departure> where it.size > 0, "must have at least one time"

data BoatEntry { name: Name, wakes: WakeTable }

data ServiceEntry {
  name: Name,
  boat: Name,
  direction: Direction,
  speed_kmh: Speed,
  stops: List<Name>,
  boarding_s: BoardingSeconds,
  departures: Departures,
}

data SurveyFile {
  sections: List<Section>,
  openings: List<BankSection> = [],
  piers: List<Pier>,
  boats: List<BoatEntry>,
  services: List<ServiceEntry>,
  wall_reflection: Reflection = 0.8,
  absorber_reflection: Reflection = 0.2,
  half_life_s: HalfLife = 30.0,
  wake_s: WakeSeconds = 10,
}

BoatEntry is Json
ServiceEntry is Json
SurveyFile is Json

pub data Survey {
  canal: Canal,
  openings: List<BankSection>,
  piers: List<Pier>,
  berths: Berths,
  services: List<Service>,
  wall_reflection: Reflection,
  absorber_reflection: Reflection,

  // The seconds in which a traveling packet's energy falls by a factor of e.
  lifetime: F64,

  // How long one wake takes to run past a place.
  wake_seconds: WakeSeconds,
}

// Why a survey or a plan is refused.
pub data Refusal { message: Text }

fn refusal(take message: Text) -> Refusal { Refusal { message } }

pub fn Survey.read(source: [u8]) -> Survey {
  file = decode<SurveyFile>(source)
  canal = Canal(file.sections) catch e { fail refusal("{e}") }
  check_unique("piers", file.piers.map(pier => pier.name))
  check_unique("boats", file.boats.map(boat => boat.name))
  check_unique("services", file.services.map(service => service.name))
  check_inside("piers", file.piers.map(pier => pier.span()), canal)
  check_inside("openings", file.openings.map(opening => opening.span()), canal)
  if file.services.is_empty() { fail refusal("the timetable has no services") }
  if file.absorber_reflection > file.wall_reflection {
    fail refusal("absorber_reflection is above wall_reflection")
  }

  berths = Berths(canal, file.piers) catch e {
    fail refusal("the canal has no room for a berth at piers[{e.pier}]")
  }

  Survey {
    canal,
    openings: file.openings,
    piers: file.piers,
    berths,
    services: file.services.map(entry => file.service(entry)),
    wall_reflection: file.wall_reflection,
    absorber_reflection: file.absorber_reflection,
    lifetime: file.half_life_s / F64.ln(2.0),
    wake_seconds: file.wake_s,
  }
}

fn SurveyFile.service(self, entry: ServiceEntry) -> Service {
  boat = @boats.first_where(boat => boat.name == entry.boat)
    else fail refusal("service \"{entry.name}\": no boat is named \"{entry.boat}\"")
  check_unique("stops of service \"{entry.name}\"", entry.stops)
  stops = entry.stops.map(name => {
    pier = @piers.find_where(pier => pier.name == name)
      else fail refusal("service \"{entry.name}\": no pier is named \"{name}\"")
    Stop { pier, at: @piers[pier].middle() }
  })

  service = Service {
    name: entry.name,
    wakes: boat.wakes,
    direction: entry.direction,
    speed: entry.speed_kmh,
    stops,
    boarding_seconds: entry.boarding_s,
    departures: entry.departures.map(departure => departure.ms_since_midnight() / 1000),
  }

  _ = service.height_at(service.speed) catch e { fail refusal(e.message()) }
  service
}

// Reads a plan for this canal.
pub fn Survey.read_plan(self, source: [u8]) -> Plan {
  plan = decode<Plan>(source)
  @check_plan(plan)
  plan
}

pub fn Survey.check_plan(self, plan: Plan) {
  check_inside("slow_zones", plan.slow_zones.map(zone => zone.span()), @canal)
  check_inside("absorbing_walls", plan.absorbing_walls.map(wall => wall.span()), @canal)
  for i, zone in plan.slow_zones {
    if plan.slow_zones[..i].any(other => other.span().overlap(zone.span()) is not none) {
      fail refusal("slow_zones[{i}] overlaps an earlier one")
    }

    for service in @services {
      _ = service.height_at(min(service.speed, zone.speed_kmh)) catch e {
        fail refusal("slow_zones[{i}]: {e.message()}")
      }
    }
  }

  for i, wall in plan.absorbing_walls {
    if plan.absorbing_walls[..i].any(other => other.overlaps(wall)) {
      fail refusal("absorbing_walls[{i}] overlaps an earlier one")
    }

    if @openings.any(opening => opening.overlaps(wall)) {
      fail refusal("absorbing_walls[{i}] would block an opening")
    }
  }
}

// The banks as they'd be with the plan's walls built.
pub fn Survey.banks(self, plan: Plan) -> Banks {
  var banks = Banks(@canal.length(), @wall_reflection)
  for wall in plan.absorbing_walls {
    banks.cover(wall.bank, wall.span(), :wall(@absorber_reflection))
  }

  for opening in @openings { banks.cover(opening.bank, opening.span(), :opening) }
  banks
}

fn decode<T: Json + Owned>(source: [u8]) -> T {
  json.decode_strict<T>(source, accepts_non_finite: false) catch e { fail refusal("{e}") }
}

fn check_unique(kind: Str, names: [Name]) {
  var seen = Set<Text>()
  for name in names {
    if seen.has(name) { fail refusal("two {kind} are named \"{name}\"") }
    seen.add(name)
  }
}

fn check_inside(field: Str, spans: [Span], canal: Canal) {
  if spans.find_where(span => span.to > canal.length()) is some(i) {
    fail refusal("{field}[{i}] goes past the end of the canal, at {canal.length()} m")
  }
}
