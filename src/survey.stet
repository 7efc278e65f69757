// Reads and checks what the operator supplies: the canal, its piers, the boats and the timetable.
import json { Json }
import ./banks { Banks, Reflection }
import ./berths { Berths }
import ./canal { Bank, Canal, Section }
import ./clock_time { ClockTime }
import ./piers { Pier }
import ./plan { BankSection, Plan, zones_fit }
import ./timetable { BoardingSeconds, Direction, MarginSeconds, Moves, Service, Stop, on_time }
import ./units { Name, Span, Speed }
import ./wake_table { WakeTable, is_measured }

type HalfLife = F64 where 1.0 <= it <= 600.0, "must be 1 to 600"
pub type WakeSeconds = Int where 1 <= it <= 60
type Departure = ClockTime where it.ms == 0, "must be a whole second"
type Departures = List<Departure> where it.size > 0, "must have at least one time"

data BoatEntry { name: Name, wakes: WakeTable }

data ServiceEntry {
  name: Name,
  boat: Name,
  direction: Direction,
  speed_kmh: Speed,
  stops: List<Name>,
  boarding_s: BoardingSeconds,
  departures: Departures,
  early_s: MarginSeconds = 0,
  late_s: MarginSeconds = 0,
}

data SurveyFile {
  sections: List<Section>,
  openings: List<BankSection> = [],
  piers: List<Pier>,
  boats: List<BoatEntry>,
  services: List<ServiceEntry>,
  wall_reflection: Reflection = 0.8,
  absorber_reflection: Reflection = 0.2,
  half_life_s: HalfLife = 30.0,
  wake_s: WakeSeconds = 10,
}

BoatEntry is Json
ServiceEntry is Json
SurveyFile is Json

pub type Survey {
  pub readonly canal: Canal,
  pub openings: List<BankSection>,
  pub readonly piers: List<Pier>,
  pub readonly berths: Berths,
  pub services: List<Service>,
  pub wall_reflection: Reflection,
  pub absorber_reflection: Reflection,

  // The seconds in which a traveling packet's energy falls by a factor of e.
  pub lifetime: F64,

  // How long one wake takes to run past a place.
  pub wake_seconds: WakeSeconds,
}
  where every service in services {
    every stop in service.stops { 0 <= stop.pier < piers.size and stop.at <= canal.length() }
  }
  // The berths are those of these piers, so counting their strips leaves none out.
  claim @berths.has_strips_of(@canal, @piers)

// Why a survey or a plan is refused.
pub data Refusal { message: Text }

fn refusal(take message: Text) -> Refusal { Refusal { message } }

pub fn Survey.read(source: [u8]) -> Survey { decode<SurveyFile>(source).checked() }

fn SurveyFile.checked(take self) -> Survey {
  // What's simulated is what the operator wrote.
  claim if succeeds {
    identical(result.piers, @piers)
      and result.openings == @openings
      and result.wall_reflection == @wall_reflection
      and result.absorber_reflection == @absorber_reflection
      and result.wake_seconds == @wake_s
      and result.services.size == @services.size
      and every i, entry in @services { @describes(entry, result.services[i]) }
  }

  // A timetable with a speed outside its boat's table is refused.
  claim if succeeds {
    every service in result.services { is_measured(service.wakes, service.speed) }
  }

  canal = Canal(@sections) catch e { fail refusal("{e}") }
  check_unique("piers", @piers.map(pier => pier.name))
  check_unique("boats", @boats.map(boat => boat.name))
  check_unique("services", @services.map(service => service.name))
  check_inside("piers", @piers.map(pier => pier.span()), canal)
  check_inside("openings", @openings.map(opening => opening.span()), canal)
  if @services.is_empty() { fail refusal("the timetable has no services") }
  if @absorber_reflection > @wall_reflection {
    fail refusal("absorber_reflection is above wall_reflection")
  }

  berths = Berths(canal, @piers) catch e {
    fail refusal("the canal has no room for a berth at piers[{e.pier}]")
  }

  // allow(slow-guard): the stops are checked just once, as the survey is read.
  Survey {
    canal,
    openings: @openings,
    piers: @piers,
    berths,
    services: @services.map(entry => @service(entry)),
    wall_reflection: @wall_reflection,
    absorber_reflection: @absorber_reflection,
    lifetime: @half_life_s / F64.ln(2.0),
    wake_seconds: @wake_s,
  }
}

// The service has its own boat's table, and the entry's margins, stops and departures.
spec fn SurveyFile.describes(self, entry: ServiceEntry, service: Service) -> Bool {
  service.direction == entry.direction
    and service.speed == entry.speed_kmh
    and service.boarding_seconds == entry.boarding_s
    and service.moves.earliest == -entry.early_s
    and service.moves.latest == entry.late_s
    and (any boat in @boats { boat.name == entry.boat and boat.wakes == service.wakes })
    and service.departures.size == entry.departures.size
    and (every i, departure in entry.departures {
      service.departures[i] == 3600 * departure.hour + 60 * departure.minute + departure.second
    })
    and service.stops.size == entry.stops.size
    and every i, stop in service.stops {
      @piers.get(stop.pier) is some(pier)
        and pier.name == entry.stops[i]
        and stop.at == pier.middle()
    }
}

fn SurveyFile.service(self, entry: ServiceEntry) -> Service {
  claim if succeeds {
    @describes(entry, result) and is_measured(result.wakes, result.speed)
  }

  boat = @boats.first_where(boat => boat.name == entry.boat)
    else fail refusal("service \"{entry.name}\": no boat is named \"{entry.boat}\"")
  check_unique("stops of service \"{entry.name}\"", entry.stops)
  stops = entry.stops.map(name => {
    pier = @piers.find_where(pier => pier.name == name)
      else fail refusal("service \"{entry.name}\": no pier is named \"{name}\"")
    Stop { pier, at: @piers[pier].middle() }
  })

  service = Service {
    name: entry.name,
    wakes: boat.wakes,
    direction: entry.direction,
    speed: entry.speed_kmh,
    stops,
    boarding_seconds: entry.boarding_s,
    departures: entry.departures.map(departure => departure.seconds_since_midnight()),
    moves: Moves { earliest: -entry.early_s, latest: entry.late_s },
  }

  _ = service.height_at(service.speed) catch e { fail refusal(e.message()) }
  service
}

pub fn Survey.has_margins(self) -> Bool { @services.any(service => service.moves != on_time) }

pub fn Survey.without_margins(take self) -> Survey {
  for edit service in @services { service.moves = on_time }
  self
}

// Reads a plan for this canal.
pub fn Survey.read_plan(self, source: [u8]) -> Plan {
  claim if succeeds { @accepts(result) }

  plan = decode<Plan>(source)
  @check_plan(plan)
  plan
}

// Whether a plan can be carried out on this canal, at speeds that were measured.
pub spec fn Survey.accepts(self, plan: Plan) -> Bool {
  zones_fit(plan.slow_zones, @canal.length())
    and (every zone in plan.slow_zones {
      every service in @services {
        is_measured(service.wakes, min(service.speed, zone.speed_kmh))
      }
    })
    and every i, wall in plan.absorbing_walls {
      wall.to_m <= @canal.length()
        and (every j in 0..i { are_apart(plan.absorbing_walls[j], wall) })
        and every opening in @openings { are_apart(opening, wall) }
    }
}

spec fn are_apart(a: BankSection, b: BankSection) -> Bool {
  a.bank != b.bank or a.to_m <= b.from_m or b.to_m <= a.from_m
}

pub fn Survey.check_plan(self, plan: Plan) {
  claim succeeds == @accepts(plan)

  check_inside("slow_zones", plan.slow_zones.map(zone => zone.span()), @canal)
  check_inside("absorbing_walls", plan.absorbing_walls.map(wall => wall.span()), @canal)
  for i, zone in plan.slow_zones {
    if plan.slow_zones[..i].any(other => other.span().overlap(zone.span()) is not none) {
      fail refusal("slow_zones[{i}] overlaps an earlier one")
    }

    for service in @services {
      _ = service.height_at(min(service.speed, zone.speed_kmh)) catch e {
        fail refusal("slow_zones[{i}]: {e.message()}")
      }
    }
  }

  for i, wall in plan.absorbing_walls {
    if plan.absorbing_walls[..i].any(other => other.overlaps(wall)) {
      fail refusal("absorbing_walls[{i}] overlaps an earlier one")
    }

    if @openings.any(opening => opening.overlaps(wall)) {
      fail refusal("absorbing_walls[{i}] would block an opening")
    }
  }
}

// The banks as they'd be with the plan's walls built.
pub fn Survey.banks(self, plan: Plan) -> Banks {
  // A plan never counts on a better wall than the operator can build, or on one that isn't in it.
  claim every bank: Bank {
    every meter in 0..@canal.length() {
      if covers(@openings, bank, meter) {
        result.at(bank, meter) is :opening
      } else if covers(plan.absorbing_walls, bank, meter) {
        result.at(bank, meter) == :wall(@absorber_reflection)
      } else {
        result.at(bank, meter) == :wall(@wall_reflection)
      }
    }
  }

  var banks = Banks(@canal.length(), @wall_reflection)
  for wall in plan.absorbing_walls {
    banks.cover(wall.bank, wall.span(), :wall(@absorber_reflection))
  }

  for opening in @openings { banks.cover(opening.bank, opening.span(), :opening) }
  banks
}

spec fn covers(sections: [BankSection], bank: Bank, meter: Int) -> Bool {
  any section in sections {
    section.bank == bank and section.from_m <= meter < section.to_m
  }
}

fn decode<T: Json + Owned>(source: [u8]) -> T {
  json.decode_strict<T>(source, accepts_non_finite: false) catch e { fail refusal("{e}") }
}

fn check_unique(kind: Str, names: [Name]) {
  var seen = Set<Text>()
  for name in names {
    if seen.has(name) { fail refusal("two {kind} are named \"{name}\"") }
    seen.add(name)
  }
}

fn check_inside(field: Str, spans: [Span], canal: Canal) {
  if spans.find_where(span => span.to > canal.length()) is some(i) {
    fail refusal("{field}[{i}] goes past the end of the canal, at {canal.length()} m")
  }
}
