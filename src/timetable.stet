// The boats' services, and how a trip goes under a set of slow zones.
part proofs/timetable

import json { Json }
import ./plan { SlowZone, zones_fit }
import ./units { Height, Meters, Name, Span, Speed, speed_text }
import ./wake_table { WakeTable, height_at, is_measured }

// Times within a trip are whole microseconds, so that delays add up exactly.
pub const micros_per_second = 1_000_000

// An outbound boat runs from the canal's first section to its last.
pub type Direction = outbound | inbound
pub Direction is Json

pub type BoardingSeconds = Int where 1 <= it <= 3600

pub type MarginSeconds = Int where 0 <= it <= 1800

// The whole seconds by which a departure may be moved, ends included. An early move is negative.
pub data Moves { earliest: Int, latest: Int } where earliest <= latest

pub const on_time = Moves { earliest: 0, latest: 0 }

pub fn Moves.only(move: Int) -> Moves { Moves { earliest: move, latest: move } }

pub data Stop { pier: Int, at: Meters }

// Trips that differ only in when they leave. Departures are in seconds since midnight.
pub data Service {
  name: Name,
  wakes: WakeTable,
  direction: Direction,
  speed: Speed,
  stops: List<Stop>,
  boarding_seconds: BoardingSeconds,
  departures: List<Int>,
  moves: Moves = on_time,
}

// A part of a trip at one speed. `starts` is when the boat enters it.
pub data Leg { span: Span, speed: Speed, height: Height, starts: Int }

// The first and last second in which a boat stands at a pier, counted from its departure.
pub data Boarding { pier: Int, first: Int, last: Int }

// `duration` is from the timetabled departure until the boat leaves the canal.
pub data Trip { legs: List<Leg>, boardings: List<Boarding>, duration: Int }

pub data UnmeasuredSpeed { service: Name, speed: Speed, slowest: Speed, fastest: Speed }

pub fn UnmeasuredSpeed.message(self) -> Text {
  "service \"{@service}\" would run at {speed_text(@speed)}, but its boat's wake was measured "
    + "from {speed_text(@slowest)} to {speed_text(@fastest)}"
}

// The microseconds that a meter takes.
pub fn pace(speed: Speed) -> Int {
  // It's rounded down. A speed's unit is 10 m an hour.
  claim 0 <= 3600 * micros_per_second - result * 10 * speed.units < 10 * speed.units

  360_000_000 / speed.units
}

// A boat runs each meter at its own speed, or at the lowest limit there.
pub spec fn Service.speed_in(self, zones: [SlowZone], meter: Int) -> Speed {
  zone = zones.last() else return @speed
  speed = @speed_in(zones[..zones.size - 1], meter)
  if zone.from_m <= meter < zone.to_m { min(speed, zone.speed_kmh) } else { speed }
}

// The microseconds that a boat is under way between two places, added up a meter at a time.
pub spec fn Service.running_time(self, zones: [SlowZone], from: Int, to: Int) -> Int {
  range_list(from, to).sum(meter => pace(@speed_in(zones, meter)))
}

// The microseconds that a boat stands at each stop.
pub spec fn Service.dwell(self) -> Int { @boarding_seconds * micros_per_second }

// The stops and the zones are in the canal, and the zones are apart.
pub spec fn Service.fits(self, length: Int, zones: [SlowZone]) -> Bool {
  zones_fit(zones, length) and every stop in @stops { stop.at <= length }
}

// The running time to a place, from the end at which the boat enters.
pub spec fn Service.time_to(self, length: Int, zones: [SlowZone], place: Int) -> Int {
  if @direction is :outbound {
    @running_time(zones, 0, place)
  } else {
    @running_time(zones, place, length)
  }
}

pub spec fn Service.stops_before(self, place: Int) -> Int {
  if @direction is :outbound {
    @stops.count(stop => stop.at < place)
  } else {
    @stops.count(stop => stop.at > place)
  }
}

pub spec fn stops_at(stops: [Stop], place: Int) -> Int { stops.count(stop => stop.at == place) }

// The microseconds from its departure until a boat stands at one of its stops. Piers that are level
// with each other are served in the order that they're listed.
pub spec fn Service.arrival(self, length: Int, zones: [SlowZone], stop: Int) -> Int {
  require 0 <= stop < @stops.size

  place = @stops[stop].at
  @time_to(length, zones, place)
    + @dwell() * (@stops_before(place) + stops_at(@stops[..stop], place))
}

// One of the boardings is at this pier, from the second of this arrival to the second of leaving.
pub spec fn Service.is_listed(self, boardings: [Boarding], pier: Int, arrival: Int) -> Bool {
  any boarding in boardings {
    boarding.pier == pier
      and boarding.first == arrival / micros_per_second
      and boarding.last == (arrival + @dwell()) / micros_per_second
  }
}

pub fn Service.height_at(self, speed: Speed) -> Height {
  claim succeeds == is_measured(@wakes, speed)

  height_at(@wakes, speed) else fail UnmeasuredSpeed {
    service: @name,
    speed,
    slowest: @wakes[0].speed_kmh,
    fastest: @wakes[@wakes.size - 1].speed_kmh,
  }
}

// The departures that are over 12 hours before the one listed just before them. They were probably
// meant for the next day.
pub fn Service.backward_departures(self) -> List<Int> {
  var found = List<Int>()
  for i in 1..@departures.size {
    if @departures[i - 1] - @departures[i] > 12 * 3600 { found.push(@departures[i]) }
  }

  found
}

fn Service.speed_at(self, meter: Int, zones: [SlowZone]) -> Speed {
  zone = zones.first_where(zone => zone.span().has(meter)) else return @speed
  min(@speed, zone.speed_kmh)
}

// The microseconds that a zone adds to each trip.
pub fn Service.delay(self, zone: SlowZone) -> Int {
  zone.span().size() * (pace(min(@speed, zone.speed_kmh)) - pace(@speed))
}

// The microseconds that all of a plan's zones add to each trip.
pub fn Service.total_delay(self, zones: [SlowZone]) -> Int { zones.sum(zone => @delay(zone)) }

// A zone's delay is the time that a trip would save if that zone alone were lifted.
pub proof fn delay_is_real(service: Service, length: Meters, zones: [SlowZone], lifted: Size) {
  require service.fits(length, zones), lifted < zones.size
  claim if service.trip(length, zones) returns slowed
      and service.trip(length, zones.without(lifted)) returns eased {
    slowed.duration - eased.duration == service.delay(zones[lifted])
  }

  delays_add_up(service, length, zones)
  delays_add_up(service, length, zones.without(lifted))
}

// The total is the time that a trip would save if every zone were lifted, and is never negative.
pub proof fn total_delay_is_real(service: Service, length: Meters, zones: [SlowZone]) {
  require service.fits(length, zones)
  claim if service.trip(length, zones) returns slowed and service.trip(length, []) returns usual {
    slowed.duration - usual.duration == service.total_delay(zones) >= 0
  }

  delays_add_up(service, length, zones)
}

// The microseconds by which the zones make a boat late at one place.
pub fn Service.lateness(self, zones: [SlowZone], place: Meters) -> Int {
  zones.sum(zone => {
    from_m = if @direction is :outbound { zone.from_m } else { max(zone.from_m, place) }
    to_m = if @direction is :outbound { min(zone.to_m, place) } else { zone.to_m }
    if from_m < to_m { @delay(SlowZone { ..zone, from_m, to_m }) } else { 0 }
  })
}

// Cuts the canal wherever a boat stops or may change speed, and lists the parts in its order.
fn Service.parts(self, length: Meters, zones: [SlowZone]) -> List<Span> {
  claim if @fits(length, zones) { @is_route(length, zones, result) }

  var cuts: List<Meters> = [0, length]
  for stop in @stops { cuts.push(stop.at) }
  for zone in zones { cuts.extend([zone.from_m, zone.to_m]) }
  prove every stop in @stops { cuts.has(stop.at) }
  prove every zone in zones { cuts.has(zone.from_m) and cuts.has(zone.to_m) }
  prove if @fits(length, zones) {
    every cut in cuts { cut <= length }
  }

  spans = Span.between(cuts)
  if @direction is :outbound { spans } else { spans.reversed() }
}

// The zones must lie in the canal, and not overlap. The boat leaves `held` microseconds late.
pub fn Service.trip(self, length: Meters, zones: [SlowZone], held: Int = 0) -> Trip {
  // No part of a trip is run at a speed outside the table, or given a height that isn't the
  // table's.
  claim if succeeds {
    every leg in result.legs {
      is_measured(@wakes, leg.speed) and height_at(@wakes, leg.speed) == leg.height
    }
  }

  // It takes the time that its meters and its stops take.
  claim if succeeds and @fits(length, zones) {
    result.duration == held + @running_time(zones, 0, length) + @dwell() * @stops.size
  }

  // Its legs are in the canal, and add up to its length.
  claim if succeeds and @fits(length, zones) {
    result.legs.sum(leg => leg.span.size()) == length
      and every leg in result.legs { leg.span.to <= length }
  }

  // Every meter's wake is that of the speed that the boat has there.
  claim if succeeds and @fits(length, zones) {
    every leg in result.legs {
      every meter in leg.span.from..leg.span.to { leg.speed == @speed_in(zones, meter) }
    }
  }

  // It has one boarding for each stop, at the time that the boat gets there.
  claim if succeeds and @fits(length, zones) {
    result.boardings.size == @stops.size and every k, stop in @stops {
      @is_listed(result.boardings, stop.pier, held + @arrival(length, zones, k))
    }
  }

  var trip = Trip { legs: [], boardings: [], duration: held }
  @board(if @direction is :outbound { 0 } else { length }, edit trip)
  parts = @parts(length, zones)
  for i, span in parts {
    invariant if @fits(length, zones) {
      @has_run_to(length, zones, held, trip, @place_after(length, parts, i))
    }

    speed = @speed_at(span.from, zones)
    proof if @fits(length, zones) { one_leg(self, length, zones, span) }
    trip.legs.push(Leg { span, speed, height: @height_at(speed), starts: trip.duration })
    trip.duration += span.size() * pace(speed)
    @board(if @direction is :outbound { span.to } else { span.from }, edit trip)
  }

  proof if @fits(length, zones) {
    at_the_end(self, length, zones, @place_after(length, parts, parts.size))
  }

  trip
}

// Stops at each of the service's piers that's at this place.
fn Service.board(self, place: Meters, edit trip: Trip) {
  claim trip.legs == old trip.legs
  claim trip.duration == old trip.duration + @dwell() * stops_at(@stops, place)
  claim trip.boardings.size == old trip.boardings.size + stops_at(@stops, place)
  claim (old trip.boardings).is_prefix_of(trip.boardings)
  claim every k, stop in @stops {
    if stop.at == place {
      @is_listed(
        trip.boardings,
        stop.pier,
        old trip.duration + @dwell() * stops_at(@stops[..k], place),
      )
    }
  }

  for stop in @stops {
    if stop.at != place { continue }
    first = trip.duration / micros_per_second
    trip.duration += @boarding_seconds * micros_per_second
    trip.boardings.push(Boarding {
      pier: stop.pier,
      first,
      last: trip.duration / micros_per_second,
    })
  }
}

// The seconds from its departure until a boat is halfway through one meter of this leg.
pub fn Leg.time_at(self, meter: Int, direction: Direction) -> F64 {
  done = if direction is :outbound { meter - @span.from } else { @span.to - 1 - meter }
  (F64(@starts) + (F64(done) + 0.5) * F64(pace(@speed))) / F64(micros_per_second)
}
