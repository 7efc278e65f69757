// Why a trip that's run a leg at a time takes as long as its meters and its stops do.
part of timetable

spec fn Service.entry(self, span: Span) -> Int {
  if @direction is :outbound { span.from } else { span.to }
}

spec fn Service.exit(self, span: Span) -> Int {
  if @direction is :outbound { span.to } else { span.from }
}

// Where a boat is once it has run this many parts.
spec fn Service.place_after(self, length: Int, parts: [Span], done: Int) -> Int {
  if 0 < done <= parts.size {
    @exit(parts[done - 1])
  } else if @direction is :outbound {
    0
  } else {
    length
  }
}

spec fn Service.has_reached(self, place: Int, stop: Stop) -> Bool {
  if @direction is :outbound { stop.at <= place } else { stop.at >= place }
}

// No stop, and no end of a zone, is inside the span.
spec fn Service.is_uncut(self, zones: [SlowZone], span: Span) -> Bool {
  (every stop in @stops { stop.at <= span.from or span.to <= stop.at }) and every zone in zones {
    (zone.from_m <= span.from or span.to <= zone.from_m)
      and (zone.to_m <= span.from or span.to <= zone.to_m)
  }
}

// The parts follow each other from the boat's end of the canal to the other.
spec fn Service.is_route(self, length: Int, zones: [SlowZone], parts: [Span]) -> Bool {
  (every i, span in parts {
    span.to <= length and @entry(span) == @place_after(length, parts, i) and @is_uncut(zones, span)
  }) and @place_after(length, parts, parts.size) == if @direction is :outbound { length } else { 0 }
}

// The microseconds from its departure until a boat has reached a place, and made any stops there.
spec fn Service.time_past(self, length: Int, zones: [SlowZone], place: Int) -> Int {
  @time_to(length, zones, place) + @dwell() * (@stops_before(place) + stops_at(@stops, place))
}

// The trip is right as far as this place, with any stops there.
spec fn Service.has_run_to(
  self,
  length: Int,
  zones: [SlowZone],
  held: Int,
  trip: Trip,
  place: Int,
) -> Bool {
  trip.duration == held + @time_past(length, zones, place)
    and trip.boardings.size == @stops_before(place) + stops_at(@stops, place)
    and (every k, stop in @stops {
      if @has_reached(place, stop) {
        @is_listed(trip.boardings, stop.pier, held + @arrival(length, zones, k))
      }
    })
    and trip.legs.sum(leg => leg.span.size())
      == (if @direction is :outbound { place } else { length - place })
    and every leg in trip.legs {
      leg.span.to <= length
        and every meter in leg.span.from..leg.span.to { leg.speed == @speed_in(zones, meter) }
    }
}

proof fn speed_outside(service: Service, zones: [SlowZone], meter: Int) {
  require every zone in zones { not (zone.from_m <= meter < zone.to_m) }
  claim service.speed_in(zones, meter) == service.speed
}

proof fn speed_inside(service: Service, length: Int, zones: [SlowZone], i: Int, meter: Int) {
  require zones_fit(zones, length), 0 <= i < zones.size, zones[i].from_m <= meter < zones[i].to_m
  claim service.speed_in(zones, meter) == min(service.speed, zones[i].speed_kmh)

  earlier = zones[..zones.size - 1]
  if i == earlier.size {
    // No earlier zone shares this meter.
    speed_outside(service, earlier, meter)
  } else {
    speed_inside(service, length, earlier, i, meter)
  }
}

// An uncut span is run at one speed, and without stopping.
proof fn one_leg(service: Service, length: Int, zones: [SlowZone], span: Span) {
  require zones.size <= 1 << 48
  require zones_fit(zones, length), span.to <= length, service.is_uncut(zones, span)
  claim service.time_to(length, zones, service.exit(span))
    == service.time_to(length, zones, service.entry(span))
      + span.size() * pace(service.speed_at(span.from, zones))
  claim every meter in span.from..span.to {
    service.speed_in(zones, meter) == service.speed_at(span.from, zones)
  }

  claim service.stops_before(service.exit(span))
    == service.stops_before(service.entry(span)) + stops_at(service.stops, service.entry(span))

  speed = service.speed_at(span.from, zones)
  prove every meter in span.from..span.to { service.speed_in(zones, meter) == speed } by {
    if zones.find_where(zone => zone.span().has(span.from)) is some(i) {
      speed_inside(service, length, zones, i, meter)
    }
  }

  steady_run(service, zones, span, speed)
}

proof fn at_the_end(service: Service, length: Int, zones: [SlowZone], place: Int) {
  require service.fits(length, zones),
    place == if service.direction is :outbound { length } else { 0 }
  claim service.stops_before(place) + stops_at(service.stops, place) == service.stops.size
  claim service.time_past(length, zones, place)
    == service.running_time(zones, 0, length) + service.dwell() * service.stops.size
}

// A zone's delay is the time that it adds to the trip.
proof fn delays_add_up(service: Service, length: Int, zones: [SlowZone]) {
  require zones_fit(zones, length)
  claim service.running_time(zones, 0, length)
    == service.running_time([], 0, length) + zones.sum(zone => service.delay(zone))

  if zones.last() is some(zone) {
    earlier = zones[..zones.size - 1]
    delays_add_up(service, length, earlier)
    prove every meter in zone.from_m..zone.to_m {
      service.speed_in(earlier, meter) == service.speed
    } by {
      speed_outside(service, earlier, meter)
    }

    prove service.running_time(zones, 0, zone.from_m)
      == service.running_time(earlier, 0, zone.from_m)
    prove service.running_time(zones, zone.to_m, length)
      == service.running_time(earlier, zone.to_m, length)
    steady_run(service, earlier, zone.span(), service.speed)
    steady_run(service, zones, zone.span(), min(service.speed, zone.speed_kmh))
  }
}

proof fn steady_run(service: Service, zones: [SlowZone], span: Span, speed: Speed) {
  require every meter in span.from..span.to { service.speed_in(zones, meter) == speed }
  claim service.running_time(zones, span.from, span.to) == span.size() * pace(speed)

  sum_bounds(
    range_list(span.from, span.to),
    meter => pace(service.speed_in(zones, meter)),
    pace(speed),
    pace(speed),
  )
}
