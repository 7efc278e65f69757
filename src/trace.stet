// Releases the packets of one trip, and follows each to its end. Every trip of a service makes the
// same waves, so one trace stands for them all.
import vectors { vec2 }
import ./berths { Exposure }
import ./packet { Ending, Packet, Water }
import ./survey { Survey }
import ./timetable { Direction, Leg, Trip }
import ./units { Span }
import ./waves { wake }

pub data Trace {
  trip: Trip,
  released: Size,

  // One for each packet that was released.
  endings: List<Ending>,

  // For each pier, one for each of its strips.
  exposures: List<List<Exposure>>,

  // For each pier, the part of the canal whose packets reached it.
  sources: List<Span?>,
}

// A packet, and the meter of the canal at which the boat shed it.
data Release { meter: Int, packet: Packet }

// Only the packets that are shed in `part` of the canal are released.
pub fn Trace.new(
  survey: Survey,
  water: Water,
  take trip: Trip,
  direction: Direction,
  part: Span,
) -> Trace {
  // Two packets are released in each meter that the boat runs, and each is followed to one ending.
  claim result.released == 2 * (old trip).legs.sum(leg => shared_meters(leg.span, part))
  claim result.endings.size == result.released
  claim result.trip == old trip

  var releases = List<Release>()
  for leg in trip.legs {
    if leg.span.overlap(part) is some(span) { shed(survey, leg, direction, span, edit releases) }
  }

  var exposures = survey.berths.calm_exposures()
  var sources = List<Span?>.filled(survey.piers.size, none)
  endings = releases.map(release => {
    var packet = copy release.packet
    origin = Span { from: release.meter, to: release.meter + 1 }
    packet.follow(water, (state, distance) => {
      survey.berths.measure(state, distance, water.lifetime, (id, second, density) => {
        exposures[id.pier][id.strip].get_or_insert(second, 0.0) += density
        sources[id.pier] = origin.joined(sources[id.pier] else origin)
      })
    })
  })

  Trace { trip, released: releases.size, endings, exposures, sources }
}

pub spec fn shared_meters(a: Span, b: Span) -> Int { max(min(a.to, b.to) - max(a.from, b.from), 0) }

// In each meter, a boat sheds one packet to each side. The waves of its wake take turns.
fn shed(survey: Survey, leg: Leg, direction: Direction, span: Span, edit releases: List<Release>) {
  claim releases.size == old releases.size + 2 * span.size()

  for index in survey.canal.reach_at(span.from)..=survey.canal.reach_at(span.to - 1) {
    invariant releases.size
      == old releases.size + 2 * max(survey.canal.reaches[index].span.from - span.from, 0)

    reach = survey.canal.reaches[index]
    meters = reach.span.overlap(span) else panic("this reach covers a meter of the span")
    rays = wake(leg.speed, leg.height, reach.depth, F64(survey.wake_seconds))
    ahead = if direction is :outbound { reach.course() } else { -reach.course() }
    port = vec2(-ahead.y, ahead.x)
    for meter in meters.from..meters.to {
      invariant releases.size == old releases.size + 2 * (meter - span.from)

      ray = rays[meter % rays.size]
      position = reach.crossing_at(F64(meter) + 0.5).middle()
      time = leg.time_at(meter, direction)
      forward = ahead.scale(ray.angle.cos())
      outward = port.scale(ray.angle.sin())
      for heading in [forward + outward, forward - outward] {
        releases.push(Release {
          meter,
          packet: Packet(index, position, heading, ray.wave, time, ray.energy),
        })
      }
    }
  }
}
