// What can be done to calm a canal: slow zones, and wall sections that absorb waves.
import json { Json }
import ./canal { Bank }
import ./units { Meters, Span, Speed }

// A speed limit for boats in both directions.
pub data SlowZone { from_m: Meters, to_m: Meters, speed_kmh: Speed }
  where from_m < to_m, "must have from_m before to_m"

pub data BankSection { bank: Bank, from_m: Meters, to_m: Meters }
  where from_m < to_m, "must have from_m before to_m"

pub data Plan { slow_zones: List<SlowZone> = [], absorbing_walls: List<BankSection> = [] }

pub SlowZone is Json
pub BankSection is Json
pub Plan is Json { is_saved = true }

pub fn SlowZone.span(self) -> Span { Span { from: @from_m, to: @to_m } }
pub fn BankSection.span(self) -> Span { Span { from: @from_m, to: @to_m } }

pub fn BankSection.overlaps(self, other: BankSection) -> Bool {
  @bank == other.bank and @span().overlap(other.span()) is not none
}

// The zones lie in a canal of this length, and no two share a meter.
pub spec fn zones_fit(zones: [SlowZone], length: Int) -> Bool {
  every i, zone in zones {
    zone.to_m <= length
      and every j in 0..i { zones[j].to_m <= zone.from_m or zone.to_m <= zones[j].from_m }
  }
}

pub fn Plan.wall_length(self) -> Int { @absorbing_walls.sum(wall => wall.span().size()) }

// The plan has just the other's walls, and a limit that's no higher wherever the other has one.
pub spec fn Plan.is_as_strict_as(self, other: Plan) -> Bool {
  @absorbing_walls == other.absorbing_walls
    and every zone in other.slow_zones { is_enforced(@slow_zones, zone) }
}

// One of the zones covers all of this one, at a limit that's no higher.
spec fn is_enforced(zones: [SlowZone], zone: SlowZone) -> Bool {
  any cover in zones {
    cover.from_m <= zone.from_m and zone.to_m <= cover.to_m and cover.speed_kmh <= zone.speed_kmh
  }
}

// Whether the gap to a zone that's further along the canal is at most this long.
pub fn SlowZone.is_within(self, gap: Meters, next: SlowZone) -> Bool { next.from_m - @to_m <= gap }

// One zone for both and for the gap between them, at the lower limit.
fn SlowZone.joined(self, other: SlowZone) -> SlowZone {
  span = @span().joined(other.span())
  SlowZone { from_m: span.from, to_m: span.to, speed_kmh: min(@speed_kmh, other.speed_kmh) }
}

// Goes through the zones, which are in the canal's order, and joins each to the one before it if
// they're at most `gap` apart.
pub fn Plan.joined(self, gap: Meters) -> Plan {
  claim result.is_as_strict_as(self)

  var zones = List<SlowZone>()
  for zone in @slow_zones {
    if edit zones.last() is some(last) and last.is_within(gap, zone) {
      last = last.joined(zone)
    } else {
      zones.push(zone)
    }
  }

  Plan { ..self, slow_zones: zones }
}

// Joins just one zone to the one before it.
pub fn Plan.joined_at(take self, zone: Int) -> Plan {
  require 0 < zone < @slow_zones.size
  claim result.is_as_strict_as(old self)

  @slow_zones[zone - 1] = @slow_zones[zone - 1].joined(@slow_zones[zone])
  _ = @slow_zones.remove(zone)
  self
}
