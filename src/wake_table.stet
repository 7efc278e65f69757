// The wake heights that were measured for one kind of boat.
import json { Json }
import ./units { Height, Speed }

pub data Measurement { speed_kmh: Speed, height_cm: Height }
pub Measurement is Json

pub type WakeTable = List<Measurement>
  where it.size > 0 and every i in 1..it.size { it[i - 1].speed_kmh < it[i].speed_kmh },
    "must have at least one row, with the speeds rising"

pub fn is_measured(wakes: WakeTable, speed: Speed) -> Bool {
  wakes[0].speed_kmh <= speed <= wakes[wakes.size - 1].speed_kmh
}

// Reads between the two nearest rows. Returns none for a speed outside the table.
pub fn height_at(wakes: WakeTable, speed: Speed) -> Height? {
  claim (result is not none) == is_measured(wakes, speed)

  // A height is never made up: it lies between those measured at a speed on each side.
  claim if result is some(height) {
    any i in 0..wakes.size {
      (wakes[i].speed_kmh == speed and wakes[i].height_cm == height)
        or (i > 0
          and wakes[i - 1].speed_kmh < speed < wakes[i].speed_kmh
          and min(wakes[i - 1].height_cm, wakes[i].height_cm) <= height
          and height <= max(wakes[i - 1].height_cm, wakes[i].height_cm))
    }
  }

  at = try wakes.find_where(row => row.speed_kmh >= speed)
  if wakes[at].speed_kmh == speed { return wakes[at].height_cm }
  if at == 0 { return none }
  interpolate(wakes[at - 1], wakes[at], speed)
}

// Rounds up to a millimeter, so that a wake is never made to look smaller.
fn interpolate(slower: Measurement, faster: Measurement, speed: Speed) -> Height {
  require slower.speed_kmh < speed < faster.speed_kmh
  claim min(slower.height_cm, faster.height_cm) <= result <= max(slower.height_cm, faster.height_cm)

  rise = faster.height_cm.units - slower.height_cm.units
  part = speed.units - slower.speed_kmh.units
  whole = faster.speed_kmh.units - slower.speed_kmh.units
  Height.units(slower.height_cm.units + (rise * part).ceil_div(whole))
}
