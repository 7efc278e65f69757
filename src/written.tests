// A survey and a plan as the operator writes them, in plain numbers. Tests that start from these
// don't depend on how the program reads its files.
import json { Json }

pub data Section is Json { left: [F64; 2], right: [F64; 2], depth_m: F64 }
pub data BankSection is Json { bank: Text, from_m: Int, to_m: Int }
pub data Zone is Json { from_m: Int, to_m: Int, speed_kmh: F64 }
pub data Row is Json { speed_kmh: F64, height_cm: F64 }
pub data Boat is Json { name: Text, wakes: List<Row> }

pub data Pier is Json {
  name: Text,
  bank: Text,
  from_m: Int,
  to_m: Int,
  limit_cm: F64,
  width_m: F64 = 4.0,
}

pub data Service is Json {
  name: Text,
  boat: Text,
  direction: Text,
  speed_kmh: F64,
  stops: List<Text>,
  boarding_s: Int,
  departures: List<Text>,
  early_s: Int = 0,
  late_s: Int = 0,
}

pub data Survey is Json {
  sections: List<Section>,
  openings: List<BankSection> = [],
  piers: List<Pier>,
  boats: List<Boat>,
  services: List<Service>,
  wall_reflection: F64 = 0.8,
  absorber_reflection: F64 = 0.2,
  half_life_s: F64 = 30.0,
  wake_s: Int = 10,
}

pub data Plan is Json { slow_zones: List<Zone> = [], absorbing_walls: List<BankSection> = [] }
