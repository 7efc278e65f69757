// Linear water waves, and the ones that a boat sheds. Units are SI unless a type says otherwise.
import ./units { Height, Speed }

const gravity = 9.81
const water_density = 1000.0

// The crests' speeds in a wake, as parts of the fastest that the boat and the depth allow. The
// middle one is the highest wave of Kelvin's pattern, which runs 35 degrees off the boat's course.
const crest_speeds = [0.9, 0.8165, 0.7]

// In microjoules. Whole numbers keep rounding from ever adding to it.
pub type Energy = Int where 0 <= it <= 1_000_000_000_000_000

// The energy of waves, in joules a square meter of water.
pub type Density = F64 where it >= 0.0

// A wave keeps its frequency, in radians a second. Its crests move at the phase speed and its
// energy at the group speed, and both depend on the depth.
pub data Wave { frequency: F64, phase_speed: F64, group_speed: F64 }

// One wave of a wake. `angle` is from the boat's course, and `energy` is for a meter of its track.
pub data Ray { wave: Wave, angle: F64, energy: Energy }

// `kh` is the wave number times the depth.
fn Wave.from_kh(kh: F64, depth: F64) -> Wave {
  tanh = kh.tanh()
  phase_speed = (gravity * depth * tanh / kh).sqrt()
  Wave {
    frequency: phase_speed * kh / depth,
    phase_speed,
    group_speed: phase_speed * (1.0 + kh * (1.0 - tanh * tanh) / tanh) / 2.0,
  }
}

// Solves kh tanh(kh) = target by Newton's method, from Eckart's estimate.
pub fn Wave.with_frequency(frequency: F64, depth: F64) -> Wave {
  target = frequency * frequency * depth / gravity
  var kh = target / target.tanh().sqrt()
  for _ in 0..3 {
    tanh = kh.tanh()
    kh -= (kh * tanh - target) / (tanh + kh * (1.0 - tanh * tanh))
  }

  Wave.from_kh(kh, depth)
}

// Solves tanh(kh) = target kh by Newton's method, from the answer for deep water.
fn Wave.with_phase_speed(speed: F64, depth: F64) -> Wave {
  target = speed * speed / (gravity * depth)
  var kh = 1.0 / target
  for _ in 0..6 {
    tanh = kh.tanh()
    kh -= (tanh - target * kh) / (1.0 - tanh * tanh - target)
  }

  Wave.from_kh(kh, depth)
}

// The joules in a square meter of water under waves of this height.
pub fn energy_density(height: Height) -> F64 {
  meters = F64(height.units) / 1000.0
  water_density * gravity * meters * meters / 8.0
}

// The height in millimeters, rounded up, of waves with these joules in each square meter.
pub fn millimeters_for(density: F64) -> Int {
  (1000.0 * (8.0 * density / (water_density * gravity)).sqrt()).ceil().to_int()
    else panic("an energy density is finite and not negative")
}

// Waves of this density are no higher than this, once they're rounded up.
pub spec fn is_at_most(density: F64, millimeters: Int) -> Bool {
  millimeters_for(density) returns _ and millimeters_for(density) <= millimeters
}

// Less energy never makes a higher wave, even after rounding.
pub proof fn less_is_lower(less: F64, more: F64, millimeters: Int) {
  require 0.0 <= less <= more, is_at_most(more, millimeters)
  claim is_at_most(less, millimeters)

  low = 8.0 * less / (water_density * gravity)
  high = 8.0 * more / (water_density * gravity)
  prove 0.0 <= low <= high
  roots_keep_order(low, high)
  prove 1000.0 * low.sqrt() <= 1000.0 * high.sqrt()
  prove (1000.0 * low.sqrt()).ceil() <= (1000.0 * high.sqrt()).ceil()
}

pub proof fn calm_is_flat() { claim is_at_most(0.0, 0) }

proof fn roots_keep_order(low: F64, high: F64) {
  require 0.0 <= low <= high
  claim 0.0 <= low.sqrt() and low.sqrt() <= high.sqrt()
}

// The waves that leave one side of a boat. Each has the energy that would cross a line beside the
// track if waves of the measured height ran past for `seconds`.
pub fn wake(speed: Speed, height: Height, depth: F64, seconds: F64) -> List<Ray> {
  boat_speed = F64(speed.units) / 360.0
  fastest = min(boat_speed, (gravity * depth).sqrt())
  crest_speeds.map(part => {
    wave = Wave.with_phase_speed(part * fastest, depth)

    // At this angle, the crests keep pace with the boat.
    angle = (wave.phase_speed / boat_speed).acos()
    joules = energy_density(height) * wave.group_speed * angle.sin() * seconds
    energy = Energy.of((joules * 1e6).round().to_int() else panic("a wake's energy is finite"))
    Ray { wave, angle, energy: energy else panic("heights, depths and durations are bounded") }
  })
}
