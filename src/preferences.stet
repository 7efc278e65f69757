// What the operator may choose about a plan.
import ./plan { Plan }
import ./units { Meters }

pub type Length = Int where 1 <= it <= 1_000_000

// A wake's waves take turns, a meter each. A finer plan could line just the meters that one of them
// strikes, which would pass here and do nothing in a real canal.
pub type Step = Int where 5 <= it <= 1_000_000

pub const default_step = 50
pub const default_wall_per_minute = 1000

pub data Preferences {
  // Zones and walls begin and end at multiples of this.
  step: Step = default_step,

  // The most absorbing wall that may be built.
  max_wall: Meters? = none,

  // The length of wall that's worth building to save a minute on the average trip.
  wall_per_minute: Length = default_wall_per_minute,

  // The longest gap across which slow zones are joined, once a plan has been found.
  join: Meters? = none,
}

pub fn Preferences.can_build(self, plan: Plan) -> Bool {
  most = @max_wall else return true
  plan.wall_length() <= most
}
