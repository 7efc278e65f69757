// A small bundle of wave energy that travels, reflects and fades.
import ./banks { Banks, Reflection }
import ./canal { Bank, Canal, Side }
import ./geometry { Edge, Point }
import ./waves { Energy, Wave }

// A packet has faded once its energy is down to this part of what it was released with, which is
// about 3% of its height.
const faded_ratio = 1000

// `lifetime` is the seconds in which a packet's energy falls by a factor of e as it travels.
pub data Water { canal: read Canal, banks: Banks, lifetime: F64 }

pub type Fate = faded | gone

// Times are in seconds since the boat's departure.
pub data Ending { fate: Fate, time: F64 }

pub type Packet {
  pub readonly reach: Int,
  pub readonly position: Point,
  pub readonly heading: Point,
  pub readonly wave: Wave,
  pub readonly time: F64,
  pub readonly energy: Energy,
  faded_at: Energy,
}
  // Nothing that happens to a packet adds to its energy.
  claim every method { @energy <= old @energy }

pub fn Packet.new(
  reach: Int,
  position: Point,
  heading: Point,
  wave: Wave,
  time: F64,
  energy: Energy,
) -> Packet {
  claim result.energy == energy

  Packet { reach, position, heading, wave, time, energy, faded_at: energy / faded_ratio }
}

// Follows the packet to its end. Before each straight move, `watch` gets the packet and the
// distance that it's about to go.
pub fn Packet.follow(edit self, water: Water, watch: fn(Packet, F64)) -> Ending {
  // It only leaves from a reach at an end of the canal, or at an opening.
  claim if result.fate is :gone {
    @reach == 0
      or @reach == water.canal.reaches.size - 1
      or @is_at_opening(water, :left)
      or @is_at_opening(water, :right)
  }

  while @energy > @faded_at {
    outline = water.canal.reaches[@reach].outline
    exit = outline.exit(@position, @heading)
    range = @range(water.lifetime)
    watch(self, min(exit.distance, range))
    @travel(min(exit.distance, range), water.lifetime)
    if range <= exit.distance { break }

    edge = outline.edges[exit.edge]
    is_inside = match Side.all[exit.edge] {
      :left_bank => @strike(water, :left, edge)
      :right_bank => @strike(water, :right, edge)
      :ahead => @cross(water.canal, @reach + 1, edge)
      :behind => @cross(water.canal, @reach - 1, edge)
    }

    if not is_inside { return Ending { fate: :gone, time: @time } }
  }

  Ending { fate: :faded, time: @time }
}

spec fn Packet.is_at_opening(self, water: Water, bank: Bank) -> Bool {
  water.banks.at(bank, water.canal.reaches[@reach].meter_at(bank, @position)) is :opening
}

// How far it would go in open water before it faded. Energy under a microjoule counts as none.
fn Packet.range(self, lifetime: F64) -> F64 {
  @wave.group_speed * lifetime * (F64(@energy) / F64(max(@faded_at, 1))).ln()
}

fn Packet.travel(edit self, distance: F64, lifetime: F64) {
  seconds = distance / @wave.group_speed
  @position += @heading.scale(distance)
  @time += seconds
  @energy = (F64(@energy) * (-seconds / lifetime).exp()).floor().to_int(0, @energy)
    else panic("time runs forward")
}

// Returns false if the packet leaves through an opening.
fn Packet.strike(edit self, water: Water, bank: Bank, edge: Edge) -> Bool {
  // It keeps the share that the wall at this meter sends back.
  claim match water.banks.at(bank, water.canal.reaches[@reach].meter_at(bank, @position)) {
    :wall(reflection) => result and @energy == old @energy * reflection.units / 1000
    :opening => not result
  }

  meter = water.canal.reaches[@reach].meter_at(bank, @position)
  :wall(reflection) = water.banks.at(bank, meter) else return false
  @reflect(edge, reflection)
  true
}

fn Packet.reflect(edit self, edge: Edge, reflection: Reflection) {
  // It keeps the wall's share of its energy, to the microjoule below.
  claim 0 <= old @energy * reflection.units - @energy * 1000 < 1000

  @heading = edge.mirror(@heading)
  @energy = @energy * reflection.units / 1000
}

// Moves into the next reach, and bends by Snell's law if its depth differs. Returns false if the
// packet leaves by an end of the canal.
fn Packet.cross(edit self, canal: Canal, next: Int, edge: Edge) -> Bool {
  depth = (canal.reaches.get(next) else return false).depth
  if depth == canal.reaches[@reach].depth {
    @reach = next
    return true
  }

  wave = Wave.with_frequency(@wave.frequency, depth)
  sideways = (@heading - edge.outward.scale(@heading.dot(edge.outward))).scale(
    wave.phase_speed / @wave.phase_speed
  )
  if sideways.length_squared() >= 1.0 {
    // It meets deeper water at such a slant that it's turned back.
    @reflect(edge, 1)
    return true
  }

  @heading = sideways + edge.outward.scale((1.0 - sideways.length_squared()).sqrt())
  @wave = wave
  @reach = next
  true
}
