// Measures the wave energy that packets bring to each strip of each pier's berth.
import ./canal { Canal }
import ./geometry { Quad }
import ./packet { Packet }
import ./piers { Pier }

// One strip of one pier, where its waves are measured.
pub data StripId { pier: Int, strip: Int }

// The part of a strip that lies in one reach.
data Patch { id: StripId, outline: Quad }

// The berths of all the piers. `areas` has a list for each pier, with an area for each of its
// strips.
pub type Berths { by_reach: List<List<Patch>>, areas: List<List<F64>> }

pub data FlatBerth { pier: Int }

// The wave energy in one strip. For each second since the boat's departure, it has the mean joules
// in a square meter, and a calm second has no entry.
pub type Exposure = Map<Int, F64>

pub fn Berths.new(canal: Canal, piers: [Pier]) -> Berths {
  claim if succeeds { result.has_strips_of(canal, piers) }

  var by_reach = List.filled(canal.reaches.size, List<Patch>())
  var areas = List<List<F64>>()
  for index, pier in piers {
    var strip_areas = List<F64>()
    for i, strip in pier.strips(canal) {
      var area = 0.0
      for at in canal.reach_at(strip.stretch.from)..=canal.reach_at(strip.stretch.to - 1) {
        outline = pier.outline_in(canal.reaches[at], strip) else fail FlatBerth { pier: index }
        area += outline.area
        by_reach[at].push(Patch { id: StripId { pier: index, strip: i }, outline })
      }

      strip_areas.push(area)
    }

    areas.push(strip_areas)
  }

  Berths { by_reach, areas }
}

// Each pier has as many strips here as it has in its layout.
pub spec fn Berths.has_strips_of(self, canal: Canal, piers: [Pier]) -> Bool {
  @areas.size == piers.size and every i, pier in piers {
    pier.strips(canal) returns _ and @areas[i].size == pier.strips(canal).size
  }
}

pub fn Berths.strip_count(self, pier: Int) -> Int { @areas[pier].size }

// For each pier, a calm exposure for each of its strips.
pub fn Berths.calm_exposures(self) -> List<List<Exposure>> {
  @areas.map(strips => strips.map(_ => Exposure()))
}

// For each second that a packet's next move spends in a strip, calls `add` with the strip, the
// second and what the packet adds to that strip's exposure.
pub fn Berths.measure(
  self,
  packet: Packet,
  distance: F64,
  lifetime: F64,
  add: fn(StripId, Int, F64),
) {
  for patch in @by_reach[packet.reach] {
    (near, far) = patch.outline.clip(packet.position, packet.heading, distance) else continue
    enters = packet.time + near / packet.wave.group_speed
    leaves = packet.time + far / packet.wave.group_speed
    for second in second_of(enters)..=second_of(leaves) {
      from = max(enters, F64(second))
      to = min(leaves, F64(second + 1))
      joules = F64(packet.energy) / 1e6 * ((packet.time - from) / lifetime).exp()

      // It goes on fading through the second, so it counts as a shorter stay at this energy.
      stay = -lifetime * ((from - to) / lifetime).expm1()
      add(patch.id, second, joules * stay / @areas[patch.id.pier][patch.id.strip])
    }
  }
}

fn second_of(time: F64) -> Int {
  time.floor().to_int() else panic("a packet's time is finite")
}
