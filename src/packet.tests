import vectors { vec2 }
import ./canal { Section }
import ./samples { section, straight }
import ./units { Span }

const joule = 1_000_000

fn packet_at(canal: Canal, meter: Int, degrees: F64, frequency: F64 = 2.0) -> Packet {
  index = canal.reach_at(meter)
  reach = canal.reaches[index]
  heading = vec2(degrees.to_radians().cos(), degrees.to_radians().sin())
  wave = Wave.with_frequency(frequency, reach.depth)
  Packet(index, reach.crossing_at(F64(meter)).middle(), heading, wave, 0.0, joule)
}

// Returns the packet as it was at the start of each move, and its ending.
fn history(take packet: Packet, water: Water) -> (List<Packet>, Ending) {
  var moves = List<Packet>()
  ending = packet.follow(water, (state, _) => moves.push(state))
  (moves, ending)
}

test "a packet zigzags between the walls, and each takes its share" {
  canal = straight(1000.0)
  water = Water { canal, banks: Banks(1000, 0.5), lifetime: 1e15 }
  (moves, ending) = history(packet_at(canal, 100, 45.0), water)
  expect (moves[1].position - vec2(110.0, 10.0)).length() < 1e-9
  expect (moves[2].position - vec2(130.0, -10.0)).length() < 1e-9
  expect moves[1].energy == 499_999 and moves[2].energy == 249_999

  // Ten halvings take it below a thousandth.
  expect moves.size == 10 and ending.fate is :faded
}

test "in open water it fades when a thousandth is left" {
  canal = straight(1000.0)
  water = Water { canal, banks: Banks(1000, 1), lifetime: 10.0 }
  (_, ending) = history(packet_at(canal, 100, 0.0), water)
  expect ending.fate is :faded and ending.time.is_near(69.078, 0.001)
}

test "it's gone once it passes either end" {
  canal = straight(100.0)
  packet = packet_at(canal, 50, each(0.0, 180.0))
  (_, ending) = history(packet, Water { canal, banks: Banks(100, 1), lifetime: 100.0 })
  expect ending.fate is :gone and ending.time.is_near(50.0 / packet.wave.group_speed, 1e-9)
}

test "it leaves by an opening, but only on that bank" {
  canal = straight(1000.0)
  var banks = Banks(1000, 0.5)
  banks.cover(:left, Span { from: 105, to: 115 }, :opening)
  water = Water { canal, banks, lifetime: 100.0 }
  expect history(packet_at(canal, 100, 45.0), water).1.fate is :gone
  expect history(packet_at(canal, 100, -45.0), water).1.fate is :faded
}

test "it bends toward the canal's line in shallower water, and a slant at deeper water turns it" {
  canal = Canal([section(0.0, 7.0), section(100.0, 1.0), section(200.0, 1.0)])
  water = Water { canal, banks: Banks(200, 1), lifetime: 100.0 }
  (inward, _) = history(packet_at(canal, 99, 30.0), water)
  expect inward[1].reach == 1 and inward[1].wave.phase_speed < inward[0].wave.phase_speed
  expect (inward[1].heading.y / inward[1].wave.phase_speed).is_near(
    0.5 / inward[0].wave.phase_speed,
    1e-9,
  )

  (outward, _) = history(packet_at(canal, 101, 110.0), water)
  expect outward[1].reach == 1 and outward[1].heading.x > 0.0
  expect outward[1].energy <= outward[0].energy
}

type Shift = Int where -9 <= it <= 9
data Bend { left: Shift, right: Shift, skew: Shift, depth: Shift }

test "in any canal, a packet stays in the water, never gains energy and comes to an end" (
  bends: [Bend; 5],
  degrees: u16,
  reflection: Reflection,
) {
  canal = Canal(List.filled_by(5, i => Section {
    left: [F64(20 * i + bends[i].skew), F64(10 + bends[i].left)],
    right: [F64(20 * i - bends[i].skew), F64(bends[i].right - 10)],
    depth_m: F64(10 + bends[i].depth) / 4.0,
  })) catch _ {
    return
  }

  water = Water { canal, banks: Banks(canal.length(), reflection), lifetime: 60.0 }
  var packet = packet_at(canal, 40, F64(degrees)), energy = joule
  _ = packet.follow(water, (state, distance) => {
    end = state.position + state.heading.scale(distance)
    for edge in canal.reaches[state.reach].outline.edges {
      expect edge.clearance(state.position) > -1e-6 and edge.clearance(end) > -1e-6
    }

    expect state.heading.length().is_near(1.0, 1e-9) and state.energy <= energy
    energy = state.energy
  })
}
