import vectors { vec2 }
import ./canal { Section }
import ./samples { pier, section, straight }
import ./waves { Wave }

// What a packet of 80 J adds as it heads north from the middle of the canal, at 2 m/s.
fn crossing(berths: Berths, x: F64, lifetime: F64) -> List<(Int, Int, F64)> {
  wave = Wave { frequency: 2.0, phase_speed: 4.0, group_speed: 2.0 }
  packet = Packet(0, vec2(x, 0.0), vec2(0.0, 1.0), wave, 0.5, 80_000_000)
  var added = List<(Int, Int, F64)>()
  berths.measure(packet, 10.0, lifetime, (id, second, density) => {
    added.push((id.pier, second, density.round_to(3)))
  })

  added
}

test "a berth has the same area however many reaches it lies in" {
  divided = Canal([0.0, 45.0, 52.0, 100.0].map(x => section(x)))
  expect Berths(divided, [pier("A", 50)]).areas[0][0].is_near(80.0, 1e-9)
  expect Berths(straight(100.0), [pier("A", 50)]).areas[0][0].is_near(80.0, 1e-9)
}

test "a berth never reaches past the middle of the canal" {
  (half, inner) = each((3.0, 0.0), (4.0, 0.0), (9.0, 5.0), (10.0, 6.0))
  canal = Canal([0.0, 100.0].map(x => Section { left: [x, half], right: [x, -half], depth_m: 3.0 }))
  berths = Berths(canal, [Pier { ..pier("A", 50), width_m: 50.0 }])
  last = berths.by_reach[0].last() else panic("a pier has a strip")

  // A path from the pier's wall to the other one.
  (enters, leaves) = last.outline.clip(vec2(50.0, half), vec2(0.0, -1.0), 2.0 * half)
    else panic("it crosses the strip")
  expect enters.is_near(inner, 1e-9) and leaves.is_near(half, 1e-9)
  expect last.outline.area.is_near(20.0 * (half - inner), 1e-9)
}

test "a packet's energy is shared among the seconds that it spends in a strip" {
  berths = Berths(straight(100.0), [Pier { ..pier("Across", 50), bank: :right }, pier("A", 50)])
  expect crossing(berths, 50.0, 1e15) == [(1, 3, 0.5), (1, 4, 1.0), (1, 5, 0.5)]
  expect crossing(berths, 61.0, 1e15) == []
}

test "a packet fades on its way to a strip" {
  // That's the mean of exp(-t / 4), from 3.5 s to 4.5 s after it set out.
  expect crossing(Berths(straight(100.0), [pier("A", 50)]), 50.0, 4.0)[1] == (0, 4, 0.369)
}
