// Compares the simulation with a slow, plain model of a straight canal of one depth. The model runs
// every departure by itself, and moves each packet in small steps of time. It shares no code with
// the simulation.
import ./census { Census }
import ./plan { BankSection, Plan, SlowZone }
import ./samples { heights_of }
import ./simulation { simulate }
import ./survey { Survey }

const canal_json = """
  \{
    "sections": [
      \{"left": [0, 8], "right": [0, -8], "depth_m": 2},
      \{"left": [47, 8], "right": [47, -8], "depth_m": 2},
      \{"left": [120, 8], "right": [120, -8], "depth_m": 2}
    ],
    "openings": [\{"bank": "right", "from_m": 90, "to_m": 100}],
    "piers": [\{"name": "A", "bank": "left", "from_m": 40, "to_m": 60, "limit_cm": 10}],
    "boats": [\{"name": "B", "wakes": [
      \{"speed_kmh": 9, "height_cm": 12}, \{"speed_kmh": 18, "height_cm": 30}
    ]}],
    "services": [
      \{"name": "Out", "boat": "B", "direction": "outbound", "speed_kmh": 18, "stops": ["A"],
        "boarding_s": 15, "departures": ["00:00:31", "00:00"]},
      \{"name": "In", "boat": "B", "direction": "inbound", "speed_kmh": 18, "stops": [],
        "boarding_s": 15, "departures": ["00:00:07"]}
    ],
    "half_life_s": 8
  }
  """

// The boats slow down from 20 m to 45 m, and the left wall absorbs from 60 m to 80 m.
const measures = Plan {
  slow_zones: [SlowZone { from_m: 20, to_m: 45, speed_kmh: 9 }],
  absorbing_walls: [BankSection { bank: :left, from_m: 60, to_m: 80 }],
}

const tick = 0.01

// `exposure` is for each second, and `endings` has each packet's last moment and whether it left.
data Model { exposure: List<F64>, endings: List<(F64, Bool)> = [] }

fn Model.run_boat(edit self, departure: F64, is_outbound: Bool) {
  var now = departure
  for step in 0..120 {
    meter = if is_outbound { step } else { 119 - step }
    if is_outbound and meter == 50 { now += 15.0 }
    (speed, height) = if 20 <= meter < 45 { (2.5, 0.12) } else { (5.0, 0.3) }
    crest_speed = [0.9, 0.8165, 0.7][meter % 3] * min(speed, F64.sqrt(9.81 * 2.0))

    // The wave number at which crests have that speed in 2 m of water.
    var k = 10.0
    for _ in 0..200 { k = 9.81 * (k * 2.0).tanh() / (crest_speed * crest_speed) }
    group_speed = crest_speed * (0.5 + 2.0 * k / (4.0 * k).sinh())
    along = group_speed * crest_speed / speed
    across = (group_speed * group_speed - along * along).sqrt()
    joules = 9810.0 * height * height / 8.0 * across * 10.0
    for side in [across, -across] {
      @run_packet(
        now + 0.5 / speed,
        F64(meter) + 0.5,
        if is_outbound { along } else { -along },
        side,
        joules,
      )
    }

    now += 1.0 / speed
  }
}

fn Model.run_packet(edit self, start: F64, from: F64, along: F64, across: F64, joules: F64) {
  var now = start, x = from, y = 0.0, sideways = across, strength = 1.0
  fading = F64.pow(0.5, tick / 8.0)
  while strength > 0.001 {
    now += tick
    x += along * tick
    y += sideways * tick
    strength *= fading
    if y.abs() > 8.0 {
      wall_x = x - along * (y.abs() - 8.0) / across.abs()
      if y < 0.0 and 90.0 <= wall_x < 100.0 { return @endings.push((now, true)) }
      strength *= if y > 0.0 and 60.0 <= wall_x < 80.0 { 0.2 } else { 0.8 }
      y = y.sign() * 16.0 - y
      sideways = -sideways
    }

    if x < 0.0 or x > 120.0 { return @endings.push((now, true)) }
    if 40.0 <= x <= 60.0 and y >= 4.0 {
      @exposure[now.floor().to_int() else panic("it's finite")] += joules * strength * tick / 80.0
    }
  }

  @endings.push((now, false))
}

test "the heights in every second, and the count of packets, match the model's" {
  var model = Model { exposure: List.filled(200, 0.0) }
  model.run_boat(0.0, true)
  model.run_boat(31.0, true)
  model.run_boat(7.0, false)

  survey = Survey.read(canal_json)
  simulation = simulate(survey, measures)
  heights = heights_of(simulation.days[0])
  expect heights.size < 200
  for second in 0..200 {
    density = model.exposure[max(second - 9, 0)..second + 1].sum() / 10.0
    expected = 1000.0 * (8.0 * density / 9810.0).sqrt()

    // The simulation rounds up to a millimeter, and the model's ticks blur half of one more.
    expect -0.5 <= F64(heights.get(second) else 0) - expected <= 1.5
  }

  // The last boat leaves after 31 s of waiting, 29 s under way and 15 s at the pier.
  census = Census(survey.services, simulation.traces)
  expect census.released == model.endings.size
  expect census.traveling == model.endings.count(((time, _)) => time > 75.0)
  expect census.gone == model.endings.count(((time, is_gone)) => time <= 75.0 and is_gone)
}
