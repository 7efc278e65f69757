// A slow, plain model of any survey under any plan. It runs every departure by itself, a meter at a
// time, and moves each packet a second at a time, looking at every wall of the canal. It's written
// from README.md and NOTES.md, and shares no code with the simulation.
import math { pi }
import vectors { Vec2, vec2 }
import ./written { BankSection, Pier, Plan, Service, Survey }

type Point = Vec2<F64>

// The wall of one reach, or the line across the water at one section.
type Border = wall(bank: Text, reach: Int) | section(Int)
data Line { from: Point, to: Point, border: Border }

// The simulation drops fractions of a microjoule, so a packet that's about to fade may already
// have.
pub data Count { at_least: Int = 0, at_most: Int = 0 }

// One strip of the water in front of one stretch of a pier.
data Strip {
  pier: Int,
  corners: List<Point>,

  // For each second from midnight, the joules that the strip holds.
  joules: List<F64> = [],
}

pub type Model {
  survey: Survey,
  plan: Plan,
  places: List<Int>,
  lines: List<Line> = [],
  closing: F64 = 0.0,
  strips: List<Strip> = [],

  // For each pier, the first and last second of each boarding.
  pub boardings: List<List<(Int, Int)>> = [],
  pub released: Int = 0,
  pub traveling: Count = Count {},
  pub gone: Count = Count {},
}

// The moment at which a boat is halfway through a meter.
data Passage { meter: Int, time: F64, kmh: F64 }

pub fn Model.new(take survey: Survey, take plan: Plan) -> Model {
  var model = Model { places: places(survey), survey, plan }
  model.draw_canal()
  for i, pier in copy model.survey.piers {
    model.boardings.push([])
    for stretch in stretches(pier) {
      for edge in outer_edges(pier) {
        model.strips.push(Strip { pier: i, corners: model.strip(stretch, edge) })
      }
    }
  }

  var trips = List<(Service, List<Passage>)>()
  for service in copy model.survey.services {
    for departure in service.departures {
      trips.push((service, model.run_boat(service, departure)))
    }
  }

  for (service, passages) in trips {
    for passage in passages { model.shed(service, passage) }
  }

  model
}

// Each stretch of a pier, as a pier of its own.
fn stretches(pier: Pier) -> List<Pier> {
  if pier.to_m - pier.from_m <= 20 { return [pier] }
  var found = List<Pier>()
  for from_m in pier.from_m..=pier.to_m - 20 {
    if (from_m - pier.from_m) % 10 == 0 or from_m + 20 == pier.to_m {
      found.push(Pier { ..pier, from_m, to_m: from_m + 20 })
    }
  }

  found
}

// How far from the wall each strip ends, in a canal that's wide enough.
fn outer_edges(pier: Pier) -> List<F64> {
  List.filled_by(49, i => 4.0 + 2.0 * F64(i)).filter(edge => edge < pier.width_m) + [pier.width_m]
}

// A pier's wave height in each second from midnight, in millimeters.
pub fn Model.heights(self, pier: Int) -> List<F64> {
  var highest = List<F64>()
  for strip in @strips {
    if strip.pier != pier { continue }
    heights = @heights_in(strip)
    highest.grow_to(heights.size, 0.0)
    for second, height in heights { highest[second] = max(highest[second], height) }
  }

  highest
}

// The same heights, in just the seconds of the pier's boardings.
pub fn Model.boarding_heights(self, pier: Int) -> List<F64> {
  heights = @heights(pier)
  @boardings[pier].flat_map(((first, last)) => {
    List.filled_by(last + 1 - first, i => heights.get(first + i) else 0.0)
  })
}

// The simulation drops fractions of a microjoule, so its height can be a little under the model's.
// It also rounds up to a millimeter. Both allowances are in millimeters.
const most_dropped = 0.25
const most_rounded_up = 1.01

// Whether the simulation may give `simulated` for a height that the model puts at `modeled`.
pub fn agrees(modeled: F64, simulated: F64) -> Bool {
  is_within(modeled, simulated) and simulated <= modeled + most_rounded_up
}

// Whether the simulation may find that a height of the model's is no more than `limit`.
pub fn is_within(modeled: F64, limit: F64) -> Bool { modeled - most_dropped <= limit }

fn Model.heights_in(self, strip: Strip) -> List<F64> {
  area = sides(strip.corners.map(corner => corner - strip.corners[0]))
      .sum(((from, to)) => from.cross(to))
      .abs()
    / 2.0
  var heights = List.filled(strip.joules.size + @survey.wake_s, 0.0)
  for second in (strip.joules.find_where(joules => joules > 0.0) else heights.size)..heights.size {
    recent = strip.joules[max(second + 1 - @survey.wake_s, 0)..min(second + 1, strip.joules.size)]
    heights[second] = 1000.0 * (8.0 * recent.sum() / F64(@survey.wake_s) / area / 9810.0).sqrt()
  }

  heights
}

// How far each section is along the middle of the canal, to the nearest meter that isn't taken.
pub fn places(survey: Survey) -> List<Int> {
  middles = survey.sections.map(section => point(section.left).mix(point(section.right), 0.5))
  var length = 0.0, found: List<Int> = [0]
  for i in 1..middles.size {
    length += (middles[i] - middles[i - 1]).length()
    found.push(max(whole(length.round()), found[i - 1] + 1))
  }

  found
}

fn Model.draw_canal(edit self) {
  for i, section in @survey.sections {
    @lines.push(Line { from: point(section.left), to: point(section.right), border: :section(i) })
    next = @survey.sections.get(i + 1) else break
    @lines.push(Line { from: point(section.left), to: point(next.left), border: :wall("left", i) })
    @lines.push(Line {
      from: point(section.right),
      to: point(next.right),
      border: :wall("right", i),
    })
  }
}

fn Model.reach_at(self, place: F64) -> Int {
  @places[1..@places.size - 1].count(section => F64(section) <= place)
}

fn Model.depth(self, reach: Int) -> F64 {
  (@survey.sections[reach].depth_m + @survey.sections[reach + 1].depth_m) / 2.0
}

// The points on the left and the right bank that are level with a place.
fn Model.shores(self, place: F64) -> (Point, Point) {
  reach = @reach_at(place)
  (start, end) = (@survey.sections[reach], @survey.sections[reach + 1])
  part = (place - F64(@places[reach])) / F64(@places[reach + 1] - @places[reach])
  (point(start.left).mix(point(end.left), part), point(start.right).mix(point(end.right), part))
}

fn Model.strip(self, pier: Pier, edge: F64) -> List<Point> {
  var inshore = List<Point>(), offshore = List<Point>()
  for place in pier.from_m..=pier.to_m {
    if pier.from_m < place < pier.to_m and not @places.has(place) { continue }
    (left, right) = @shores(F64(place))
    (near, far) = if pier.bank == "left" { (left, right) } else { (right, left) }
    width = (far - near).length()
    ends = min(edge, width / 2.0)
    inshore.push(near.mix(far, max(ends - 4.0, 0.0) / width))
    offshore.push(near.mix(far, ends / width))
  }

  inshore + offshore.reversed()
}

fn Model.run_boat(edit self, service: Service, departure: Str) -> List<Passage> {
  clock = departure.split(':').map(digits => digits.to_int() else panic("it's a time"))
  var micros = 1_000_000 * (3600 * clock[0] + 60 * clock[1] + (clock.get(2) else 0))
  var passages = List<Passage>()
  length = @places[@places.size - 1]
  for done in 0..=length {
    place = if service.direction == "outbound" { done } else { length - done }
    for stop in service.stops {
      for i, pier in @survey.piers {
        if pier.name != stop or (pier.from_m + pier.to_m) / 2 != place { continue }
        @boardings[i].push((micros / 1_000_000, micros / 1_000_000 + service.boarding_s))
        micros += 1_000_000 * service.boarding_s
      }
    }

    if done == length { break }
    meter = if service.direction == "outbound" { place } else { place - 1 }
    var kmh = service.speed_kmh
    for zone in @plan.slow_zones {
      if zone.from_m <= meter < zone.to_m { kmh = min(kmh, zone.speed_kmh) }
    }

    takes = whole(3.6e8 / (100.0 * kmh).round())
    passages.push(Passage { meter, time: (F64(micros) + F64(takes) / 2.0) / 1e6, kmh })
    micros += takes
  }

  @closing = max(@closing, F64(micros) / 1e6)
  passages
}

// In meters, rounded up to a millimeter.
fn Model.wake_height(self, service: Service, kmh: F64) -> F64 {
  boat = @survey.boats.first_where(boat => boat.name == service.boat) else panic("it's listed")
  slower = boat.wakes.last_where(row => row.speed_kmh <= kmh) else panic("it's too slow")
  faster = boat.wakes.first_where(row => row.speed_kmh >= kmh) else panic("it's too fast")
  part = (kmh - slower.speed_kmh) / max(faster.speed_kmh - slower.speed_kmh, 0.01)
  (10.0 * (slower.height_cm + part * (faster.height_cm - slower.height_cm)) - 1e-9).ceil() / 1000.0
}

fn Model.shed(edit self, service: Service, passage: Passage) {
  place = F64(passage.meter) + 0.5
  reach = @reach_at(place)
  depth = @depth(reach)
  speed = passage.kmh / 3.6
  crest_speed = [0.9, 0.8165, 0.7][passage.meter % 3] * min(speed, (9.81 * depth).sqrt())
  k = solve(tried => crest_speed - frequency(tried, depth) / tried)
  off_course = (crest_speed / speed).acos()
  height = @wake_height(service, passage.kmh)
  watts = 9810.0 * height * height / 8.0 * group_speed(k, depth) * off_course.sin()

  (left, right) = @shores(place)
  (next_left, next_right) = @shores(place + 0.25)
  outbound = bearing(next_left + next_right - left - right)
  course = if service.direction == "outbound" { outbound } else { outbound + pi }
  for heading in [course + off_course, course - off_course] {
    @released += 1
    @run_packet(Packet {
      position: left.mix(right, 0.5),
      heading,
      k,
      reach,
      time: passage.time,
      joules: watts * F64(@survey.wake_s),
    })
  }
}

// `heading` is an angle from the east, and `k` is the wave number.
data Packet { position: Point, heading: F64, k: F64, reach: Int, time: F64, joules: F64 }

fn Model.run_packet(edit self, take packet: Packet) {
  faded_at = max(packet.joules / 1000.0 - 1e-6, 1e-9)
  var last_met = -1
  while packet.joules > faded_at * (1.0 + 1e-6) {
    until_faded = @survey.half_life_s * (packet.joules / faded_at).log2()
    var seconds = min(packet.time.floor() + 1.0 - packet.time, until_faded)
    velocity = vec2(packet.heading.cos(), packet.heading.sin())
      .scale(group_speed(packet.k, @depth(packet.reach)))
    var met: Int? = none
    for i, line in @lines {
      if i != last_met
          and meeting(packet.position, velocity, line.from, line.to) is some(after)
          and after <= seconds {
        seconds = after
        met = i
      }
    }

    if packet.time <= @closing < packet.time + seconds {
      @traveling.add(packet.joules * @fading(@closing - packet.time) - faded_at)
    }

    @measure(packet, velocity, seconds)
    packet.position += velocity.scale(seconds)
    packet.joules *= @fading(seconds)
    packet.time += seconds
    last_met = met else continue
    if not @turn(edit packet, @lines[last_met]) {
      if packet.time <= @closing { @gone.add(packet.joules - faded_at) }
      return
    }
  }
}

fn Count.add(edit self, spare_joules: F64) {
  @at_most += 1
  if spare_joules > 1e-4 { @at_least += 1 }
}

fn Model.fading(self, seconds: F64) -> F64 { F64.pow(0.5, seconds / @survey.half_life_s) }

// Returns false if the packet leaves the canal.
fn Model.turn(self, edit packet: Packet, line: Line) -> Bool {
  along = bearing(line.to - line.from)
  match line.border {
    :wall(bank, reach) => {
      part = (packet.position - line.from).length() / (line.to - line.from).length()
      meter = @places[reach] + whole(part * F64(@places[reach + 1] - @places[reach]))
      if covers(@survey.openings, bank, meter) { return false }
      is_lined = covers(@plan.absorbing_walls, bank, meter)
      packet.joules *= if is_lined { @survey.absorber_reflection } else { @survey.wall_reflection }
    }
    :section(section) => {
      if section == 0 or section == @places.size - 1 { return false }

      // A wave keeps its frequency, and its wave number along the line, if it can.
      beyond = if packet.reach == section { section - 1 } else { section }
      kept = frequency(packet.k, @depth(packet.reach))
      k = solve(tried => frequency(tried, @depth(beyond)) - kept)
      cosine = packet.k * (packet.heading - along).cos() / k
      if cosine.abs() < 1.0 {
        packet.heading = along + (packet.heading - along).sin().sign() * cosine.acos()
        packet.k = k
        packet.reach = beyond
        return true
      }
    }
  }

  packet.heading = 2.0 * along - packet.heading
  true
}

// Adds a move that lies within one second to the strips that it passes through.
fn Model.measure(edit self, packet: Packet, velocity: Point, seconds: F64) {
  second = whole(packet.time)
  lifetime = @survey.half_life_s / F64.ln(2.0)
  for strip in 0..@strips.size {
    // A path that will cross an outline an odd number of times starts inside it.
    crossings = sides(@strips[strip].corners)
      .filter_map(((from, to)) => meeting(packet.position, velocity, from, to))
    var moments: List<F64> = [0.0] + crossings
    moments.sort_by(moment => moment)
    for i in 1..moments.size {
      (enters, leaves) = (moments[i - 1], min(moments[i], seconds))
      if (moments.size - i) % 2 == 0 or enters >= leaves { continue }
      @strips[strip].joules.grow_to(second + 1, 0.0)
      @strips[strip].joules[second] += packet.joules * lifetime
        * (@fading(enters) - @fading(leaves))
    }
  }
}

// The seconds until a path crosses the line between two points, if it ever does.
fn meeting(position: Point, velocity: Point, from: Point, to: Point) -> F64? {
  closing_speed = velocity.cross(to - from)
  after = (from - position).cross(to - from) / closing_speed
  part = (from - position).cross(velocity) / closing_speed
  if after > 0.0 and 0.0 <= part < 1.0 { after } else { none }
}

fn sides(corners: [Point]) -> List<(Point, Point)> {
  List.filled_by(corners.size, i => (corners[i], corners[(i + 1) % corners.size]))
}

fn covers(parts: [BankSection], bank: Str, meter: Int) -> Bool {
  parts.any(part => part.bank == bank and part.from_m <= meter < part.to_m)
}

fn frequency(k: F64, depth: F64) -> F64 { (9.81 * k * (k * depth).tanh()).sqrt() }

fn group_speed(k: F64, depth: F64) -> F64 {
  frequency(k, depth) / k * (0.5 + k * depth / (2.0 * k * depth).sinh())
}

// The wave number at which a rising function passes 0.
fn solve(f: fn(F64) -> F64) -> F64 {
  var low = 0.0, high = 64.0
  for _ in 0..50 {
    middle = (low + high) / 2.0
    if f(middle) < 0.0 { low = middle } else { high = middle }
  }

  low
}

fn point(xy: [F64; 2]) -> Point { vec2(xy[0], xy[1]) }
fn bearing(way: Point) -> F64 { way.y.atan2(way.x) }
fn whole(x: F64) -> Int { x.floor().to_int() else panic("it's finite") }
