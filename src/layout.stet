// A plan as the search sees it: the canal is cut into segments, each of which may have a speed
// limit, and its walls into panels, each of which may be lined.
import ./canal { Bank }
import ./plan { BankSection, Plan, SlowZone }
import ./survey { Survey }
import ./units { Meters, Span, Speed }
import ./wake_table { is_measured }

pub data Segment { span: Span, limit: Speed? = none }
pub data Panel { section: BankSection, is_lined: Bool = false }

// The segments are in order, and so are each bank's panels.
pub data Layout { segments: List<Segment>, panels: List<Panel> }

pub type Change =
  | slow(Span, Speed)  // Lowers the limit of each segment that overlaps the span.
  | set_limit(segment: Int, limit: Speed?)
  | set_lining(panel: Int, is_lined: Bool)

// Segments and panels are `step` meters long, or less at the canal's end or beside an opening.
pub fn Layout.new(survey: Survey, step: Int) -> Layout {
  require step > 0

  var cuts: List<Meters> = [survey.canal.length()]
  for cut in 0..survey.canal.length() by step { cuts.push(cut) }

  var panels = List<Panel>()
  for bank in Bank.all {
    openings = survey.openings.filter(opening => opening.bank == bank)
    var bank_cuts = cuts
    for opening in openings { bank_cuts.extend([opening.from_m, opening.to_m]) }
    for span in Span.between(bank_cuts) {
      section = BankSection { bank, from_m: span.from, to_m: span.to }
      if not openings.any(opening => opening.overlaps(section)) { panels.push(Panel { section }) }
    }
  }

  Layout { segments: Span.between(cuts).map(span => Segment { span }), panels }
}

// The limits that are worth trying, slowest first: each measured speed that would slow some
// service, and wouldn't take any below its own boat's table.
pub fn usable_limits(survey: Survey) -> List<Speed> {
  var speeds = survey.services.flat_map(service => service.wakes.map(row => row.speed_kmh)).sorted()
  speeds.dedup()
  speeds.filter(speed => {
    survey.services.any(service => speed < service.speed)
      and survey.services.all(service => is_measured(service.wakes, min(speed, service.speed)))
  })
}

pub fn Segment.is_faster_than(self, speed: Speed) -> Bool {
  limit = @limit else return true
  limit > speed
}

pub fn Layout.changed(take self, change: Change) -> Layout {
  match change {
    :slow(span, speed) => for edit segment in @segments {
      if segment.span.overlap(span) is not none and segment.is_faster_than(speed) {
        segment.limit = speed
      }
    }
    :set_limit(segment, limit) => @segments[segment].limit = limit
    :set_lining(panel, is_lined) => @panels[panel].is_lined = is_lined
  }

  self
}

// Whether a change lifts or raises a limit, or takes a lining away.
pub fn Layout.is_eased_by(self, change: Change) -> Bool {
  match change {
    :slow(_, _) => false
    :set_limit(segment, none) => @segments[segment].limit is not none
    :set_limit(segment, some(speed)) => @segments[segment].limit is some(limit) and limit < speed
    :set_lining(panel, is_lined) => @panels[panel].is_lined and not is_lined
  }
}

pub fn Layout.span_of(self, change: Change) -> Span {
  match change {
    :slow(span, _) => span
    :set_limit(segment, _) => @segments[segment].span
    :set_lining(panel, _) => @panels[panel].section.span()
  }
}

pub fn Layout.fully_lined(take self) -> Layout {
  for edit panel in @panels { panel.is_lined = true }
  self
}

// Joins neighbors that have the same limit into one zone, and lined neighbors into one wall.
pub fn Layout.plan(self) -> Plan {
  var plan = Plan {}
  for segment in @segments {
    speed_kmh = segment.limit else continue
    if edit plan.slow_zones.last() is some(zone)
        and zone.to_m == segment.span.from
        and zone.speed_kmh == speed_kmh {
      zone.to_m = segment.span.to
    } else {
      plan.slow_zones.push(SlowZone { from_m: segment.span.from, to_m: segment.span.to, speed_kmh })
    }
  }

  for panel in @panels {
    if not panel.is_lined { continue }
    section = panel.section
    if edit plan.absorbing_walls.last() is some(wall)
        and wall.bank == section.bank
        and wall.to_m == section.from_m {
      wall.to_m = section.to_m
    } else {
      plan.absorbing_walls.push(section)
    }
  }

  plan
}
