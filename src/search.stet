// Searches for a cheap plan that meets every pier's limit. It's greedy, so it may miss a cheaper
// plan. It doesn't have to be trusted, since the planner checks what it finds.
import parallel
import ./layout { Change, Layout, usable_limits }
import ./plan { Plan }
import ./preferences { Preferences }
import ./simulation { is_calm, simulate, simulate_pier, simulate_pier_in_step }
import ./survey { Survey }
import ./timetable { micros_per_second }
import ./units { Span, Speed }

data Search { survey: read Survey, preferences: Preferences, limits: List<Speed> }

fn Search.new(survey: Survey, preferences: Preferences) -> Search {
  Search { survey, preferences, limits: usable_limits(survey) }
}

// If no plan is found that meets the limits, this is the one at which the search ended.
pub fn best_plan(survey: Survey, preferences: Preferences) -> Plan {
  Search(survey, preferences).best_layout().plan()
}

fn Search.best_layout(self) -> Layout {
  untouched = Layout(@survey, @preferences.step)
  first = @calmed(untouched)
  if is_calm(@survey, first.plan()) { return @trimmed(first) }

  // The search may have spent its wall where slowing would have done, or slowed past a speed that
  // was calmer. So start again with one limit everywhere, or with none.
  slowed = @limits.map(speed => (copy untouched).changed(:slow(@survey.canal.span, speed)))
  for start in slowed + [untouched] {
    lined = start.fully_lined()
    if not is_calm(@survey, lined.plan()) { continue }
    second = @calmed(start)
    if is_calm(@survey, second.plan()) { return @trimmed(second) }

    // Adding measures went astray again, so take them away from a layout that's known to work.
    if @preferences.can_build(lined.plan()) { return @trimmed(lined) }
  }

  first
}

// In minutes on the average trip, with walls counted at their worth.
fn Search.cost(self, plan: Plan) -> F64 {
  var micros = 0.0
  for service in @survey.services {
    micros += F64(service.departures.size) * F64(service.total_delay(plan.slow_zones))
  }

  trips = @survey.services.sum(service => service.departures.size)
  micros / F64(trips * 60 * micros_per_second)
    + F64(plan.wall_length()) / F64(@preferences.wall_per_minute)
}

// Adds measures until the limits are met, or nothing helps. The piers take turns, so that the first
// doesn't use up all the wall. This ends, since a change only lowers a limit or lines a panel.
fn Search.calmed(self, take layout: Layout) -> Layout {
  loop {
    simulation = simulate(@survey, layout.plan())
    var is_stuck = true
    for pier, day in simulation.days {
      if day.meets_limit() { continue }
      sources = simulation.sources(pier) else panic("waves over a limit come from somewhere")
      layout = layout.changed(@best_change(layout, pier, sources) else continue)
      is_stuck = false
    }

    if is_stuck { return layout }
  }
}

// The change that calms a pier most for its cost, or none if nothing calms it.
fn Search.best_change(self, layout: Layout, pier: Int, sources: Span) -> Change? {
  current = layout.plan()
  cost = @cost(current)
  excess = simulate_pier(@survey, current, pier, sources).excess()

  // Waves take some way to cross the canal, so the pier's own wall may lie beyond their sources.
  changes = @measures(layout, sources.joined(@survey.piers[pier].span()))
  values = parallel.map(changes, change => {
    plan = layout.changed(change).plan()
    if not @preferences.can_build(plan) { return 0.0 }

    // A change gets no credit for making two boats miss each other. The next change anywhere on the
    // canal could undo that, and the search would pile up zones that calm nothing.
    gain = excess - simulate_pier_in_step(@survey, plan, current, pier, sources).excess()
    if gain > 0.0 { gain / (@cost(plan) - cost) } else { 0.0 }
  })

  best = try values.find_max_by(value => value)
  if values[best] > 0.0 { changes[best] } else { none }
}

// The measures that could be added in a part of the canal.
fn Search.measures(self, layout: Layout, part: Span) -> List<Change> {
  var changes = List<Change>()
  segments = layout.segments.filter(segment => segment.span.overlap(part) is not none)
  for speed in @limits {
    faster = segments.filter(segment => segment.is_faster_than(speed))
    for segment in faster { changes.push(:slow(segment.span, speed)) }

    // Slowing one segment can move a wake into someone's boarding, where slowing them all helps.
    if faster.size > 1 { changes.push(:slow(part, speed)) }
  }

  for i, panel in layout.panels {
    if not panel.is_lined and panel.section.span().overlap(part) is not none {
      changes.push(:set_lining(i, true))
    }
  }

  changes
}

// Takes back what the limits can do without, the dearest first, until nothing more can go. Later
// measures often make earlier ones needless.
fn Search.trimmed(self, take layout: Layout) -> Layout {
  loop {
    simulation = simulate(@survey, layout.plan())
    var is_changed = false
    for change in @easings(layout)
        .sorted_by(easing => @cost((copy layout).changed(easing).plan())) {
      if not layout.is_eased_by(change) { continue }
      eased = layout.changed(change)

      // Most easings fail at the nearest pier, which is quick to try.
      pier = @nearest_pier(layout.span_of(change))
      if simulation.sources(pier) is some(sources)
          and not simulate_pier(@survey, eased.plan(), pier, sources).meets_limit() {
        continue
      }

      if is_calm(@survey, eased.plan()) {
        layout = eased
        is_changed = true
      }
    }

    if not is_changed { return layout }
  }
}

// Each way to lift or raise one segment's limit, or to leave out one panel.
fn Search.easings(self, layout: Layout) -> List<Change> {
  var changes = List<Change>()
  for i, segment in layout.segments {
    limit = segment.limit else continue
    changes.push(:set_limit(i, none))
    for speed in @limits {
      if speed > limit { changes.push(:set_limit(i, speed)) }
    }
  }

  for i, panel in layout.panels {
    if panel.is_lined { changes.push(:set_lining(i, false)) }
  }

  changes
}

fn Search.nearest_pier(self, span: Span) -> Int {
  @survey.piers.find_min_by(pier => (2 * pier.middle() - span.from - span.to).abs())
    else panic("only a canal with piers needs measures")
}
