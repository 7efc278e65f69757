// Counts what has become of every packet, at the moment when the last boat leaves the canal.
import ./packet { Ending }
import ./timetable { Service, micros_per_second }
import ./trace { Trace }

type Status = traveling | faded | gone

pub type Census {
  pub readonly released: Int = 0,
  pub readonly traveling: Int = 0,
  pub readonly faded: Int = 0,
  pub readonly gone: Int = 0,
}
  // Every packet is counted once.
  claim @released == @traveling + @faded + @gone

// When the last boat leaves the canal, in microseconds since midnight. A float would be rounded
// differently at each hour, and so could change the count.
pub fn closing_time(services: [Service], traces: [Trace]) -> Int {
  var latest = 0
  for i, service in services {
    duration = traces[i].trip.duration
    for departure in service.departures {
      latest = max(latest, departure * micros_per_second + duration)
    }
  }

  latest
}

// `traces` has one trace for each service.
pub fn Census.new(services: [Service], traces: [Trace]) -> Census {
  // No trip is left out, and none is counted twice.
  claim result.released
    == range_list(0, services.size).sum(i => services[i].departures.size * traces[i].endings.size)

  closing = closing_time(services, traces)
  var census = Census {}
  for i, service in services {
    invariant census.released
      == range_list(0, i).sum(k => services[k].departures.size * traces[k].endings.size)

    spec before = census.released
    for done, departure in service.departures {
      invariant census.released == before + done * traces[i].endings.size

      elapsed = F64(closing - departure * micros_per_second) / F64(micros_per_second)
      census.add_trip(traces[i].endings, elapsed)
    }
  }

  census
}

// `elapsed` is the seconds since the boat's departure.
fn Census.add_trip(edit self, endings: [Ending], elapsed: F64) {
  claim @released == old @released + endings.size
  claim @traveling
    == old @traveling + endings.count(ending => status(ending, elapsed) is :traveling)
  claim @faded == old @faded + endings.count(ending => status(ending, elapsed) is :faded)
  claim @gone == old @gone + endings.count(ending => status(ending, elapsed) is :gone)

  for ending in endings {
    @released += 1
    match status(ending, elapsed) {
      :traveling => @traveling += 1
      :faded => @faded += 1
      :gone => @gone += 1
    }
  }
}

fn status(ending: Ending, elapsed: F64) -> Status {
  claim (result is :traveling) == (ending.time > elapsed)
  claim if result is not :traveling { (result is :gone) == (ending.fate is :gone) }

  if ending.time > elapsed { return :traveling }
  match ending.fate {
    :faded => :faded
    :gone => :gone
  }
}
