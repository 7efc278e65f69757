import ./samples { pier, straight }

fn stretches_of(from_m: Meters, to_m: Meters) -> List<(Int, Int)> {
  Pier { ..pier("A", 50), from_m, to_m }.stretches().map(span => (span.from, span.to))
}

expect stretches_of(3, 4) == [(3, 4)] and stretches_of(3, 23) == [(3, 23)]
expect stretches_of(3, 24) == [(3, 23), (4, 24)]
expect stretches_of(3, 43) == [(3, 23), (13, 33), (23, 43)]
expect stretches_of(3, 48) == [(3, 23), (13, 33), (23, 43), (28, 48)]

fn strips_of(to_m: Meters, width_m: BerthWidth) -> List<(Int, F64)> {
  Pier { ..pier("A", 50), to_m, width_m }.strips(straight(100.0))
    .map(strip => (strip.stretch.from, strip.outer_edge))
}

expect strips_of(60, 1.5) == [(40, 1.5)] and strips_of(60, 4.0) == [(40, 4.0)]
expect strips_of(60, 8.0) == [(40, 4.0), (40, 6.0), (40, 8.0)]
expect strips_of(60, 8.5) == [(40, 4.0), (40, 6.0), (40, 8.0), (40, 8.5)]
expect strips_of(60, 100.0) == [(40, 4.0), (40, 6.0), (40, 8.0), (40, 10.0)]
expect strips_of(65, 4.5) == [(40, 4.0), (40, 4.5), (45, 4.0), (45, 4.5)]
