// Terms for claiming that one strip's waves only raise a pier's, and only while a boat may board.
part of pier_day

spec fn is_nowhere_above(lower: Timeline, higher: Timeline) -> Bool {
  every second: Int { lower.density(second) <= higher.density(second) }
}

spec fn is_calm_between(windows: [Window], waves: Timeline) -> Bool {
  every second: Int { is_boarding(windows, second) or waves.density(second) == 0.0 }
}
