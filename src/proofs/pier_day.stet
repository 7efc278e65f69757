// Why raising a pier's waves for one strip keeps them above those of the strips before it.
part of pier_day

spec fn is_nowhere_above(lower: Timeline, higher: Timeline) -> Bool {
  every second: Int { lower.density(second) <= higher.density(second) }
}

spec fn is_calm_between(windows: [Window], waves: Timeline) -> Bool {
  every second: Int { is_boarding(windows, second) or waves.density(second) == 0.0 }
}

proof fn still_covers(
  traffic: Traffic,
  windows: [Window],
  lower: Timeline,
  lower_boarding: Timeline,
  higher: Timeline,
  higher_boarding: Timeline,
) {
  require covers(traffic, windows, lower, lower_boarding)
  require is_nowhere_above(lower, higher), is_nowhere_above(lower_boarding, higher_boarding)
  claim covers(traffic, windows, higher, higher_boarding)
}
