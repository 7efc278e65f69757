// Why doubling the moves that a timeline allows for leaves none out.
part of timeline

pub proof fn is_allowed_for(
  widest: Timeline,
  waves: Timeline,
  earliest: Int,
  latest: Int,
  move: Int,
  second: Int,
) {
  require widest.allows_for(waves, earliest, latest), earliest <= move <= latest
  claim waves.density(second) <= widest.density(second + move)
}

// `wider` is `widest` raised to `later`, which is a copy of it that comes `step` seconds later.
proof fn one_round(
  waves: Timeline,
  widest: Timeline,
  later: Timeline,
  wider: Timeline,
  earliest: Int,
  latest: Int,
  step: Int,
) {
  require widest.allows_for(waves, earliest, latest), 0 <= step <= latest - earliest + 1
  require later.start == widest.start + step, identical(later.densities, widest.densities)
  require wider.allows_for(widest, 0, 0), wider.allows_for(later, 0, 0)
  claim wider.allows_for(waves, earliest, latest + step)

  prove every move in earliest..=latest + step {
    every second in waves.start..waves.start + waves.densities.size {
      waves.density(second) <= wider.density(second + move)
    }
  } by {
    // A new move is an old one and a step.
    if move > latest {
      is_allowed_for(widest, waves, earliest, latest, move - step, second)
    }
  }
}
