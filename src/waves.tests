import math { tau }

test "a ten-second wave in 10 m of water has the textbook's speeds" {
  wave = Wave.with_frequency(tau / 10.0, 10.0)
  expect wave.phase_speed.is_near(9.24, 0.01)
  expect wave.group_speed.is_near(8.07, 0.01)
}

test "in deep water a wake has Kelvin's angle, and its energy moves at half its crests' speed" {
  ray = wake(10, 20, 100.0, 10.0)[1]
  expect ray.angle.to_degrees().is_near(35.26, 0.01)
  expect ray.wave.group_speed.is_near(ray.wave.phase_speed / 2.0, 1e-9)
}

test "a boat that outruns its waves in shallow water sends them more squarely at the walls" {
  expect wake(30, 20, 2.0, 10.0)[1].angle.to_degrees().is_near(64.3, 0.1)
}

test "twice the height is four times the energy" {
  low = wake(15, 10, 3.0, 10.0)[0].energy
  expect (wake(15, 20, 3.0, 10.0)[0].energy - 4 * low).abs() <= 2
  expect wake(15, 0, 3.0, 10.0).all(ray => ray.energy == 0)
}

test "an energy density turns back into its height" (height: Height) {
  expect millimeters_for(energy_density(height) * 0.999_999) == height.units
}

test "every wake keeps pace with its boat, and both solvers agree on its waves" (speed: Speed) {
  depth = each(0.1, 0.5, 2.0, 7.0, 100.0)
  for i, ray in wake(speed, 500, depth, 60.0) {
    wanted = crest_speeds[i] * min(F64(speed.units) / 360.0, (gravity * depth).sqrt())
    expect ray.wave.phase_speed.is_near(wanted, 1e-6)
    expect Wave.with_frequency(ray.wave.frequency, depth).phase_speed.is_near(wanted, 1e-6)
    expect 0.0 < ray.wave.group_speed <= ray.wave.phase_speed
  }
}
