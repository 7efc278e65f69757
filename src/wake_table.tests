import json

// The wake is highest at 18 km/h, and drops again as the boat outruns it.
const humped: WakeTable = [
  Measurement { speed_kmh: 8, height_cm: 5 },
  Measurement { speed_kmh: 18, height_cm: 35 },
  Measurement { speed_kmh: 24, height_cm: 25 },
]

test "a measured speed gives its own height" {
  row = humped[each(0..3)]
  expect height_at(humped, row.speed_kmh) == row.height_cm
}

test "a speed between two rows is read off the line between them, rounded up" {
  expect height_at(humped, 13) == 20
  expect height_at(humped, 8.01) == 5.1
  expect height_at(humped, 21) == 30
  expect height_at(humped, 19) == 33.4
}

test "a speed just outside the table is refused" {
  expect height_at(humped, 7.99) is none
  expect height_at(humped, 24.01) is none
}

test "a table with one row knows one speed" {
  single: WakeTable = [Measurement { speed_kmh: 10, height_cm: 7 }]
  expect height_at(single, 10) == 7
  expect height_at(single, each(9.99, 10.01)) is none
}

test "a table that's empty, unsorted or repeats a speed can't be read" {
  row = `{"speed_kmh":10,"height_cm":7}`
  slower = `{"speed_kmh":9,"height_cm":7}`
  expect json.try_decode<WakeTable>("[{slower},{row}]") is not none
  expect json.try_decode<WakeTable>(each("[]", "[{row},{slower}]", "[{row},{row}]")) is none
}
