# wakes

Follows the wakes of passenger boats as they bounce along a walled canal, and shows how high the waves
are at each pier while people board. It proposes slow zones and wave-absorbing wall sections that
bring every pier under its limit, with the minutes that each adds to a trip.

    stet release -o out/wakes
    out/wakes simulate examples/canal.json
    out/wakes plan examples/canal.json --out out/plan.json
    out/wakes simulate examples/canal.json --plan out/plan.json

The example's numbers are made up. Its plan begins:

    Measure                       From      To  Minutes added  Calms most
    Slow to 11 km/h              650 m   750 m   0.25 to 0.27  Hospital, 41.8 cm to 16.8 cm
    Slow to 11 km/h             1350 m  1450 m   0.25 to 0.27  School, 39.6 cm to 17.2 cm
    Slow to 14 km/h              250 m   350 m   0.13 to 0.16  Market, 39.7 cm to 23.3 cm
    Slow to 14 km/h             1000 m  1100 m   0.13 to 0.16  Temple, 35.5 cm to 24.4 cm
    Absorbing wall, right bank  1350 m  1450 m           0.00  School, 28.0 cm to 17.2 cm

The measures that calm a pier most come first. "Calms most" gives that pier's highest wave during
boarding without this one measure, and with it. The minutes are a range when services lose different
times. Each service's total follows, and then each pier's waves and the count of packets.

| Option of `plan` | |
|-|-|
| `--out PLAN` | Save the plan, to edit or to pass to `simulate --plan`. |
| `--max-wall METERS` | Build at most this much wall. With 0, it only uses slow zones. |
| `--wall-per-minute METERS` | The wall that's worth building to save a minute on the average trip (1000). |
| `--step METERS` | Zones and walls begin and end at multiples of this (50). A smaller one takes longer. |

It exits with 0 if every limit is met, 1 if one isn't or no plan was found, 2 for bad input, and 3 if
output was lost. For 18 km, 27 piers and 300 trips, `simulate` takes 0.1 s and `plan` about two
minutes, on four cores.

## The survey

It's one JSON file, like [examples/canal.json](examples/canal.json). `from_m` and `to_m` are whole
meters along the middle of the canal, from its first section. Left and right are as seen from there.

| Field | |
|-|-|
| `sections` | Lines across the canal, in order: `left` and `right` as `[x, y]` in meters (x east, y north), and `depth_m`. Two in a row must enclose a convex shape, at least a meter long and wide. |
| `openings` | Optional. Mouths of side canals, where waves leave: `bank`, `from_m`, `to_m`. |
| `piers` | `name`, `bank`, `from_m`, `to_m` and `limit_cm`. Waves are measured in the water up to `width_m` (4) from the wall. |
| `boats` | `name`, and `wakes`: rows of `speed_kmh` and `height_cm` (crest to trough, near the boat), slowest first. |
| `services` | `name`, `boat`, `direction` (`outbound` from the first section, or `inbound`), `speed_kmh`, `stops` (pier names), `boarding_s` at each, and `departures` (`HH:MM` or `HH:MM:SS`). |
| `wall_reflection`, `absorber_reflection` | The part of a wave's energy that a plain wall (0.8) and an absorbing one (0.2) send back. |
| `half_life_s` | The time in which a traveling wave loses half its energy (30). |
| `wake_s` | How long one wake takes to run past a place (10). |

The four defaults in the last three rows are guesses, so fit them to a gauge at one of your piers. A
plan file has `slow_zones` (`from_m`, `to_m`, `speed_kmh`) and `absorbing_walls` (`bank`, `from_m`,
`to_m`).

## The model

In each meter, a boat sheds a packet to each side. Its angle and speed come from the boat's speed and
the depth, by linear wave theory, and its energy from the measured height. It travels straight,
mirrors off the walls and bends where the depth changes. It has faded when a thousandth of its energy
is left. A pier's wave height in each second is that of the mean energy in the water in front of it,
over the last `wake_s` seconds. Energies add, so crests that happen to meet can be higher than this.
Currents, breaking, diffraction and drawdown are left out.

## What's proved, and what isn't

Proved, for every input:
- The packets that are traveling, faded and gone add up to those released, over every departure.
  Which of the three a packet is in is only tested.
- No reflection, or any other step, adds to a packet's energy. A reflection keeps the wall's share.
- No part of a simulated trip is run at a speed outside its boat's table, and no speed inside the
  table is refused a height. That height lies between the measured ones on each side.
- A pier passes exactly when no second of any boarding is over its limit. Working out those heights
  and boarding times is only tested.

Checked on every run: before a plan is shown or saved, the whole timetable is simulated with it, and
every pier must pass. It must also keep to `--max-wall`. It's proved that these checks can't be
skipped.

Only tested: the wave physics, that waves stay in the water, the minutes that a zone adds, reading the
files, and the report. The simulation is compared with a separate time-stepping model, but not with a
real canal. The search is greedy, so it may miss a cheaper plan, or find none where one exists.
