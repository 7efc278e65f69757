# wakes

Follows the wakes of passenger boats as they bounce along a walled canal, and shows how high the waves
are at each pier while people board. It proposes slow zones and wave-absorbing wall sections that
bring every pier under its limit, with the minutes that each adds to a trip.

    stet release -o out/wakes
    out/wakes simulate examples/canal.json
    out/wakes plan examples/canal.json --out out/plan.json
    out/wakes simulate examples/canal.json --plan out/plan.json
    out/wakes simulate examples/canal.json --why Market

The example's numbers are made up. Its plan begins:

    Measure                       From      To  Minutes added  Calms most
    Slow to 11 km/h              650 m   750 m   0.25 to 0.27  Hospital, 41.8 cm to 16.8 cm
    Slow to 11 km/h             1350 m  1450 m   0.25 to 0.27  School, 39.6 cm to 17.2 cm
    Slow to 14 km/h              250 m   350 m   0.13 to 0.16  Market, 39.7 cm to 23.3 cm
    Slow to 14 km/h             1000 m  1100 m   0.13 to 0.16  Temple, 35.5 cm to 24.4 cm
    Absorbing wall, right bank  1350 m  1450 m           0.00  School, 28.0 cm to 17.2 cm

The measures that calm a pier most come first. "Calms most" gives that pier's highest wave during
boarding without this one measure, and with it. The minutes are a range when services lose different
times. Each service's total follows, and then each pier's waves and the count of packets.

| Option of `plan` | |
|-|-|
| `--out PLAN` | Save the plan, to edit or to pass to `simulate --plan`. If `PLAN` is a folder, or its folder doesn't exist, that's said before the search, with no report. If saving fails later, the report is still printed. Both exit with 3. |
| `--max-wall METERS` | Build at most this much wall. With 0, it only uses slow zones. If the search finds no plan, with this option or without it, it's run again as with 0, and any plan from that is proposed. If that finds none either, another amount of wall, even a smaller one, may still find a plan. |
| `--wall-per-minute METERS` | The wall that's worth building to save a minute on the average trip (1000). That's your choice to make. |
| `--step METERS` | Zones and walls begin and end at multiples of this (50). Half the step takes about four times as long. Under 5 is refused, since shorter walls can pass here and do nothing in a real canal. A plan that's written by hand may have walls of any length. |
| `--join METERS` | Join slow zones that are at most this far apart, from 0 to 1,000,000, as described below. |

It exits with 0 if every limit is met, 1 if one isn't or no plan was found, 2 for bad input, and 3 if
output was lost. For 18 km, 27 piers and 300 trips, `simulate` takes 0.1 s and `plan` two or three
minutes, on four cores, or about four with piers of 60 m. Margins of two minutes each way add little
to either, and so do wide berths at piers of 20 m. The search takes that long because a quicker one gave
dearer plans. When it has to be run again without walls, the whole takes about twice as long.

## Fewer slow zones

`plan --join METERS` gives up some time for fewer zones. It takes the plan that would be proposed
without it, goes through its slow zones from the first section, and joins each to the one before it if
the gap between them is at most `METERS`. Zones that touch have a gap of 0. A joined zone covers both
and the gap, at the lower limit, and the next may join it in turn. So 14 km/h from 100 to 200 m and
8 km/h from 400 to 500 m become 8 km/h from 100 to 500 m with `--join 200`, and stay apart with 199.
The walls stay as they are. The report and `--out` are those of the joined plan. If no measures are
needed, or no plan is found, the option changes nothing.

Slower isn't always calmer: a longer zone changes which boats meet, and some boats make a higher wake
at a lower speed. If the joined plan would put a pier over its limit, the joins are made one at a time
instead, keeping those that leave every pier within its limit. Each pair of zones that stays apart
gets a warning on standard error, and the exit code is still 0. Another `METERS`, even a larger one,
may join more. So may margins, since a plan without them often counts on boats just missing each other.

## Boats that run early or late

A service may have margins, `early_s` and `late_s`. A *possible day* is the timetable with each
departure moved, independently of every other, by any whole number of seconds within its service's
margins, ends included. The whole trip moves, with its boardings and its wakes. So a boat never gains
or loses time on the way, boats never hold each other up, and they may leave before 00:00.

A plan without margins may fail when boats are only seconds off: the example's puts Temple over its limit
with margins of 5 s. So when no service has a margin above 0, `plan` warns of it once, on standard error.
That changes neither the report nor the exit code, and `simulate` doesn't warn.

"Boarding" and "Any time" are exactly the highest waves of any possible day, with nothing added for
safety. Verdicts, exit codes, "Calms most" and proposed plans all go by them. The minutes, and the
count of packets with its time, are those of the on-time day. When any margin is above 0, the table of
piers also has "On time", which is that day's "Boarding":

    Highest waves, with boats early or late
    Pier      Limit  On time  Boarding        At  Any time  Verdict
    Market  55.0 cm  48.5 cm   64.5 cm  12:01:50   64.5 cm  OVER

"At" is the second of the "Boarding" wave, on the day that has it. `simulate --why PIER` adds the
boats that make that wave, with or without margins or `--plan`:

    Boats behind the highest wave during boarding at Market
    Service  Departure    Running    Alone
    East      12:00:00  45 s late  47.0 cm
    West      12:00:50    on time  44.2 cm

The first is the boat that's boarding. The others follow in the survey's order: every boat whose wake
can reach the pier's roughest strip in that second, moved to where it adds most. On a tie, it has
its smallest move, late before early. "Alone" is the height of that boat's wake by itself, there and
then. A name that's no pier's is refused, with exit 2.

## The survey

It's one JSON file, like [examples/canal.json](examples/canal.json). `from_m` and `to_m` are whole
meters along the middle of the canal, from its first section. Left and right are as seen from there.

| Field | |
|-|-|
| `sections` | Lines across the canal, in order: `left` and `right` as `[x, y]` in meters (x east, y north), and `depth_m`. Two in a row must enclose a convex shape, at least a meter long and wide. |
| `openings` | Optional. Mouths of side canals, where waves leave: `bank`, `from_m`, `to_m`. |
| `piers` | `name`, `bank`, `from_m`, `to_m` and `limit_cm`. Waves are measured in the water up to `width_m` (4) from the wall, in strips if it's wider than 4 m. |
| `boats` | `name`, and `wakes`: rows of `speed_kmh` and `height_cm` (crest to trough, near the boat), slowest first. |
| `services` | `name`, `boat`, `direction` (`outbound` from the first section, or `inbound`), `speed_kmh`, `stops` (pier names), `boarding_s` at each, and `departures` (`HH:MM` or `HH:MM:SS`, up to `47:59:59`). Hours from 24 mean the next day, so write `24:05` for a boat that follows `23:55`. `00:05` is the start of the first day. Optional: `early_s` and `late_s` (0), in whole seconds from 0 to 1,800. |
| `wall_reflection`, `absorber_reflection` | The part of a wave's energy that a plain wall (0.8) and an absorbing one (0.2) send back. |
| `half_life_s` | The time in which a traveling wave loses half its energy (30). |
| `wake_s` | How long one wake takes to run past a place (10). |

The four defaults in the last three rows are guesses, so fit them to a gauge at one of your piers. A
plan file has `slow_zones` (`from_m`, `to_m`, `speed_kmh`) and `absorbing_walls` (`bank`, `from_m`,
`to_m`).

Both commands warn, on standard error, of each departure that's more than 12 hours before the one listed
just before it in its service, such as `00:05` after `23:55`. It's still read as written, and neither the
report nor the exit code changes. Only this is noticed: there's no warning if `00:05` is listed first, or
belongs to another service.

## The model

In each meter, a boat sheds a packet to each side. Its angle and speed come from the boat's speed and
the depth, by linear wave theory, and its energy from the measured height. It travels straight,
mirrors off the walls and bends where the depth changes. It has faded when a thousandth of its energy
is left. A pier's wave height in each second is that of the mean energy in the water in front of it,
over the last `wake_s` seconds. Energies add, so crests that happen to meet can be higher than this.
Currents, breaking, diffraction and drawdown are left out.

Boarding is the time that a boat stands at the pier, from the second it arrives to the second it
leaves. A slow zone makes the boat late, and its boarding moves with it. Boats change speed at once, so
the wakes of speeding up and slowing down are left out.

A pier longer than 20 m is judged in stretches of 20 m. One begins at `from_m`, another every 10 m for
as long as they fit, and the last ends at `to_m`. Where the berth is wider than 4 m, each stretch is
judged in strips 4 m wide, and otherwise it's a single strip. Their outer edges are 4 m from the wall,
6 m and so on within `width_m`, and last `width_m` itself. Where a strip would pass the canal's middle,
it ends there, and begins 4 m nearer the wall, or at the wall. The pier's height in each second is the
highest of all its strips' heights, in every report and every plan.

A pier can also look calmer than it is in these cases:
- It's near an end of the survey, where no waves come in. Survey as far past it as the boats run, or
  for a few hundred meters. Both commands warn, on standard error, of each pier with any part less
  than 100 m from an end. That changes neither the report nor the exit code.
- The sections beside it are slanted, since they're measured as drawn. Draw them square to the canal.
- A boat runs earlier or later than its margins allow, or loses time between piers.

## What's proved, and what isn't

The proofs cover how the boats' wakes are timed, added up and judged. They don't show that the wakes
themselves are right. The waves that one boat makes at a pier, and their height in centimeters, are only
tested, and so is that they're worked out with the plan's walls in place. Every rule below about waves
rests on that.

Proved, for every input:
- **Packets.** Every trip releases two packets for each meter of the canal. Those that are traveling,
  faded and gone add up to those released. When and how each one ends is only tested.
- **Energy.** No reflection, or anything else, adds to a packet's energy. A plain wall sends back the
  survey's `wall_reflection` of it, and an absorbing wall its `absorber_reflection`. A packet only leaves
  at an opening, or from between the first two or last two sections. Which wall it strikes, and that it
  stays in the water, are only tested.
- **Speeds.** A timetable or a plan that would run a boat at a speed outside its table is refused, and
  no part of a trip is run at one. A speed inside the table always has a height, which lies between
  the measured ones on each side. That it's on the straight line between them is only tested.
- **Boarding.** Every stop of every departure is judged, from the second that the boat arrives to the
  second that it leaves. That allows for the plan's slow zones, and for running early or late within the
  margins. A pier passes exactly when the waves found for those seconds are all within its limit.
- **Margins.** No possible day has a wave above a pier's "Any time" height, or above its "Boarding"
  height while a boat stands there. That some day reaches those heights is only tested.
- **Long and wide piers.** A pier's stretches lie where "The model" says. Each has strips that end 4 m
  from the wall, 6 m and so on, up to `width_m` or to the first that's found to reach the canal's middle.
  However wide the berth is, every stretch has the strip by the wall, and the pier's height is never
  below any strip's. That it's no higher, where the middle is, which water each strip measures, and that
  a wide berth never looks calmer than it does at 4 m, are only tested.
- **Minutes.** A trip takes its running time plus its stops. A zone adds exactly the time that a trip
  would save without it, and a service's total is the time that it would save without any zones.
- **Joining.** `--join` never raises or lifts the speed limit at any meter, and never changes a wall.
  Which zones it joins, that it slows boats no more than it has to, and that it never turns a plan into
  "No plan was found", are only tested.
- **More wall.** If `--max-wall 0` finds a plan, the same command with more wall, or with no
  `--max-wall`, never ends with "No plan was found". Which plan it then proposes is only tested.
- **Files.** Once they're read, the survey's piers, openings, reflections, `wake_s`, services and margins
  are kept unchanged. A plan that's been read is refused exactly when it goes past the canal's end,
  overlaps itself, blocks an opening or needs an unmeasured speed. The plan that's saved is the one that
  was checked, and the one that the report is made from. Reading the JSON, the defaults, the outline and
  the half-life are only tested.

Checked on every run: before a plan is shown or saved, joined or not, the whole timetable is simulated
with it. The waves at every strip of a pier must be within its limit whenever a boat stands there, on
every possible day. The plan must also keep to `--max-wall`, and be one that `simulate --plan` accepts.
It's proved that these checks can't be skipped.

Only tested:
- **Finding a plan.** The search finds one if a single measured speed everywhere, or no slowing, would
  do, either with no walls or with every wall lined within `--max-wall`. Otherwise it may find none where
  one exists. It may also miss a cheaper plan.
- **What's printed.** That's the report's text and rounded minutes, "Calms most", "On time", which of
  several equal waves "At" takes, what `--why` lists, the warnings and the exit code.
- **The rest.** `simulate` runs the plan that it's given, a bad `--out` is refused, moving every departure
  by the same time changes no height, verdict or count, and a run ends without a crash.

The tests compare the heights in every second, the boardings and the count of packets with a separate
model. They use made-up and random canals with bends, changes of depth, openings, and long, short
and wide piers on both banks. That model also judges the plans that are proposed for random surveys, and
the days that `--why` lists. For up to three boats with margins of a few seconds, the heights, "At" and
`--why` are compared with trying every possible day. The model follows the same theory as the program,
and neither has been compared with a real canal.
