# wakes

The wakes of passenger boats bounce between a canal's concrete walls, and can rock a pier after the boat
has gone. `wakes` is a command for the canal's operator. It shows how high the waves are at each pier
while people board, and it proposes a plan that brings every pier under its limit. A plan has two kinds
of *measure*: slow zones, where boats have a speed limit, and lengths of wall that absorb waves.

The program follows each wake as many *packets*, which are small bundles of wave energy that travel,
reflect and fade. It has not been compared with a real canal, so read
[where it can be wrong](#where-a-pier-can-look-calmer-than-it-is) before you rely on it.

## From a survey to a checked plan

Run every command on this page from the project's folder. This one builds the program:

    stet release -o out/wakes

**1. Write a survey.** A *survey* is one JSON file with the canal's outline and depths, the piers and
their wave limits, each boat's measured wake heights, and the timetable. The timetable is a list of
*services*, each of which is one kind of trip with its departures. These steps use
[examples/canal.json](examples/canal.json), whose numbers are made up. [The survey](#the-survey)
describes its fields.

**2. See how rough the piers are today.**

    $ out/wakes simulate examples/canal.json
    Highest waves
    Pier        Limit  Boarding        At  Any time  Verdict
    Market    25.0 cm   69.9 cm  07:09:03   69.9 cm  OVER
    Hospital  18.0 cm   53.1 cm  07:07:12   53.1 cm  OVER
    Temple    25.0 cm   47.4 cm  07:05:29   47.4 cm  OVER
    School    20.0 cm   49.1 cm  07:06:21   49.1 cm  OVER

    57,600 packets were released. When the last boat left, at 07:58:28,
    2,464 were traveling, 38,613 had faded and 16,523 were gone from the canal.

    Waves are over the limit during boarding at 4 piers.

"Boarding" is the highest wave while a boat stands at the pier, from the second that it arrives to the
second that it leaves. "At" is when that wave comes. The verdict goes by that height alone, and
"Any time" shows the highest wave of the whole day.

**3. Ask for a plan, and save it.** This takes a few seconds. The dots stand for lines that are left out.

    $ out/wakes plan examples/canal.json --out out/plan.json
    wakes: warning: no service has early_s or late_s, so the plan may fail if boats run a few seconds early or late
    Measure                       From      To  Minutes added  Calms most
    Slow to 11 km/h              650 m   750 m   0.25 to 0.27  Hospital, 41.8 cm to 16.8 cm
    Slow to 11 km/h             1350 m  1450 m   0.25 to 0.27  School, 39.6 cm to 17.2 cm
    Slow to 14 km/h              250 m   350 m   0.13 to 0.16  Market, 39.7 cm to 23.3 cm
    Slow to 14 km/h             1000 m  1100 m   0.13 to 0.16  Temple, 35.5 cm to 24.4 cm
    Absorbing wall, right bank  1350 m  1450 m           0.00  School, 28.0 cm to 17.2 cm
    ...
    The plan has 600 m of absorbing wall.

    Service       Minutes added  Minutes in all
    Local east             0.77            8.24
    Local west             0.77            8.24
    Express east           0.90            5.76
    ...

The measures that calm a pier most come first. "Minutes added" is what a measure adds to one trip, and
it's a range when services lose different times. "Calms most" gives that pier's highest wave during
boarding without this one measure, and with it. The report ends with each pier's waves under the plan.
The warning matters for a real canal, and [the next section](#boats-that-run-early-or-late) says why.

**4. Check the plan.** `plan` has already simulated what it proposes. Run this check again whenever you
edit the plan or the survey.

    $ out/wakes simulate examples/canal.json --plan out/plan.json
    Highest waves
    Pier        Limit  Boarding        At  Any time  Verdict
    Market    25.0 cm   23.3 cm  07:09:47   23.3 cm  ok
    Hospital  18.0 cm   16.8 cm  07:03:14   16.8 cm  ok
    Temple    25.0 cm   24.4 cm  07:05:11   24.4 cm  ok
    School    20.0 cm   17.2 cm  07:07:05   17.2 cm  ok
    ...
    Every pier meets its limit during boarding.

Both commands exit with 0 if every limit is met, and with 1 if one isn't or no plan was found. They exit
with 2 for bad input, and with 3 if output was lost.

## Boats that run early or late

A plan can count on two boats just missing each other. The plan above puts Temple over its limit if
boats may be only 5 s early or late. So give each service its *margins*, `early_s` and `late_s`, which
are the most seconds by which its boats may run early or late.

A *possible day* is the timetable with each departure moved, independently of every other, by any whole
number of seconds within its service's margins, ends included. The whole trip moves, with its boardings
and its wakes. So a boat never gains or loses time on the way, boats never hold each other up, and they
may leave before 00:00.

In [examples/late_boat.json](examples/late_boat.json), two boats pass near a pier, and one of them may
be 45 s late. The option `--why PIER` adds the boats that make that pier's highest wave during boarding.

    $ out/wakes simulate examples/late_boat.json --why Market
    Highest waves, with boats early or late
    Pier      Limit  On time  Boarding        At  Any time  Verdict
    Market  55.0 cm  48.5 cm   64.5 cm  12:01:50   64.5 cm  OVER
    ...
    Boats behind the highest wave during boarding at Market
    Service  Departure    Running    Alone
    East      12:00:00  45 s late  47.0 cm
    West      12:00:50    on time  44.2 cm

"Boarding" and "Any time" are exactly the highest waves of any possible day, with nothing added for
safety. Verdicts, exit codes, "Calms most" and proposed plans all go by them, and "At" is a time on the
day that has the "Boarding" wave. The column "On time" appears when any margin is above 0, and is the
"Boarding" height when every boat is on time. The minutes, and the count of packets with its time, are
also those of the on-time day.

`--why` works with or without margins or `--plan`. It lists the boat that's boarding first. The others
follow in the survey's order: every boat whose wake can reach the roughest part of the pier's water in
that second, moved to where it adds most. On a tie, a boat has its smallest move, late before early.
"Alone" is the height of that boat's wake by itself, there and then. A name that's no pier's is refused.

## The survey

`from_m` and `to_m` are whole meters along the middle of the canal, from its start. Left and right are
as seen from there.

| Field | What it holds |
|-|-|
| `sections` | These are lines across the canal, in order. Each has its `left` and `right` ends as `[x, y]` in meters (x east, y north), and a `depth_m`. Two in a row must enclose a convex shape, at least a meter long and wide. So a corner needs two distinct points on its inner bank, and one point is refused as not convex. |
| `openings` | These are the mouths of side canals, where waves leave. Each has a `bank`, `from_m` and `to_m`. The field is optional. |
| `piers` | Each has a `name`, `bank`, `from_m`, `to_m` and `limit_cm`. Its *berth* is the water in front of it, where waves are measured. That reaches `width_m` from the wall (4 by default), but never past the middle of the canal. |
| `boats` | Each has a `name`, and a table of `wakes` whose rows have `speed_kmh` and `height_cm`, slowest first. A height is from crest to trough, near the boat. Between two rows it's read off a straight line, and a speed outside the table is refused. |
| `services` | Each has a `name`, `boat`, `direction` (`outbound` from the start, or `inbound`), `speed_kmh`, `stops` (pier names), `boarding_s` at each stop, and `departures`. The margins `early_s` and `late_s` are whole seconds from 0 to 1,800, and are 0 by default. |
| `wall_reflection`, `absorber_reflection` | These are the parts of a wave's energy that a plain wall (0.8 by default) and an absorbing one (0.2) send back. |
| `half_life_s` | This is the time in which a traveling wave loses half its energy (30 by default). |
| `wake_s` | This is how long one wake takes to run past a place (10 by default). |

The four defaults in the last three rows are guesses, so fit them to a gauge at one of your piers.

A departure is written as `HH:MM` or `HH:MM:SS`, up to `47:59:59`. Hours from 24 mean the next day, so
write `24:05` for a boat that follows `23:55`. `00:05` is at the start of the first day.

A plan is a JSON file too, and you can write one by hand. It has `slow_zones`, each with `from_m`, `to_m`
and `speed_kmh`, and `absorbing_walls`, each with `bank`, `from_m` and `to_m`. Its zones can't overlap,
nor can its walls, and a wall can't cover an opening.

### Warnings

Warnings go to standard error, and change neither the report nor the exit code.
- Both commands warn of each pier that has any part less than 100 m from an end of the survey.
- Both warn of each departure that's more than 12 hours before the one listed just before it in its
  service, such as `00:05` after `23:55`. It's still read as written. There's no warning if `00:05` is
  listed first, or belongs to another service.
- `plan` warns once if no service has a margin above 0.

## The options of `plan`

When an option of either command is repeated, the last one counts. So `simulate` with two `--plan`
options runs only the second plan.

| Option | What it does |
|-|-|
| `--out PLAN` | It saves the plan. If `PLAN` is a folder, or its folder doesn't exist, that's said before the search, with no report. If saving fails later, the report is still printed. Both exit with 3. |
| `--max-wall METERS` | It allows at most this much absorbing wall. With 0, the plan has only slow zones. |
| `--wall-per-minute METERS` | It sets how much wall is worth building to save a minute on the average trip. The default is 1000, but that's your choice to make. |
| `--step METERS` | Zones and walls begin and end at multiples of this, which is 50 by default. Half the step takes about four times as long. A step under 5 is refused, since shorter walls can pass here and do nothing in a real canal. A plan that's written by hand may have walls of any length. |
| `--join METERS` | It joins slow zones that are at most this far apart, from 0 to 1,000,000. |

**When no plan is found.** If the search finds no plan, it's run again as with `--max-wall 0`, and any
plan from that is proposed. If that finds none either, another amount of wall, even a smaller one, may
still find a plan.

**Fewer slow zones.** `--join` gives up some time for fewer zones. It takes the plan that would be
proposed without it, goes through its slow zones from the canal's start, and joins each to the one before
it if the gap between them is at most `METERS`. Zones that touch have a gap of 0. A joined zone covers
both and the gap, at the lower limit, and the next may join it in turn. So 14 km/h from 100 to 200 m and
8 km/h from 400 to 500 m become 8 km/h from 100 to 500 m with `--join 200`, and stay apart with 199.
The walls stay as they are. The report and `--out` are those of the joined plan. If no measures are
needed, or no plan is found, the option changes nothing.

Slower isn't always calmer, because a longer zone changes which boats meet, and some boats make a higher
wake at a lower speed. If making all the joins would put a pier over its limit, they're made one at a
time instead, keeping those that leave every pier within its limit. Each pair of zones that stays apart
gets a warning, and the exit code is still 0. Another `METERS`, even a larger one, may join more, and so
may margins.

**How long it takes.** For 18 km, 27 piers and 300 trips, `simulate` takes 0.1 s and `plan` two or three
minutes on four cores, or about four with piers of 60 m. Margins of two minutes each way add little to
either, and so do wide berths at piers of 20 m. The search takes that long because a quicker one gave
dearer plans. When it has to be run again without walls, the whole takes about twice as long.

## How the waves are worked out

In each meter, a boat sheds a packet to each side. The packet's angle and speed come from the boat's
speed and the depth, by linear wave theory, and its energy comes from the measured height. It travels
straight, mirrors off the walls and bends where the depth changes. It has faded when a thousandth of its
energy is left. A slow zone makes the boat late, and its boardings move with it.

An average over a large berth could hide rough water, so each berth is cut up in two ways.
- A *stretch* is 20 m of a pier's length, or all of a shorter pier. One begins at `from_m`, another every
  10 m for as long as they fit, and the last ends at `to_m`.
- A *strip* is a band of water 4 m wide that runs along one stretch. The strips' outer edges are 4 m from
  the wall, 6 m and so on within `width_m`, and last `width_m` itself. A berth of 4 m or less has a single
  strip for each stretch. Where a strip would pass the canal's middle, it ends there, and begins 4 m
  nearer the wall, or at the wall.

A strip's wave height in each second is that of its mean energy over the last `wake_s` seconds. The
pier's height is the highest of all its strips' heights, in every report and every plan.

### Where a pier can look calmer than it is

- Energies are added, so crests that happen to meet can be higher than the height that's shown.
  Currents, breaking, diffraction and drawdown are left out.
- Boats change speed at once here, so the wakes of speeding up and slowing down are left out. With the
  plan for examples/canal.json with margins of 120 s each way, changing speed over 50 m puts Temple and
  Hospital over their limits.
- No waves come in from beyond the survey, so a pier near one of its ends misses some. Survey as far past
  it as the boats run, or for a few hundred meters.
- Sections are measured as they're drawn, so slanted ones beside a pier can lower its height. Draw them
  square to the canal.
- A real boat may run earlier or later than its margins allow, or lose time between piers.

## What's proved, and what's only tested

A proof holds for every input, while a test covers only the inputs that it tries. `stet prove --thorough`
checks the proofs, and `stet test --thorough --scripts` runs the tests.

The proofs cover how the boats' wakes are timed, added up and judged. They don't show that the wakes
themselves are right. The waves that one boat makes at a pier, and their height in centimeters, are only
tested, and so is that they're worked out with the plan's walls in place. Every rule below about waves
rests on that.

### Proved

- **Packets.** Every trip releases two packets for each meter of the canal. Those that are traveling,
  faded and gone add up to those released. When and how each one ends is only tested.
- **Energy.** No reflection, or anything else, adds to a packet's energy. A plain wall sends back the
  survey's `wall_reflection` of it, and an absorbing wall its `absorber_reflection`. A packet only leaves
  at an opening, or from between the first two or last two sections. Which wall it strikes, and that it
  stays in the water, are only tested.
- **Speeds.** A timetable or a plan that would run a boat at a speed outside its table is refused, and
  no part of a trip is run at one. A speed inside the table always has a height, which lies between
  the measured ones on each side. That it's on the straight line between them is only tested.
- **Boarding.** Every stop of every departure is judged, from the second that the boat arrives to the
  second that it leaves. That allows for the plan's slow zones, and for running early or late within the
  margins. A pier passes exactly when the waves found for those seconds are all within its limit.
- **Margins.** No possible day has a wave above a pier's "Any time" height, or above its "Boarding"
  height while a boat stands there. That some day reaches those heights is only tested.
- **Long and wide piers.** A pier's stretches lie as described above. Each has strips that end 4 m
  from the wall, 6 m and so on, up to `width_m` or to the first that's found to reach the canal's middle.
  However wide the berth is, every stretch has the strip by the wall, and the pier's height is never
  below any strip's. That it's no higher, where the middle is, which water each strip measures, and that
  a wide berth never looks calmer than it does at 4 m, are only tested.
- **Minutes.** A trip takes its running time plus its stops. A zone adds exactly the time that a trip
  would save without it, and a service's total is the time that it would save without any zones.
- **Joining.** `--join` never raises or lifts the speed limit at any meter, and never changes a wall.
  Which zones it joins, that it slows boats no more than it has to, and that it never turns a plan into
  "No plan was found", are only tested.
- **More wall.** If `--max-wall 0` finds a plan, the same command with more wall, or with no
  `--max-wall`, never ends with "No plan was found". Which plan it then proposes is only tested.
- **Files.** Once they're read, the survey's piers, openings, reflections, `wake_s`, services and margins
  are kept unchanged. A plan that's been read is refused exactly when it goes past the canal's end,
  overlaps itself, blocks an opening or needs an unmeasured speed. The plan that's saved is the one that
  was checked, and the one that the report is made from. Reading the JSON, the defaults, the outline and
  the half-life are only tested.

### Checked on every run

Before a plan is shown or saved, joined or not, the whole timetable is simulated with it. The waves at
every strip of a pier must be within its limit whenever a boat stands there, on every possible day. The
plan must also keep to `--max-wall`, and be one that `simulate --plan` accepts. It's proved that these
checks can't be skipped.

### Only tested

- **Finding a plan.** The search finds one if a single measured speed everywhere, or no slowing, would
  do, either with no absorbing wall, or with it along both banks if `--max-wall` allows that. Otherwise it
  may find none where one exists. It may also miss a cheaper plan.
- **What's printed.** Tests check the report's text and rounded minutes, "Calms most", "On time", which
  of several equal waves "At" takes, what `--why` lists, the warnings and the exit code.
- **The rest.** Tests check that `simulate` runs the plan that it's given, that a bad `--out` is refused,
  that moving every departure by the same time changes no height, verdict or count, and that a run ends
  without a crash.

The tests compare the heights in every second, the boardings and the count of packets with a separate
model. They use made-up and random canals with bends, changes of depth, openings, and long, short
and wide piers on both banks. That model also judges the plans that are proposed for random surveys, and
the days that `--why` lists. For up to three boats with margins of a few seconds, the heights, "At" and
`--why` are compared with trying every possible day. The model follows the same theory as the program,
and neither has been compared with a real canal.

## Finding your way in the code

Start at `src/main.stet`, which reads the files and runs a command. `src/simulation.stet` runs a timetable
under a plan, and `src/planner.stet` proposes a plan and checks it. Each module begins with a comment on
its job, and its own tests are in the `.tests` file beside it. The tests of whole commands are in
`src/commands/`, and the scripts in `test/` run the built program. [NOTES.md](NOTES.md) lists the rules
that must always hold, and the finer ones that this page leaves out.
