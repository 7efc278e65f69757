# Reviews

## 2027-01-09, after `plan --join`

**No bug found.**

### What was tried
- 1,841 random surveys with bends, openings, piers of 1 to 55 m, two boats, margins and departures
  around midnight. None crashed. All 3,289 days that `--why` listed gave the "Boarding" height when
  they were replayed. Each of the 1,781 plans had the same zones and waves in the file as in the report,
  and passed `simulate --plan`. In the 60 with no plan, no single speed everywhere would have done.
- `--join` on each of those surveys, against a separate copy of the ticket's rule. It gave those zones
  whenever they met the limits, and kept the walls. In the 21 other cases, every warning was true.
- The example turned and moved to map coordinates (no change), and cut into 2 m reaches (within 1 cm).
- Odd values of `--join`, odd times, Thai names, control characters, a departure or a field given twice,
  empty and cut files, no piers, a limit of 0, and a full disk. `--out` is refused when it's the survey
  by a link, a hard link or standard input.
- Size: a 1,000 km canal simulates in 3 s, and the 18 km one with margins of 1,800 s in under 1 s.
  Planning the 18 km one with an impossible limit, or `--max-wall` 0 or 1000, takes 3 to 3.5 minutes.

### For the owner to decide
1. **A wide berth passes while the water by the wall is over the limit.** Give each of the example's
   piers `"width_m": 10`. `plan` shows all four as ok, but in the 4 m beside the wall that plan leaves
   all four over: Market has 26.4 cm against 25, and Hospital 20.2 against 18. Waves are averaged across
   the berth, as they once were along a long pier. README.md doesn't list this among the ways that a pier
   can look calmer than it is. Should a wide berth be judged by its roughest strip?
2. **A larger `--join` can leave more zones, even ones that touch.** With margins of 120 s each way on
   every service, the example has 9 zones. `--join 0` leaves 6. `--join 50` leaves 7, with warnings, and
   keeps 8 km/h at 650–700 m beside 11 km/h at 700–750 m, which `--join 0` joins. The exit code is 0,
   though the zones aren't those of the ticket's rule. This is the open question in NOTES.md.
3. **A plan without margins fails when boats are seconds off, and its report doesn't say so.** The
   example's plan puts Temple over with margins of 5 s, and three piers with 10 s. The example has no
   margins, so anyone who copies it starts without them. Should `plan` warn when there are none?
4. **`00:00:10` after `23:59:55` is silently taken as the morning before.** Two such boats gave 44.0 cm
   and ok against a limit of 50, and 51.1 cm and OVER when written with `24:00:10`. README.md says how to
   write it. Should a service whose departures jump back by most of a day get a warning?
5. **A corner can't be drawn with two sections from one point on the inner bank.** Left `[500, 10]` with
   right `[500, -10]`, and then left `[500, 10]` with right `[520, 10]`, enclose a triangle. It's refused
   as not convex, or as having left and right swapped, and neither is so. Moving the inner points a
   millimeter apart works. Should it be accepted, or the message say that?

Slanted sections, which the owner has settled, took a pier from 44.0 cm to 38.3 cm at 45 degrees.

## 2027-01-09, a second look

**One small bug found.** It refuses a good survey, and gives no wrong height.

### Bug: two sections exactly a meter apart can be refused as "less than a meter"
Give the example these `sections`, and run `simulate` or `plan`:

    {"left": [0.7, 10],    "right": [0.7, -10],    "depth_m": 2.5},
    {"left": [127.2, 10],  "right": [127.2, -10],  "depth_m": 2.5},
    {"left": [128.2, 10],  "right": [128.2, -10],  "depth_m": 2.5},
    {"left": [1600.7, 10], "right": [1600.7, -10], "depth_m": 2.5}

- **Right answer:** a report. README.md asks for "at least a meter" between two sections, and these are
  1.0 m apart. The same canal moved by 0.7 m, with x at 0, 126.5, 127.5 and 1600, gets its report.
- **What it did:** exit 2, with `sections[2] is less than a meter past the one before it`.
- **How often:** it was only seen with sections a meter apart at half meters along the canal. A straight
  canal with 30 such sections from 100.5 m, at map coordinates, was refused on 196 of 200 headings.

### What was tried
- 754 accepted surveys built from the ends of the ranges: 1 and 200 km/h, depths of 0.1 and 100 m side by
  side, walls that reflect nothing or everything, 1 m piers at the ends, and margins of 1,800 s at 00:00
  and 47:59:59. None crashed or hung, and all 579 plans gave the same waves under `simulate --plan`. With
  `--step 100`, 172 had no plan, and no single speed with every wall lined would have done for any.
- The example mirrored (no change), surveyed from its other end (within 2 mm), and with one service for
  each departure (the same plan). Piers of 1 to 20 m moved a meter at a time, and piers near an end.
- `--out` as a link, a dangling link, a pipe, standard output and odd names, and a closed standard output.
  A pipe is only refused after the search, but the report is still printed.
- A byte order mark, UTF-16, TIS-620, deep nesting, odd forms of numbers, misspelled fields, and plans
  that are cut short or doubled. Each was read correctly or refused.
- Size: the 18 km canal simulates in 7 s as 300 services, and in under 3 s with piers of 500 m, or with
  walls that lose nothing and a half-life of 600 s. The example plans in 33 s as 18 services, against 8 s.

### For the owner to decide
README.md names the gaps behind the first three. These cases show what they cost.

1. **Allowing more wall can turn a plan into "No plan was found".** Set each of the example's limits to
   6 cm. `--max-wall` 0, 200 and 400 each give a plan, and 300 gives none, though the plan for 0 would do.
   At 5.5 cm, 800 gives a plan and 1000 gives none. An operator could conclude that the canal can't be
   calmed on that budget. Should the search try with less wall before it gives up, or the message say to?
2. **A plan can fail once boats take some distance to change speed.** Take the example's plan with margins
   of 120 s each way. Add limits that rise evenly to 22 km/h over the 50 m outside each zone, as for a
   driver who brakes before the sign. Temple then has 25.9 cm against 25, and Hospital 18.4 against 18.
   Over 20 m, School has 20.5 against 20. README.md says that boats change speed at once, but doesn't list
   that among the ways that a pier can look calmer than it is. Should plans allow for it?
3. **A looser limit can give a much dearer plan.** With each of the example's limits at 8 cm, the plan has
   18 zones and 1,050 m of wall, and adds 2.62 minutes to the average trip. At 7 cm it has 7 zones and
   1,100 m, and adds 2.15, and that plan meets 8 cm too. Is a longer search worth half a minute a trip?
4. **A second `--plan` silently replaces the first.** With zones in one file and walls in another,
   `simulate --plan A --plan B` shows the waves under B alone. Should a repeated option be refused?
