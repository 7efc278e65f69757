# Notes

README.md explains the terms that are used here.

## Open questions
None.

## Rules that must always hold
1. Every packet is counted once: as traveling, faded or gone from the canal.
2. A reflection never adds energy, and nor does anything else that happens to a packet.
3. A speed outside a boat's measured table is refused. No wake height is guessed beyond the table.
4. A proposed plan, joined or not, keeps every strip of every pier within its limit during boarding, on
   every possible day of the timetable as that plan delays it. So zones whose join would break a limit
   stay apart. The plan counts on no better wall than the survey's, and `simulate --plan` accepts it.
5. The minutes shown for a slow zone are the minutes that it really adds to a trip.
6. Waves stay in the water. They leave only through an open end or an opening in a bank.
7. Moving every departure by the same number of seconds, across midnight or not, changes no height,
   verdict or count of packets.
8. No possible day has a higher wave than the report shows, and moving the boats as `--why` lists them
   gives exactly the "Boarding" height.
9. Joining slow zones never raises or lifts the limit at any meter, and never adds, moves or removes a
   wall.
10. The plan that's saved is the plan that's shown.
11. A berth wider than 4 m never looks calmer than the same berth at 4 m.
12. If `--max-wall 0` finds a plan, allowing more wall finds one too.
13. Sections at least a meter apart are never refused as too close, at any map position or heading.

## Other rules

### The canal
- Both ends of the canal are open. The water between two sections is as deep as their average.
- How far apart two sections are is measured between their middles. Each is placed at the nearest whole
  meter along the canal, and one at a half meter may go either way, but never to the meter of the one
  before it. A gap that's under a meter by up to a millimeter is let through, unless both sections would
  be placed at the same meter.
- A strip is measured out at the ends of its stretch and at each section, and its edges run straight
  between those. That also goes for where it meets the middle of a canal that narrows.

### Trips
- Every trip runs the canal's whole length, along the middle, and its departure is when it enters. The
  time that a meter takes is rounded down to a microsecond.
- A boat stops level with the middle of a pier. Piers that are level with each other are served one
  after the other, in the order of `stops`.
- The timetable doesn't repeat. A report's hours go on past 24, and past 48 if a trip ends that late.

### Reports
- Packets are counted at the moment when the last boat leaves the canal. The "Any time" height also
  covers the waves after that.
- Heights are rounded up to a millimeter, and a wave exactly at the limit passes. A pier where no boat
  stops has no boarding, so it always passes.
- Among boardings whose highest waves are equal after rounding, "At" takes the first service, its
  first listed departure, its smallest move, late before early, and then the earliest second.
- `--why` compares waves before they're rounded, both to find the roughest strip and to find where a
  boat adds most. Of strips that are exactly as rough, it takes the one nearest to `from_m`, and then
  nearest to the wall. It lists a boat however little its wake adds, and a pier's name must match
  exactly.

### Plans
- The same input always gives the same plan.
- A slow zone applies in both directions and all day, and doesn't affect a boat that's already slower.
- A proposed limit is always a speed in some boat's table, and never below the table of a boat that it
  slows. A plan that's written by hand may use any speed within the tables.
- A proposed wall beside an opening or the canal's end stops there, whatever `--step` is, so it can be
  shorter than 5 m.
- When `--join`'s joins are made one at a time, they're tried from the canal's first section. Those that
  were left out are tried again, until no more can be made.
- When no plan is found, the piers' waves at the search's end are shown, but not its measures, and the
  `--out` file is left as it was. They're from the search with the wall that was allowed, and not from
  the one without.

### Warnings and refusals
- The warnings of piers near an end come first, and then those of departures that jump back, each in
  the survey's order. The warning of no margins follows them. All come before any search, whatever it
  finds. A run that's refused gives none.
- A warning gives a departure as `HH:MM:SS`, however the survey wrote it.
- `--out` can't be the survey. One that ends in a slash counts as a folder. One that can't even be
  looked up, such as a loop of links, also exits with 3 before the search, since it can't be told apart
  from the survey.
- An unknown field is refused, and so is a number outside these ranges, which are there to catch a
  wrong unit: speeds of 1 to 200 km/h (two decimals), heights up to 500 cm (one decimal), depths of
  0.1 to 100 m, a canal up to 1,000 km, berths 1 to 100 m wide, boarding of 1 to 3,600 s, a half-life
  of 1 to 600 s, and a wake of 1 to 60 s. An absorbing wall can't reflect more than a plain one.
