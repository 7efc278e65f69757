# Notes

## Open questions
None.

## Rules that must always hold
1. Every packet is counted once: as traveling, faded or gone from the canal.
2. A reflection never adds energy, and nor does anything else that happens to a packet.
3. A speed outside a boat's measured table is refused. No wake height is guessed beyond the table.
4. A proposed plan keeps every strip of every pier within its limit during boarding, on every
   possible day of the timetable as that plan delays it. It counts on no better wall than the
   survey's, and `simulate --plan` accepts it.
5. The minutes shown for a slow zone are the minutes that it really adds to a trip.
6. Waves stay in the water. They leave only through an open end or an opening in a bank.
7. Moving every departure by the same number of seconds, across midnight or not, changes no height,
   verdict or count of packets.
8. No possible day has a higher wave than the report shows, and moving the boats as `--why` lists them
   gives exactly the "Boarding" height.
9. Margins and `--why` don't change or slow down a report or a plan that doesn't use them.
10. Joining slow zones never raises or lifts the limit at any meter, and never adds, moves or removes a
    wall. Rule 4 holds for a joined plan too, so zones whose join would break a limit stay apart.
11. The plan that's saved is the plan that's shown.
12. `--join` doesn't change or slow down a plan or a report that doesn't use it.
13. A berth wider than 4 m never looks calmer than the same berth at 4 m. Strips don't change or slow
    down a plan where no berth is wider than that.
14. If `--max-wall 0` finds a plan, allowing more wall finds one too. The search without walls is only
    run once the usual one has failed, so it never changes or slows down a plan that the usual one finds.
15. Sections at least a meter apart are never refused as too close, at any map position or heading.

## Other rules
- Both ends of the canal are open. Every trip runs its whole length, along the middle, and its
  departure is when it enters. A boat stops level with the middle of a pier.
- Piers that are level with each other are served one after the other, in the order of `stops`.
- The time that a meter takes is rounded down to a microsecond.
- How far apart two sections are is measured between their middles. Each is placed at the nearest whole
  meter along the canal, and one at a half meter may go either way, but never to the meter of the one
  before it. A gap that's under a meter by up to a millimeter is let through, unless both sections would
  be placed at the same meter.
- The water between two sections is as deep as their average. A berth never reaches past the middle
  of the canal, whatever its `width_m` is.
- A strip is measured out at the ends of its stretch and at each section, and its edges run straight
  between those. That also goes for where it meets the middle of a canal that narrows.
- The timetable doesn't repeat. A report's hours go on past 24, and past 48 if a trip ends that late.
- Packets are counted at the moment when the last boat leaves the canal. The "Any time" height also
  covers the waves after that.
- A wave exactly at the limit passes. Heights are rounded up to a millimeter. A pier where no boat
  stops has no boarding, so it always passes.
- Among boardings whose highest waves are equal after rounding, "At" takes the first service, its
  first listed departure, its smallest move, late before early, and then the earliest second.
- `--why` compares waves before they're rounded, both to find the roughest strip and to find where a
  boat adds most. Of strips that are exactly as rough, it takes the one nearest to `from_m`, and then
  nearest to the wall. It lists a boat however little its wake adds, and a pier's name must match
  exactly.
- A height between two measured speeds is read off the straight line between them.
- A slow zone applies in both directions and all day, and doesn't affect a boat that's already slower.
- A proposed limit is always a speed in some boat's table, and never below the table of a boat that it
  slows. A plan that's written by hand may use any speed within the tables.
- A plan's zones can't overlap, nor can its walls, and a wall can't cover an opening. A panel beside
  an opening or the canal's end stops there, whatever `--step` is, so it can be shorter than 5 m.
- If making all of `--join`'s joins at once meets every limit, they're all made. Otherwise they're tried
  one at a time from the canal's first section, and each is kept if the whole plan then meets every
  limit. Those that were left out are tried again, until no more can be made.
- When no plan is found, the piers' waves at the search's end are shown, but not its measures, and the
  `--out` file is left as it was. They're from the search with the wall that was allowed, and not from
  the one without. `--out` can't be the survey.
- An `--out` that ends in a slash counts as a folder. One that can't even be looked up, such as a loop
  of links, also exits with 3 before the search, since it can't be told apart from the survey.
- The warnings of piers near an end come first, and then those of departures that jump back, each in
  the survey's order. The warning of no margins follows them. All come before any search, whatever it
  finds. A run that's refused gives none.
- A warning gives a departure as `HH:MM:SS`, however the survey wrote it.
- The same input always gives the same plan.
- An unknown field is refused, and so is a number outside these ranges, which are there to catch a
  wrong unit: speeds of 1 to 200 km/h (two decimals), heights up to 500 cm (one decimal), depths of
  0.1 to 100 m, a canal up to 1,000 km, berths 1 to 100 m wide, boarding of 1 to 3,600 s, a half-life
  of 1 to 600 s, and a wake of 1 to 60 s. An absorbing wall can't reflect more than a plain one.
