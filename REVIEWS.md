# Reviews

## 2027-01-09, after `plan --join`

**No bug found.**

### What was tried
- 1,841 random surveys with bends, openings, piers of 1 to 55 m, two boats, margins and departures
  around midnight. None crashed. All 3,289 days that `--why` listed gave the "Boarding" height when
  they were replayed. Each of the 1,781 plans had the same zones and waves in the file as in the report,
  and passed `simulate --plan`. In the 60 with no plan, no single speed everywhere would have done.
- `--join` on each of those surveys, against a separate copy of the ticket's rule. It gave those zones
  whenever they met the limits, and kept the walls. In the 21 other cases, every warning was true.
- The example turned and moved to map coordinates (no change), and cut into 2 m reaches (within 1 cm).
- Odd values of `--join`, odd times, Thai names, control characters, a departure or a field given twice,
  empty and cut files, no piers, a limit of 0, and a full disk. `--out` is refused when it's the survey
  by a link, a hard link or standard input.
- Size: a 1,000 km canal simulates in 3 s, and the 18 km one with margins of 1,800 s in under 1 s.
  Planning the 18 km one with an impossible limit, or `--max-wall` 0 or 1000, takes 3 to 3.5 minutes.

### For the owner to decide
1. **A wide berth passes while the water by the wall is over the limit.** Give each of the example's
   piers `"width_m": 10`. `plan` shows all four as ok, but in the 4 m beside the wall that plan leaves
   all four over: Market has 26.4 cm against 25, and Hospital 20.2 against 18. Waves are averaged across
   the berth, as they once were along a long pier. README.md doesn't list this among the ways that a pier
   can look calmer than it is. Should a wide berth be judged by its roughest strip?
2. **A larger `--join` can leave more zones, even ones that touch.** With margins of 120 s each way on
   every service, the example has 9 zones. `--join 0` leaves 6. `--join 50` leaves 7, with warnings, and
   keeps 8 km/h at 650–700 m beside 11 km/h at 700–750 m, which `--join 0` joins. The exit code is 0,
   though the zones aren't those of the ticket's rule. This is the open question in NOTES.md.
3. **A plan without margins fails when boats are seconds off, and its report doesn't say so.** The
   example's plan puts Temple over with margins of 5 s, and three piers with 10 s. The example has no
   margins, so anyone who copies it starts without them. Should `plan` warn when there are none?
4. **`00:00:10` after `23:59:55` is silently taken as the morning before.** Two such boats gave 44.0 cm
   and ok against a limit of 50, and 51.1 cm and OVER when written with `24:00:10`. README.md says how to
   write it. Should a service whose departures jump back by most of a day get a warning?
5. **A corner can't be drawn with two sections from one point on the inner bank.** Left `[500, 10]` with
   right `[500, -10]`, and then left `[500, 10]` with right `[520, 10]`, enclose a triangle. It's refused
   as not convex, or as having left and right swapped, and neither is so. Moving the inner points a
   millimeter apart works. Should it be accepted, or the message say that?

Slanted sections, which the owner has settled, took a pier from 44.0 cm to 38.3 cm at 45 degrees.
