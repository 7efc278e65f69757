# Notes

## Open questions
- **When is "boarding"?** It's taken to be the time that a boat stands at the pier, from the second
  it arrives to the second it leaves. A slow zone makes the boat late, and its boarding moves with
  it. No margin is added for boats that run early or late, so a plan can rely on two boats missing
  each other.
- **What about speeding up and slowing down?** A boat that stops passes through speeds that nobody
  measured, and those have to be refused. So a boat changes speed at once.
- **How many meters of wall is a minute worth?** The spec doesn't say, so the operator chooses.

## Rules that must always hold
1. Every packet is counted once: as traveling, faded or gone from the canal.
2. A reflection never adds energy, and nor does anything else that happens to a packet.
3. A speed outside a boat's measured table is refused. No wake height is guessed beyond the table.
4. A proposed plan meets every pier's wave limit during boarding, in the timetable as that plan
   delays it.
5. The minutes shown for a slow zone are the minutes that it really adds to a trip.
6. Waves stay in the water. They leave only through an open end or an opening in a bank.
