// Trades some time for fewer slow zones, in a plan that the search has found.
import ./plan { Plan }
import ./simulation { is_calm }
import ./survey { Survey }
import ./units { Meters }

// Joins the zones that lie close together, unless that puts a pier over its limit. It can, since a
// longer zone changes which boats meet, and a slower boat may make a higher wake.
pub fn join_zones(survey: Survey, take plan: Plan, gap: Meters) -> Plan {
  claim result.is_as_strict_as(old plan)
  claim is_calm(survey, result) == is_calm(survey, old plan)

  if not is_calm(survey, plan) { return plan }
  all = plan.joined(gap)
  if is_calm(survey, all) { all } else { join_one_by_one(survey, plan, gap) }
}

// Makes each join that keeps the plan calm, until none is left. One join can make another safe.
fn join_one_by_one(survey: Survey, take plan: Plan, gap: Meters) -> Plan {
  claim result.is_as_strict_as(old plan)
  claim if is_calm(survey, old plan) { is_calm(survey, result) }

  loop {
    count = plan.slow_zones.size
    var next = 1
    while next < plan.slow_zones.size {
      tried = (copy plan).joined_at(next)
      if plan.slow_zones[next - 1].is_within(gap, plan.slow_zones[next])
          and is_calm(survey, tried) {
        plan = tried
      } else {
        next += 1
      }
    }

    if plan.slow_zones.size == count { return plan }
  }
}
