// Nobody is promised a day that their food or stove fuel won't last.
import ../finding { Finding }
import ../review { Review }
import ../rules
import ../shelter { are_whole_days_left }

// What's on a lost sled doesn't count, and nor does what's eaten and burned on the way out.
pub proof fn no_reserve_day_outlasts_the_supplies_that_are_left(review: Review, finding: Finding) {
  require review.findings.has(finding)

  spec all = review.trip.plan.snowmobiles
  spec people = review.trip.plan.people.size
  spec rations = review.trip.policy.reserves
  claim if finding.scenario is :storm(leg) | :loss(leg, _)
      and finding.reserve_days is some(days)
      and days > 0 {
    route = review.trip.plan.route
    at_camp = if route[leg].to == review.trip.plan.camp { route[leg].stop_minutes } else { 0 }
    out = route[..leg + 1].sum(each => each.drive_minutes + each.stop_minutes) - at_camp
    person_minutes = people * (out + days * 1440)
    (lost_food, lost_stove_fuel) = if finding.scenario is :loss(_, lost) {
      (all[lost].sled.food_kg.units, all[lost].sled.stove_litres.units)
    } else {
      (0, 0)
    }

    food = all.sum(each => each.sled.food_kg.units) - lost_food
    stove_fuel = all.sum(each => each.sled.stove_litres.units) - lost_stove_fuel
    person_minutes * rations.food_kg_per_person_day.units <= 1440 * food
      and person_minutes * rations.stove_litres_per_person_day.units <= 1440 * stove_fuel
  }

  if finding.scenario is :storm(leg) | :loss(leg, _)
      and finding.reserve_days is some(days)
      and days > 0 {
    left = if finding.scenario is :loss(_, lost) { rules.survivors(review.trip, lost) } else { all }
    minutes_out = rules.minutes_through(review.trip.plan, leg)

    // Without this step, the search takes much longer.
    prove are_whole_days_left(days, left, people, rations, minutes_out)
  }
}
