// Nobody is promised a day that their food or stove fuel won't last.
import ../finding { Finding }
import ../plan { Snowmobile }
import ../policy { Reserves }
import ../review { Review }
import ../rules
import ../shelter { are_whole_days_left }

pub proof fn no_reserve_day_relies_on_a_lost_sled(review: Review, finding: Finding) {
  require review.findings.has(finding)

  spec all = review.trip.plan.snowmobiles
  spec people = review.trip.plan.people.size
  spec rations = review.trip.policy.reserves
  claim if finding.scenario is :loss(_, lost) and finding.reserve_days is some(days) {
    food = all.sum(each => each.sled.food_kg.units) - all[lost].sled.food_kg.units
    stove_fuel = all.sum(each => each.sled.stove_litres.units) - all[lost].sled.stove_litres.units
    days * people * rations.food_kg_per_person_day.units <= food
      and days * people * rations.stove_litres_per_person_day.units <= stove_fuel
  }

  if finding.scenario is :loss(leg, lost) and finding.reserve_days is some(days) {
    left = rules.survivors(review.trip, lost)
    whole_days_are_packed(days, left, people, rations, rules.minutes_through(review.trip.plan, leg))
  }
}

proof fn whole_days_are_packed(
  days: Int,
  snowmobiles: [Snowmobile],
  people: Int,
  rations: Reserves,
  minutes_out: Int,
) {
  require people > 0, minutes_out >= 0
  require are_whole_days_left(days, snowmobiles, people, rations, minutes_out)
  claim days * people * rations.food_kg_per_person_day.units
    <= snowmobiles.sum(each => each.sled.food_kg.units)
  claim days * people * rations.stove_litres_per_person_day.units
    <= snowmobiles.sum(each => each.sled.stove_litres.units)
}

// What's eaten and burned on the way out counts too, in a storm as after a loss.
pub proof fn no_reserve_day_outlasts_the_supplies(review: Review, finding: Finding) {
  require review.findings.has(finding)

  spec all = review.trip.plan.snowmobiles
  spec rations = review.trip.policy.reserves
  claim if finding.scenario is :storm(leg) | :loss(leg, _)
      and finding.reserve_days is some(days)
      and days > 0 {
    route = review.trip.plan.route
    at_camp = if route[leg].to == review.trip.plan.camp { route[leg].stop_minutes } else { 0 }
    out = route[..leg + 1].sum(each => each.drive_minutes + each.stop_minutes) - at_camp
    person_minutes = review.trip.plan.people.size * (out + days * 1440)
    person_minutes * rations.food_kg_per_person_day.units
        <= 1440 * all.sum(each => each.sled.food_kg.units)
      and person_minutes * rations.stove_litres_per_person_day.units
        <= 1440 * all.sum(each => each.sled.stove_litres.units)
  }

  if finding.scenario is :storm(leg) | :loss(leg, _)
      and finding.reserve_days is some(days)
      and days > 0 {
    left = if finding.scenario is :loss(_, lost) { rules.survivors(review.trip, lost) } else { all }
    people = review.trip.plan.people.size
    minutes_out = rules.minutes_through(review.trip.plan, leg)

    // Without this step, the search takes much longer.
    prove are_whole_days_left(days, left, people, rations, minutes_out)
  }
}
