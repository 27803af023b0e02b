// What it means to pass each scenario, written for the proofs. None of this is run.
//
// The claims in harms/ say separately what must never happen, as the party would put it. Only their
// proofs use these terms, so that the claims can't share a mistake with them.
import time
import ./finding { Finding, Response, Scenario }
import ./fuel { exact_top_up, left_in_cans, need_no_cans }
import ./plan { Forecast, Leg, Plan, Snowmobile }
import ./schedule { Outing, Window }
import ./shelter { are_whole_days_left, can_wait }
import ./trip { Trip }
import ./units { SkillCounts }
import ./weather { is_fit_to_travel }

pub spec fn metres_of(legs: [Leg]) -> Int { legs.sum(leg => leg.km.units) }

pub spec fn minutes_of(legs: [Leg]) -> Int { legs.sum(leg => leg.drive_minutes + leg.stop_minutes) }

// From departure until the stop at the end of a leg is over, or until it reaches camp.
pub spec fn minutes_through(plan: Plan, leg: Int) -> Int {
  at_camp = if plan.route[leg].to == plan.camp { plan.route[leg].stop_minutes } else { 0 }
  minutes_of(plan.route[..leg + 1]) - at_camp
}

pub spec fn driving_minutes_of(legs: [Leg]) -> Int { legs.sum(leg => leg.drive_minutes) }

pub spec fn outing(trip: Trip, leg: Int) -> Outing { trip.schedule.stages[leg].outing }

// How far a party has driven by the time that it's at camp, if it turns back at the end of a leg.
pub spec fn metres_turning_back(trip: Trip, leg: Int) -> Int {
  route = trip.plan.route
  metres_of(route[..leg + 1]) + metres_of(route[outing(trip, leg).first..leg + 1])
}

pub spec fn metres_going_on(trip: Trip, leg: Int) -> Int {
  metres_of(trip.plan.route[..outing(trip, leg).last + 1])
}

pub spec fn survivors(trip: Trip, lost: Int) -> [Snowmobile] {
  trip.plan.snowmobiles[..lost] + trip.plan.snowmobiles[lost + 1..]
}

pub spec fn is_part_of(trip: Trip, scenario: Scenario) -> Bool {
  match scenario {
    :whole_trip => true
    :leg(leg) | :storm(leg) => leg < trip.plan.route.size
    :loss(leg, lost) => leg < trip.plan.route.size and lost < trip.plan.snowmobiles.size
  }
}

pub spec fn is_passed(trip: Trip, scenario: Scenario) -> Bool {
  match scenario {
    :whole_trip => can_set_out(trip) and not is_late(trip)
    :leg(leg) => is_open(trip, leg) and has_skills(trip, trip.plan.route[leg].skills)
    :loss(leg, lost) => can_turn_back(trip, leg, lost)
      or can_go_on(trip, leg, lost)
      or can_await_rescue(trip, leg, lost)
    :storm(leg) => can_shelter(trip, trip.plan.snowmobiles, leg, trip.policy.reserves.storm_days)
  }
}

// The finding's verdict, its reserve days and its answer for each way out of a loss are all right.
pub spec fn is_right(trip: Trip, finding: Finding) -> Bool {
  is_part_of(trip, finding.scenario)
    and finding.passes() == is_passed(trip, finding.scenario)
    and has_right_reserve_days(trip, finding)
    and if finding.scenario is :loss(leg, lost) {
      are_ways_out(trip, finding.responses, leg, lost)
    } else {
      true
    }
}

spec fn are_ways_out(trip: Trip, responses: [Response], leg: Int, lost: Int) -> Bool {
  responses is [back, on, stay]
    and (back.action is :turn_back and back.works() == can_turn_back(trip, leg, lost))
    and (on.action is :go_on and on.works() == can_go_on(trip, leg, lost))
    and (stay.action is :shelter and stay.works() == can_await_rescue(trip, leg, lost))
}

spec fn has_right_reserve_days(trip: Trip, finding: Finding) -> Bool {
  match finding.scenario {
    :whole_trip | :leg(_) => finding.reserve_days is none
    :loss(leg, lost) => are_days_left(trip, finding.reserve_days, survivors(trip, lost), leg)
    :storm(leg) => are_days_left(trip, finding.reserve_days, trip.plan.snowmobiles, leg)
  }
}

spec fn are_days_left(trip: Trip, days: Int?, snowmobiles: [Snowmobile], leg: Int) -> Bool {
  minutes_out = minutes_through(trip.plan, leg)
  days is some(count)
    and are_whole_days_left(
      count, snowmobiles, trip.plan.people.size, trip.policy.reserves, minutes_out,
    )
}

pub spec fn can_set_out(trip: Trip) -> Bool {
  can_carry(trip, trip.plan.snowmobiles, metres_of(trip.plan.route), 0)
    and has_skills(trip, trip.policy.party_skills)
    and every each in trip.plan.snowmobiles { each.sled.grams() <= each.max_tow_kg.units }
}

pub spec fn due_back(trip: Trip) -> Moment {
  trip.schedule.departure + minutes_through(trip.plan, trip.plan.route.size - 1) * 1m
}

pub spec fn is_late(trip: Trip) -> Bool {
  trip.plan.back_by is some(back_by) and due_back(trip) > back_by
}

pub spec fn can_turn_back(trip: Trip, leg: Int, lost: Int) -> Bool {
  so_far = metres_of(trip.plan.route[..leg + 1])
  can_carry(
    trip,
    survivors(trip, lost),
    metres_turning_back(trip, leg),
    exact_top_up(trip.plan.snowmobiles[lost], so_far),
  ) and every behind in outing(trip, leg).first..leg + 1 { is_open_to_recross(trip, behind, leg) }
}

pub spec fn can_go_on(trip: Trip, leg: Int, lost: Int) -> Bool {
  poured_away = exact_top_up(trip.plan.snowmobiles[lost], metres_of(trip.plan.route[..leg + 1]))
  can_carry(trip, survivors(trip, lost), metres_going_on(trip, leg), poured_away)
    and every ahead in leg..outing(trip, leg).last + 1 { is_open(trip, ahead) }
}

pub spec fn can_await_rescue(trip: Trip, leg: Int, lost: Int) -> Bool {
  can_shelter(trip, survivors(trip, lost), leg, trip.policy.reserves.rescue_days)
}

// Each person has a seat, and each snowmobile has a driver and the fuel, with its reserve.
pub spec fn can_carry(
  trip: Trip,
  snowmobiles: [Snowmobile],
  metres: Int,
  poured_away: Int,
) -> Bool {
  with_reserve = metres + trip.policy.reserves.range_km.units
  snowmobiles.sum(each => each.seats) >= trip.plan.people.size
    and trained(trip, trip.policy.driver_skill) >= snowmobiles.size
    and (need_no_cans(snowmobiles, with_reserve)
      or left_in_cans(snowmobiles, with_reserve) >= poured_away)
}

pub spec fn can_shelter(trip: Trip, snowmobiles: [Snowmobile], leg: Int, days: Int) -> Bool {
  minutes_out = minutes_through(trip.plan, leg)
  can_wait(snowmobiles, trip.plan.people.size, trip.policy.reserves, minutes_out, days)
}

pub spec fn has_skills(trip: Trip, required: SkillCounts) -> Bool {
  every skill, count in required { trained(trip, skill) >= count }
}

// How many people have a course in the skill that's valid through the date when they're due back.
pub spec fn trained(trip: Trip, skill: Str) -> Int {
  day = time.date(due_back(trip))
  trip.plan.people.count(person => any course in person.training {
    course.skill == skill and not (course.valid_through is some(last_day) and last_day < day)
  })
}

pub spec fn forecasts_of(leg: Leg) -> [Forecast] {
  if leg.forecasts is some(several) { return several }
  if leg.forecast is some(one) { [one] } else { [] }
}

pub spec fn is_open(trip: Trip, leg: Int) -> Bool {
  is_open_during(trip, leg, trip.schedule.stages[leg].window)
}

pub spec fn is_open_to_recross(trip: Trip, leg: Int, turning_on: Int) -> Bool {
  stages = trip.schedule.stages
  if not (0 <= leg <= turning_on < stages.size) { return false }
  until =
    stages[turning_on].window.until + driving_minutes_of(trip.plan.route[leg..turning_on + 1]) * 1m
  is_open_during(trip, leg, Window { from: stages[leg].window.from, until })
}

pub spec fn is_open_during(trip: Trip, leg: Int, window: Window) -> Bool {
  is_fit_to_travel(forecasts_of(trip.plan.route[leg]), trip.policy.weather, trip.schedule, window)
}
