// Proves that the list is enough, as rule 7 of NOTES.md asks: a plan that's given what its review
// reports missing passes, but for the weather, or else the review says what more it needs.
import ./amount { Amount, Resource }
import ./figures
import ./finding { Finding, Response }
import ./fuel { exact_top_up }
import ./party_gap { has_too_few_people }
import ./plan { Snowmobile }
import ./review { Review }
import ./rules { is_open, is_passed, survivors, trained }
import ./trip { Trip }
import ./units { SkillCounts }

// The same journey, with as many people, and the same tanks and engines. Any sled that's heavier
// than it was can be towed.
spec fn is_same_journey(before: Trip, after: Trip) -> Bool {
  identical(after.policy, before.policy)
    and identical(after.plan.route, before.plan.route)
    and after.plan.camp == before.plan.camp
    and after.schedule == before.schedule
    and after.plan.people.size == before.plan.people.size
    and are_alike(before.plan.snowmobiles, after.plan.snowmobiles)
}

spec fn are_alike(before: [Snowmobile], after: [Snowmobile]) -> Bool {
  after.size == before.size and every n in 0..before.size {
    after[n].tank_litres == before[n].tank_litres
      and after[n].litres_per_100_km == before[n].litres_per_100_km
      and after[n].sled.grams() <= max(before[n].sled.grams(), after[n].max_tow_kg.units)
  }
}

spec fn left_of(trip: Trip, without: Size?) -> [Snowmobile] {
  if without is some(lost) and lost < trip.plan.snowmobiles.size {
    survivors(trip, lost)
  } else {
    trip.plan.snowmobiles
  }
}

// The party has at least `count` more of the resource, leaving out snowmobile `without` and its
// sled.
spec fn has_more(
  before: Trip,
  after: Trip,
  without: Size?,
  resource: Resource,
  count: Int,
) -> Bool {
  had = left_of(before, without)
  has = left_of(after, without)
  driver_skill = before.policy.driver_skill
  match resource {
    :seats => has.sum(each => each.seats) >= had.sum(each => each.seats) + count
    :drivers => trained(after, driver_skill) >= trained(before, driver_skill) + count
    :skill(skill) => trained(after, skill) >= trained(before, skill) + count
    :towing(name) => has.size == had.size and every n in 0..had.size {
      had[n].name != name or has[n].max_tow_kg.units >= had[n].max_tow_kg.units + count
    }
    :fuel => has.sum(each => each.sled.fuel_litres.units)
      >= had.sum(each => each.sled.fuel_litres.units) + count
    :berths => has.sum(each => each.sled.berths) >= had.sum(each => each.sled.berths) + count
    :stoves => has.sum(each => each.sled.stoves) >= had.sum(each => each.sled.stoves) + count
    :food =>
      has.sum(each => each.sled.food_kg.units) >= had.sum(each => each.sled.food_kg.units) + count
    :stove_fuel => has.sum(each => each.sled.stove_litres.units)
      >= had.sum(each => each.sled.stove_litres.units) + count
  }
}

pub proof fn adding_what_is_missing_leaves_only_the_weather(
  review: Review,
  after: Trip,
  finding: Finding,
) {
  require review.findings.has(finding), is_same_journey(review.trip, after)
  require finding.best_response() returns _  // It has, if `shortfalls` gave a list.

  // Nothing is taken away, and all that's on the list is added.
  require every without: Size?, resource: Resource {
    has_more(review.trip, after, without, resource, 0)
  }

  require every each in review.shortfalls() {
    has_more(review.trip, after, each.without, each.resource, each.missing)
  }

  // `back_by` is left alone, unless the review says that the list won't be enough.
  require if review.party_gaps().is_empty() {
    after.plan.back_by == review.trip.plan.back_by
  } else {
    not rules.is_late(after)
  }

  claim is_passed(after, finding.scenario)
    or (finding.scenario is :leg(leg) and not is_open(after, leg))

  before = review.trip
  best = finding.best_response()
  without = finding.scenario.lost_snowmobile()
  prove is_made_up(before, after, without, best.amounts)
  match finding.scenario {
    :whole_trip => departure_is_mended(before, after, best.amounts)
    :leg(leg) => skills_are_mended(before, after, best.amounts, before.plan.route[leg].skills)
    :loss(leg, lost) => loss_is_mended(before, after, finding, best, leg, lost)
    :storm(leg) =>
      shelter_is_mended(before, after, none, best.amounts, leg, before.policy.reserves.storm_days)
  }
}

spec fn is_made_up(before: Trip, after: Trip, without: Size?, amounts: [Amount]) -> Bool {
  every amount in amounts {
    has_more(before, after, without, amount.resource, max(amount.need - amount.have, 0))
  }
}

proof fn departure_is_mended(before: Trip, after: Trip, amounts: [Amount]) {
  require is_same_journey(before, after), is_made_up(before, after, none, amounts)
  require figures.are_departure_figures(before, amounts)
  claim rules.can_set_out(after)

  count = before.plan.snowmobiles.size
  travel_is_mended(before, after, none, amounts[..3], rules.metres_of(before.plan.route), 0)

  // The skills come after the three amounts for travel, and one for each sled.
  skills_are_mended(before, after, amounts[3 + count..], before.policy.party_skills)

  // Each sled can be towed, since what its snowmobile lacked has been made up.
  prove every n in 0..count {
    after.plan.snowmobiles[n].sled.grams() <= after.plan.snowmobiles[n].max_tow_kg.units
  } by {
    prove has_more(
      before,
      after,
      none,
      amounts[3 + n].resource,
      max(amounts[3 + n].need - amounts[3 + n].have, 0),
    )
  }
}

proof fn loss_is_mended(
  before: Trip,
  after: Trip,
  finding: Finding,
  best: Response,
  leg: Size,
  lost: Size,
) {
  require leg < before.plan.route.size, lost < before.plan.snowmobiles.size
  require is_same_journey(before, after), is_made_up(before, after, lost, best.amounts)
  require figures.are_loss_figures(before, finding, leg, lost)
  require finding.responses.has(best), best.obstacle is none
  claim is_passed(after, :loss(leg, lost))

  so_far = rules.metres_of(before.plan.route[..leg + 1])
  poured_away = exact_top_up(before.plan.snowmobiles[lost], so_far)
  prove poured_away == exact_top_up(after.plan.snowmobiles[lost], so_far)
  if best == finding.responses[0] {
    travel_is_mended(
      before,
      after,
      lost,
      best.amounts,
      rules.metres_turning_back(before, leg),
      poured_away,
    )
  } else if best == finding.responses[1] {
    travel_is_mended(
      before,
      after,
      lost,
      best.amounts,
      rules.metres_going_on(before, leg),
      poured_away,
    )
  } else {
    shelter_is_mended(before, after, lost, best.amounts, leg, before.policy.reserves.rescue_days)
  }
}

proof fn travel_is_mended(
  before: Trip,
  after: Trip,
  without: Size?,
  amounts: [Amount],
  metres: Int,
  poured_away: Int,
) {
  require is_same_journey(before, after), is_made_up(before, after, without, amounts)
  require figures.are_travel_figures(before, amounts, left_of(before, without), metres, poured_away)
  claim rules.can_carry(after, left_of(after, without), metres, poured_away)

  top_ups_are_alike(
    left_of(before, without),
    left_of(after, without),
    metres + before.policy.reserves.range_km.units,
  )
}

proof fn top_ups_are_alike(before: [Snowmobile], after: [Snowmobile], metres: Int) {
  require are_alike(before, after)
  claim after.sum(each => exact_top_up(each, metres))
    == before.sum(each => exact_top_up(each, metres))

  if before.size > 0 {
    top_ups_are_alike(before[..before.size - 1], after[..after.size - 1], metres)
  }
}

proof fn shelter_is_mended(
  before: Trip,
  after: Trip,
  without: Size?,
  amounts: [Amount],
  leg: Size,
  days: Int,
) {
  require leg < before.plan.route.size
  require is_same_journey(before, after), is_made_up(before, after, without, amounts)
  require figures.are_waiting_figures(before, amounts, left_of(before, without), leg, days)
  claim rules.can_shelter(after, left_of(after, without), leg, days)
}

proof fn skills_are_mended(before: Trip, after: Trip, amounts: [Amount], required: SkillCounts) {
  require is_made_up(before, after, none, amounts),
    figures.are_skill_figures(before, amounts, required)
  claim rules.has_skills(after, required)
}

// No packing or training gets a party with a gap through the review.
pub proof fn a_gap_fails_the_plan(review: Review) {
  claim review.party_gaps().is_empty() or not review.meets_policy()

  prove rules.is_part_of(review.trip, :whole_trip) and rules.is_part_of(review.trip, :loss(0, 0))

  trip = review.trip
  prove every skill: Str { trained(trip, skill) <= trip.plan.people.size }
  if review.meets_policy() {
    prove rules.can_set_out(trip)
    prove trip.plan.snowmobiles.size > 1 by { prove is_passed(trip, :loss(0, 0)) }
    prove trip.plan.people.size >= trip.plan.snowmobiles.size
    prove every _, need in trip.policy.party_skills { need <= trip.plan.people.size }
    prove every leg in 0..trip.plan.route.size {
      every _, need in trip.plan.route[leg].skills { need <= trip.plan.people.size }
    } by {
      prove rules.is_part_of(trip, :leg(leg)) and is_passed(trip, :leg(leg))
    }

    // Without this step, the search takes much longer.
    prove not has_too_few_people(trip)
  }
}
