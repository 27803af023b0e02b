// What each finding has to say that the party has and needs, written for the proofs.
import ./amount { Amount }
import ./finding { Finding }
import ./fuel { exact_top_up, is_fuel_figure }
import ./plan { Snowmobile }
import ./rules {
  due_back, is_open, is_open_to_recross, is_part_of, metres_going_on, metres_of,
  metres_turning_back, minutes_through, outing, survivors, trained,
}
import ./shelter { are_shelter_figures }
import ./trip { Trip }
import ./units { SkillCounts }

pub spec fn has_right_figures(trip: Trip, finding: Finding) -> Bool {
  all = trip.plan.snowmobiles
  is_part_of(trip, finding.scenario) and match finding.scenario {
    :whole_trip => finding.responses is [travel]
      and travel.obstacle is none
      and are_departure_figures(trip, travel.amounts)
      and are_minutes_late(trip, travel.minutes_late)
    :leg(leg) => finding.responses is [travel]
      and (travel.obstacle is none) == is_open(trip, leg)
      and are_skill_figures(trip, travel.amounts, trip.plan.route[leg].skills)
    :loss(leg, lost) => are_loss_figures(trip, finding, leg, lost)
    :storm(leg) => finding.responses is [stay]
      and stay.obstacle is none
      and are_waiting_figures(trip, stay.amounts, all, leg, trip.policy.reserves.storm_days)
  }
}

pub spec fn are_departure_figures(trip: Trip, amounts: [Amount]) -> Bool {
  all = trip.plan.snowmobiles
  amounts.size >= 3 + all.size
    and are_travel_figures(trip, amounts[..3], all, metres_of(trip.plan.route), 0)
    and every n in 0..all.size { is_towing_figure(amounts[3 + n], all[n]) }
    and are_skill_figures(trip, amounts[3 + all.size..], trip.policy.party_skills)
}

// They're the fewest whole minutes by which `back_by` would have to be put off.
pub spec fn are_minutes_late(trip: Trip, minutes: Int) -> Bool {
  back_by = trip.plan.back_by else return minutes == 0
  micros_late = max(due_back(trip).micros() - back_by.micros(), 0)
  (minutes - 1) * 60_000_000 < micros_late <= minutes * 60_000_000
}

pub spec fn are_loss_figures(trip: Trip, finding: Finding, leg: Int, lost: Int) -> Bool {
  left = survivors(trip, lost)
  so_far = metres_of(trip.plan.route[..leg + 1])
  poured_away = exact_top_up(trip.plan.snowmobiles[lost], so_far)
  finding.responses is [back, on, stay]
    and are_travel_figures(trip, back.amounts, left, metres_turning_back(trip, leg), poured_away)
    and are_travel_figures(trip, on.amounts, left, metres_going_on(trip, leg), poured_away)
    and are_waiting_figures(trip, stay.amounts, left, leg, trip.policy.reserves.rescue_days)
    and (back.obstacle is none)
      == every behind in outing(trip, leg).first..leg + 1 { is_open_to_recross(trip, behind, leg) }
    and (on.obstacle is none)
      == every ahead in leg..outing(trip, leg).last + 1 { is_open(trip, ahead) }
    and stay.obstacle is none
}

pub spec fn are_travel_figures(
  trip: Trip,
  amounts: [Amount],
  snowmobiles: [Snowmobile],
  metres: Int,
  poured_away: Int,
) -> Bool {
  amounts is [seats, drivers, fuel]
    and seats.resource is :seats
    and seats.have == snowmobiles.sum(each => each.seats)
    and seats.need == trip.plan.people.size
    and drivers.resource is :drivers
    and drivers.have == trained(trip, trip.policy.driver_skill)
    and drivers.need == snowmobiles.size
    and is_fuel_figure(fuel, snowmobiles, metres + trip.policy.reserves.range_km.units, poured_away)
}

pub spec fn are_waiting_figures(
  trip: Trip,
  amounts: [Amount],
  snowmobiles: [Snowmobile],
  leg: Int,
  days: Int,
) -> Bool {
  people = trip.plan.people.size
  minutes_out = minutes_through(trip.plan, leg)
  are_shelter_figures(amounts, snowmobiles, people, trip.policy.reserves, minutes_out, days)
}

spec fn is_towing_figure(amount: Amount, snowmobile: Snowmobile) -> Bool {
  amount.resource is :towing(name)
    and name == snowmobile.name
    and amount.have == snowmobile.max_tow_kg.units
    and amount.need == snowmobile.sled.grams()
}

pub spec fn are_skill_figures(trip: Trip, amounts: [Amount], required: SkillCounts) -> Bool {
  entries = required.entry_list()
  amounts.size == entries.size and every n in 0..entries.size {
    amounts[n].resource is :skill(skill)
      and skill == entries[n].key
      and amounts[n].have == trained(trip, skill)
      and amounts[n].need == entries[n].value
  }
}
