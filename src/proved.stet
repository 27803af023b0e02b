// The harms that must never happen, as the party would put them. The claims use none of the terms
// in rules.stet, so that they can't share a mistake with it.
import time
import ./finding { Finding }
import ./fuel { exact_top_up, left_in_cans }
import ./missing { Shortfall }
import ./plan { Forecast, Leg, Plan, Snowmobile }
import ./policy { Reserves, WeatherLimits }
import ./review { Review }
import ./rules
import ./schedule { Schedule, Window }
import ./shelter { are_whole_days_left }
import ./trip { Trip }
import ./units { Name }
import ./weather

spec fn given_for(leg: Leg) -> [Forecast] {
  several = leg.forecasts else []
  if leg.forecast is some(one) { several + [one] } else { several }
}

// One of the leg's forecasts is current at the review, and doesn't end before `moment`.
spec fn has_current_forecast(trip: Trip, leg: Int, moment: Moment) -> Bool {
  now = trip.schedule.reviewed
  any forecast in given_for(trip.plan.route[leg]) {
    forecast.issued <= now
      and moment <= forecast.valid_until
      and now - forecast.issued <= trip.policy.weather.max_forecast_age_hours * 1h
  }
}

spec fn is_for(forecast: Forecast, moment: Moment) -> Bool {
  forecast.valid_from <= moment < forecast.valid_until
}

// The leg has a forecast for this moment, and any that's a warning or can't be trusted has been
// replaced by a later one.
spec fn is_safe_at(trip: Trip, leg: Int, moment: Moment) -> Bool {
  all = given_for(trip.plan.route[leg])
  limits = trip.policy.weather
  all.any(forecast => is_for(forecast, moment)) and every forecast in all {
    is_bad = forecast.issued > trip.schedule.reviewed
      or trip.schedule.departure - forecast.issued > limits.max_forecast_age_hours * 1h
      or forecast.wind_m_s > limits.max_wind_m_s
      or forecast.visibility_km < limits.min_visibility_km
      or forecast.temperature_c < limits.min_temperature_c
    if is_bad and is_for(forecast, moment) {
      any update in all { is_for(update, moment) and update.issued > forecast.issued }
    }
  }
}

proof fn an_open_leg_is_safe(trip: Trip, leg: Size, window: Window, moment: Moment) {
  require leg < trip.plan.route.size, rules.is_open_during(trip, leg, window)
  require window.from <= moment < window.until
  claim is_safe_at(trip, leg, moment)

  all = given_for(trip.plan.route[leg])
  tick = weather.tick_of(moment) + 1
  prove all == rules.forecasts_of(trip.plan.route[leg])
  prove weather.is_during(window, tick)
}

proof fn an_open_leg_has_a_current_forecast(trip: Trip, leg: Size, window: Window) {
  require leg < trip.plan.route.size, rules.is_open_during(trip, leg, window)
  claim has_current_forecast(trip, leg, window.until)

  // It's the one that was issued last, of those for the end of the window.
  end = window.until - 1us
  prove window.from < window.until
  an_open_leg_is_safe(trip, leg, window, end)
  all = given_for(trip.plan.route[leg])
  latest = all.filter(forecast => is_for(forecast, end)).max_by(forecast => forecast.issued)
  prove latest is some(ruler)
    and all.has(ruler)
    and is_for(ruler, end)
    and every other in all { not is_for(other, end) or other.issued <= ruler.issued }
}

pub proof fn nobody_travels_without_a_current_forecast(review: Review, leg: Size) {
  require leg < review.trip.plan.route.size
  claim if review.meets_policy() {
    has_current_forecast(review.trip, leg, review.trip.schedule.reviewed)
  }

  prove rules.is_part_of(review.trip, :leg(leg))

  if review.meets_policy() {
    an_open_leg_has_a_current_forecast(review.trip, leg, review.trip.schedule.stages[leg].window)
  }
}

pub proof fn nobody_travels_through_a_hole_or_a_warning(review: Review, leg: Size, moment: Moment) {
  require leg < review.trip.plan.route.size

  spec on_leg = review.trip.schedule.stages[leg].window
  claim if review.meets_policy() and on_leg.from <= moment < on_leg.until {
    is_safe_at(review.trip, leg, moment)
  }

  prove rules.is_part_of(review.trip, :leg(leg))
  if review.meets_policy() and on_leg.from <= moment < on_leg.until {
    an_open_leg_is_safe(review.trip, leg, on_leg, moment)
  }
}

// A warning that's only for times before it was issued is misdated, and would go unheeded.
pub proof fn no_forecast_is_only_for_the_past(plan: Plan, leg: Size, forecast: Forecast) {
  require leg < plan.route.size, given_for(plan.route[leg]).has(forecast)
  claim any moment: Moment { forecast.issued <= moment and is_for(forecast, moment) }
}

pub proof fn no_order_of_forecasts_opens_or_closes_a_leg(
  listed: [Forecast],
  reordered: [Forecast],
  limits: WeatherLimits,
  schedule: Schedule,
  window: Window,
) {
  require is_permutation(listed, reordered)
  claim weather.hazards(listed, limits, schedule, window).is_empty()
    == weather.hazards(reordered, limits, schedule, window).is_empty()
}

pub proof fn no_drive_or_stop_is_left_out_of_the_trip(trip: Trip) {
  spec minutes = trip.plan.route.sum(leg => leg.drive_minutes + leg.stop_minutes)
  claim trip.schedule.last_stage().window.until == trip.schedule.departure + minutes * 1m
}

// A party that leaves then, and makes every drive and every stop, misses `back_by`.
pub spec fn is_out_too_long(plan: Plan, leaves: Moment) -> Bool {
  minutes = plan.route.sum(leg => leg.drive_minutes + leg.stop_minutes)
  plan.back_by is some(back_by) and back_by < leaves + minutes * 1m
}

pub proof fn a_late_trip_fails_and_is_the_weakest_point(review: Review) {
  require is_out_too_long(review.trip.plan, review.trip.schedule.departure)
  claim not review.meets_policy()
  claim review.weakest().scenario is :whole_trip

  // Being late covers none of the need, and the first finding wins any tie.
  prove review.findings[0].responses[0].minutes_late > 0
}

pub proof fn no_return_leaves_anyone_behind(review: Review, finding: Finding) {
  require review.findings.has(finding)

  spec all = review.trip.plan.snowmobiles
  claim if finding.scenario is :loss(_, lost) {
    every response in finding.responses {
      if response.works() and response.action is not :shelter {
        all.sum(each => each.seats) - all[lost].seats >= review.trip.plan.people.size
      }
    }
  }
}

pub proof fn no_breakdown_leaves_anyone_in_the_open(review: Review, lost: Size) {
  require lost < review.trip.plan.snowmobiles.size

  spec all = review.trip.plan.snowmobiles
  spec people = review.trip.plan.people.size
  claim if review.meets_policy() {
    all.sum(each => each.seats) - all[lost].seats >= people
      or all.sum(each => each.sled.berths) - all[lost].sled.berths >= people
  }

  prove rules.is_part_of(review.trip, :loss(0, lost))
}

spec fn unseated(plan: Plan) -> Int { plan.people.size - plan.snowmobiles.sum(each => each.seats) }

// A seat can't be packed, so the only ones to ask for are those that the party lacks to set out.
pub proof fn no_breakdown_asks_for_seats(review: Review, shortfall: Shortfall) {
  require review.shortfalls().has(shortfall), shortfall.resource is :seats
  claim shortfall.without is none and shortfall.missing == unseated(review.trip.plan)

  prove every finding in review.findings {
    if finding.scenario is :loss(_, _) { not finding.best_response().lacks_seats() }
  } by {
    // Sheltering takes no seats, and no weather rules it out.
    if finding.scenario is :loss(_, _) {
      prove finding.responses[2].obstacle is none and not finding.responses[2].lacks_seats()
    }
  }
}

pub proof fn seats_to_set_out_are_asked_for(review: Review) {
  require unseated(review.trip.plan) > 0
  claim any shortfall in review.shortfalls() { shortfall.resource is :seats }

  prove rules.is_part_of(review.trip, :whole_trip)
}

pub proof fn no_reserve_day_relies_on_a_lost_sled(review: Review, finding: Finding) {
  require review.findings.has(finding)

  spec all = review.trip.plan.snowmobiles
  spec people = review.trip.plan.people.size
  spec rations = review.trip.policy.reserves
  claim if finding.scenario is :loss(_, lost) and finding.reserve_days is some(days) {
    food = all.sum(each => each.sled.food_kg.units) - all[lost].sled.food_kg.units
    stove_fuel = all.sum(each => each.sled.stove_litres.units) - all[lost].sled.stove_litres.units
    days * people * rations.food_kg_per_person_day.units <= food
      and days * people * rations.stove_litres_per_person_day.units <= stove_fuel
  }

  if finding.scenario is :loss(leg, lost) and finding.reserve_days is some(days) {
    left = rules.survivors(review.trip, lost)
    whole_days_are_packed(days, left, people, rations, rules.minutes_through(review.trip.plan, leg))
  }
}

proof fn whole_days_are_packed(
  days: Int,
  snowmobiles: [Snowmobile],
  people: Int,
  rations: Reserves,
  minutes_out: Int,
) {
  require people > 0, minutes_out >= 0
  require are_whole_days_left(days, snowmobiles, people, rations, minutes_out)
  claim days * people * rations.food_kg_per_person_day.units
    <= snowmobiles.sum(each => each.sled.food_kg.units)
  claim days * people * rations.stove_litres_per_person_day.units
    <= snowmobiles.sum(each => each.sled.stove_litres.units)
}

// Nobody is sent onto a leg that takes a skill, if everyone's training in it lapses on the way.
pub proof fn no_leg_relies_on_lapsed_training(review: Review, leg: Size, skill: Name) {
  require leg < review.trip.plan.route.size

  spec plan = review.trip.plan
  spec day = time.date(review.trip.schedule.stages[leg].window.until)
  claim if review.meets_policy() and plan.route[leg].skills.get(skill) is some(need) and need > 0 {
    any person in plan.people {
      any course in person.training {
        course.skill == skill and day <= (course.valid_through else day)
      }
    }
  }

  prove rules.is_part_of(review.trip, :leg(leg))
  spec due_back =
    review.trip.schedule.departure + rules.minutes_through(plan, plan.route.size - 1) * 1m
  prove review.trip.schedule.stages[leg].window.until <= due_back
  prove day <= time.date(due_back)
}

// The party takes leg `later` with or after leg `earlier`, and isn't at camp in between.
spec fn stays_out(plan: Plan, earlier: Int, later: Int) -> Bool {
  earlier <= later and every leg in earlier..later { plan.route[leg].to != plan.camp }
}

// From setting out on leg `crossed` until the party is back over it, if it turns at the end of
// `leg`.
spec fn until_recrossed(trip: Trip, crossed: Int, leg: Int) -> Window {
  stages = trip.schedule.stages
  minutes = trip.plan.route[crossed..leg + 1].sum(each => each.drive_minutes)
  Window { from: stages[crossed].window.from, until: stages[leg].window.until + minutes * 1m }
}

// Turning back crosses the legs from camp up to the loss, and going on those from it to camp.
pub proof fn no_return_lacks_a_current_forecast(review: Review, finding: Finding, crossed: Size) {
  require review.findings.has(finding), crossed < review.trip.plan.route.size

  claim if finding.scenario is :loss(leg, _) {
    every response in finding.responses {
      is_crossed = (response.action is :turn_back and stays_out(review.trip.plan, crossed, leg))
        or (response.action is :go_on and stays_out(review.trip.plan, leg, crossed))
      if response.works() and is_crossed {
        has_current_forecast(review.trip, crossed, review.trip.schedule.stages[leg].window.until)
      }
    }
  }

  if finding.scenario is :loss(leg, lost) {
    trip = review.trip
    if stays_out(trip.plan, crossed, leg) and rules.can_turn_back(trip, leg, lost) {
      prove rules.is_open_to_recross(trip, crossed, leg)
      prove rules.driving_minutes_of(trip.plan.route[crossed..leg + 1]) >= 0
      an_open_leg_has_a_current_forecast(trip, crossed, until_recrossed(trip, crossed, leg))
    }

    if stays_out(trip.plan, leg, crossed) and rules.can_go_on(trip, leg, lost) {
      prove rules.is_open(trip, crossed)
      an_open_leg_has_a_current_forecast(trip, crossed, trip.schedule.stages[crossed].window)
      prove rules.minutes_through(trip.plan, leg) <= rules.minutes_through(trip.plan, crossed)
      prove trip.schedule.stages[leg].window.until <= trip.schedule.stages[crossed].window.until
    }
  }
}

pub proof fn no_return_goes_through_a_hole_or_a_warning(
  review: Review,
  finding: Finding,
  crossed: Size,
  moment: Moment,
) {
  require review.findings.has(finding), crossed < review.trip.plan.route.size
  require review.trip.schedule.stages[crossed].window.from <= moment

  spec trip = review.trip
  spec as_planned = trip.schedule.stages[crossed].window
  claim if finding.scenario is :loss(leg, _) {
    every response in finding.responses {
      may_be_there = match response.action {
        :turn_back =>
          stays_out(trip.plan, crossed, leg) and moment < until_recrossed(trip, crossed, leg).until
        :go_on => stays_out(trip.plan, leg, crossed) and moment < as_planned.until
        :shelter | :travel => false
      }

      if response.works() and may_be_there { is_safe_at(trip, crossed, moment) }
    }
  }

  if finding.scenario is :loss(leg, lost) {
    if stays_out(trip.plan, crossed, leg) and rules.can_turn_back(trip, leg, lost) {
      window = until_recrossed(trip, crossed, leg)
      prove rules.is_open_to_recross(trip, crossed, leg)
      if moment < window.until { an_open_leg_is_safe(trip, crossed, window, moment) }
    }

    if stays_out(trip.plan, leg, crossed) and rules.can_go_on(trip, leg, lost) {
      prove rules.is_open(trip, crossed)
      if moment < as_planned.until { an_open_leg_is_safe(trip, crossed, as_planned, moment) }
    }
  }
}

// Petrol weighs at least 0.7 kg a litre, and stove fuel at least 0.5 kg, even if it's propane.
pub proof fn no_plan_relies_on_more_than_can_be_towed(review: Review, driven: Size) {
  require driven < review.trip.plan.snowmobiles.size

  spec limit = review.trip.plan.snowmobiles[driven].max_tow_kg.units
  spec sled = review.trip.plan.snowmobiles[driven].sled
  claim if review.meets_policy() {
    sled.loaded_kg.units <= limit
      and 10 * sled.food_kg.units + 7 * sled.fuel_litres.units + 5 * sled.stove_litres.units
        <= 10 * limit
  }
}

// Even with all of `cans` to itself, it would run dry before it had gone this far.
spec fn runs_dry(snowmobile: Snowmobile, cans: Int, metres: Int) -> Bool {
  (snowmobile.tank_litres.units + cans) * 1000 < metres * snowmobile.litres_per_100_km.units
}

proof fn cans_that_last_feed_each(snowmobiles: [Snowmobile], at: Int, metres: Int, farther: Int) {
  require 0 <= at < snowmobiles.size, metres <= farther, left_in_cans(snowmobiles, farther) >= 0
  claim not runs_dry(snowmobiles[at], snowmobiles.sum(each => each.sled.fuel_litres.units), metres)

  prove every each in snowmobiles { exact_top_up(each, farther) >= 0 }
}

pub proof fn nobody_sets_out_without_a_seat_or_the_fuel(review: Review, driven: Size) {
  require driven < review.trip.plan.snowmobiles.size

  spec all = review.trip.plan.snowmobiles
  spec metres = review.trip.plan.route.sum(leg => leg.km.units)
  claim if review.meets_policy() {
    all.sum(each => each.seats) >= review.trip.plan.people.size
      and not runs_dry(all[driven], all.sum(each => each.sled.fuel_litres.units), metres)
  }

  if review.meets_policy() {
    cans_that_last_feed_each(
      all,
      driven,
      metres,
      metres + review.trip.policy.reserves.range_km.units,
    )
  }
}

pub proof fn no_return_runs_dry_or_uses_a_lost_can(
  review: Review,
  finding: Finding,
  driven: Size,
  crossed: Size,
) {
  require review.findings.has(finding), driven < review.trip.plan.snowmobiles.size
  require crossed < review.trip.plan.route.size

  spec all = review.trip.plan.snowmobiles
  spec route = review.trip.plan.route
  claim if finding.scenario is :loss(leg, lost) and driven != lost {
    cans = all.sum(each => each.sled.fuel_litres.units) - all[lost].sled.fuel_litres.units
    out = route[..leg + 1].sum(each => each.km.units)
    every response in finding.responses {
      not response.works() or match response.action {
        :turn_back => not stays_out(review.trip.plan, crossed, leg)
          or not runs_dry(
            all[driven],
            cans,
            out + route[crossed..leg + 1].sum(each => each.km.units),
          )
        :go_on => not stays_out(review.trip.plan, leg, crossed)
          or not runs_dry(all[driven], cans, route[..crossed + 1].sum(each => each.km.units))
        :shelter => true
        :travel => false
      }
    }
  }

  if finding.scenario is :loss(leg, lost) and driven != lost {
    left = rules.survivors(review.trip, lost)
    at = if driven < lost { driven } else { driven - 1 }
    reserve = review.trip.policy.reserves.range_km.units
    prove left[at] == all[driven]
    prove left.sum(each => each.sled.fuel_litres.units)
      == all.sum(each => each.sled.fuel_litres.units) - all[lost].sled.fuel_litres.units
    if stays_out(review.trip.plan, crossed, leg) and rules.can_turn_back(review.trip, leg, lost) {
      back = rules.metres_of(route[..leg + 1]) + rules.metres_of(route[crossed..leg + 1])
      cans_that_last_feed_each(
        left,
        at,
        back,
        rules.metres_turning_back(review.trip, leg) + reserve,
      )
    }

    if stays_out(review.trip.plan, leg, crossed) and rules.can_go_on(review.trip, leg, lost) {
      on = rules.metres_of(route[..crossed + 1])
      cans_that_last_feed_each(left, at, on, rules.metres_going_on(review.trip, leg) + reserve)
    }
  }
}

// What's eaten and burned on the way out counts too, in a storm as after a loss.
pub proof fn no_reserve_day_outlasts_the_supplies(review: Review, finding: Finding) {
  require review.findings.has(finding)

  spec all = review.trip.plan.snowmobiles
  spec rations = review.trip.policy.reserves
  claim if finding.scenario is :storm(leg) | :loss(leg, _)
      and finding.reserve_days is some(days)
      and days > 0 {
    route = review.trip.plan.route
    at_camp = if route[leg].to == review.trip.plan.camp { route[leg].stop_minutes } else { 0 }
    out = route[..leg + 1].sum(each => each.drive_minutes + each.stop_minutes) - at_camp
    person_minutes = review.trip.plan.people.size * (out + days * 1440)
    person_minutes * rations.food_kg_per_person_day.units
        <= 1440 * all.sum(each => each.sled.food_kg.units)
      and person_minutes * rations.stove_litres_per_person_day.units
        <= 1440 * all.sum(each => each.sled.stove_litres.units)
  }

  if finding.scenario is :storm(leg) | :loss(leg, _)
      and finding.reserve_days is some(days)
      and days > 0 {
    left = if finding.scenario is :loss(_, lost) { rules.survivors(review.trip, lost) } else { all }
    people = review.trip.plan.people.size
    minutes_out = rules.minutes_through(review.trip.plan, leg)

    // Without this step, the search takes much longer.
    prove are_whole_days_left(days, left, people, rations, minutes_out)
  }
}
