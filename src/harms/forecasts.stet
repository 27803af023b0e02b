// Nobody is sent into weather that isn't forecast, or that a forecast warns of.
import ../finding { Finding }
import ../plan { Forecast, Leg, Plan }
import ../policy { WeatherLimits }
import ../review { Review }
import ../rules
import ../schedule { Schedule, Window }
import ../trip { Trip }
import ../weather

spec fn given_for(leg: Leg) -> [Forecast] {
  several = leg.forecasts else []
  if leg.forecast is some(one) { several + [one] } else { several }
}

spec fn is_for(forecast: Forecast, moment: Moment) -> Bool {
  forecast.valid_from <= moment < forecast.valid_until
}

// The leg has a forecast for this moment, and any that's a warning or can't be trusted has been
// replaced by a later one.
spec fn is_safe_at(trip: Trip, leg: Int, moment: Moment) -> Bool {
  all = given_for(trip.plan.route[leg])
  limits = trip.policy.weather
  all.any(forecast => is_for(forecast, moment)) and every forecast in all {
    is_bad = forecast.issued > trip.schedule.reviewed
      or trip.schedule.departure - forecast.issued > limits.max_forecast_age_hours * 1h
      or forecast.wind_m_s > limits.max_wind_m_s
      or forecast.visibility_km < limits.min_visibility_km
      or forecast.temperature_c < limits.min_temperature_c
    if is_bad and is_for(forecast, moment) {
      any update in all { is_for(update, moment) and update.issued > forecast.issued }
    }
  }
}

// One of the leg's forecasts is current at the review, and doesn't end before `moment`.
spec fn has_current_forecast(trip: Trip, leg: Int, moment: Moment) -> Bool {
  now = trip.schedule.reviewed
  any forecast in given_for(trip.plan.route[leg]) {
    forecast.issued <= now
      and moment <= forecast.valid_until
      and now - forecast.issued <= trip.policy.weather.max_forecast_age_hours * 1h
  }
}

pub proof fn nobody_travels_without_a_current_forecast(review: Review, leg: Size, moment: Moment) {
  require leg < review.trip.plan.route.size

  // There's no hole and no warning at any moment when the party is on the leg.
  spec on_leg = review.trip.schedule.stages[leg].window
  claim if review.meets_policy() and on_leg.from <= moment < on_leg.until {
    is_safe_at(review.trip, leg, moment)
  }

  // That relies on the schedule, and says nothing of a leg that's given no time. This holds
  // whatever the schedule's times are: some forecast is current at the review, and isn't over.
  claim if review.meets_policy() {
    has_current_forecast(review.trip, leg, review.trip.schedule.reviewed)
  }

  prove rules.is_part_of(review.trip, :leg(leg))
  if review.meets_policy() {
    an_open_leg_is_safe_and_current(review.trip, leg, on_leg, moment)
  }
}

// The party takes leg `later` with or after leg `earlier`, and isn't at camp in between.
pub spec fn stays_out(plan: Plan, earlier: Int, later: Int) -> Bool {
  earlier <= later and every leg in earlier..later { plan.route[leg].to != plan.camp }
}

// From setting out on leg `crossed` until the party is back over it, if it turns at the end of
// `leg`.
spec fn until_recrossed(trip: Trip, crossed: Int, leg: Int) -> Window {
  stages = trip.schedule.stages
  minutes = trip.plan.route[crossed..leg + 1].sum(each => each.drive_minutes)
  Window { from: stages[crossed].window.from, until: stages[leg].window.until + minutes * 1m }
}

// Turning back crosses the legs from camp up to the loss, and going on those from it to camp.
pub proof fn no_return_lacks_a_current_forecast(
  review: Review,
  finding: Finding,
  crossed: Size,
  moment: Moment,
) {
  require review.findings.has(finding), crossed < review.trip.plan.route.size

  // There's no hole and no warning at any moment when the party may be on a leg that it crosses.
  spec trip = review.trip
  spec as_planned = trip.schedule.stages[crossed].window
  claim if finding.scenario is :loss(leg, _) and as_planned.from <= moment {
    every response in finding.responses {
      may_be_there = match response.action {
        :turn_back =>
          stays_out(trip.plan, crossed, leg) and moment < until_recrossed(trip, crossed, leg).until
        :go_on => stays_out(trip.plan, leg, crossed) and moment < as_planned.until
        :shelter | :travel => false
      }

      if response.works() and may_be_there { is_safe_at(trip, crossed, moment) }
    }
  }

  // That too says nothing of a leg that's given no time. However long the crossing is taken to be,
  // some forecast is current at the review, and isn't over by the time of the loss.
  claim if finding.scenario is :loss(leg, _) {
    every response in finding.responses {
      is_crossed = (response.action is :turn_back and stays_out(trip.plan, crossed, leg))
        or (response.action is :go_on and stays_out(trip.plan, leg, crossed))
      if response.works() and is_crossed {
        has_current_forecast(trip, crossed, trip.schedule.stages[leg].window.until)
      }
    }
  }

  if finding.scenario is :loss(leg, lost) {
    if stays_out(trip.plan, crossed, leg) and rules.can_turn_back(trip, leg, lost) {
      prove rules.is_open_to_recross(trip, crossed, leg)
      prove rules.driving_minutes_of(trip.plan.route[crossed..leg + 1]) >= 0
      an_open_leg_is_safe_and_current(trip, crossed, until_recrossed(trip, crossed, leg), moment)
    }

    if stays_out(trip.plan, leg, crossed) and rules.can_go_on(trip, leg, lost) {
      prove rules.is_open(trip, crossed)
      an_open_leg_is_safe_and_current(trip, crossed, as_planned, moment)
      prove rules.minutes_through(trip.plan, leg) <= rules.minutes_through(trip.plan, crossed)
      prove trip.schedule.stages[leg].window.until <= as_planned.until
    }
  }
}

// A warning that's only for times before it was issued is misdated, and would go unheeded.
pub proof fn no_forecast_is_only_for_the_past(plan: Plan, leg: Size, forecast: Forecast) {
  require leg < plan.route.size, given_for(plan.route[leg]).has(forecast)
  claim any moment: Moment { forecast.issued <= moment and is_for(forecast, moment) }
}

pub proof fn no_order_of_forecasts_opens_or_closes_a_leg(
  listed: [Forecast],
  reordered: [Forecast],
  limits: WeatherLimits,
  schedule: Schedule,
  window: Window,
) {
  require is_permutation(listed, reordered)
  claim weather.hazards(listed, limits, schedule, window).is_empty()
    == weather.hazards(reordered, limits, schedule, window).is_empty()
}

proof fn an_open_leg_is_safe(trip: Trip, leg: Size, window: Window, moment: Moment) {
  require leg < trip.plan.route.size, rules.is_open_during(trip, leg, window)
  require window.from <= moment < window.until
  claim is_safe_at(trip, leg, moment)

  all = given_for(trip.plan.route[leg])
  tick = weather.tick_of(moment) + 1
  prove all == rules.forecasts_of(trip.plan.route[leg])
  prove weather.is_during(window, tick)
}

proof fn an_open_leg_is_safe_and_current(trip: Trip, leg: Size, window: Window, moment: Moment) {
  require leg < trip.plan.route.size, rules.is_open_during(trip, leg, window)
  claim if window.from <= moment < window.until { is_safe_at(trip, leg, moment) }
  claim has_current_forecast(trip, leg, window.until)

  if window.from <= moment < window.until { an_open_leg_is_safe(trip, leg, window, moment) }

  // The current one is the one that was issued last, of those for the end of the window.
  end = window.until - 1us
  prove window.from < window.until
  an_open_leg_is_safe(trip, leg, window, end)
  all = given_for(trip.plan.route[leg])
  latest = all.filter(forecast => is_for(forecast, end)).max_by(forecast => forecast.issued)
  prove latest is some(ruler)
    and all.has(ruler)
    and is_for(ruler, end)
    and every other in all { not is_for(other, end) or other.issued <= ruler.issued }
}
