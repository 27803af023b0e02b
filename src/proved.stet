// The harms that must never happen, as the party would put them. The claims use none of the terms
// in rules.stet, so that they can't share a mistake with it.
import time
import ./finding { Finding }
import ./review { Review }
import ./rules
import ./units { Name }

pub proof fn nobody_travels_without_a_current_forecast(review: Review, leg: Size) {
  require leg < review.trip.plan.route.size

  spec now = review.trip.schedule.reviewed
  claim if review.meets_policy() {
    review.trip.plan.route[leg].forecast is some(forecast)
      and forecast.issued <= now <= forecast.valid_until
      and now - forecast.issued <= review.trip.policy.weather.max_forecast_age_hours * 1h
  }

  prove rules.is_part_of(review.trip, :leg(leg))
}

pub proof fn no_return_leaves_anyone_behind(review: Review, finding: Finding) {
  require review.findings.has(finding)

  spec all = review.trip.plan.snowmobiles
  claim if finding.scenario is :loss(_, lost) {
    every response in finding.responses {
      if response.works() and response.action is not :shelter {
        all.sum(each => each.seats) - all[lost].seats >= review.trip.plan.people.size
      }
    }
  }
}

pub proof fn no_breakdown_leaves_anyone_in_the_open(review: Review, lost: Size) {
  require lost < review.trip.plan.snowmobiles.size

  spec all = review.trip.plan.snowmobiles
  spec people = review.trip.plan.people.size
  claim if review.meets_policy() {
    all.sum(each => each.seats) - all[lost].seats >= people
      or all.sum(each => each.sled.berths) - all[lost].sled.berths >= people
  }

  prove rules.is_part_of(review.trip, :loss(0, lost))
}

pub proof fn no_reserve_day_relies_on_a_lost_sled(review: Review, finding: Finding) {
  require review.findings.has(finding)

  spec all = review.trip.plan.snowmobiles
  spec people = review.trip.plan.people.size
  spec rations = review.trip.policy.reserves
  claim if finding.scenario is :loss(_, lost) and finding.reserve_days is some(days) {
    food = all.sum(each => each.sled.food_kg.units) - all[lost].sled.food_kg.units
    stove_fuel = all.sum(each => each.sled.stove_litres.units) - all[lost].sled.stove_litres.units
    days * people * rations.food_kg_per_person_day.units <= food
      and days * people * rations.stove_litres_per_person_day.units <= stove_fuel
  }
}

// Nobody is sent onto a leg that takes a skill, if everyone's training in it lapses on the way.
pub proof fn no_leg_relies_on_lapsed_training(review: Review, leg: Size, skill: Name) {
  require leg < review.trip.plan.route.size

  spec plan = review.trip.plan
  spec day = time.date(review.trip.schedule.stages[leg].window.until)
  claim if review.meets_policy() and plan.route[leg].skills.get(skill) is some(need) and need > 0 {
    any person in plan.people {
      any course in person.training {
        course.skill == skill and day <= (course.valid_through else day)
      }
    }
  }

  prove rules.is_part_of(review.trip, :leg(leg))
  spec due_back = review.trip.schedule.departure + rules.minutes_of(plan.route) * 1m
  prove review.trip.schedule.stages[leg].window.until <= due_back
  prove day <= time.date(due_back)
}
