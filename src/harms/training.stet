// No plan counts on training that has run out.
import time
import ../review { Review }
import ../rules
import ../units { Name }

// Nobody is sent onto a leg that takes a skill, if everyone's training in it lapses on the way.
pub proof fn no_leg_relies_on_lapsed_training(review: Review, leg: Size, skill: Name) {
  require leg < review.trip.plan.route.size

  spec plan = review.trip.plan
  spec day = time.date(review.trip.schedule.stages[leg].window.until)
  claim if review.meets_policy() and plan.route[leg].skills.get(skill) is some(need) and need > 0 {
    any person in plan.people {
      any course in person.training {
        course.skill == skill and day <= (course.valid_through else day)
      }
    }
  }

  prove rules.is_part_of(review.trip, :leg(leg))
  spec due_back =
    review.trip.schedule.departure + rules.minutes_through(plan, plan.route.size - 1) * 1m
  prove review.trip.schedule.stages[leg].window.until <= due_back
  prove day <= time.date(due_back)
}
