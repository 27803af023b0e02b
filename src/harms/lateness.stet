// Nobody is let out on a trip that would have them back too late.
import ../plan { Plan }
import ../review { Review }
import ../trip { Trip }

pub proof fn no_drive_or_stop_is_left_out_of_the_trip(trip: Trip) {
  spec minutes = trip.plan.route.sum(leg => leg.drive_minutes + leg.stop_minutes)
  claim trip.schedule.last_stage().window.until == trip.schedule.departure + minutes * 1m
}

// A party that leaves then, and makes every drive and every stop, misses `back_by`.
pub spec fn is_out_too_long(plan: Plan, leaves: Moment) -> Bool {
  minutes = plan.route.sum(leg => leg.drive_minutes + leg.stop_minutes)
  plan.back_by is some(back_by) and back_by < leaves + minutes * 1m
}

pub proof fn a_late_trip_fails_and_is_the_weakest_point(review: Review) {
  require is_out_too_long(review.trip.plan, review.trip.schedule.departure)
  claim not review.meets_policy()
  claim review.weakest().scenario is :whole_trip

  // Being late covers none of the need, and the first finding wins any tie.
  prove review.findings[0].responses[0].minutes_late > 0
}
