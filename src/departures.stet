// When the party could leave: the plan is reviewed again as leaving at each minute.
import ./finding { Finding }
import ./harms/lateness { a_late_trip_fails_and_is_the_weakest_point, is_out_too_long }
import ./plan { Plan }
import ./review { Review }
import ./rules

pub type SearchHours = Int where 1 <= it <= 72

// An unbroken run of minutes at which the plan passes, from the first to the last.
pub data DepartureWindow {
  first: Moment,
  last: Moment,
  a_minute_later: Finding?,  // The weakest point of leaving then, or none if the search ends here.
}

pub type Departures {
  pub readonly review: Review,  // This is of the departure that was planned.
  pub readonly windows: List<DepartureWindow>,  // The earliest is first.
  pub readonly forecasts_allow_some: Bool,  // Some minute has every leg of the ordinary trip open.
}

// Tries each whole UTC minute from the time of the review to `hours` later, both included.
pub fn Departures.new(review: Review, hours: SearchHours) -> Departures {
  spec now = review.trip.schedule.reviewed
  claim identical(result.review, review)
  claim every minute: Moment {
    if is_tried(now, hours, minute) {
      is_in_any(result.windows, minute) == leaving_at(review, minute).meets_policy()
    }
  }

  claim every window in result.windows {
    is_tried(now, hours, window.first) and is_tried(now, hours, window.last)
  }

  // No time in a window has the party due back after its `back_by`.
  claim every window in result.windows {
    every leaves: Moment {
      if leaves <= window.last { not is_out_too_long(review.trip.plan, leaves) }
    }
  }

  claim result.forecasts_allow_some == any minute: Moment {
    is_tried(now, hours, minute) and forecasts_allow(leaving_at(review, minute))
  }

  var windows = List<DepartureWindow>(), forecasts_allow_some = false
  var open: DepartureWindow? = none
  minutes = minutes_to_try(review.trip.schedule.reviewed, hours)
  for at, minute in minutes {
    invariant every window in windows {
      at > 0
        and window.last <= minutes[at - 1]
        and is_tried(now, hours, window.first)
        and is_tried(now, hours, window.last)
        and not is_out_too_long(review.trip.plan, window.last)
    }

    invariant if open is some(window) {
      at > 0
        and window.first <= window.last
        and window.last == minutes[at - 1]
        and is_tried(now, hours, window.first)
        and not is_out_too_long(review.trip.plan, window.last)
    }

    invariant every done in minutes[..at] {
      leaving_at(review, done).meets_policy()
        == (is_in_any(windows, done) or (open is some(window) and window.first <= done))
    }

    invariant forecasts_allow_some
      == any done in minutes[..at] { forecasts_allow(leaving_at(review, done)) }

    trial = leaving_at(review, minute)
    prove if is_out_too_long(review.trip.plan, minute) { not trial.meets_policy() } by {
      a_late_trip_fails_and_is_the_weakest_point(trial)
    }

    if forecasts_allow(trial) { forecasts_allow_some = true }
    if trial.meets_policy() {
      open = DepartureWindow { first: open?.first else minute, last: minute, a_minute_later: none }
    } else if open.take() is some(window) {
      windows.push(DepartureWindow { ..window, a_minute_later: trial.weakest() })
    }
  }

  if open is some(window) { windows.push(window) }
  Departures { review, windows, forecasts_allow_some }
}

fn minutes_to_try(now: Moment, hours: SearchHours) -> List<Moment> {
  claim every minute: Moment { result.has(minute) == is_tried(now, hours, minute) }
  claim every later in 0..result.size {
    every earlier in 0..later { result[earlier] < result[later] }
  }

  first = now.micros().ceil_div(1m.micros())
  last = (now + hours * 1h).micros().floor_div(1m.micros())
  minutes = List.filled_by(last - first + 1, n => Moment.from_seconds((first + n) * 60))
  prove every minute: Moment {
    if is_tried(now, hours, minute) { minutes.get(minute.micros() / 60_000_000 - first) == minute }
  }

  minutes
}

fn leaving_at(review: Review, departure: Moment) -> Review {
  claim identical(result.trip.policy, review.trip.policy)
    and identical(result.trip.plan, Plan { ..review.trip.plan, departure })
    and result.trip.schedule.reviewed == review.trip.schedule.reviewed
    and result.trip.schedule.departure == max(departure, review.trip.schedule.reviewed)

  trip = review.trip
  Review(trip.policy, Plan { ..trip.plan, departure }, trip.schedule.reviewed)
}

fn forecasts_allow(review: Review) -> Bool {
  claim result == every leg in 0..review.trip.plan.route.size { rules.is_open(review.trip, leg) }

  prove every leg in 0..review.trip.plan.route.size {
    any finding in review.findings { finding.scenario == :leg(leg) }
  } by {
    prove rules.is_part_of(review.trip, :leg(leg))
  }

  review.findings.all(each => each.scenario is not :leg(_) or each.responses[0].obstacle is none)
}

spec fn is_tried(now: Moment, hours: Int, minute: Moment) -> Bool {
  now <= minute <= now + hours * 1h and minute.micros() % 60_000_000 == 0
}

spec fn is_in_any(windows: [DepartureWindow], minute: Moment) -> Bool {
  any window in windows { window.first <= minute <= window.last }
}
