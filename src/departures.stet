// When the party could leave: the plan is reviewed again as leaving at each minute.
import ./finding { Finding }
import ./plan { Plan }
import ./review { Review }

pub type SearchHours = Int where 1 <= it <= 72

// An unbroken run of minutes at which the plan passes, from the first to the last.
pub data DepartureWindow {
  first: Moment,
  last: Moment,
  a_minute_later: Finding?,  // The weakest point of leaving then, or none if the search ends here.
}

pub type Departures {
  pub readonly review: Review,  // This is of the departure that was planned.
  pub readonly windows: List<DepartureWindow>,  // The earliest is first.
  pub readonly forecasts_allow_some: Bool,  // Some minute has every leg of the ordinary trip open.
}

// Tries each whole UTC minute from the time of the review to `hours` later, both included.
pub fn Departures.new(take review: Review, hours: SearchHours) -> Departures {
  var windows = List<DepartureWindow>(), forecasts_allow_some = false
  var open: DepartureWindow? = none
  for minute in minutes_to_try(review.trip.schedule.reviewed, hours) {
    trial = leaving_at(review, minute)
    if forecasts_allow(trial) { forecasts_allow_some = true }
    if trial.meets_policy() {
      open = DepartureWindow { first: open?.first else minute, last: minute, a_minute_later: none }
    } else if open.take() is some(window) {
      windows.push(DepartureWindow { ..window, a_minute_later: trial.weakest() })
    }
  }

  if open is some(window) { windows.push(window) }
  Departures { review, windows, forecasts_allow_some }
}

fn minutes_to_try(now: Moment, hours: SearchHours) -> List<Moment> {
  first = now.micros().ceil_div(1m.micros())
  last = (now + hours * 1h).micros().floor_div(1m.micros())
  List.filled_by(last - first + 1, n => Moment.from_seconds((first + n) * 60))
}

fn leaving_at(review: Review, departure: Moment) -> Review {
  trip = review.trip
  Review(trip.policy, Plan { ..trip.plan, departure }, trip.schedule.reviewed)
}

fn forecasts_allow(review: Review) -> Bool {
  review.findings.all(each => each.scenario is not :leg(_) or each.responses[0].obstacle is none)
}
