import ./generated { Case }
import ./samples { afternoon_gale, at, calm, radar_trip, radar_trip_with, review_of, windy }

fn Departures.spans(self) -> List<(Moment, Moment)> {
  @windows.map(window => (window.first, window.last))
}

test "only whole minutes are tried, and both ends are included" {
  expect Departures(review_of(radar_trip()), 2).spans() == [(at("08:00"), at("10:00"))]
  expect Departures(review_of(radar_trip(), at("08:00") + 1us), 2).spans()
    == [(at("08:01"), at("10:00"))]
  expect Departures(review_of(radar_trip(), at("08:00") - 1us), 2).spans()
    == [(at("08:00"), at("09:59"))]
}

test "the departure that was planned changes no window" {
  moved = Plan { ..afternoon_gale(), departure: at("10:00") + each(-100h, 30s, 100h) }
  expect Departures(review_of(moved), 24).windows
    == Departures(review_of(afternoon_gale()), 24).windows
}

test "a single minute is a window" {
  expect Departures(review_of(radar_trip_with([calm("12:00", "15:30")])), 24).spans()
    == [(at("10:00"), at("10:00"))]
}

test "a window that reaches the last minute ends with the search, though the next would fail" {
  expect Departures(review_of(afternoon_gale(), at("07:30")), 1).windows
    == [DepartureWindow { first: at("07:30"), last: at("08:30"), a_minute_later: none }]
}

test "a forecast that's dated after the review stays so, however late the party leaves" {
  found = Departures(review_of(radar_trip_with([calm("06:00", "24:00", issued: "08:01")])), 24)
  expect found.windows.is_empty() and not found.forecasts_allow_some
}

test "the forecasts can allow a departure that a leg's skills don't" {
  var plan = radar_trip()
  plan.people[2].training = []
  found = Departures(review_of(plan), 1)
  expect found.windows.is_empty() and found.forecasts_allow_some
}

test "the forecasts allow no departure if the legs are only open for different ones" {
  var plan = radar_trip_with([windy("06:00", "14:00"), calm("14:00", "24:00")])
  plan.route[0].forecast = calm("06:00", "13:59")
  expect not Departures(review_of(plan), 24).forecasts_allow_some
}

// Most generated plans fail at any time, so this takes the next that passes as planned.
fn passing_case(seed: u64) -> Case {
  var next = seed
  while not Case(next).review().meets_policy() { next = next +% 1 }
  Case(next)
}

test "the windows agree with a review of each minute" (seed: u64, passes_as_planned: Bool) {
  case = if passes_as_planned { passing_case(seed) } else { Case(seed) }
  found = Departures(case.review(), 3)
  minutes = List
    .filled_by(182, n => case.now.round_down(1m) + n * 1m)
    .filter(minute => case.now <= minute <= case.now + 3h)
  reviews =
    minutes.map(departure => Case { ..case, plan: Plan { ..case.plan, departure } }.review())

  var expected = List<DepartureWindow>(), done = 0
  for run in reviews.chunks_by(each => each.meets_policy()) {
    done += run.size
    if not run[0].meets_policy() { continue }
    expected.push(DepartureWindow {
      first: minutes[done - run.size],
      last: minutes[done - 1],
      a_minute_later: reviews.get(done)?.weakest(),
    })
  }

  expect found.windows == expected
  expect found.forecasts_allow_some == reviews.any(
    each => each.findings[1..case.plan.route.size + 1].all(leg => leg.responses[0].obstacle is none)
  )
}

test "back_by stays fixed while the departure moves" {
  morning = (at("08:00"), at("08:30"))
  expect Departures(review_of(samples.back_by("22:00", afternoon_gale())), 24).spans()
    == [morning, (at("14:00"), at("14:00"))]
  expect Departures(review_of(samples.back_by("21:59", afternoon_gale())), 24).spans() == [morning]
}

test "the forecasts can allow a departure that back_by doesn't" {
  found = Departures(review_of(samples.back_by("15:59")), 24)
  expect found.windows.is_empty() and found.forecasts_allow_some
}
