// Tests a field party's travel plan against the camp's rules.
//
// This is all that another project can import. Each type is explained in its own module in src/.

pub module

import ./src/amount
import ./src/coverage
import ./src/departures
import ./src/finding
import ./src/missing
import ./src/party_gap
import ./src/plan
import ./src/policy
import ./src/report
import ./src/review
import ./src/schedule
import ./src/trip
import ./src/units
import ./src/weather

// The camp's rules.
pub type Policy = policy.Policy
pub type WeatherLimits = policy.WeatherLimits
pub type Reserves = policy.Reserves

// A party's plan.
pub type Plan = plan.Plan
pub type People = plan.People
pub type Person = plan.Person
pub type Training = plan.Training
pub type Snowmobiles = plan.Snowmobiles
pub type Snowmobile = plan.Snowmobile
pub type Sled = plan.Sled
pub type Route = plan.Route
pub type Leg = plan.Leg
pub type Forecast = plan.Forecast

// The numbers and names that those are written in.
pub type Thousandths = units.Thousandths
pub type Tenths = units.Tenths
pub type Quantity = units.Quantity
pub type PositiveQuantity = units.PositiveQuantity
pub type Celsius = units.Celsius
pub type Consumption = units.Consumption
pub type Count = units.Count
pub type PositiveCount = units.PositiveCount
pub type Name = units.Name

// A review, and what it finds.
pub type Review = review.Review
pub type Shortfall = missing.Shortfall
pub type PartyGap = party_gap.PartyGap
pub type Finding = finding.Finding
pub type Scenario = finding.Scenario
pub type Response = finding.Response
pub type Action = finding.Action
pub type Obstacle = finding.Obstacle
pub type Hazard = weather.Hazard
pub type Amount = amount.Amount
pub type Resource = amount.Resource
pub type Coverage = coverage.Coverage

// A search for the times at which the party could leave.
pub type Departures = departures.Departures
pub type DepartureWindow = departures.DepartureWindow
pub type SearchHours = departures.SearchHours

// The plan as it was scheduled.
pub type Trip = trip.Trip
pub type Schedule = schedule.Schedule
pub type Stage = schedule.Stage
pub type Outing = schedule.Outing
pub type Window = schedule.Window

// Gives the verdict, the weakest point, what's missing, and the scenarios that fail or all of them.
pub fn render(reviewed: Review, lists_all: Bool = false) -> Text {
  report.render(reviewed, lists_all)
}

// Gives the same for the review that was searched from, along with the departures that pass.
pub fn render_with_departures(found: Departures, lists_all: Bool = false) -> Text {
  report.render_with_departures(found, lists_all)
}

// The next four give parts of that text, with no indent or line ending. As it does, they replace
// any control characters in names.

// Such as "berths" or "people trained in first aid".
pub fn resource_name(resource: Resource) -> Text { report.printable(report.label(resource)) }

// Such as "berths: 1 more, not on Red or its sled". The shortfall has to be one of this review's.
pub fn shortfall_line(reviewed: Review, shortfall: Shortfall) -> Text {
  report.printable(report.shortfall_line(reviewed.trip.plan, shortfall))
}

// Such as "the party due back by 2027-05-14 17:30 UTC". The gap has to be one of this review's.
pub fn gap_line(reviewed: Review, gap: PartyGap) -> Text {
  party_gap.gap_line(reviewed.trip.plan, gap)
}

// Such as "Storm on leg 3 (Radar to Camp)". The scenario has to be one of this review's, or of a
// search from it.
pub fn scenario_title(reviewed: Review, scenario: Scenario) -> Text {
  report.printable(report.title(reviewed.trip.plan, scenario))
}
