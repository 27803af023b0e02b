// Puts a review into words for the camp's manager.
import printf
import ./amount { Amount, Resource }
import ./clock_time { clock_time }
import ./departures { DepartureWindow, Departures }
import ./finding { Finding, Obstacle, Response, Scenario }
import ./missing { Shortfall }
import ./party_gap { gap_line }
import ./plan { Plan }
import ./review { Review }
import ./units { Thousandths }

// Gives the verdict, the weakest point, what's missing, and the scenarios that fail or all of them.
pub fn render(review: Review, lists_all: Bool = false) -> Text { compose(review, [], lists_all) }

// Gives the same for the departure that was planned, along with the departures that pass.
pub fn render_with_departures(found: Departures, lists_all: Bool = false) -> Text {
  compose(found.review, departure_lines(found), lists_all)
}

fn compose(review: Review, when_to_leave: [Text], lists_all: Bool) -> Text {
  plan = review.trip.plan
  shortfalls = review.shortfalls()
  lines = verdict(review)
    + section("Departures that pass", when_to_leave)
    + weakest_point(review)
    + what_is_missing(plan, shortfalls)
    + party_gaps(review, follows_a_list: not shortfalls.is_empty())
    + section(
      if lists_all { "All scenarios" } else { "Failed scenarios" },
      review.findings
        .filter(finding => lists_all or not finding.passes())
        .flat_map(finding => finding_lines(plan, finding)),
    )

  lines.map(line => printable(line) + "\n").join("")
}

// A name with a line break in it could otherwise forge a line of the report.
pub fn printable(line: Str) -> Text { printf.replace_control_chars(line) }

fn verdict(review: Review) -> List<Text> {
  schedule = review.trip.schedule
  tested = review.findings.size
  failed = review.findings.count(finding => not finding.passes())
  overdue = if schedule.departure > review.trip.plan.departure {
    " (later than planned)"
  } else {
    ""
  }

  due_back = schedule.last_stage().window.until
  [
    if review.meets_policy() {
      "PASS: the plan meets camp policy in all {tested} scenarios."
    } else {
      "FAIL: the plan breaks camp policy in {failed} of {tested} scenarios."
    },
    "Leaves {clock_time(schedule.departure)}{overdue}, due back {clock_time(due_back)}.",
  ]
}

fn departure_lines(found: Departures) -> List<Text> {
  if not found.windows.is_empty() {
    found.windows.flat_map(window => window_lines(found.review.trip.plan, window))
  } else if found.forecasts_allow_some {
    ["None, though the forecasts allow some."]
  } else {
    ["None, and the forecasts allow none."]
  }
}

fn window_lines(plan: Plan, window: DepartureWindow) -> List<Text> {
  span = "{clock_time(window.first)} to {clock_time(window.last)}"
  weakest = window.a_minute_later else return ["{span}, where the search ends."]
  ["{span}. A minute later:"] + finding_lines(plan, weakest).map(line => "  {line}")
}

fn weakest_point(review: Review) -> List<Text> {
  weakest = review.weakest()
  var lines = finding_lines(review.trip.plan, weakest)
  if weakest.passes() {
    scarcest = weakest.best_response().scarcest()
      else panic("the weakest point of a plan that passes uses some supply")
    percent = scarcest.coverage().percent() else panic("the ordinary trip's fuel is never ample")
    lines.push("  least to spare: {balance(scarcest)}, {percent}% of the need")
  }

  section("Weakest point", lines)
}

fn what_is_missing(plan: Plan, shortfalls: [Shortfall]) -> List<Text> {
  var lines = shortfalls.map(each => shortfall_line(plan, each))
  if shortfalls.any(each => each.resource.goes_on_a_sled()) {
    lines.push("That adds weight. Review the plan again with each sled's new loaded_kg.")
  }

  section("Missing", lines)
}

fn party_gaps(review: Review, follows_a_list: Bool) -> List<Text> {
  warning = if follows_a_list { "That won't be enough. " } else { "" }
  section(
    "{warning}Review the plan again once it has",
    review.party_gaps().map(gap => gap_line(review.trip.plan, gap)),
  )
}

fn section(title: Str, lines: [Text]) -> List<Text> {
  if lines.is_empty() { [] } else { ["", "{title}:"] + lines.map(line => "  {line}") }
}

pub fn shortfall_line(plan: Plan, shortfall: Shortfall) -> Text {
  var what = "{label(shortfall.resource)}: {measure(shortfall.resource, shortfall.missing)} more"
  if shortfall.resource is :fuel { what.add(" in cans") }
  lost = shortfall.without else return what
  "{what}, not on {plan.snowmobiles[lost].name} or its sled"
}

fn finding_lines(plan: Plan, finding: Finding) -> List<Text> {
  var heading =
    "{title(plan, finding.scenario)}: {if finding.passes() { "passes" } else { "FAILS" }}"
  if finding.reserve_days is some(days) {
    heading.add(", with supplies for {days.with_noun("day", "days")}")
  }

  [heading] + finding.responses.map(each => "  {each.action.description}: {outcome(each)}")
}

pub fn title(plan: Plan, scenario: Scenario) -> Text {
  match scenario {
    :whole_trip => "Ordinary trip"
    :leg(leg) => "Ordinary trip on {leg_name(plan, leg)}"
    :loss(leg, lost) => "Loss of {plan.snowmobiles[lost].name} on {leg_name(plan, leg)}"
    :storm(leg) => "Storm on {leg_name(plan, leg)}"
  }
}

fn leg_name(plan: Plan, leg: Size) -> Text {
  from = if leg == 0 { plan.camp } else { plan.route[leg - 1].to }
  "leg {leg + 1} ({from} to {plan.route[leg].to})"
}

fn outcome(response: Response) -> Text {
  if response.works() { return "yes" }
  var reasons = response.shortages().map(balance)
  if response.obstacle is some(obstacle) { reasons.push(obstacle_text(obstacle)) }
  if response.minutes_late > 0 { reasons.push(lateness_text(response.minutes_late)) }
  "no; {reasons.join("; ")}"
}

fn obstacle_text(obstacle: Obstacle) -> Text {
  "leg {obstacle.leg + 1}: {obstacle.hazards.map(hazard => hazard.description).join(", ")}"
}

fn lateness_text(minutes: Size) -> Text {
  "due back {minutes} {if minutes == 1 { "minute" } else { "minutes" }} late"
}

fn balance(amount: Amount) -> Text {
  resource = amount.resource
  "{label(resource)} (has {measure(resource, amount.have)}, needs {measure(resource, amount.need)})"
}

pub fn label(resource: Resource) -> Text {
  match resource {
    :seats => "seats"
    :drivers => "drivers"
    :skill(skill) => "people trained in {skill}"
    :towing(snowmobile) => "towing capacity of {snowmobile}"
    :fuel => "fuel"
    :berths => "berths"
    :stoves => "stoves"
    :food => "food"
    :stove_fuel => "stove fuel"
  }
}

fn measure(resource: Resource, count: Int) -> Text {
  thousandths = Thousandths.units(count).text().without_trailing_zeros()
  match resource {
    :fuel | :stove_fuel => "{thousandths} L"
    :food | :towing(_) => "{thousandths} kg"
    :seats | :drivers | :skill(_) | :berths | :stoves => "{count}"
  }
}
