// Imports the library by its name, and so sees only what another project would.
import departure_review { Departures, Plan, Policy, Review, Shortfall, Sled }
import departure_review { gap_line, resource_name, scenario_title, shortfall_line }
import time

const policy_json: [u8] = embed "../examples/policy.json"
const plan_json: [u8] = embed "../examples/radar-trip.json"
const gale_json: [u8] = embed "../examples/afternoon-gale.json"
const late_json: [u8] = embed "../examples/late-return.json"
const readme: [u8] = embed "../README.md"

fn review_of(plan: Plan) -> Review {
  now = time.parse("2027-05-14T08:00:00Z") else panic("not a time")
  Review(Policy.from_json(policy_json), plan, now)
}

test "another project can change a plan, review it and read the results" {
  var plan = Plan.from_json(plan_json)
  plan.snowmobiles[1].sled = Sled { ..plan.snowmobiles[1].sled, food_kg: 5.5 }
  review = review_of(plan)

  expect not review.meets_policy()
  expect review.weakest().scenario == :loss(2, 0)
  expect review.weakest().coverage().percent() == 98
  expect review.shortfalls() == [Shortfall { without: 0, resource: :food, missing: 100 }]
  expect review.party_gaps() == []
  expect departure_review.render(review).starts_with("FAIL: ")
}

test "another project can name what a loss lacks, and the loss" {
  var plan = Plan.from_json(plan_json)
  plan.snowmobiles[1].sled.berths = 2
  review = review_of(plan)

  expect review.shortfalls()
      .map(each => (resource_name(each.resource), shortfall_line(review, each)))
    == [("berths", "berths: 1 more, not on Red or its sled")]
  expect scenario_title(review, review.weakest().scenario)
    == "Loss of Red on leg 1 (Camp to Weather mast)"
}

test "another project can name a skill that's missing, and the ordinary trip" {
  var plan = Plan.from_json(plan_json)
  plan.people[1].training.retain(course => course.skill != "first aid")
  review = review_of(plan)

  expect review.shortfalls()
      .map(each => (resource_name(each.resource), shortfall_line(review, each)))
    == [("people trained in first aid", "people trained in first aid: 1 more")]
  expect scenario_title(review, review.weakest().scenario) == "Ordinary trip"
}

test "another project gets the line about cans, and the resource is still named fuel" {
  var plan = Plan.from_json(plan_json)
  plan.snowmobiles[0].tank_litres = 5
  review = review_of(plan)

  expect review.shortfalls()
      .map(each => (resource_name(each.resource), shortfall_line(review, each)))
    == [("fuel", "fuel: 1 L more in cans")]
}

test "another project can ask for all of the scenarios" {
  text = departure_review.render(review_of(Plan.from_json(plan_json)), lists_all: true)
  (_, some(listed)) = text.cut_text("\nAll scenarios:\n") else panic("the scenarios aren't listed")
  headings = listed.lines().filter(line => not line.starts_with("    "))
  expect headings.size == 13
  expect headings[12] == "  Storm on leg 3 (Radar to Camp): passes, with supplies for 5 days"
}

test "another project that doesn't ask for them gets the report in README.md" {
  text = departure_review.render(review_of(Plan.from_json(plan_json)))
  expect readme.contains("```text\n{text}```")
}

test "another project can find when the party could leave, and name what fails after that" {
  review = review_of(Plan.from_json(gale_json))
  found = Departures(review, 24)

  expect found.forecasts_allow_some
  expect found.windows.map(each => (some(each.first), some(each.last))) == [
    (time.parse("2027-05-14T08:00:00Z"), time.parse("2027-05-14T08:30:00Z")),
    (time.parse("2027-05-14T14:00:00Z"), time.parse("2027-05-14T15:59:00Z")),
  ]

  failures = found.windows.filter_map(each => each.a_minute_later)
  expect failures.map(each => scenario_title(review, each.scenario))
    == ["Ordinary trip on leg 2 (Weather mast to Radar)", "Ordinary trip"]
}

test "another project gets the departures in README.md" {
  found = Departures(review_of(Plan.from_json(gale_json)), 24)
  text = departure_review.render_with_departures(found)
  expect readme.contains("```text\n{text.cut_text("\nWeakest point:").0}```")
}

test "another project can get the minutes by which the party would be late" {
  plan = Plan { ..Plan.from_json(plan_json), back_by: time.parse("2027-05-14T20:00:00Z") }
  found = Departures(review_of(plan), 24)
  failures = found.windows.filter_map(each => each.a_minute_later)
  expect failures.map(each => each.best_response().minutes_late) == [1]

  text = departure_review.render_with_departures(found)
  expect text.starts_with("""
    PASS: the plan meets camp policy in all 13 scenarios.
    Leaves 2027-05-14 10:00 UTC, due back 2027-05-14 18:00 UTC.

    Departures that pass:
      2027-05-14 08:00 UTC to 2027-05-14 12:00 UTC. A minute later:
        Ordinary trip: FAILS
          travel as planned: no; due back 1 minute late

    Weakest point:
    """)
}

test "another project gets the late plan's report in README.md" {
  text = departure_review.render(review_of(Plan.from_json(late_json)))
  expect readme.contains("```text\n{text}```")
}

test "another project is told that a late plan's list won't be enough" {
  var plan = Plan { ..Plan.from_json(plan_json), back_by: time.parse("2027-05-14T17:30:00Z") }
  for edit snowmobile in plan.snowmobiles { snowmobile.sled.food_kg = 5 }
  review = review_of(plan)
  reason = "the party due back by 2027-05-14 17:30 UTC"
  expect review.party_gaps() == [:late] and gap_line(review, :late) == reason
  expect departure_review.render(review).contains("once it has:\n  {reason}\n")

  for edit snowmobile in plan.snowmobiles { snowmobile.sled.food_kg = 5.6 }
  expect review_of(plan).party_gaps() == review.party_gaps()

  plan.departure -= 30m
  expect review_of(plan).party_gaps() == []
}

test "another project gets a late plan's gap with or without the time, and when to leave instead" {
  plan = Plan { ..Plan.from_json(plan_json), back_by: time.parse("2027-05-14T17:30:00Z") }
  review = review_of(plan)
  expect review.party_gaps().map(gap => (Text(gap.description), gap_line(review, gap)))
    == [("the party due back by the plan's back_by", "the party due back by 2027-05-14 17:30 UTC")]
  expect Departures(review, 2).windows.map(each => (some(each.first), some(each.last)))
    == [(time.parse("2027-05-14T08:00:00Z"), time.parse("2027-05-14T09:30:00Z"))]
}
