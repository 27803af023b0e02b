// The helpers come first, then whole reports, and then each part in the order that it's printed.
import time
import ./generated { Case }
import ./plan { Forecast, Leg, Sled }
import ./samples {
  afternoon_gale, at, back_by, calm, camp_policy, radar_trip, radar_trip_with, review_of, windy,
}
import ./sections { headings_in, lines_under }

const weight_line = "That adds weight. Review the plan again with each sled's new loaded_kg."
const review_again = "Review the plan again once it has"
const wont_be_enough = "That won't be enough. Review the plan again once it has"

fn report_on(plan: Plan) -> Text { render(review_of(plan)) }

fn report_for_a_day(plan: Plan) -> Text { render_with_departures(Departures(review_of(plan), 24)) }

// Whether the ordinary trip on leg 2 is all that fails with these forecasts, for just these
// reasons.
fn closes_leg_2(forecasts: [Forecast], reasons: Str) -> Bool {
  text = report_on(radar_trip_with(forecasts))
  text.starts_with("FAIL: the plan breaks camp policy in 1 of 13 scenarios.\n")
    and text.ends_with("\n    travel as planned: no; leg 2: {reasons}\n")
}

// Whole reports.

test "a plan that passes" {
  expect report_on(radar_trip()) == """
    PASS: the plan meets camp policy in all 13 scenarios.
    Leaves 2027-05-14 10:00 UTC, due back 2027-05-14 18:00 UTC.

    Weakest point:
      Loss of Red on leg 3 (Radar to Camp): passes, with supplies for 2 days
        turn back: no; seats (has 2, needs 3); fuel (has 40 L, needs 55 L)
        go on to camp: no; seats (has 2, needs 3)
        shelter: yes
        least to spare: stove fuel (has 2 L, needs 1.75 L), 114% of the need

    """
}

test "a plan that fails" {
  var plan = radar_trip()
  plan.route[1].forecast = none
  plan.people[2].training = []
  plan.snowmobiles[0].sled.loaded_kg = 300.5
  plan.snowmobiles[1].sled.food_kg = 5.5
  expect report_on(plan) == """
    FAIL: the plan breaks camp policy in 3 of 13 scenarios.
    Leaves 2027-05-14 10:00 UTC, due back 2027-05-14 18:00 UTC.

    Weakest point:
      Ordinary trip on leg 2 (Weather mast to Radar): FAILS
        travel as planned: no; people trained in crevasse rescue (has 1, needs 2); leg 2: no forecast

    Missing:
      towing capacity of Red: 0.5 kg more
      people trained in crevasse rescue: 1 more
      food: 0.1 kg more, not on Red or its sled
      That adds weight. Review the plan again with each sled's new loaded_kg.

    Failed scenarios:
      Ordinary trip: FAILS
        travel as planned: no; towing capacity of Red (has 300 kg, needs 300.5 kg)
      Ordinary trip on leg 2 (Weather mast to Radar): FAILS
        travel as planned: no; people trained in crevasse rescue (has 1, needs 2); leg 2: no forecast
      Loss of Red on leg 3 (Radar to Camp): FAILS, with supplies for 1 day
        turn back: no; seats (has 2, needs 3); fuel (has 40 L, needs 55 L); leg 2: no forecast
        go on to camp: no; seats (has 2, needs 3)
        shelter: no; food (has 5.5 kg, needs 5.6 kg)

    """
}

test "a plan that's only late has nothing missing" {
  expect report_on(back_by("17:30")) == """
    FAIL: the plan breaks camp policy in 1 of 13 scenarios.
    Leaves 2027-05-14 10:00 UTC, due back 2027-05-14 18:00 UTC.

    Weakest point:
      Ordinary trip: FAILS
        travel as planned: no; due back 30 minutes late

    Review the plan again once it has:
      the party due back by 2027-05-14 17:30 UTC

    Failed scenarios:
      Ordinary trip: FAILS
        travel as planned: no; due back 30 minutes late

    """
}

test "every kind of shortage is given in its own words and unit" {
  var plan = radar_trip()
  plan.route = [Leg { ..plan.route[0], to: "Camp", drive_minutes: 120, stop_minutes: 0 }]
  plan.people[1].training.retain(course => course.skill != "snowmobile")
  for edit snowmobile in plan.snowmobiles {
    snowmobile.seats = 1
    snowmobile.tank_litres = 12
    snowmobile.sled = Sled { loaded_kg: 0 }
  }

  expect report_on(plan) == """
    FAIL: the plan breaks camp policy in 4 of 5 scenarios.
    Leaves 2027-05-14 10:00 UTC, due back 2027-05-14 12:00 UTC.

    Weakest point:
      Storm on leg 1 (Camp to Camp): FAILS, with supplies for 0 days
        shelter: no; berths (has 0, needs 3); stoves (has 0, needs 1); food (has 0 kg, needs 7.4 kg); stove fuel (has 0 L, needs 2.313 L)

    Missing:
      seats: 1 more
      drivers: 1 more
      fuel: 1.5 L more in cans
      berths: 3 more, not on Red or its sled
      stoves: 1 more, not on Red or its sled
      food: 5 kg more, not on Red or its sled
      stove fuel: 1.563 L more, not on Red or its sled
      berths: 3 more, not on Blue or its sled
      stoves: 1 more, not on Blue or its sled
      food: 5 kg more, not on Blue or its sled
      stove fuel: 1.563 L more, not on Blue or its sled
      berths: 3 more
      stoves: 1 more
      food: 7.4 kg more
      stove fuel: 2.313 L more
      That adds weight. Review the plan again with each sled's new loaded_kg.

    Failed scenarios:
      Ordinary trip: FAILS
        travel as planned: no; seats (has 2, needs 3); drivers (has 1, needs 2); fuel (has 23.25 L, needs 24.75 L)
      Loss of Red on leg 1 (Camp to Camp): FAILS, with supplies for 0 days
        turn back: no; seats (has 1, needs 3); fuel (has 12 L, needs 17.5 L)
        go on to camp: no; seats (has 1, needs 3)
        shelter: no; berths (has 0, needs 3); stoves (has 0, needs 1); food (has 0 kg, needs 5 kg); stove fuel (has 0 L, needs 1.563 L)
      Loss of Blue on leg 1 (Camp to Camp): FAILS, with supplies for 0 days
        turn back: no; seats (has 1, needs 3); fuel (has 12 L, needs 21 L)
        go on to camp: no; seats (has 1, needs 3); fuel (has 12 L, needs 13.5 L)
        shelter: no; berths (has 0, needs 3); stoves (has 0, needs 1); food (has 0 kg, needs 5 kg); stove fuel (has 0 L, needs 1.563 L)
      Storm on leg 1 (Camp to Camp): FAILS, with supplies for 0 days
        shelter: no; berths (has 0, needs 3); stoves (has 0, needs 1); food (has 0 kg, needs 7.4 kg); stove fuel (has 0 L, needs 2.313 L)

    """
}

test "a report with every section has them in order" {
  var plan = back_by("17:30")
  plan.people.truncate(2)
  plan.snowmobiles.truncate(1)
  plan.route[1].skills["crevasse rescue"] = 3
  found = Departures(review_of(plan), 2)
  expect render_with_departures(found, lists_all: true).starts_with("""
    FAIL: the plan breaks camp policy in 5 of 10 scenarios.
    Leaves 2027-05-14 10:00 UTC, due back 2027-05-14 18:00 UTC.

    Departures that pass:
      None, though the forecasts allow some.

    Weakest point:
      Ordinary trip: FAILS
        travel as planned: no; due back 30 minutes late

    Missing:
      people trained in crevasse rescue: 2 more
      berths: 2 more, not on Red or its sled
      stoves: 1 more, not on Red or its sled
      food: 3.734 kg more, not on Red or its sled
      stove fuel: 1.167 L more, not on Red or its sled
      That adds weight. Review the plan again with each sled's new loaded_kg.

    That won't be enough. Review the plan again once it has:
      a second snowmobile, which will need a driver and fuel
      more people to drive or to train, who will need seats, berths and supplies
      the party due back by 2027-05-14 17:30 UTC

    All scenarios:

    """)
}

test "back_by changes only the ordinary trip, and only if it's late" (
  seed: u64,
  to_spare: Duration,
) {
  var case = Case(seed)
  case.plan.back_by = none
  unlimited = case.review()
  case.plan.back_by = unlimited.trip.schedule.last_stage().window.until + to_spare
  limited = case.review()
  if to_spare >= 0s {
    expect render(limited, lists_all: true) == render(unlimited, lists_all: true)
  } else {
    expect lines_under("Weakest point", render(limited))[0] == "Ordinary trip: FAILS"
    expect limited.findings[1..] == unlimited.findings[1..]
    expect lines_under("Missing", render(limited)) == lines_under("Missing", render(unlimited))
  }
}

test "a name can't forge a line" {
  var plan = radar_trip()
  plan.snowmobiles[0].name = "Red\nFAIL"
  expect not report_on(plan).contains("\nFAIL")
}

// The verdict and the times.

test "a late departure is pointed out" {
  expect render(review_of(radar_trip(), at("10:30"))).lines()[1]
    == "Leaves 2027-05-14 10:30 UTC (later than planned), due back 2027-05-14 18:30 UTC."
}

test "a trip that's due back after midnight has both dates" {
  var plan = radar_trip()
  plan.departure = at("23:59")
  expect report_on(plan).lines()[1] == "Leaves 2027-05-14 23:59 UTC, due back 2027-05-15 07:59 UTC."
}

test "a stop at camp puts off the next leg" {
  var plan = radar_trip()
  plan.route[0].to = "Camp"
  expect report_on(plan).lines()[..2] == [
    "PASS: the plan meets camp policy in all 13 scenarios.",
    "Leaves 2027-05-14 10:00 UTC, due back 2027-05-14 18:00 UTC.",
  ]
}

test "seconds aren't printed, though they can make a plan late" {
  text = render(review_of(back_by("18:00"), at("10:00") + 20s))
  expect text.lines()[..2] == [
    "FAIL: the plan breaks camp policy in 1 of 13 scenarios.",
    "Leaves 2027-05-14 10:00 UTC (later than planned), due back 2027-05-14 18:00 UTC.",
  ]
  expect text.ends_with("travel as planned: no; due back 1 minute late\n")
}

// The departures that pass.

test "each window says what fails a minute later" {
  expect report_for_a_day(afternoon_gale()).starts_with("""
    FAIL: the plan breaks camp policy in 1 of 13 scenarios.
    Leaves 2027-05-14 10:00 UTC, due back 2027-05-14 18:00 UTC.

    Departures that pass:
      2027-05-14 08:00 UTC to 2027-05-14 08:30 UTC. A minute later:
        Ordinary trip on leg 2 (Weather mast to Radar): FAILS
          travel as planned: no; leg 2: too much wind
      2027-05-14 14:00 UTC to 2027-05-14 15:59 UTC. A minute later:
        Ordinary trip: FAILS
          travel as planned: no; people trained in first aid (has 1, needs 2)

    Weakest point:
    """)
}

test "a window ends when the forecasts would be too old" {
  var plan = radar_trip()
  plan.people[1].training[1].valid_through = none
  for leg in 0..3 {
    plan.route[leg].forecast = Forecast { ..calm("06:00", "24:00"), valid_until: at("24:00") + 24h }
  }

  expect lines_under("Departures that pass", report_for_a_day(plan)) == [
    "2027-05-14 08:00 UTC to 2027-05-14 18:00 UTC. A minute later:",
    "  Ordinary trip on leg 1 (Camp to Weather mast): FAILS",
    "    travel as planned: no; leg 1: the forecast is too old",
  ]
}

test "with no window, the report says whether the forecasts allow a departure" {
  var plan = radar_trip()
  plan.snowmobiles[1].sled.berths = 2
  expect report_for_a_day(plan) == report_on(plan).replace(
    "Weakest point:",
    "Departures that pass:\n  None, though the forecasts allow some.\n\nWeakest point:",
  )

  expect lines_under("Departures that pass", report_for_a_day(radar_trip_with([
    windy("06:00", "24:00"),
  ]))) == ["None, and the forecasts allow none."]
}

test "a name can't forge a window" {
  var plan = afternoon_gale()
  plan.route[1].to = "Radar\n  2027-05-14 09:00 UTC to 2027-05-14 12:00 UTC"
  expect lines_under("Departures that pass", report_for_a_day(plan)).size == 6
}

test "a search leaves the rest of the report as it was" (seed: u64, lists_all: Bool) {
  review = Case(seed).review()
  (head, some(rest)) = render_with_departures(Departures(review, 1), lists_all)
      .cut_text("Departures that pass:\n")
    else panic("the section is missing")
  expect "{head}{rest.cut_text("\n\n").1 else ""}" == render(review, lists_all)
}

// The weakest point.

test "what's least to spare is on the best way out, and not on one that fails" {
  var plan = radar_trip()
  plan.snowmobiles[1].seats = 3
  plan.snowmobiles[1].sled.fuel_litres = 3
  plan.snowmobiles[1].sled.food_kg = 5
  expect report_on(plan).ends_with("""
        go on to camp: yes
        shelter: no; food (has 5 kg, needs 5.35 kg)
        least to spare: fuel (has 33 L, needs 30 L), 110% of the need

    """)
}

test "a late trip is the weakest point, though a loss would leave the party with nothing" {
  var plan = back_by("17:30")
  plan.snowmobiles.truncate(1)
  (now, minutes) = each(("08:00", 30), ("10:45", 75))
  text = render(review_of(plan, at(now)))
  expect text.starts_with("FAIL: the plan breaks camp policy in 7 of 10 scenarios.")
  expect lines_under("Weakest point", text)
    == ["Ordinary trip: FAILS", "  travel as planned: no; due back {minutes} minutes late"]
}

// What's missing.

test "seats are asked for when the ordinary trip is short of them" {
  var plan = radar_trip()
  for edit snowmobile in plan.snowmobiles { snowmobile.seats = 1 }
  text = report_on(plan)
  expect text.starts_with("FAIL: the plan breaks camp policy in 1 of 13 scenarios.")
  expect text.contains("Failed scenarios:\n  Ordinary trip: FAILS\n")
  expect lines_under("Missing", text) == ["seats: 1 more"]
}

test "a berth is asked for, though a seat would get the party home" {
  var plan = radar_trip()
  plan.snowmobiles[1].sled.berths = 2
  text = report_on(plan)
  expect text.starts_with("FAIL: the plan breaks camp policy in 3 of 13 scenarios.")
  expect lines_under("Missing", text) == ["berths: 1 more, not on Red or its sled", weight_line]
  expect lines_under("Failed scenarios", text).filter(line => line.contains("turn back")) == [
    "  turn back: no; seats (has 2, needs 3)",
    "  turn back: no; seats (has 2, needs 3)",
    "  turn back: no; seats (has 2, needs 3); fuel (has 40 L, needs 55 L)",
  ]
}

test "three things for a shelter are asked for before one seat" {
  var plan = radar_trip()
  plan.snowmobiles[1].sled = Sled { ..plan.snowmobiles[1].sled, berths: 0, stoves: 0, food_kg: 0 }
  text = report_on(plan)
  expect text.starts_with("FAIL: the plan breaks camp policy in 6 of 13 scenarios.")
  expect lines_under("Missing", text) == [
    "berths: 3 more, not on Red or its sled",
    "stoves: 1 more, not on Red or its sled",
    "food: 5.6 kg more, not on Red or its sled",
    "food: 1 kg more",
    weight_line,
  ]
}

test "a return that has its seats can still be the nearest way out" {
  var plan = radar_trip()
  edit blue = plan.snowmobiles[1]
  blue.seats = 3
  blue.tank_litres = 15
  blue.sled = Sled { ..blue.sled, berths: 0, stoves: 0 }
  text = report_on(plan)
  expect text.starts_with("FAIL: the plan breaks camp policy in 2 of 13 scenarios.")
  expect lines_under("Missing", text)
    == ["fuel: 5 L more in cans, not on Red or its sled", weight_line]
}

test "shelter is asked for even with a lone snowmobile" {
  var plan = radar_trip()
  plan.snowmobiles.truncate(1)
  plan.snowmobiles[0].sled = Sled { ..plan.snowmobiles[0].sled, food_kg: 9, stove_litres: 3 }
  text = report_on(plan)
  expect text.starts_with("FAIL: the plan breaks camp policy in 3 of 10 scenarios.")
  expect lines_under("Missing", text) == [
    "berths: 3 more, not on Red or its sled",
    "stoves: 1 more, not on Red or its sled",
    "food: 5.6 kg more, not on Red or its sled",
    "stove fuel: 1.75 L more, not on Red or its sled",
    weight_line,
  ]
  expect text.contains(
    "That won't be enough. Review the plan again once it has:\n  a second snowmobile"
  )
}

test "the food that's asked for is just enough without another seat" {
  var plan = radar_trip()
  plan.snowmobiles[1].sled.food_kg = 3.6
  text = report_on(plan)
  expect text.starts_with("FAIL: the plan breaks camp policy in 3 of 13 scenarios.")
  expect lines_under("Missing", text) == ["food: 2 kg more, not on Red or its sled", weight_line]

  plan.snowmobiles[1].sled.food_kg = 5.6
  expect report_on(plan).starts_with("PASS: ")
  plan.snowmobiles[1].sled.food_kg = 5.599
  expect report_on(plan).starts_with("FAIL: ")
}

test "missing fuel is asked for in cans" {
  var plan = radar_trip()
  plan.snowmobiles[0].tank_litres = 5
  text = report_on(plan)
  expect lines_under("Weakest point", text)[1].ends_with("fuel (has 65 L, needs 66 L)")
  expect lines_under("Missing", text) == ["fuel: 1 L more in cans", weight_line]

  plan.snowmobiles[1].sled.fuel_litres = 11
  expect report_on(plan).starts_with("PASS: ")
}

test "the cans come before where they can't go, and filling a tank may take less" {
  var plan = radar_trip()
  edit red = plan.snowmobiles[0]
  red.tank_litres = 10
  red.sled = Sled { ..red.sled, fuel_litres: 40, food_kg: 14, stove_litres: 4 }
  edit blue = plan.snowmobiles[1]
  blue.seats = 3
  blue.tank_litres = 29
  blue.sled = Sled { loaded_kg: 0 }
  text = report_on(plan)
  expect text.starts_with("FAIL: the plan breaks camp policy in 2 of 13 scenarios.")
  expect lines_under("Missing", text)
    == ["fuel: 21 L more in cans, not on Red or its sled", weight_line]

  plan.snowmobiles[1].tank_litres = 30
  expect report_on(plan).starts_with("PASS: ")
}

test "stove fuel isn't asked for in cans" {
  var plan = radar_trip()
  plan.snowmobiles[1].sled.stove_litres = 1.5
  expect lines_under("Missing", report_on(plan))
    == ["stove fuel: 0.25 L more, not on Red or its sled", weight_line]
}

test "the drivers' training is listed twice if the policy also asks for it as a skill" {
  var policy = camp_policy(), plan = radar_trip()
  policy.party_skills["snowmobile"] = 2
  plan.people[1].training.retain(course => course.skill != "snowmobile")
  text = render(Review(policy, plan, at("08:00")))
  expect text.starts_with("FAIL: the plan breaks camp policy in 1 of 13 scenarios.")
  expect lines_under("Missing", text) == ["drivers: 1 more", "people trained in snowmobile: 1 more"]
}

test "a sled's fuel can be too heavy to tow, though its loaded_kg isn't" {
  var plan = radar_trip()
  plan.snowmobiles[0].sled.fuel_litres = 420
  text = report_on(plan)
  expect text.starts_with("FAIL: the plan breaks camp policy in 1 of 13 scenarios.")
  expect text.ends_with("no; towing capacity of Red (has 300 kg, needs 302 kg)\n")
  expect lines_under("Missing", text) == ["towing capacity of Red: 2 kg more"]

  plan.snowmobiles[0].sled.fuel_litres = 417
  expect report_on(plan).starts_with("PASS: ")
}

test "a list of what's missing says that it may overload a sled" {
  var plan = radar_trip()
  plan.snowmobiles[1].sled.loaded_kg = 250  // That's all that Blue can tow.
  plan.snowmobiles[1].sled.food_kg = 5.5
  expect report_on(plan).contains("""
    Missing:
      food: 0.1 kg more, not on Red or its sled
      That adds weight. Review the plan again with each sled's new loaded_kg.

    """)
}

// Why that won't be enough.

test "a list of what's missing says when it won't be enough" {
  var plan = radar_trip()
  plan.snowmobiles.truncate(1)
  plan.people.truncate(1)
  expect report_on(plan).contains("""
    Missing:
      people trained in first aid: 1 more
      people trained in crevasse rescue: 1 more
      berths: 1 more, not on Red or its sled
      stoves: 1 more, not on Red or its sled
      food: 1.867 kg more, not on Red or its sled
      stove fuel: 0.584 L more, not on Red or its sled
      That adds weight. Review the plan again with each sled's new loaded_kg.

    That won't be enough. Review the plan again once it has:
      a second snowmobile, which will need a driver and fuel
      more people to drive or to train, who will need seats, berths and supplies

    Failed scenarios:
    """)
}

test "a late plan's list says that it won't be enough" {
  reason = "the party due back by 2027-05-14 17:30 UTC"
  var plan = back_by("17:30")
  for edit snowmobile in plan.snowmobiles { snowmobile.sled.food_kg = 5 }
  hungry = report_on(plan)
  expect hungry.starts_with("FAIL: the plan breaks camp policy in 3 of 13 scenarios.")
  expect headings_in(hungry) == ["Weakest point", "Missing", wont_be_enough, "Failed scenarios"]
  expect lines_under("Missing", hungry)
    == ["food: 0.6 kg more, not on Red or its sled", weight_line]
  expect lines_under(wont_be_enough, hungry) == [reason]

  for edit snowmobile in plan.snowmobiles { snowmobile.sled.food_kg = 5.6 }
  fed = report_on(plan)
  expect fed.starts_with("FAIL: the plan breaks camp policy in 1 of 13 scenarios.")
  expect headings_in(fed) == ["Weakest point", review_again, "Failed scenarios"]
  expect lines_under(review_again, fed) == [reason]

  plan.departure = at("09:30")
  expect report_on(plan).starts_with("PASS: ") and headings_in(report_on(plan)) == ["Weakest point"]
}

test "being back in time is the last thing that a plan is said to need" {
  var plan = Plan { ..radar_trip(), back_by: time.parse("2027-05-14T15:30:45-02:00") }
  plan.snowmobiles.truncate(1)
  text = report_on(plan)
  expect text.starts_with("FAIL: the plan breaks camp policy in 7 of 10 scenarios.")
  expect headings_in(text) == ["Weakest point", "Missing", wont_be_enough, "Failed scenarios"]
  expect lines_under(wont_be_enough, text) == [
    "a second snowmobile, which will need a driver and fuel",
    "the party due back by 2027-05-14 17:30 UTC",
  ]
}

// Each scenario, and the reasons on its lines.

test "a report gives each scenario's own verdict, reserve days and ways out" (seed: u64) {
  review = Case(seed).review()
  var lines = lines_under("All scenarios", render(review, lists_all: true)).reversed()
  for finding in review.findings {
    heading = lines.pop() else panic("a scenario is left out")
    expect heading.contains(if finding.passes() { ": passes" } else { ": FAILS" })
    expect heading.cut_text("supplies for ").1?.cut(' ').0.to_int() == finding.reserve_days
    for response in finding.responses { expect lines.pop()?.ends_with(": yes") == response.works() }
  }

  expect lines.is_empty()
}

test "a leg's skills fail the ordinary trip, but not a return that crosses it" {
  var plan = radar_trip()
  plan.people[2].training = []
  text = render(review_of(plan), lists_all: true)
  expect text.starts_with("FAIL: the plan breaks camp policy in 1 of 13 scenarios.")
  expect lines_under("Weakest point", text)[0]
    == "Ordinary trip on leg 2 (Weather mast to Radar): FAILS"
  expect text.cut_text("Loss of Blue on leg 1").1?.lines()[2] == "    go on to camp: yes"
}

test "every hazard is given in its own words" {
  var plan = radar_trip()
  edit late = plan.route[0].forecast else panic("each leg of the sample has a forecast")
  late = Forecast { ..late, issued: at("09:00"), wind_m_s: 13, temperature_c: -36 }
  edit stale = plan.route[1].forecast else panic("each leg of the sample has a forecast")
  stale = Forecast {
    ..stale,
    issued: at("10:00") - 13h,
    valid_until: at("13:00"),
    visibility_km: 0,
  }

  text = report_on(plan)
  expect text.contains("no; leg 1: the forecast is dated in the future, too much wind, too cold\n")
  expect text.contains(
    "no; leg 2: the forecast is too old, the forecast doesn't cover the time on the leg, too little visibility\n"
  )
}

test "periods may meet, and an evening gale only stops a return that would be in it" {
  var periods = [windy("15:30", "24:00"), calm("06:00", "13:00"), calm("13:00", "15:30")]
  text = render(review_of(radar_trip_with(periods)), lists_all: true)
  expect text.starts_with("PASS: ")
  (_, some(loss)) = text.cut_text("Loss of Blue on leg 2") else panic("the loss isn't listed")
  expect loss.lines()[1..3] == ["    turn back: no; leg 2: too much wind", "    go on to camp: yes"]

  periods[2].valid_from += 1s
  expect closes_leg_2(periods, "the forecast doesn't cover the time on the leg")
}

test "the forecast that was issued last rules, for better or worse" {
  gale = windy("06:00", "24:00")
  updated = radar_trip_with([gale, calm("12:00", "15:30", issued: "07:00")])
  expect report_on(updated).starts_with("PASS: ")
  expect closes_leg_2([gale, calm("12:00", "15:30", each("06:00", "05:00"))], "too much wind")
  expect closes_leg_2(
    [gale, calm("12:00", "15:30", issued: "08:01")],
    "the forecast is dated in the future",
  )
  expect closes_leg_2([calm("06:00", "24:00"), windy("14:00", "14:10", "07:00")], "too much wind")
}

test "a closed leg names the hazards of the forecasts that rule, or of them all if none does" {
  stale = Forecast { ..calm("06:00", "13:00"), issued: at("21:59") - 24h, temperature_c: -36 }
  fog = Forecast { ..calm("16:00", "24:00"), visibility_km: 0.5 }
  hole = "the forecast doesn't cover the time on the leg"
  expect closes_leg_2(
    [stale, windy("14:00", "15:00"), windy("15:00", "16:00"), fog],
    "the forecast is too old, {hole}, too much wind, too cold",
  )
  expect closes_leg_2(
    [windy("06:00", "12:00"), fog],
    "{hole}, too much wind, too little visibility",
  )
  expect closes_leg_2([], "no forecast")
}

test "the minutes late are rounded up, even from a back_by that's before the departure" {
  (late, words) = each(
    (1us, "1 minute"),
    (1s, "1 minute"),
    (1m, "1 minute"),
    (61s, "2 minutes"),
    (24h, "1440 minutes"),
  )
  expect report_on(Plan { ..radar_trip(), back_by: at("18:00") - late })
    .ends_with("travel as planned: no; due back {words} late\n")
}

test "being late comes after the other reasons on its line" {
  expect lines_under("Departures that pass", report_for_a_day(back_by("23:59"))) == [
    "2027-05-14 08:00 UTC to 2027-05-14 15:59 UTC. A minute later:",
    "  Ordinary trip: FAILS",
    "    travel as planned: no; people trained in first aid (has 1, needs 2); due back 1 minute late",
  ]
}
