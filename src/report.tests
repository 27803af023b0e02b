import ./samples { at, camp_policy, radar_trip }

fn report_on(plan: Plan) -> Text { render(Review(camp_policy(), plan, at("08:00"))) }

test "a plan that passes" {
  expect report_on(radar_trip()) == """
    PASS: the plan meets camp policy in all 13 scenarios.
    Leaves 2027-05-14 10:00 UTC, due back 2027-05-14 18:00 UTC.

    Weakest point:
      Loss of Red on leg 3 (Radar to Camp): passes, with supplies for 2 days
        turn back: no; seats (has 2, needs 3); fuel (has 40 L, needs 55 L)
        go on to camp: no; seats (has 2, needs 3)
        shelter: yes
        least to spare: stove fuel (has 2 L, needs 1.75 L), 114% of the need

    """
}

test "a plan that fails" {
  var plan = radar_trip()
  plan.route[1].forecast = none
  plan.people[2].training = []
  plan.snowmobiles[0].sled.loaded_kg = 300.5
  plan.snowmobiles[1].sled.food_kg = 5.5
  expect report_on(plan) == """
    FAIL: the plan breaks camp policy in 3 of 13 scenarios.
    Leaves 2027-05-14 10:00 UTC, due back 2027-05-14 18:00 UTC.

    Weakest point:
      Ordinary trip on leg 2 (Weather mast to Radar): FAILS
        travel as planned: no; people trained in crevasse rescue (has 1, needs 2); leg 2: no forecast

    Missing:
      towing capacity of Red: 0.5 kg more
      people trained in crevasse rescue: 1 more
      food: 0.1 kg more, not on Red or its sled

    Failed scenarios:
      Ordinary trip: FAILS
        travel as planned: no; towing capacity of Red (has 300 kg, needs 300.5 kg)
      Ordinary trip on leg 2 (Weather mast to Radar): FAILS
        travel as planned: no; people trained in crevasse rescue (has 1, needs 2); leg 2: no forecast
      Loss of Red on leg 3 (Radar to Camp): FAILS, with supplies for 1 day
        turn back: no; seats (has 2, needs 3); fuel (has 40 L, needs 55 L); leg 2: no forecast
        go on to camp: no; seats (has 2, needs 3)
        shelter: no; food (has 5.5 kg, needs 5.6 kg)

    """
}

test "a list of what's missing says when it won't be enough" {
  var plan = radar_trip()
  plan.snowmobiles.truncate(1)
  plan.people.truncate(1)
  expect report_on(plan).contains("""
    Missing:
      people trained in first aid: 1 more
      people trained in crevasse rescue: 1 more
      seats: 1 more, not on Red or its sled

    That won't be enough. Review the plan again once it has:
      a second snowmobile, which will need a driver and fuel
      more people to drive or to train, who will need seats, berths and supplies

    Failed scenarios:
    """)
}

test "a late departure is pointed out" {
  expect render(Review(camp_policy(), radar_trip(), at("10:30"))).lines()[1]
    == "Leaves 2027-05-14 10:30 UTC (later than planned), due back 2027-05-14 18:30 UTC."
}

test "a name can't forge a line" {
  var plan = radar_trip()
  plan.snowmobiles[0].name = "Red\nFAIL"
  expect not report_on(plan).contains("\nFAIL")
}
