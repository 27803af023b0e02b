import ./samples { at, camp_policy, radar_trip }

fn review(plan: Plan) -> Review { Review(camp_policy(), plan, at("08:00")) }

test "the sample passes, and is weakest when it has to shelter on one sled" {
  passed = review(radar_trip())
  expect passed.meets_policy()
  expect passed.findings.size == 1 + 3 + 3 * 2 + 3
  expect passed.weakest().scenario == :loss(2, 0)
  expect passed.weakest().coverage() == 114  // It has 2 litres of stove fuel, and needs 1.75.
}

test "a leg without a forecast fails the plan, and is its weakest point" {
  leg = each(0, 1, 2)
  var plan = radar_trip()
  plan.route[leg].forecast = none
  expect not review(plan).meets_policy()
  expect review(plan).weakest().scenario == :leg(leg)
}

test "a plan that passed in the morning fails once its forecasts are old" {
  var policy = camp_policy()
  policy.weather.max_forecast_age_hours = 5
  expect Review(policy, radar_trip(), at("11:00")).meets_policy()
  expect not Review(policy, radar_trip(), at("11:01")).meets_policy()
}

test "one loss that can't be survived fails the plan" {
  var plan = radar_trip()
  plan.snowmobiles[1].sled.berths = 2
  expect not review(plan).meets_policy()
  expect review(plan).weakest().scenario == :loss(0, 0)
}
