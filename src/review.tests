import ./plan { Leg, Sled, Snowmobile }
import ./samples { at, camp_policy, radar_trip, review_of }

test "the sample passes, and is weakest when it has to shelter on one sled" {
  passed = review_of(radar_trip())
  expect passed.meets_policy()
  expect passed.findings.size == 1 + 3 + 3 * 2 + 3
  expect passed.weakest().scenario == :loss(2, 0)

  // It has 2 litres of stove fuel, and needs 1.75.
  expect passed.weakest().coverage().percent() == 114
}

test "a share that's smaller by less than a percent is still the weakest" {
  var plan = radar_trip()
  plan.route.push(Leg { ..plan.route[2], km: 0.5, drive_minutes: 5 })
  expect review_of(plan).weakest().scenario == :loss(3, 0)

  // It needs 1.753 litres, and not 1.75.
  expect review_of(plan).weakest().coverage().percent() == 114
}

test "a leg without a forecast fails the plan, and is its weakest point" {
  leg = each(0, 1, 2)
  var plan = radar_trip()
  plan.route[leg].forecast = none
  expect not review_of(plan).meets_policy()
  expect review_of(plan).weakest().scenario == :leg(leg)
}

test "a plan that passed in the morning fails once its forecasts are old" {
  var policy = camp_policy()
  policy.weather.max_forecast_age_hours = 5
  expect Review(policy, radar_trip(), at("11:00")).meets_policy()
  expect not Review(policy, radar_trip(), at("11:01")).meets_policy()
}

test "one loss that can't be survived fails the plan" {
  var plan = radar_trip()
  plan.snowmobiles[1].sled.berths = 2
  expect not review_of(plan).meets_policy()
  expect review_of(plan).weakest().scenario == :loss(0, 0)
}

test "a plan that passes lacks nothing, though it couldn't return without Red" {
  expect review_of(radar_trip()).shortfalls() == []
}

test "each shortfall is the largest on any leg, for the response that's nearest to working" {
  var plan = radar_trip()
  plan.people[2].training = []

  // Without Red, it's nearer to sheltering than to a seat each.
  plan.snowmobiles[1].sled.food_kg = 4
  plan.snowmobiles[0].sled.berths = 0  // Without Blue, it's nearer to the fuel than to the berths.
  plan.snowmobiles[0].sled.fuel_litres = 4
  expect review_of(plan).shortfalls() == [
    Shortfall { without: none, resource: :skill("crevasse rescue"), missing: 1 },
    Shortfall { without: 0, resource: :food, missing: 1600 },
    Shortfall { without: 1, resource: :fuel, missing: 2000 },
  ]
}

test "if the weather blocks both ways home, it's shelter that's missing" {
  var plan = radar_trip()
  plan.route[0].forecast = none
  plan.route[2].forecast = none
  plan.snowmobiles[0].sled.stoves = 0
  expect review_of(plan).shortfalls() == [Shortfall { without: 1, resource: :stoves, missing: 1 }]
}

// Without Red, the party has its seats but no driver, and nothing to shelter with.
fn driverless_trip() -> Plan {
  var plan = radar_trip()
  for edit person in plan.people {
    person.training.retain(course => course.skill != "snowmobile")
  }

  plan.snowmobiles[0].sled.food_kg = 8
  plan.snowmobiles[0].sled.stove_litres = 2.5
  plan.snowmobiles[0].tank_litres = 90
  plan.snowmobiles[1].seats = 3
  plan.snowmobiles[1].sled = Sled { loaded_kg: 0 }
  plan
}

test "fuel to turn back isn't asked for when going on needs only the same driver" {
  var plan = driverless_trip()
  plan.snowmobiles[1].tank_litres = 40
  expect review_of(plan).shortfalls() == [
    Shortfall { without: none, resource: :drivers, missing: 2 },
    Shortfall { without: 0, resource: :drivers, missing: 1 },
  ]
}

test "fuel to turn back isn't asked for when going on needs the same driver and less fuel" {
  var plan = driverless_trip()
  plan.snowmobiles[1].tank_litres = 29  // Turning back from the last leg would take 26 litres more.
  expect review_of(plan).shortfalls() == [
    Shortfall { without: none, resource: :drivers, missing: 2 },
    Shortfall { without: 0, resource: :drivers, missing: 1 },
    Shortfall { without: 0, resource: :fuel, missing: 1000 },
  ]
}

test "a lone snowmobile is a gap, since a second one needs fuel that the list can't ask for" {
  var plan = radar_trip()
  plan.snowmobiles.truncate(1)
  expect review_of(plan).party_gaps() == [:lone_snowmobile]
  expect review_of(plan).shortfalls() == [
    Shortfall { without: 0, resource: :berths, missing: 3 },
    Shortfall { without: 0, resource: :stoves, missing: 1 },
    Shortfall { without: 0, resource: :food, missing: 5600 },
    Shortfall { without: 0, resource: :stove_fuel, missing: 1750 },
    Shortfall { without: none, resource: :food, missing: 1000 },
    Shortfall { without: none, resource: :stove_fuel, missing: 500 },
  ]

  sled = Sled { loaded_kg: 2, food_kg: 1, stove_litres: 0.5 }
  plan.snowmobiles.push(Snowmobile { ..plan.snowmobiles[0], name: "Green", sled })
  expect review_of(plan).party_gaps() == []
  expect review_of(plan).shortfalls() == [Shortfall { without: 0, resource: :fuel, missing: 6000 }]

  plan.snowmobiles[1].sled.fuel_litres = 6
  expect review_of(plan).meets_policy()
}

test "a party has too few people only if training them all wouldn't do" {
  var plan = radar_trip()
  plan.people.truncate(2)
  for edit person in plan.people { person.training = [] }
  expect review_of(plan).party_gaps() == []

  match each("drivers", "a leg's skill") {
    "drivers" => plan.snowmobiles.push(Snowmobile { ..plan.snowmobiles[0], name: "Green" })
    else => plan.route[1].skills["crevasse rescue"] = 3
  }

  expect review_of(plan).party_gaps() == [:too_few_people]
}
