import ./amount { Resource }
import ./finding { Action }
import ./generated { Case }
import ./plan { Leg, Sled }
import ./samples { at, blue, camp_policy, radar_trip, red }

fn examine(plan: Plan, scenario: Scenario) -> Finding {
  Trip(camp_policy(), plan, at("08:00")).examine(scenario)
}

fn Response.missing(self) -> List<(Resource, Int)> {
  @shortages().map(amount => (amount.resource, amount.missing()))
}

fn Finding.ways_out(self) -> List<Action> {
  @responses.filter(response => response.works()).map(response => response.action)
}

fn Plan.end_forecast(edit self, leg: Size, until: Moment) {
  edit forecast = @route[leg].forecast else panic("each leg of the sample has a forecast")
  forecast.valid_until = until
}

test "the sample plan passes every scenario" {
  trip = Trip(camp_policy(), radar_trip(), at("08:00"))
  expect trip.scenarios().all(scenario => trip.examine(scenario).passes())
}

test "the ordinary trip needs seats, drivers, fuel and sleds that can be towed" {
  var plan = radar_trip()
  plan.snowmobiles[0].seats = 1
  plan.snowmobiles[1].seats = 1

  // It burns 36 litres with the reserve, and the cans hold 30.
  plan.snowmobiles[0].tank_litres = 5.5
  plan.snowmobiles[1].sled.loaded_kg = 251
  plan.people[0].training.retain(course => course.skill != "snowmobile")
  finding = examine(plan, :whole_trip)
  expect not finding.passes()
  expect finding.responses[0].missing()
    == [(:seats, 1), (:drivers, 1), (:fuel, 500), (:towing("Blue"), 1000)]
}

test "a sled is too heavy if its contents are, whatever weight is given for it" {
  var plan = radar_trip()
  plan.snowmobiles[red].sled.food_kg = 500  // It's said to weigh 220 kg, and Red can tow 300.
  expect not examine(plan, :whole_trip).passes()
}

test "training has to last until the party is due back" {
  var plan = radar_trip()
  plan.departure = at("15:59")
  expect examine(plan, :whole_trip).passes()
  plan.departure = at("16:00")  // It's back at midnight, when Bjarke's first aid has expired.
  expect examine(plan, :whole_trip).responses[0].missing() == [(:skill("first aid"), 1)]
}

test "someone who took a course twice is one trained person" {
  var plan = radar_trip()
  course = plan.people[2].training.remove(0)
  plan.people[0].training.push(course)
  expect examine(plan, :leg(0)).passes()
  expect examine(plan, :leg(1)).responses[0].missing() == [(:skill("crevasse rescue"), 1)]
}

test "a leg without a forecast doesn't pass" {
  var plan = radar_trip()
  plan.route[1].forecast = none
  finding = examine(plan, :leg(1))
  expect not finding.passes()
  expect finding.responses[0].obstacle == Obstacle { leg: 1, hazards: [:no_forecast] }
}

test "a return needs a seat for each person" {
  expect examine(radar_trip(), :loss(0, blue)).ways_out() == [:turn_back, :go_on, :shelter]

  without_red = examine(radar_trip(), :loss(0, red))
  expect without_red.ways_out() == [:shelter]
  expect without_red.responses[0].missing() == [(:seats, 1)]
  expect without_red.responses[1].missing() == [(:seats, 1)]
}

test "nothing on the lost sled counts" {
  var plan = radar_trip()
  plan.snowmobiles[blue].sled = Sled { loaded_kg: 0 }
  plan.snowmobiles[red].sled = Sled {
    loaded_kg: 300,
    fuel_litres: 99,
    food_kg: 99,
    stove_litres: 99,
    stoves: 9,
    berths: 9,
  }

  finding = examine(plan, :loss(1, red))
  expect not finding.passes()
  expect finding.reserve_days == 0
  expect finding.responses[0].missing() == [(:seats, 1), (:fuel, 2500)]
  expect finding.responses[2].missing()
    == [(:berths, 3), (:stoves, 1), (:food, 5350), (:stove_fuel, 1672)]
}

test "the lost snowmobile's top-ups came from the cans that are left" {
  var plan = radar_trip()
  plan.snowmobiles[blue].tank_litres = 0  // It has burned 13.75 litres by the radar.
  plan.snowmobiles[blue].sled.fuel_litres = 99
  finding = examine(plan, :loss(1, blue))

  // Red takes 9 of its 20 litres in cans to turn back, or 6 to go on.
  expect finding.responses[0].missing() == [(:fuel, 2750)]
  expect finding.ways_out() == [:go_on, :shelter]
}

test "the lost snowmobile's top-ups never came from another's tank" {
  var plan = radar_trip()
  plan.snowmobiles[red].tank_litres = 10  // It takes 20 litres from its own cans on the way round.
  plan.snowmobiles[red].sled.fuel_litres = 40
  plan.snowmobiles[blue].seats = 3
  plan.snowmobiles[blue].tank_litres = 100  // It burns 55 litres at most, with the reserve.
  plan.snowmobiles[blue].sled = Sled { loaded_kg: 0 }
  expect examine(plan, :loss(2, red)).ways_out() == [:turn_back, :go_on]
}

test "the way back needs forecasts that last until the party has crossed each leg again" {
  var plan = radar_trip()
  plan.end_forecast(0, at("18:15"))  // It leaves the radar at 15:30, and drives for 165 minutes.
  expect examine(plan, :loss(1, blue)).ways_out() == [:turn_back, :go_on, :shelter]

  plan.end_forecast(0, at("18:14"))
  finding = examine(plan, :loss(1, blue))
  expect finding.ways_out() == [:go_on, :shelter]
  expect finding.responses[0].obstacle == Obstacle { leg: 0, hazards: [:not_covered] }
}

test "the way on needs a forecast for each leg ahead" {
  var plan = radar_trip()
  plan.route[2].forecast = none
  expect examine(plan, :loss(0, blue)).ways_out() == [:turn_back, :shelter]
}

test "a return ends at camp, though the route only calls there" {
  var plan = radar_trip()
  out = Leg { ..plan.route[0], to: "Snow pit", km: 1, drive_minutes: 5 }
  plan.route.extend([out, Leg { to: "Camp", km: 1, drive_minutes: 5 }])

  // Only the second outing lacks a forecast, and only the first is too long to drive twice.
  expect examine(plan, :loss(2, blue)).ways_out() == [:go_on, :shelter]
  expect examine(plan, :loss(3, blue)).ways_out() == [:turn_back, :shelter]
}

test "a lone snowmobile can't pass, even on the leg into camp" {
  var plan = radar_trip()
  plan.snowmobiles.truncate(1)
  expect not examine(plan, :loss(each(0, 1, 2), red)).passes()
}

test "a storm has to be waited out on what's left in all the sleds" {
  var plan = radar_trip()
  plan.snowmobiles[red].sled.food_kg = 0.5  // That makes food for three days and three hours.
  expect examine(plan, :storm(0)).passes()
  expect examine(plan, :storm(0)).reserve_days == 3

  later = examine(plan, :storm(1))
  expect not later.passes()
  expect later.reserve_days == 2
  expect later.responses[0].missing() == [(:food, 250)]
}

test "examining all the scenarios is the same as examining each" (seed: u64) {
  trip = Case(seed).review().trip
  expect trip.examine_all() == trip.scenarios().map(scenario => trip.examine(scenario))
}
