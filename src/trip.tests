import ./amount { Resource }
import ./samples { at, camp_policy, radar_trip }

fn examine(plan: Plan, scenario: Scenario) -> Finding {
  Trip(camp_policy(), plan, at("08:00")).examine(scenario)
}

fn Response.missing(self) -> List<(Resource, Int)> {
  @amounts
    .filter(amount => not amount.is_enough())
    .map(amount => (amount.resource, amount.missing()))
}

test "the sample plan passes every scenario" {
  trip = Trip(camp_policy(), radar_trip(), at("08:00"))
  expect trip.scenarios().all(scenario => trip.examine(scenario).passes())
}

test "the ordinary trip needs seats, drivers, fuel and sleds that can be towed" {
  var plan = radar_trip()
  plan.snowmobiles[0].seats = 1
  plan.snowmobiles[1].seats = 1

  // It burns 36 litres with the reserve, and the cans hold 30.
  plan.snowmobiles[0].tank_litres = 5.5
  plan.snowmobiles[1].sled.loaded_kg = 251
  plan.people[0].training.retain(course => course.skill != "snowmobile")
  finding = examine(plan, :whole_trip)
  expect not finding.passes()
  expect finding.responses[0].missing()
    == [(:seats, 1), (:drivers, 1), (:fuel, 500), (:towing("Blue"), 1000)]
}

test "training has to last until the party is due back" {
  var plan = radar_trip()
  plan.departure = at("15:59")
  expect examine(plan, :whole_trip).passes()
  plan.departure = at("16:00")  // It's back at midnight, when Bjarke's first aid has expired.
  expect examine(plan, :whole_trip).responses[0].missing() == [(:skill("first aid"), 1)]
}

test "someone who took a course twice is one trained person" {
  var plan = radar_trip()
  course = plan.people[2].training.remove(0)
  plan.people[0].training.push(course)
  expect examine(plan, :leg(0)).passes()
  expect examine(plan, :leg(1)).responses[0].missing() == [(:skill("crevasse rescue"), 1)]
}

test "a leg without a forecast doesn't pass" {
  var plan = radar_trip()
  plan.route[1].forecast = none
  finding = examine(plan, :leg(1))
  expect not finding.passes()
  expect finding.responses[0].obstacle == Obstacle { leg: 1, hazards: [:no_forecast] }
}
