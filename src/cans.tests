// Follows the fuel through the tanks and cans of generated trips, to test what a review says of it.
import ./amount { Amount }
import ./finding { Action, Finding }
import ./generated { Case }
import ./model/facts { Model, metres_for }
import ./plan { Leg, Plan }
import ./samples { at, blue, camp_policy, radar_trip, red }
import ./units { Quantity, Thousandths }

// The fuel that the party has and needs, if it takes this way out.
fn Finding.fuel_to(self, action: Action) -> Amount {
  response = @responses.first_where(each => each.action == action) else panic("no such way out")
  response.amounts.first_where(amount => amount.resource is :fuel) else panic("it takes no fuel")
}

fn Case.fuel_for_the_trip(self) -> Amount { @review().trip.examine(:whole_trip).fuel_to(:travel) }

// Takes out up to `millilitres`, and returns how many are still to be taken.
fn drain(edit litres: Quantity, millilitres: Int) -> Int {
  taken = min(litres.units, millilitres)
  litres -= Thousandths.units(taken)
  millilitres - taken
}

test "the fuel that a party has to spare is what any one snowmobile could do without" (seed: u64) {
  case = Case(seed)
  fuel = case.fuel_for_the_trip()
  if not fuel.is_enough() { return }

  // Empties the cans first, and then the tank of snowmobile `n`.
  for extra in [0, 1] {
    var all_get_home = true
    for n in 0..case.plan.snowmobiles.size {
      var drained = copy case, left = fuel.have - fuel.need + extra
      for edit each in drained.plan.snowmobiles { left = drain(edit each.sled.fuel_litres, left) }
      left = drain(edit drained.plan.snowmobiles[n].tank_litres, left)
      if not drained.fuel_for_the_trip().is_enough() { all_get_home = false }
    }

    expect all_get_home == (extra == 0)
  }
}

// Follows the fuel up to a loss after `so_far` metres, and then on until `metres` have been driven.
fn Case.runs_dry(self, lost: Int, so_far: Int, metres: Int, opens_lost_cans_first: Bool) -> Bool {
  var poured = 0, still_to_pour = 0, empties_a_tank = false
  for n, each in @plan.snowmobiles {
    rate = each.litres_per_100_km.units
    by_loss = max((so_far * rate).ceil_div(1000) - each.tank_litres.units, 0)
    by_end = max((metres * rate).ceil_div(1000) - each.tank_litres.units, 0)
    poured += by_loss
    if n == lost { continue }
    still_to_pour += by_end - by_loss
    if by_end > 0 { empties_a_tank = true }
  }

  if opens_lost_cans_first {
    poured -= min(poured, @plan.snowmobiles[lost].sled.fuel_litres.units)
  }

  cans = Model(self).sleds_without(lost).sum(sled => sled.fuel_litres.units)
  if poured > cans { empties_a_tank } else { still_to_pour > cans - poured }
}

fn Case.lacks_fuel_just_when_it_could_run_dry(self) -> Bool {
  model = Model(self)
  for finding in @review().findings {
    :loss(leg, lost) = finding.scenario else continue
    so_far = metres_for(@plan.route[..leg + 1])
    returns = [
      (Action.turn_back, model.metres_turning_back(leg)),
      (Action.go_on, model.metres_going_on(leg)),
    ]
    for (action, to_camp) in returns {
      metres = to_camp + @policy.reserves.range_km.units
      lacks_fuel = not finding.fuel_to(action).is_enough()
      could_run_dry = [true, false].any(lost_first => @runs_dry(lost, so_far, metres, lost_first))
      if lacks_fuel != could_run_dry { return false }
    }
  }

  true
}

test "a return lacks fuel just when it could run dry, whichever cans were opened" (seed: u64) {
  expect Case(seed).lacks_fuel_just_when_it_could_run_dry()
}

// With no reserve of range, a return burns only what its own way takes.
fn with_no_reserve(plan: Plan) -> Case {
  var policy = camp_policy()
  policy.reserves.range_km = 0
  Case { policy, plan, now: at("08:00") }
}

// Blue burns half a millilitre in 2 metres. That's all burned by the loss, once it's rounded up.
test "that holds with an empty tank, no cans, and less than a millilitre to burn" {
  var plan = radar_trip()
  plan.route = [Leg { ..plan.route[2], km: 0.002 }]
  plan.snowmobiles[blue].tank_litres = 0
  plan.snowmobiles[blue].sled.fuel_litres = 0
  case = with_no_reserve(plan)
  expect case.review().trip.examine(:loss(0, red)).fuel_to(:go_on)
    == Amount { resource: :fuel, have: 0, need: 1 }
  expect case.lacks_fuel_just_when_it_could_run_dry()
}

test "that holds with cans that were emptied on the way, and less than a millilitre still to burn" {
  var plan = radar_trip()
  plan.route = [Leg { ..plan.route[0], km: 40.002 }, Leg { ..plan.route[2], km: 0.002 }]
  for edit snowmobile in plan.snowmobiles { snowmobile.tank_litres = 5 }
  case = with_no_reserve(plan)

  // By the loss, Red and Blue have taken 7.001 and 5.001 litres, and Blue's cans held only 10.
  expect case.review().trip.examine(:loss(0, red)).fuel_to(:go_on)
    == Amount { resource: :fuel, have: 15_000, need: 17_002 }
  expect case.lacks_fuel_just_when_it_could_run_dry()
}
