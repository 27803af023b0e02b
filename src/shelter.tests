import ./samples { camp_policy, radar_trip }
import ./units { Quantity }

// Three people, who use 2.4 kg of food and 0.75 litres of stove fuel a day, wait for two days.
fn shelter_with(food: Quantity, stove_fuel: Quantity, minutes_out: Int) -> Shelter {
  var snowmobile = radar_trip().snowmobiles[0]
  snowmobile.sled.food_kg = food
  snowmobile.sled.stove_litres = stove_fuel
  Shelter([snowmobile], 3, camp_policy().reserves, minutes_out, 2)
}

test "reserve days are rounded down, and the scarcer supply sets them" {
  expect shelter_with(7.2, 9, 0).reserve_days == 3
  expect shelter_with(7.199, 9, 0).reserve_days == 2
  expect shelter_with(7.2, 1.499, 0).reserve_days == 1
}

test "what's been used on the way isn't a reserve" {
  expect shelter_with(7.2, 9, 1).reserve_days == 2
  expect shelter_with(8.4, 9, 12 * 60).reserve_days == 3
  expect shelter_with(0, 0, 12 * 60).reserve_days == 0
}

test "with no sleds, everything is missing" {
  shelter = Shelter([], 3, camp_policy().reserves, 8 * 60, 2)
  expect shelter.amounts.map(amount => (amount.resource, amount.missing()))
    == [(:berths, 3), (:stoves, 1), (:food, 5600), (:stove_fuel, 1750)]
}
