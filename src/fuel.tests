import ./plan { Sled }
import ./units { Quantity }

// It burns a litre every 4 km.
fn snowmobile(tank: Quantity, cans: Quantity) -> Snowmobile {
  Snowmobile {
    name: "any",
    seats: 2,
    tank_litres: tank,
    litres_per_100_km: 25,
    max_tow_kg: 100,
    sled: Sled { loaded_kg: 100, fuel_litres: cans },
  }
}

test "what's burned is rounded up" {
  expect for_journey([snowmobile(10, 0)], 40_000).is_enough()
  expect for_journey([snowmobile(10, 0)], 40_001).missing() == 1
}

test "cans are shared, and tanks aren't" {
  expect for_journey([snowmobile(4, 0), snowmobile(10, 6)], 40_000).is_enough()
  expect for_journey([snowmobile(4, 0), snowmobile(100, 0)], 40_000).missing() == 6000
}

test "the spare fuel is what the worst-off snowmobile could use" {
  expect for_journey([snowmobile(11, 2), snowmobile(100, 0)], 40_000)
    == Amount { resource: :fuel, have: 23_000, need: 20_000 }
}

test "fuel that went to a lost snowmobile is gone" {
  expect for_journey([snowmobile(8, 5)], 40_000, poured_away: 3000).is_enough()
  expect for_journey([snowmobile(8, 5)], 40_000, poured_away: 3001).missing() == 1
}
