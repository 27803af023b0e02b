// Whether some snowmobiles have the fuel for a journey.
//
// A tank only feeds its own engine. The cans on the sleds are shared, and are opened when a tank
// runs dry.
import ./amount { Amount }
import ./plan { Snowmobile }

// Returns the millilitres that a snowmobile burns, rounded up.
fn burned(snowmobile: Snowmobile, metres: Int) -> Int {
  claim 0 <= result * 1000 - metres * snowmobile.litres_per_100_km.units < 1000
  claim result == exact_burn(snowmobile, metres)

  (metres * snowmobile.litres_per_100_km.units).ceil_div(1000)
}

// Returns the millilitres that a snowmobile has to take from the cans.
pub fn top_up(snowmobile: Snowmobile, metres: Int) -> Int {
  claim result == exact_top_up(snowmobile, metres)

  max(burned(snowmobile, metres) - snowmobile.tank_litres.units, 0)
}

// The fuel for each snowmobile to go `metres` from the start, if up to `poured_away` millilitres of
// their cans went to one that's been lost.
//
// What they have beyond the need is what the worst-off one could still call on, so that one large
// tank can't hide an empty one.
pub fn for_journey(snowmobiles: [Snowmobile], metres: Int, poured_away: Int = 0) -> Amount {
  claim is_fuel_figure(result, snowmobiles, metres, poured_away)

  packed = snowmobiles.sum(each => each.sled.fuel_litres.units)
  top_ups = snowmobiles.sum(each => top_up(each, metres))

  // Those that can do without the cans lose no more than the cans held. For the others, the cans
  // have to hold all that could be poured away, and their own top-ups besides.
  gone = if top_ups == 0 { min(poured_away, packed) } else { poured_away }
  need = snowmobiles.sum(each => burned(each, metres)) + gone
  in_cans = packed - top_ups - gone
  spare = if in_cans < 0 { in_cans } else { in_cans + least_in_a_tank(snowmobiles, metres) }
  Amount { resource: :fuel, have: need + spare, need }
}

fn least_in_a_tank(snowmobiles: [Snowmobile], metres: Int) -> Int {
  claim result >= 0

  least = snowmobiles.map(each => each.tank_litres.units - burned(each, metres)).min() else return 0
  max(least, 0)
}

// This says how much is missing, but not how much is to spare.
pub spec fn is_fuel_figure(
  amount: Amount,
  snowmobiles: [Snowmobile],
  metres: Int,
  poured_away: Int,
) -> Bool {
  left = left_in_cans(snowmobiles, metres)
  gone = if need_no_cans(snowmobiles, metres) { min(poured_away, left) } else { poured_away }
  amount.resource is :fuel
    and amount.need == snowmobiles.sum(each => exact_burn(each, metres)) + gone
    and max(amount.need - amount.have, 0) == max(gone - left, 0)
}

pub spec fn need_no_cans(snowmobiles: [Snowmobile], metres: Int) -> Bool {
  snowmobiles.sum(each => exact_top_up(each, metres)) == 0
}

spec fn exact_burn(snowmobile: Snowmobile, metres: Int) -> Int {
  (metres * snowmobile.litres_per_100_km.units).ceil_div(1000)
}

pub spec fn exact_top_up(snowmobile: Snowmobile, metres: Int) -> Int {
  max(exact_burn(snowmobile, metres) - snowmobile.tank_litres.units, 0)
}

// This is negative if the cans run out.
pub spec fn left_in_cans(snowmobiles: [Snowmobile], metres: Int) -> Int {
  snowmobiles.sum(each => each.sled.fuel_litres.units)
    - snowmobiles.sum(each => exact_top_up(each, metres))
}
