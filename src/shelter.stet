// How long a party can wait where it is, on what its sleds hold.
import ./amount { Amount }
import ./plan { Snowmobile }
import ./policy { Reserves }

const minutes_per_day = 24 * 60

// A supply that the party draws on at a steady rate, from the moment that it leaves camp.
data Supply { packed: Int, daily: Int, minutes_out: Int } where daily > 0

// Returns how much has to be packed to last for `days` more days, rounded up.
fn Supply.needed_for(self, days: Int) -> Int {
  claim (@packed >= result) == lasts(@packed, @daily, @minutes_out, days)
  claim is_least_that_lasts(result, @daily, @minutes_out, days)

  (@daily * @minutes_out).ceil_div(minutes_per_day) + @daily * days
}

// Returns the whole days that are left, which is negative if it has already run out.
fn Supply.days_left(self) -> Int {
  claim every days: Int {
    (days <= result) == lasts(@packed, @daily, @minutes_out, days)
  }

  (@packed - @needed_for(0)).floor_div(@daily)
}

pub data Shelter { amounts: List<Amount>, reserve_days: Int }

// What it takes for `people` to wait for `days`, starting `minutes_out` after they left camp.
pub fn Shelter.new(
  snowmobiles: [Snowmobile],
  people: Int,
  reserves: Reserves,
  minutes_out: Int,
  days: Int,
) -> Shelter {
  require people > 0

  claim result.amounts.all(amount => amount.is_enough())
    == can_wait(snowmobiles, people, reserves, minutes_out, days)

  claim are_whole_days_left(result.reserve_days, snowmobiles, people, reserves, minutes_out)
  claim are_shelter_figures(result.amounts, snowmobiles, people, reserves, minutes_out, days)

  food = Supply {
    packed: snowmobiles.sum(each => each.sled.food_kg.units),
    daily: people * reserves.food_kg_per_person_day.units,
    minutes_out,
  }

  stove_fuel = Supply {
    packed: snowmobiles.sum(each => each.sled.stove_litres.units),
    daily: people * reserves.stove_litres_per_person_day.units,
    minutes_out,
  }

  Shelter {
    amounts: [
      Amount { resource: :berths, have: snowmobiles.sum(each => each.sled.berths), need: people },
      Amount { resource: :stoves, have: snowmobiles.sum(each => each.sled.stoves), need: 1 },
      Amount { resource: :food, have: food.packed, need: food.needed_for(days) },
      Amount { resource: :stove_fuel, have: stove_fuel.packed, need: stove_fuel.needed_for(days) },
    ],
    reserve_days: max(min(food.days_left(), stove_fuel.days_left()), 0),
  }
}

// This compares without dividing, so it shares no rounding with the code.
spec fn lasts(packed: Int, daily: Int, minutes_out: Int, days: Int) -> Bool {
  packed * 1440 >= daily * (minutes_out + days * 1440)
}

spec fn is_least_that_lasts(packed: Int, daily: Int, minutes_out: Int, days: Int) -> Bool {
  lasts(packed, daily, minutes_out, days) and not lasts(packed - 1, daily, minutes_out, days)
}

spec fn supplies_last(
  snowmobiles: [Snowmobile],
  people: Int,
  reserves: Reserves,
  minutes_out: Int,
  days: Int,
) -> Bool {
  food = snowmobiles.sum(each => each.sled.food_kg.units)
  stove_fuel = snowmobiles.sum(each => each.sled.stove_litres.units)
  lasts(food, people * reserves.food_kg_per_person_day.units, minutes_out, days)
    and lasts(stove_fuel, people * reserves.stove_litres_per_person_day.units, minutes_out, days)
}

// Every day that's counted is a whole one, and no whole day is left out.
pub spec fn are_whole_days_left(
  days: Int,
  snowmobiles: [Snowmobile],
  people: Int,
  reserves: Reserves,
  minutes_out: Int,
) -> Bool {
  days >= 0
    and (days == 0 or supplies_last(snowmobiles, people, reserves, minutes_out, days))
    and not supplies_last(snowmobiles, people, reserves, minutes_out, days + 1)
}

// These snowmobiles' sleds have a berth for each person, a stove, and supplies for `days`.
pub spec fn can_wait(
  snowmobiles: [Snowmobile],
  people: Int,
  reserves: Reserves,
  minutes_out: Int,
  days: Int,
) -> Bool {
  snowmobiles.sum(each => each.sled.berths) >= people
    and snowmobiles.sum(each => each.sled.stoves) >= 1
    and supplies_last(snowmobiles, people, reserves, minutes_out, days)
}

pub spec fn are_shelter_figures(
  amounts: [Amount],
  snowmobiles: [Snowmobile],
  people: Int,
  reserves: Reserves,
  minutes_out: Int,
  days: Int,
) -> Bool {
  daily_food = people * reserves.food_kg_per_person_day.units
  daily_stove_fuel = people * reserves.stove_litres_per_person_day.units
  amounts is [berths, stoves, food, stove_fuel]
    and berths.resource is :berths
    and berths.have == snowmobiles.sum(each => each.sled.berths)
    and berths.need == people
    and stoves.resource is :stoves
    and stoves.have == snowmobiles.sum(each => each.sled.stoves)
    and stoves.need == 1
    and food.resource is :food
    and food.have == snowmobiles.sum(each => each.sled.food_kg.units)
    and is_least_that_lasts(food.need, daily_food, minutes_out, days)
    and stove_fuel.resource is :stove_fuel
    and stove_fuel.have == snowmobiles.sum(each => each.sled.stove_litres.units)
    and is_least_that_lasts(stove_fuel.need, daily_stove_fuel, minutes_out, days)
}
