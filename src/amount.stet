// How much of something a party has, beside how much it needs.
import ./coverage { Coverage, ample }

// Fuel and stove fuel are in millilitres, food and towing in grams, and the rest are counts.
pub type Resource =
  | seats
  | drivers
  | skill(Text)
  | towing(snowmobile: Text)
  | fuel
  | berths
  | stoves
  | food
  | stove_fuel

fn Resource.is_used_up(self) -> Bool {
  match self {
    :fuel | :food | :stove_fuel => true
    :seats | :drivers | :skill(_) | :towing(_) | :berths | :stoves => false
  }
}

pub fn Resource.goes_on_a_sled(self) -> Bool {
  match self {
    :fuel | :berths | :stoves | :food | :stove_fuel => true
    :seats | :drivers | :skill(_) | :towing(_) => false
  }
}

pub data Amount { resource: Resource, have: Size, need: Size }

pub fn Amount.is_enough(self) -> Bool { @have >= @need }

pub fn Amount.missing(self) -> Int { max(@need - @have, 0) }

// Returns the share of the need that's met. A seat each is as good as two, so what isn't used up is
// ample as soon as there's enough.
pub fn Amount.coverage(self) -> Coverage {
  claim result.is_full() == (@have >= @need)
  claim if @have < @need or (@need > 0 and @resource is :fuel | :food | :stove_fuel) {
    result.have == @have and result.need == @need
  } else {
    result == ample
  }

  if @need == 0 or (@is_enough() and not @resource.is_used_up()) { return ample }
  Coverage { have: @have, need: @need }
}

expect Amount { resource: :fuel, have: 9999, need: 10_000 }.coverage().percent() == 99
expect Amount { resource: :food, have: 3000, need: 2000 }.coverage().percent() == 150
expect Amount { resource: :food, have: 0, need: 0 }.coverage() == ample
expect Amount { resource: :seats, have: 3, need: 3 }.coverage() == ample
expect Amount { resource: :seats, have: 2, need: 3 }.coverage().percent() == 66
