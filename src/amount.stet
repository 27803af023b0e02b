// How much of something a party has, beside how much it needs.

// Fuel and stove fuel are in millilitres, food and towing in grams, and the rest are counts.
pub type Resource =
  | seats
  | drivers
  | skill(Text)
  | towing(snowmobile: Text)
  | fuel
  | berths
  | stoves
  | food
  | stove_fuel

pub data Amount { resource: Resource, have: Int, need: Int }

pub fn Amount.is_enough(self) -> Bool { @have >= @need }

pub fn Amount.missing(self) -> Int { max(@need - @have, 0) }
