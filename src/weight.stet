// What a sled's food and fuel weigh.
import ./plan { Sled }

// These are the lightest that each can be, so that no sled is taken to weigh more than it does.
const petrol_grams_per_litre = 700
const stove_fuel_grams_per_litre = 500  // That's propane.

// This is rounded up to a whole gram.
pub fn grams_of_food_and_fuel(sled: Sled) -> Size {
  fuel_milligrams = sled.fuel_litres.units * petrol_grams_per_litre
    + sled.stove_litres.units * stove_fuel_grams_per_litre
  sled.food_kg.units + fuel_milligrams.ceil_div(1000)
}
