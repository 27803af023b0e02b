// Nobody sets out with a sled that their snowmobile can't tow.
import ../review { Review }

// Petrol weighs at least 0.7 kg a litre, and stove fuel at least 0.5 kg, even if it's propane.
pub proof fn no_plan_relies_on_more_than_can_be_towed(review: Review, driven: Size) {
  require driven < review.trip.plan.snowmobiles.size

  spec limit = review.trip.plan.snowmobiles[driven].max_tow_kg.units
  spec sled = review.trip.plan.snowmobiles[driven].sled
  claim if review.meets_policy() {
    sled.loaded_kg.units <= limit
      and 10 * sled.food_kg.units + 7 * sled.fuel_litres.units + 5 * sled.stove_litres.units
        <= 10 * limit
  }
}
