// The camp's rules, which are the same from one trip to the next.
//
// No field has a default, so that a rule can't be switched off by leaving it out.
import json { Json }
import ./units { Celsius, Count, Name, PositiveQuantity, Quantity, SkillCounts }

pub data Policy {
  weather: WeatherLimits,
  reserves: Reserves,
  driver_skill: Name,  // Each snowmobile needs a person with this training.
  party_skills: SkillCounts,
}

pub data WeatherLimits {
  max_forecast_age_hours: Count,
  max_wind_m_s: Quantity,
  min_visibility_km: Quantity,
  min_temperature_c: Celsius,
}

pub data Reserves {
  range_km: Quantity,  // Each snowmobile has to reach camp with the fuel to go this much farther.
  storm_days: Count,
  rescue_days: Count,  // How long a party that's stranded by a breakdown has to be able to wait.
  food_kg_per_person_day: PositiveQuantity,
  stove_litres_per_person_day: PositiveQuantity,
}

pub Policy is Json

// Reads a policy from JSON. An unknown field is refused, since it may be a misspelled rule.
pub fn Policy.from_json(source: [u8]) -> Policy fails json.Error {
  json.decode_strict<Policy>(source)
}
