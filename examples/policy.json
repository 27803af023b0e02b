{
  "weather": {
    "max_forecast_age_hours": 12,
    "max_wind_m_s": 12,
    "min_visibility_km": 1,
    "min_temperature_c": -35
  },
  "reserves": {
    "range_km": 20,
    "storm_days": 3,
    "rescue_days": 2,
    "food_kg_per_person_day": 0.8,
    "stove_litres_per_person_day": 0.25
  },
  "driver_skill": "snowmobile",
  "party_skills": { "first aid": 2 }
}
