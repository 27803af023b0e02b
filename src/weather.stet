// Whether a leg's forecast lets the party travel on it.
import ./plan { Forecast }
import ./policy { WeatherLimits }
import ./schedule { Schedule, Window }

pub table Hazard | description: Str {
  no_forecast    | "no forecast"
  not_yet_issued | "the forecast is dated in the future"
  too_old        | "the forecast is too old"
  not_covered    | "the forecast doesn't cover the time on the leg"
  wind           | "too much wind"
  visibility     | "too little visibility"
  cold           | "too cold"
}

// Returns every reason not to be on a leg during `window`.
pub fn hazards(
  leg_forecast: Forecast?,
  limits: WeatherLimits,
  schedule: Schedule,
  window: Window,
) -> List<Hazard> {
  claim result.is_empty() == is_fit_to_travel(leg_forecast, limits, schedule, window)

  forecast = leg_forecast else return [:no_forecast]
  var found = List<Hazard>()
  if forecast.issued > schedule.reviewed { found.push(:not_yet_issued) }
  if schedule.departure - forecast.issued > limits.max_forecast_age_hours * 1h {
    found.push(:too_old)
  }

  if window.from < forecast.valid_from or window.until > forecast.valid_until {
    found.push(:not_covered)
  }

  if forecast.wind_m_s > limits.max_wind_m_s { found.push(:wind) }
  if forecast.visibility_km < limits.min_visibility_km { found.push(:visibility) }
  if forecast.temperature_c < limits.min_temperature_c { found.push(:cold) }
  found
}

// The leg has a current forecast, and it's within the limits.
pub spec fn is_fit_to_travel(
  leg_forecast: Forecast?,
  limits: WeatherLimits,
  schedule: Schedule,
  window: Window,
) -> Bool {
  leg_forecast is some(forecast)
    and forecast.issued <= schedule.reviewed
    and schedule.departure - forecast.issued <= limits.max_forecast_age_hours * 1h
    and forecast.valid_from <= window.from
    and window.until <= forecast.valid_until
    and forecast.wind_m_s <= limits.max_wind_m_s
    and forecast.visibility_km >= limits.min_visibility_km
    and forecast.temperature_c >= limits.min_temperature_c
}
