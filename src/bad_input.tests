// Helpers for tests that offer a plan which may break the rules of its types.
import json { Json }
import sim
import tasks
import ./plan { Forecast, Plan }
import ./samples { radar_trip }
import ./units { Celsius, Quantity }

// A forecast as a file may give it. A Forecast can't hold times that are out of order, so one can't
// be encoded to make such a file.
pub data UncheckedForecast {
  issued: Moment,
  valid_from: Moment,
  valid_until: Moment,
  wind_m_s: Quantity = 6,
  visibility_km: Quantity = 10,
  temperature_c: Celsius = -22,
}

UncheckedForecast is Json

fn unchecked(forecast: Forecast) -> UncheckedForecast {
  Forecast { issued, valid_from, valid_until, wind_m_s, visibility_km, temperature_c } = forecast
  UncheckedForecast { issued, valid_from, valid_until, wind_m_s, visibility_km, temperature_c }
}

// The text of the sample plan with this forecast on a leg, either listed after the leg's own or in
// its place.
pub fn plan_json_with(forecast: UncheckedForecast, leg: Size, is_listed: Bool) -> Text {
  var plan = radar_trip()
  own = plan.route[leg].forecast else panic("each leg of the sample has a forecast")
  plan.route[leg].forecast = none
  field = if is_listed {
    "\"forecasts\":[{json.encode(unchecked(own))},{json.encode(forecast)}]"
  } else {
    "\"forecast\":{json.encode(forecast)}"
  }

  to = "\"to\":\"{plan.route[leg].to}\""
  json.encode(plan).replace(to, "{to},{field}")
}

// Whether a caller gets the plan that it builds, and isn't stopped on the way.
pub fn can_build(build: concurrent fn() -> Plan) -> Bool {
  sim.allow_panics(1)
  _ = tasks.isolated(() => build()) catch _ { return false }
  true
}
