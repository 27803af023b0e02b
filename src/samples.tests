// The policy and the plan in examples/, which pass. Tests start from them and change one thing.
import time
import ./plan { Forecast, Leg, Plan }
import ./policy { Policy }
import ./review { Review }

pub const policy_json: [u8] = embed "../examples/policy.json"
pub const plan_json: [u8] = embed "../examples/radar-trip.json"

// The positions of the plan's two snowmobiles.
pub const red = 0
pub const blue = 1

pub fn camp_policy() -> Policy {
  Policy.from_json(policy_json) catch e { panic("{e}") }
}

pub fn radar_trip() -> Plan {
  Plan.from_json(plan_json) catch e { panic("{e}") }
}

// A time such as "09:30", on the day of the trip. "24:00" is the midnight that ends it.
pub fn at(clock: Str) -> Moment {
  if clock == "24:00" { return at("00:00") + 24h }
  time.parse("2027-05-14T{clock}:00Z") else panic("not a time")
}

// Reviews a plan against the sample policy, by default two hours before the radar trip leaves.
pub fn review_of(plan: Plan, now: Moment = at("08:00")) -> Review {
  Review(camp_policy(), plan, now)
}

pub fn calm(from: Str, until: Str, issued: Str = "06:00") -> Forecast {
  Forecast {
    issued: at(issued),
    valid_from: at(from),
    valid_until: at(until),
    wind_m_s: 6,
    visibility_km: 10,
    temperature_c: -22,
  }
}

pub fn windy(from: Str, until: Str, issued: Str = "06:00") -> Forecast {
  Forecast { ..calm(from, until, issued), wind_m_s: 15 }
}

// The radar trip with these forecasts for leg 2, which the party is on from 12:00 to 15:30.
pub fn radar_trip_with(forecasts: [Forecast]) -> Plan {
  var plan = radar_trip()
  plan.route[1] = Leg { ..plan.route[1], forecast: none, forecasts }
  plan
}

pub fn afternoon_gale() -> Plan {
  radar_trip_with([calm("06:00", "14:00"), windy("14:00", "16:00"), calm("16:00", "24:00")])
}

pub fn back_by(clock: Str, plan: Plan = radar_trip()) -> Plan {
  Plan { ..plan, back_by: at(clock) }
}
