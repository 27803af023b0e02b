// The policy and the plan in examples/, which pass. Tests start from them and change one thing.
import time
import ./plan { Plan }
import ./policy { Policy }

pub const policy_json: [u8] = embed "../examples/policy.json"
pub const plan_json: [u8] = embed "../examples/radar-trip.json"

pub fn camp_policy() -> Policy {
  Policy.from_json(policy_json) catch e { panic("{e}") }
}

pub fn radar_trip() -> Plan {
  Plan.from_json(plan_json) catch e { panic("{e}") }
}

// A time such as "09:30", on the day of the trip.
pub fn at(clock: Str) -> Moment {
  time.parse("2027-05-14T{clock}:00Z") else panic("not a time")
}
