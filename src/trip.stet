// A plan on its schedule and under the camp's rules, and the test of each scenario.
import time
import ./amount { Amount }
import ./finding { Finding, Obstacle, Response, Scenario }
import ./fuel
import ./plan { Plan, Snowmobile }
import ./policy { Policy }
import ./schedule { Schedule, Window }
import ./units { SkillCounts }
import ./weather

pub type Trip {
  pub readonly policy: Policy,
  pub readonly plan: Plan,
  pub readonly schedule: Schedule,
}

pub fn Trip.new(policy: Policy, plan: Plan, now: Moment) -> Trip {
  Trip { policy, plan, schedule: Schedule(plan, now) }
}

// Lists every scenario that the plan has to pass.
pub fn Trip.scenarios(self) -> List<Scenario> {
  var all: List<Scenario> = [:whole_trip]
  for leg in 0..@plan.route.size { all.push(:leg(leg)) }
  all
}

// The scenario has to be one of `scenarios()`.
pub fn Trip.examine(self, scenario: Scenario) -> Finding {
  match scenario {
    :whole_trip => @whole_trip()
    :leg(leg) => @planned_leg(leg)
  }
}

fn Trip.whole_trip(self) -> Finding {
  metres = @schedule.last_stage().metres_from_start
  amounts = @transport(@plan.snowmobiles, metres)
    + @plan.snowmobiles.map(towing)
    + @skills(@policy.party_skills)
  Finding { scenario: :whole_trip, responses: [Response { action: :travel, amounts }] }
}

fn Trip.planned_leg(self, leg: Size) -> Finding {
  travel = Response {
    action: :travel,
    amounts: @skills(@plan.route[leg].skills),
    obstacle: @obstacle(leg, @schedule.stages[leg].window),
  }

  Finding { scenario: :leg(leg), responses: [travel] }
}

// What it takes to carry everyone on `snowmobiles` for `metres` from the start, with fuel to spare.
fn Trip.transport(self, snowmobiles: [Snowmobile], metres: Int) -> List<Amount> {
  [
    Amount { resource: :seats, have: snowmobiles.sum(each => each.seats), need: @plan.people.size },
    Amount { resource: :drivers, have: @trained_in(@policy.driver_skill), need: snowmobiles.size },
    fuel.for_journey(snowmobiles, metres + @policy.reserves.range_km.units),
  ]
}

fn towing(snowmobile: Snowmobile) -> Amount {
  Amount {
    resource: :towing(snowmobile.name),
    have: snowmobile.max_tow_kg.units,
    need: snowmobile.sled.loaded_kg.units,
  }
}

fn Trip.skills(self, required: SkillCounts) -> List<Amount> {
  required.map((skill, need) => Amount { resource: :skill(skill), have: @trained_in(skill), need })
}

// Counts the people whose training lasts until they're due back.
fn Trip.trained_in(self, skill: Str) -> Int {
  due_back = time.date(@schedule.last_stage().window.until)
  @plan.people.count(person => person.is_trained(skill, due_back))
}

fn Trip.obstacle(self, leg: Size, window: Window) -> Obstacle? {
  hazards = weather.hazards(@plan.route[leg].forecast, @policy.weather, @schedule, window)
  if hazards.is_empty() { none } else { Obstacle { leg, hazards } }
}
