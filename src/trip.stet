// A plan on its schedule and under the camp's rules, and the test of each scenario.
import time
import ./amount { Amount }
import ./figures
import ./finding { Finding, Obstacle, Response, Scenario }
import ./fuel
import ./plan { Plan, Snowmobile }
import ./policy { Policy }
import ./rules
import ./schedule { Schedule, Window, follows }
import ./shelter { Shelter }
import ./units { SkillCounts }
import ./weather

pub type Trip {
  pub readonly policy: Policy,
  pub readonly plan: Plan,
  pub readonly schedule: Schedule,
}
  claim follows(@schedule.stages, @plan, @schedule.departure)
  claim @schedule.reviewed <= @schedule.departure

pub fn Trip.new(policy: Policy, plan: Plan, now: Moment) -> Trip {
  Trip { policy, plan, schedule: Schedule(plan, now) }
}

// Lists every scenario that the plan has to pass.
pub fn Trip.scenarios(self) -> List<Scenario> {
  claim every scenario: Scenario { result.has(scenario) == rules.is_part_of(self, scenario) }
  claim result is [:whole_trip, ..]

  var all: List<Scenario> = [:whole_trip]
  for leg in 0..@plan.route.size {
    invariant every each: Scenario {
      all.has(each) == (each is :whole_trip or (each is :leg(n) and n < leg))
    }

    all.push(:leg(leg))
  }

  spec ordinary = all
  for leg in 0..@plan.route.size {
    invariant every each: Scenario {
      all.has(each)
        == (ordinary.has(each)
          or (each is :loss(n, lost) and n < leg and lost < @plan.snowmobiles.size))
    }

    spec earlier = all
    for snowmobile in 0..@plan.snowmobiles.size {
      invariant every each: Scenario {
        all.has(each)
          == (earlier.has(each) or (each is :loss(n, lost) and n == leg and lost < snowmobile))
      }

      all.push(:loss(leg, snowmobile))
    }
  }

  spec before_storms = all
  for leg in 0..@plan.route.size {
    invariant every each: Scenario {
      all.has(each) == (before_storms.has(each) or (each is :storm(n) and n < leg))
    }

    all.push(:storm(leg))
  }

  all
}

// The scenario has to be one of `scenarios()`.
pub fn Trip.examine(self, scenario: Scenario) -> Finding {
  proved require rules.is_part_of(self, scenario)
  claim result.scenario == scenario and rules.is_right(self, result)
  claim figures.has_right_figures(self, result)

  match scenario {
    :whole_trip => @whole_trip()
    :leg(leg) => @planned_leg(leg)
    :loss(leg, snowmobile) => @loss(leg, snowmobile, @ways_home(leg))
    :storm(leg) => @storm(leg)
  }
}

// Examines each of `scenarios()`. The losses on a leg share one look at the weather on the way
// home.
pub fn Trip.examine_all(self) -> List<Finding> {
  ways_home = List.filled_by(@plan.route.size, leg => @ways_home(leg))
  @scenarios().map(scenario => match scenario {
    :loss(leg, snowmobile) => @loss(leg, snowmobile, ways_home[leg])
    else => @examine(scenario)
  })
}

fn Trip.whole_trip(self) -> Finding {
  claim result.scenario is :whole_trip and rules.is_right(self, result)
  claim figures.has_right_figures(self, result)

  metres = @schedule.last_stage().metres_from_start
  amounts = @transport(@plan.snowmobiles, metres, poured_away: 0)
    + @plan.snowmobiles.map(towing)
    + @skills(@policy.party_skills)
  travel = Response { action: :travel, amounts, minutes_late: @minutes_late() }
  Finding { scenario: :whole_trip, responses: [travel] }
}

pub fn Trip.minutes_late(self) -> Size {
  claim figures.are_minutes_late(self, result)

  back_by = @plan.back_by else return 0
  due_back = @schedule.last_stage().window.until
  if due_back <= back_by { 0 } else { (due_back - back_by).micros().ceil_div(1m.micros()) }
}

fn Trip.planned_leg(self, leg: Size) -> Finding {
  travel = Response {
    action: :travel,
    amounts: @skills(@plan.route[leg].skills),
    obstacle: @obstacle(leg, @schedule.stages[leg].window),
  }

  Finding { scenario: :leg(leg), responses: [travel] }
}

// The loss comes as the leg's stop ends, when the most fuel and food have been used and the way
// back is longest. A party that can cope with that can cope with a loss anywhere on the leg.
fn Trip.loss(self, leg: Size, lost: Size, ways_home: WaysHome) -> Finding {
  require leg < @plan.route.size, lost < @plan.snowmobiles.size
  proved require are_ways_home(self, ways_home, leg)
  claim result.scenario == :loss(leg, lost) and rules.is_right(self, result)
  claim figures.has_right_figures(self, result)

  stage = @schedule.stages[leg]
  survivors = @plan.snowmobiles[..lost] + @plan.snowmobiles[lost + 1..]
  poured_away = fuel.top_up(@plan.snowmobiles[lost], stage.metres_from_start)
  first = stage.outing.first
  left_camp_at = if first == 0 { 0 } else { @schedule.stages[first - 1].metres_from_start }
  turn_back = Response {
    action: :turn_back,
    amounts: @transport(survivors, 2 * stage.metres_from_start - left_camp_at, poured_away),
    obstacle: ways_home.behind,
  }

  into_camp = @schedule.stages[stage.outing.last]
  go_on = Response {
    action: :go_on,
    amounts: @transport(survivors, into_camp.metres_from_start, poured_away),
    obstacle: ways_home.ahead,
  }

  shelter = @shelter(survivors, leg, @policy.reserves.rescue_days)

  Finding {
    scenario: :loss(leg, lost),
    responses: [turn_back, go_on, Response { action: :shelter, amounts: shelter.amounts }],
    reserve_days: shelter.reserve_days,
  }
}

fn Trip.storm(self, leg: Size) -> Finding {
  shelter = @shelter(@plan.snowmobiles, leg, @policy.reserves.storm_days)
  Finding {
    scenario: :storm(leg),
    responses: [Response { action: :shelter, amounts: shelter.amounts }],
    reserve_days: shelter.reserve_days,
  }
}

fn Trip.shelter(self, snowmobiles: [Snowmobile], leg: Size, days: Int) -> Shelter {
  minutes_out = @schedule.stages[leg].minutes_from_start
  Shelter(snowmobiles, @plan.people.size, @policy.reserves, minutes_out, days)
}

// What it takes to carry everyone on `snowmobiles` for `metres` from the start, with fuel to spare.
fn Trip.transport(self, snowmobiles: [Snowmobile], metres: Int, poured_away: Int) -> List<Amount> {
  claim result.all(amount => amount.is_enough())
    == rules.can_carry(self, snowmobiles, metres, poured_away)

  claim figures.are_travel_figures(self, result, snowmobiles, metres, poured_away)

  [
    Amount { resource: :seats, have: snowmobiles.sum(each => each.seats), need: @plan.people.size },
    Amount { resource: :drivers, have: @trained_in(@policy.driver_skill), need: snowmobiles.size },
    fuel.for_journey(snowmobiles, metres + @policy.reserves.range_km.units, poured_away),
  ]
}

fn towing(snowmobile: Snowmobile) -> Amount {
  Amount {
    resource: :towing(snowmobile.name),
    have: snowmobile.max_tow_kg.units,
    need: snowmobile.sled.grams(),
  }
}

fn Trip.skills(self, required: SkillCounts) -> List<Amount> {
  claim result.all(amount => amount.is_enough()) == rules.has_skills(self, required)
  claim figures.are_skill_figures(self, result, required)

  required.map((skill, need) => Amount { resource: :skill(skill), have: @trained_in(skill), need })
}

// Counts the people whose training lasts until they're due back.
pub fn Trip.trained_in(self, skill: Str) -> Int {
  claim result == rules.trained(self, skill)

  due_back = time.date(@schedule.last_stage().window.until)
  @plan.people.count(person => person.is_trained(skill, due_back))
}

// What blocks each way to camp from a leg, whichever snowmobile is lost there.
data WaysHome { behind: Obstacle?, ahead: Obstacle? }

fn Trip.ways_home(self, leg: Size) -> WaysHome {
  require leg < @plan.route.size
  claim are_ways_home(self, result, leg)

  WaysHome { behind: @obstacle_behind(leg), ahead: @obstacle_ahead(leg) }
}

spec fn are_ways_home(trip: Trip, ways: WaysHome, from_leg: Int) -> Bool {
  outing = rules.outing(trip, from_leg)
  (ways.behind is none)
      == every leg in outing.first..from_leg + 1 { rules.is_open_to_recross(trip, leg, from_leg) }
    and (ways.ahead is none) == every leg in from_leg..outing.last + 1 { rules.is_open(trip, leg) }
}

// A party that goes on keeps to its schedule. That includes the rest of the leg that it's on.
fn Trip.obstacle_ahead(self, from_leg: Size) -> Obstacle? {
  require from_leg < @plan.route.size
  claim (result is none)
    == every leg in from_leg..rules.outing(self, from_leg).last + 1 { rules.is_open(self, leg) }

  for leg in from_leg..@schedule.stages[from_leg].outing.last + 1 {
    if @obstacle(leg, @schedule.stages[leg].window) is some(obstacle) { return obstacle }
  }

  none
}

// A party that turns back doesn't stop. It could turn at any time, so each forecast has to hold
// from when the party first sets out on that leg until the latest that it could be back across it.
fn Trip.obstacle_behind(self, from_leg: Size) -> Obstacle? {
  require from_leg < @plan.route.size
  claim (result is none) == every leg in rules.outing(self, from_leg).first..from_leg + 1 {
    rules.is_open_to_recross(self, leg, from_leg)
  }

  turning = @schedule.stages[from_leg].window.until
  var minutes = 0
  for leg in reverse @schedule.stages[from_leg].outing.first..from_leg + 1 {
    // This is the time that it has taken to drive back this far.
    invariant minutes == rules.driving_minutes_of(@plan.route[leg..from_leg + 1])

    minutes += @plan.route[leg].drive_minutes
    window = Window { from: @schedule.stages[leg].window.from, until: turning + minutes * 1m }
    if @obstacle(leg, window) is some(obstacle) { return obstacle }
  }

  none
}

fn Trip.obstacle(self, leg: Size, window: Window) -> Obstacle? {
  hazards = weather.hazards(@plan.route[leg].all_forecasts(), @policy.weather, @schedule, window)
  if hazards.is_empty() { none } else { Obstacle { leg, hazards } }
}
