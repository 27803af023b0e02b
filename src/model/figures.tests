// A slow, plain model of the figures behind each verdict, and of which way out and which scenario
// they single out. It's compared with the review of generated trips.
import ../amount { Amount }
import ../finding { Obstacle, Response, Scenario }
import ../generated { Case }
import ../plan { Forecast, Sled }
import ../samples
import ../units { SkillCounts }
import ./facts { Model, grams_to_tow, metres_for }
import ./verdicts { scenarios_of }

fn Model.skill_figures(self, required: SkillCounts) -> List<Amount> {
  required.map((skill, need) => Amount { resource: :skill(skill), have: @trained(skill), need })
}

// The fuel that's needed is all that's burned, but for the lost snowmobile's own tank. What's to
// spare is what's left in the cans, and in the emptiest tank if the cans have lasted.
fn Model.travel_figures(self, metres: Int, lost: Int? = none, lost_after: Int = 0) -> List<Amount> {
  var seats = 0, need = 0, cans = 0, needs_cans = false, tanks = List<Int>()
  for n, each in @plan.snowmobiles {
    driven = if n == lost { lost_after } else { metres + @policy.reserves.range_km.units }
    burned = (driven * each.litres_per_100_km.units + 999) / 1000
    from_tank = min(burned, each.tank_litres.units)
    cans -= burned - from_tank
    need += burned - from_tank
    if n == lost { continue }
    if from_tank < burned { needs_cans = true }
    need += from_tank
    seats += each.seats
    cans += each.sled.fuel_litres.units
    tanks.push(each.tank_litres.units - from_tank)
  }

  // The rest of the lost snowmobile's top-ups came from its own sled.
  if cans < 0 and not needs_cans {
    need += cans
    cans = 0
  }

  spare = if cans < 0 { cans } else { cans + (tanks.min() else 0) }
  [
    Amount { resource: :seats, have: seats, need: @plan.people.size },
    Amount { resource: :drivers, have: @trained(@policy.driver_skill), need: tanks.size },
    Amount { resource: :fuel, have: need + spare, need },
  ]
}

fn Model.sheltering(self, leg: Int, lost: Int?, days: Int) -> Response {
  sleds = @sleds_without(lost)
  person_minutes = @plan.people.size * (@minutes_for(leg + 1) + days * 1440)
  eaten = (person_minutes * @policy.reserves.food_kg_per_person_day.units + 1439) / 1440
  burned = (person_minutes * @policy.reserves.stove_litres_per_person_day.units + 1439) / 1440
  Response {
    action: :shelter,
    amounts: [
      Amount { resource: :berths, have: sleds.sum(sled => sled.berths), need: @plan.people.size },
      Amount { resource: :stoves, have: sleds.sum(sled => sled.stoves), need: 1 },
      Amount { resource: :food, have: sleds.sum(sled => sled.food_kg.units), need: eaten },
      Amount { resource: :stove_fuel, have: sleds.sum(s => s.stove_litres.units), need: burned },
    ],
  }
}

// Crosses each of `legs` in turn, from `start` minutes out, until the weather stops the party.
fn Model.first_obstacle(self, legs: [Int], start: Int, makes_stops: Bool) -> Obstacle? {
  var minute = start
  for leg in legs {
    minute += @plan.route[leg].drive_minutes
    if makes_stops and not @ends_at_camp(leg) { minute += @plan.route[leg].stop_minutes }
    if not @is_open(leg, minute) { return Obstacle { leg, hazards: @hazards(leg, minute) } }
  }

  none
}

fn Model.responses(self, scenario: Scenario) -> List<Response> {
  route = @plan.route
  match scenario {
    :whole_trip => {
      loads = @plan.snowmobiles.map(each => Amount {
        resource: :towing(each.name),
        have: each.max_tow_kg.units,
        need: grams_to_tow(each.sled),
      })

      amounts = @travel_figures(metres_for(route)) + loads + @skill_figures(@policy.party_skills)
      [Response { action: :travel, amounts, minutes_late: @minutes_late() }]
    }
    :leg(leg) => {
      obstacle = @first_obstacle([leg], @minutes_before(leg), makes_stops: true)
      [Response { action: :travel, amounts: @skill_figures(route[leg].skills), obstacle }]
    }
    :loss(leg, lost) => {
      done = route[..leg + 1]
      back = Response {
        action: :turn_back,
        amounts: @travel_figures(@metres_turning_back(leg), lost, metres_for(done)),
        obstacle: @first_obstacle(@way_back(leg), @minutes_for(done.size), makes_stops: false),
      }

      on = Response {
        action: :go_on,
        amounts: @travel_figures(@metres_going_on(leg), lost, metres_for(done)),
        obstacle: @first_obstacle(@way_on(leg), @minutes_before(leg), makes_stops: true),
      }

      [back, on, @sheltering(leg, lost, @policy.reserves.rescue_days)]
    }
    :storm(leg) => [@sheltering(leg, lost: none, days: @policy.reserves.storm_days)]
  }
}

test "every figure and obstacle agrees with the model" (seed: u64) {
  case = Case(seed)
  for finding in case.review().findings {
    expect finding.responses == Model(case).responses(finding.scenario)
  }
}

test "the load of any sled agrees with the model" (seed: u64, sled: Sled) {
  var case = Case(seed)
  case.plan.snowmobiles[0].sled = sled
  expect case.review().findings[0].responses == Model(case).responses(:whole_trip)
}

// Each of these is a count of half hours, so that ties, holes and periods that meet are common.
type HalfHours = Int where 0 <= it <= 9
data Period { issued: HalfHours, from: HalfHours, until: HalfHours, is_windy: Bool, is_cold: Bool }

test "any jumble of periods agrees with the model" (periods: List<Period>) {
  forecasts = periods.filter(period => period.from != period.until).map(period => Forecast {
    issued: samples.at("04:00") + period.issued * 30m,
    valid_from: samples.at("11:30") + min(period.from, period.until) * 30m,
    valid_until: samples.at("11:30") + max(period.from, period.until) * 30m,
    wind_m_s: if period.is_windy { 15 } else { 6 },
    visibility_km: 10,
    temperature_c: if period.is_cold { -36 } else { -22 },
  })

  plan = samples.radar_trip_with(forecasts)
  case = Case { policy: samples.camp_policy(), plan, now: samples.at("08:00") }
  expect case.review().trip.examine(:leg(1)).responses == Model(case).responses(:leg(1))
}

// The generated numbers are small enough for a float to tell any two of their ratios apart.
fn model_share(response: Response) -> F64 {
  if response.obstacle is not none or response.minutes_late > 0 { return 0.0 }
  var least = F64.infinity()
  for amount in response.amounts {
    counts = amount.have < amount.need or amount.resource is :fuel | :food | :stove_fuel
    if counts and amount.need > 0 { least = min(least, F64(amount.have) / F64(amount.need)) }
  }

  least
}

test "the weakest point agrees with the model" (seed: u64) {
  case = Case(seed)
  model = Model(case)
  expect case.review().weakest().scenario
    == scenarios_of(model).min_by(each => model.responses(each).map(model_share).max() else 0.0)
}

// Narrows the responses down by each step of the rule in NOTES.md on the nearest way out.
fn model_nearest(responses: [Response]) -> Response? {
  open = responses.filter(each => each.obstacle is none or responses.size == 1)
  seated = open.filter(
    each => responses.size == 1 or each.shortages().all(amount => amount.resource is not :seats)
  )
  fewest = seated.map(each => each.shortages().size).min()
  simplest = seated.filter(each => each.shortages().size == fewest)
  resources = simplest.map(each => each.shortages().map(amount => amount.resource))
  totals = simplest.map(each => each.shortages().sum(amount => amount.need - amount.have))

  // Ways out that are short of the same things differ only in fuel, so their totals can be
  // compared.
  var cheapest = List<Response>()
  for n, each in simplest {
    is_undercut = List
      .filled_by(simplest.size, m => m)
      .any(m => resources[m] == resources[n] and totals[m] < totals[n])
    if not is_undercut { cheapest.push(each) }
  }

  cheapest.max_by(model_share)
}

test "each scenario's nearest way out agrees with the model" (seed: u64) {
  case = Case(seed)
  for finding in case.review().findings {
    expect finding.best_response() == model_nearest(Model(case).responses(finding.scenario))
  }
}
