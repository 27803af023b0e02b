// Compares the review with a slow, plain model on generated trips, and tries the rules on them.
import random
import ./amount { Amount }
import ./finding { Obstacle, Response, Scenario }
import ./generated { Case }
import ./plan { Forecast, Leg, Plan, Sled }
import ./samples
import ./units { Quantity, SkillCounts, Thousandths }
import ./weather { Hazard }

fn Case.minutes_before(self, leg: Int) -> Int {
  @plan.route[..leg].sum(each => each.drive_minutes + each.stop_minutes)
}

fn Case.ends_at_camp(self, leg: Int) -> Bool { @plan.route[leg].to == @plan.camp }

// The time that the first `count` legs take, which is up as soon as the last of them reaches camp.
fn Case.minutes_for(self, count: Int) -> Int {
  if not @ends_at_camp(count - 1) { return @minutes_before(count) }
  @minutes_before(count - 1) + @plan.route[count - 1].drive_minutes
}

// The legs that a party crosses to reach camp if it turns back, in that order.
fn Case.way_back(self, leg: Int) -> List<Int> {
  var legs: List<Int> = [leg]
  while legs.size <= leg and not @ends_at_camp(leg - legs.size) { legs.push(leg - legs.size) }
  legs
}

fn Case.way_on(self, leg: Int) -> List<Int> {
  var legs: List<Int> = [leg]
  while not @ends_at_camp(leg + legs.size - 1) { legs.push(leg + legs.size) }
  legs
}

// How far it has driven on reaching camp, by turning back and by going on.
fn Case.metres_to_camp(self, leg: Int) -> [Int; 2] {
  route = @plan.route
  [
    metres_for(route[..leg + 1]) + @way_back(leg).sum(n => route[n].km.units),
    metres_for(route[..leg]) + @way_on(leg).sum(n => route[n].km.units),
  ]
}

fn metres_for(legs: [Leg]) -> Int { legs.sum(leg => leg.km.units) }

// The time, so many minutes after the party really leaves.
fn Case.time_after(self, minutes: Int) -> Moment {
  leaves = if @now > @plan.departure { @now } else { @plan.departure }
  leaves + minutes * 1m
}

// Puts `back_by` off a minute at a time, until the party would make it.
fn Case.minutes_late(self) -> Int {
  back_by = @plan.back_by else return 0
  var minutes = 0
  while back_by + minutes * 1m < @time_after(@minutes_for(@plan.route.size)) { minutes += 1 }
  minutes
}

// Training lapses at the midnight that ends its last day.
fn Case.trained(self, skill: Str) -> Int {
  var names = Set<Text>()
  for person in @plan.people {
    for course in person.training {
      has_lapsed = course.valid_through is some(last_day)
        and last_day.start_of_day() + 24h <= @time_after(@minutes_for(@plan.route.size))
      if course.skill == skill and not has_lapsed { names.add(person.name) }
    }
  }

  names.size
}

fn Case.has_skills(self, required: SkillCounts) -> Bool {
  required.all((skill, count) => @trained(skill) >= count)
}

// The forecasts that rule at each time between these two when one starts or ends, and halfway from
// each such time to the next. Times are doubled, so that halfway is a whole number.
fn rulers_between(forecasts: [Forecast], from: Moment, until: Moment) -> List<List<Forecast>> {
  changes = (
    forecasts.map(each => each.valid_from) + forecasts.map(each => each.valid_until)
  ).filter(time => from < time < until)
  edges = (changes + [from, until]).sorted()
  var doubled = changes.map(time => 2 * time.micros())
  for n in 1..edges.size { doubled.push(edges[n - 1].micros() + edges[n].micros()) }
  doubled.map(time => {
    covering = forecasts.filter(
      each => 2 * each.valid_from.micros() <= time <= 2 * each.valid_until.micros()
    )
    covering.filter(each => each.issued == covering.map(other => other.issued).max())
  })
}

fn Case.hazards(self, leg: Int, until_minute: Int) -> List<Hazard> {
  var all: List<Forecast> = @plan.route[leg].forecasts else []
  if @plan.route[leg].forecast is some(one) { all.push(one) }
  if all.is_empty() { return [:no_forecast] }
  rulers = rulers_between(all, @time_after(@minutes_before(leg)), @time_after(until_minute))
  judged = if rulers.all(each => each.is_empty()) { all } else { rulers.flat_map(each => each) }
  limits = @policy.weather
  Hazard.all.filter(hazard => judged.any(forecast => match hazard {
    :no_forecast => false
    :not_yet_issued => @now < forecast.issued
    :too_old => forecast.issued < @time_after(-60 * limits.max_forecast_age_hours)
    :not_covered => rulers.any(each => each.is_empty())
    :wind => limits.max_wind_m_s < forecast.wind_m_s
    :visibility => forecast.visibility_km < limits.min_visibility_km
    :cold => forecast.temperature_c < limits.min_temperature_c
  }))
}

fn Case.is_open(self, leg: Int, until_minute: Int) -> Bool {
  @hazards(leg, until_minute).is_empty()
}

fn Case.is_open_as_planned(self, leg: Int) -> Bool { @is_open(leg, @minutes_for(leg + 1)) }

// Drives each snowmobile in turn, and pours whole millilitres from the cans when its tank is dry.
fn Case.gets_home(self, metres: Int, lost: Int = -1, lost_after_metres: Int = 0) -> Bool {
  var seats = 0, drivers = @trained(@policy.driver_skill), cans = 0, needs_cans = false
  for n, each in @plan.snowmobiles {
    driven = if n == lost { lost_after_metres } else { metres + @policy.reserves.range_km.units }
    microlitres = each.tank_litres.units * 1000 - driven * each.litres_per_100_km.units
    if microlitres < 0 { cans += microlitres.floor_div(1000) }
    if n == lost { continue }
    seats += each.seats
    drivers -= 1
    if microlitres < 0 { needs_cans = true }
    cans += each.sled.fuel_litres.units
  }

  seats >= @plan.people.size and drivers >= 0 and (cans >= 0 or not needs_cans)
}

fn grams_to_tow(sled: Sled) -> Int {
  tenths = 10 * sled.food_kg.units + 7 * sled.fuel_litres.units + 5 * sled.stove_litres.units
  if tenths > 10 * sled.loaded_kg.units { (tenths + 9) / 10 } else { sled.loaded_kg.units }
}

fn Case.sleds_without(self, lost: Int) -> List<Sled> {
  var sleds = @plan.snowmobiles.map(each => each.sled)
  if lost >= 0 { _ = sleds.remove(lost) }
  sleds
}

// Lives through one day after another, until a supply gives out. It's -1 if one already has.
fn Case.days_of_supplies(self, leg: Int, sleds: [Sled]) -> Int {
  var days = -1
  loop {
    person_minutes = @plan.people.size * (@minutes_for(leg + 1) + (days + 1) * 1440)
    eaten = person_minutes * @policy.reserves.food_kg_per_person_day.units
    burned = person_minutes * @policy.reserves.stove_litres_per_person_day.units
    if sleds.sum(sled => sled.food_kg.units) * 1440 < eaten { return days }
    if sleds.sum(sled => sled.stove_litres.units) * 1440 < burned { return days }
    days += 1
  }
}

fn Case.shelters(self, leg: Int, sleds: [Sled], days: Int) -> Bool {
  sleds.sum(sled => sled.berths) >= @plan.people.size
    and sleds.any(sled => sled.stoves > 0)
    and @days_of_supplies(leg, sleds) >= days
}

// A scenario, whether each of its responses works, and its reserve days.
type Verdict = (Scenario, List<Bool>, Int?)

fn Case.model_loss(self, leg: Int, lost: Int) -> Verdict {
  done = @plan.route[..leg + 1]
  var turns_back = @gets_home(@metres_to_camp(leg)[0], lost, metres_for(done))
  var goes_on = @gets_home(@metres_to_camp(leg)[1], lost, metres_for(done))
  for other in 0..@plan.route.size {
    if @way_on(leg).has(other) and not @is_open_as_planned(other) { goes_on = false }
    if not @way_back(leg).has(other) { continue }
    recrossed = @minutes_for(done.size) + done[other..].sum(each => each.drive_minutes)
    if not @is_open(other, recrossed) { turns_back = false }
  }

  sleds = @sleds_without(lost)
  ways_out: List<Bool> = [turns_back, goes_on, @shelters(leg, sleds, @policy.reserves.rescue_days)]
  (:loss(leg, lost), ways_out, max(@days_of_supplies(leg, sleds), 0))
}

fn Case.model(self) -> List<Verdict> {
  sets_out = @gets_home(metres_for(@plan.route))
    and @minutes_late() == 0
    and @has_skills(@policy.party_skills)
    and @plan.snowmobiles.all(each => grams_to_tow(each.sled) <= each.max_tow_kg.units)
  var ordinary: List<Verdict> = [(:whole_trip, [sets_out], none)]
  var losses = List<Verdict>(), storms = List<Verdict>()
  sleds = @sleds_without(-1)
  for n, leg in @plan.route {
    ordinary.push((:leg(n), [@has_skills(leg.skills) and @is_open_as_planned(n)], none))
    for lost in 0..@plan.snowmobiles.size { losses.push(@model_loss(n, lost)) }
    sheltered = @shelters(n, sleds, @policy.reserves.storm_days)
    storms.push((:storm(n), [sheltered], max(@days_of_supplies(n, sleds), 0)))
  }

  ordinary + losses + storms
}

// The rest of the model gives the figures behind each verdict.

fn Case.skill_figures(self, required: SkillCounts) -> List<Amount> {
  required.map((skill, need) => Amount { resource: :skill(skill), have: @trained(skill), need })
}

// The fuel that's needed is all that's burned, but for the lost snowmobile's own tank. What's to
// spare is what's left in the cans, and in the emptiest tank if the cans have lasted.
fn Case.travel_figures(self, metres: Int, lost: Int = -1, lost_after: Int = 0) -> List<Amount> {
  var seats = 0, need = 0, cans = 0, needs_cans = false, tanks = List<Int>()
  for n, each in @plan.snowmobiles {
    driven = if n == lost { lost_after } else { metres + @policy.reserves.range_km.units }
    burned = (driven * each.litres_per_100_km.units + 999) / 1000
    from_tank = min(burned, each.tank_litres.units)
    cans -= burned - from_tank
    need += burned - from_tank
    if n == lost { continue }
    if from_tank < burned { needs_cans = true }
    need += from_tank
    seats += each.seats
    cans += each.sled.fuel_litres.units
    tanks.push(each.tank_litres.units - from_tank)
  }

  // The rest of the lost snowmobile's top-ups came from its own sled.
  if cans < 0 and not needs_cans {
    need += cans
    cans = 0
  }

  spare = if cans < 0 { cans } else { cans + (tanks.min() else 0) }
  [
    Amount { resource: :seats, have: seats, need: @plan.people.size },
    Amount { resource: :drivers, have: @trained(@policy.driver_skill), need: tanks.size },
    Amount { resource: :fuel, have: need + spare, need },
  ]
}

fn Case.sheltering(self, leg: Int, lost: Int, days: Int) -> Response {
  sleds = @sleds_without(lost)
  person_minutes = @plan.people.size * (@minutes_for(leg + 1) + days * 1440)
  eaten = (person_minutes * @policy.reserves.food_kg_per_person_day.units + 1439) / 1440
  burned = (person_minutes * @policy.reserves.stove_litres_per_person_day.units + 1439) / 1440
  Response {
    action: :shelter,
    amounts: [
      Amount { resource: :berths, have: sleds.sum(sled => sled.berths), need: @plan.people.size },
      Amount { resource: :stoves, have: sleds.sum(sled => sled.stoves), need: 1 },
      Amount { resource: :food, have: sleds.sum(sled => sled.food_kg.units), need: eaten },
      Amount { resource: :stove_fuel, have: sleds.sum(s => s.stove_litres.units), need: burned },
    ],
  }
}

// Crosses each of `legs` in turn, from `start` minutes out, until the weather stops the party.
fn Case.first_obstacle(self, legs: [Int], start: Int, makes_stops: Bool) -> Obstacle? {
  var minute = start
  for leg in legs {
    minute += @plan.route[leg].drive_minutes
    if makes_stops and not @ends_at_camp(leg) { minute += @plan.route[leg].stop_minutes }
    if not @is_open(leg, minute) { return Obstacle { leg, hazards: @hazards(leg, minute) } }
  }

  none
}

fn Case.model_responses(self, scenario: Scenario) -> List<Response> {
  route = @plan.route
  match scenario {
    :whole_trip => {
      loads = @plan.snowmobiles.map(each => Amount {
        resource: :towing(each.name),
        have: each.max_tow_kg.units,
        need: grams_to_tow(each.sled),
      })

      amounts = @travel_figures(metres_for(route)) + loads + @skill_figures(@policy.party_skills)
      [Response { action: :travel, amounts, minutes_late: @minutes_late() }]
    }
    :leg(leg) => {
      obstacle = @first_obstacle([leg], @minutes_before(leg), makes_stops: true)
      [Response { action: :travel, amounts: @skill_figures(route[leg].skills), obstacle }]
    }
    :loss(leg, lost) => {
      done = route[..leg + 1]
      back = Response {
        action: :turn_back,
        amounts: @travel_figures(@metres_to_camp(leg)[0], lost, metres_for(done)),
        obstacle: @first_obstacle(@way_back(leg), @minutes_for(done.size), makes_stops: false),
      }

      on = Response {
        action: :go_on,
        amounts: @travel_figures(@metres_to_camp(leg)[1], lost, metres_for(done)),
        obstacle: @first_obstacle(@way_on(leg), @minutes_before(leg), makes_stops: true),
      }

      [back, on, @sheltering(leg, lost, @policy.reserves.rescue_days)]
    }
    :storm(leg) => [@sheltering(leg, -1, @policy.reserves.storm_days)]
  }
}

// The generated numbers are small enough for a float to tell any two of their ratios apart.
fn model_share(response: Response) -> F64 {
  if response.obstacle is not none or response.minutes_late > 0 { return 0.0 }
  var least = F64.infinity()
  for amount in response.amounts {
    counts = amount.have < amount.need or amount.resource is :fuel | :food | :stove_fuel
    if counts and amount.need > 0 { least = min(least, F64(amount.have) / F64(amount.need)) }
  }

  least
}

test "the weakest point agrees with the model" (seed: u64) {
  case = Case(seed)
  scenarios = case.model().map(((scenario, _, _)) => scenario)
  expect case.review().weakest().scenario
    == scenarios.min_by(each => case.model_responses(each).map(model_share).max() else 0.0)
}

// Narrows the responses down by one rule of NOTES.md after another.
fn model_nearest(responses: [Response]) -> Response? {
  open = responses.filter(each => each.obstacle is none or responses.size == 1)
  seated = open.filter(
    each => responses.size == 1 or each.shortages().all(amount => amount.resource is not :seats)
  )
  fewest = seated.map(each => each.shortages().size).min()
  simplest = seated.filter(each => each.shortages().size == fewest)
  resources = simplest.map(each => each.shortages().map(amount => amount.resource))
  totals = simplest.map(each => each.shortages().sum(amount => amount.need - amount.have))

  // Ways out that are short of the same things differ only in fuel, so their totals can be
  // compared.
  var cheapest = List<Response>()
  for n, each in simplest {
    is_undercut = List
      .filled_by(simplest.size, m => m)
      .any(m => resources[m] == resources[n] and totals[m] < totals[n])
    if not is_undercut { cheapest.push(each) }
  }

  cheapest.max_by(model_share)
}

test "each scenario's nearest way out agrees with the model" (seed: u64) {
  case = Case(seed)
  for finding in case.review().findings {
    expect finding.best_response() == model_nearest(case.model_responses(finding.scenario))
  }
}

test "every figure and obstacle agrees with the model" (seed: u64) {
  case = Case(seed)
  for finding in case.review().findings {
    expect finding.responses == case.model_responses(finding.scenario)
  }
}

test "the load of any sled agrees with the model" (seed: u64, sled: Sled) {
  var case = Case(seed)
  case.plan.snowmobiles[0].sled = sled
  expect case.review().findings[0].responses == case.model_responses(:whole_trip)
}

test "every finding agrees with the model" (seed: u64) {
  case = Case(seed)
  expected = case.model()
  reviewed = case.review()
  expect expected == reviewed.findings.map(
    finding => (
      finding.scenario,
      finding.responses.map(response => response.works()),
      finding.reserve_days,
    )
  )
  expect reviewed.meets_policy() == expected.all(((_, works, _)) => works.has(true))
}

test "the fuel that a party has to spare is what any one snowmobile could do without" (seed: u64) {
  case = Case(seed)
  fuel = case.review().trip.examine(:whole_trip).responses[0].amounts[2]
  if not fuel.is_enough() { return }

  // Empties the cans first, and then the tank of snowmobile `n`.
  for extra in [0, 1] {
    var all_get_home = true
    for n in 0..case.plan.snowmobiles.size {
      var drained = copy case, left = fuel.have - fuel.need + extra
      for edit each in drained.plan.snowmobiles { left = drain(edit each.sled.fuel_litres, left) }
      left = drain(edit drained.plan.snowmobiles[n].tank_litres, left)
      if not drained.review().findings[0].responses[0].amounts[2].is_enough() {
        all_get_home = false
      }
    }

    expect all_get_home == (extra == 0)
  }
}

// Takes out up to `millilitres`, and returns how many are still to be taken.
fn drain(edit litres: Quantity, millilitres: Int) -> Int {
  taken = min(litres.units, millilitres)
  litres -= Thousandths.units(taken)
  millilitres - taken
}

// Follows the fuel up to a loss after `so_far` metres, and then on until `metres` have been driven.
fn Case.runs_dry(self, lost: Int, so_far: Int, metres: Int, opens_lost_cans_first: Bool) -> Bool {
  var poured = 0, still_to_pour = 0, empties_a_tank = false
  for n, each in @plan.snowmobiles {
    rate = each.litres_per_100_km.units
    by_loss = max((so_far * rate).ceil_div(1000) - each.tank_litres.units, 0)
    by_end = max((metres * rate).ceil_div(1000) - each.tank_litres.units, 0)
    poured += by_loss
    if n == lost { continue }
    still_to_pour += by_end - by_loss
    if by_end > 0 { empties_a_tank = true }
  }

  if opens_lost_cans_first {
    poured -= min(poured, @plan.snowmobiles[lost].sled.fuel_litres.units)
  }

  cans = @sleds_without(lost).sum(sled => sled.fuel_litres.units)
  if poured > cans { empties_a_tank } else { still_to_pour > cans - poured }
}

fn Case.lacks_fuel_just_when_it_could_run_dry(self) -> Bool {
  for finding in @review().findings {
    :loss(leg, lost) = finding.scenario else continue
    so_far = metres_for(@plan.route[..leg + 1])
    for n, to_camp in @metres_to_camp(leg) {
      metres = to_camp + @policy.reserves.range_km.units
      lacks_fuel = finding.responses[n].shortages().any(amount => amount.resource is :fuel)
      could_run_dry = [true, false].any(lost_first => @runs_dry(lost, so_far, metres, lost_first))
      if lacks_fuel != could_run_dry { return false }
    }
  }

  true
}

test "a return lacks fuel just when it could run dry, whichever cans were opened" (seed: u64) {
  expect Case(seed).lacks_fuel_just_when_it_could_run_dry()
}

test "that holds with empty cans, and less than a millilitre still to burn" {
  expect Case(2804634271272843106).lacks_fuel_just_when_it_could_run_dry()
  expect Case(9815588763003474057).lacks_fuel_just_when_it_could_run_dry()
}

test "what's planned after the party reaches camp changes no earlier scenario" (seed: u64) {
  var case = Case(seed)

  // Training is the exception, since it has to last for the whole trip.
  for edit person in case.plan.people {
    for edit course in person.training { course.valid_through = none }
  }

  for n, leg in case.plan.route {
    if leg.to != case.plan.camp { continue }
    route = case.plan.route[..n] + [Leg { ..leg, stop_minutes: 0 }]
    shortened = Case { ..case, plan: Plan { ..case.plan, route } }
    for finding in shortened.review().findings[1..] { expect case.review().findings.has(finding) }
  }
}

test "no return crosses a leg from before the party last left camp" (seed: u64) {
  case = Case(seed)
  for n, leg in case.plan.route {
    if leg.to != case.plan.camp { continue }
    var closed = copy case
    for earlier in 0..=n {
      closed.plan.route[earlier].forecast = none
      closed.plan.route[earlier].forecasts = none
    }

    for finding in closed.review().findings {
      if finding.scenario is :loss(later, _) and later > n {
        expect case.review().findings.has(finding)
      }
    }
  }
}

test "what was on a lost sled changes nothing about its loss" (seed: u64, sled: Sled) {
  case = Case(seed)
  lost = Int(seed % u64(case.plan.snowmobiles.size))
  var repacked = copy case
  repacked.plan.snowmobiles[lost].sled = sled
  expect case.review().findings.filter(each => each.scenario.lost_snowmobile() == lost)
    == repacked.review().findings.filter(each => each.scenario.lost_snowmobile() == lost)
}

test "a response that works at a leg's end works halfway along it" (seed: u64) {
  case = Case(seed)
  plan = case.plan
  at_leg = Int(seed % u64(plan.route.size))
  whole = plan.route[at_leg]
  half = Leg { ..whole, km: whole.km.div(2, :down), drive_minutes: whole.drive_minutes / 2 }
  var route: List<Leg> = plan.route[..at_leg] + [Leg { ..half, to: "Halfway", stop_minutes: 0 }]
  route.push(Leg { ..whole, km: whole.km - half.km, drive_minutes: half.drive_minutes })
  route.extend(plan.route[at_leg + 1..])

  split = Case { ..case, plan: Plan { ..plan, route } }.review().trip
  for lost in 0..plan.snowmobiles.size {
    halfway = split.examine(:loss(at_leg, lost))
    for n, response in case.review().trip.examine(:loss(at_leg, lost)).responses {
      if response.works() { expect halfway.responses[n].works() }
    }
  }
}

test "the order of a leg's forecasts changes nothing" (seed: u64, order: u64) {
  case = Case(seed)
  var shuffled = copy case, rng = random.new(order)
  for n in 0..case.plan.route.size {
    if edit shuffled.plan.route[n].forecasts is some(forecasts) { rng.shuffle(edit forecasts) }
  }

  expect shuffled.review().findings == case.review().findings
}

test "a list of one is judged as a lone forecast is" (seed: u64) {
  case = Case(seed)
  var listed = copy case
  for n, leg in case.plan.route {
    only = leg.forecast else continue
    listed.plan.route[n] = Leg { ..leg, forecast: none, forecasts: [only] }
  }

  expect listed.review().findings == case.review().findings
}

// Each of these is a count of half hours, so that ties, holes and periods that meet are common.
type HalfHours = Int where 0 <= it <= 9
data Period { issued: HalfHours, from: HalfHours, until: HalfHours, is_windy: Bool, is_cold: Bool }

test "any jumble of periods agrees with the model" (periods: List<Period>) {
  forecasts = periods.filter(period => period.from != period.until).map(period => Forecast {
    issued: samples.at("04:00") + period.issued * 30m,
    valid_from: samples.at("11:30") + min(period.from, period.until) * 30m,
    valid_until: samples.at("11:30") + max(period.from, period.until) * 30m,
    wind_m_s: if period.is_windy { 15 } else { 6 },
    visibility_km: 10,
    temperature_c: if period.is_cold { -36 } else { -22 },
  })

  plan = samples.radar_trip_with(forecasts)
  case = Case { policy: samples.camp_policy(), plan, now: samples.at("08:00") }
  expect case.review().trip.examine(:leg(1)).responses == case.model_responses(:leg(1))
}
