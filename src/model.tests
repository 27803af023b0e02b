// Compares the review with a slow, plain model on generated trips, and tries the rules on them.
import ./finding { Scenario }
import ./generated { Case }
import ./plan { Leg, Plan, Sled, Training }
import ./units { SkillCounts, Thousandths }

fn minutes_for(legs: [Leg]) -> Int { legs.sum(leg => leg.drive_minutes + leg.stop_minutes) }
fn metres_for(legs: [Leg]) -> Int { legs.sum(leg => leg.km.units) }

// The time, so many minutes after the party really leaves.
fn Case.time_after(self, minutes: Int) -> Moment {
  leaves = if @now > @plan.departure { @now } else { @plan.departure }
  leaves + minutes * 1m
}

// Training lapses at the midnight that ends its last day.
fn Case.trained(self, skill: Str) -> Int {
  var names = Set<Text>()
  for person in @plan.people {
    for course in person.training {
      has_lapsed = course.valid_through is some(last_day)
        and last_day.start_of_day() + 24h <= @time_after(minutes_for(@plan.route))
      if course.skill == skill and not has_lapsed { names.add(person.name) }
    }
  }

  names.size
}

fn Case.has_skills(self, required: SkillCounts) -> Bool {
  required.all((skill, count) => @trained(skill) >= count)
}

fn Case.is_open(self, leg: Int, until_minute: Int) -> Bool {
  forecast = @plan.route[leg].forecast else return false
  limits = @policy.weather
  @time_after(-60 * limits.max_forecast_age_hours) <= forecast.issued <= @now
    and forecast.valid_from <= @time_after(minutes_for(@plan.route[..leg]))
    and @time_after(until_minute) <= forecast.valid_until
    and forecast.wind_m_s <= limits.max_wind_m_s
    and forecast.visibility_km >= limits.min_visibility_km
    and forecast.temperature_c >= limits.min_temperature_c
}

fn Case.is_open_as_planned(self, leg: Int) -> Bool {
  @is_open(leg, minutes_for(@plan.route[..leg + 1]))
}

// Drives each snowmobile in turn, and pours whole millilitres from the cans when its tank is dry.
fn Case.gets_home(self, metres: Int, lost: Int = -1, lost_after_metres: Int = 0) -> Bool {
  var seats = 0, drivers = @trained(@policy.driver_skill), cans = 0
  for n, each in @plan.snowmobiles {
    driven = if n == lost { lost_after_metres } else { metres + @policy.reserves.range_km.units }
    microlitres = each.tank_litres.units * 1000 - driven * each.litres_per_100_km.units
    if microlitres < 0 { cans += microlitres.floor_div(1000) }
    if n == lost { continue }
    seats += each.seats
    drivers -= 1
    cans += each.sled.fuel_litres.units
  }

  seats >= @plan.people.size and drivers >= 0 and cans >= 0
}

fn Case.sleds_without(self, lost: Int) -> List<Sled> {
  var sleds = @plan.snowmobiles.map(each => each.sled)
  if lost >= 0 { _ = sleds.remove(lost) }
  sleds
}

// Lives through one day after another, until a supply gives out. It's -1 if one already has.
fn Case.days_of_supplies(self, leg: Int, sleds: [Sled]) -> Int {
  var days = -1
  loop {
    person_minutes = @plan.people.size * (minutes_for(@plan.route[..leg + 1]) + (days + 1) * 1440)
    eaten = person_minutes * @policy.reserves.food_kg_per_person_day.units
    burned = person_minutes * @policy.reserves.stove_litres_per_person_day.units
    if sleds.sum(sled => sled.food_kg.units) * 1440 < eaten { return days }
    if sleds.sum(sled => sled.stove_litres.units) * 1440 < burned { return days }
    days += 1
  }
}

fn Case.shelters(self, leg: Int, sleds: [Sled], days: Int) -> Bool {
  sleds.sum(sled => sled.berths) >= @plan.people.size
    and sleds.any(sled => sled.stoves > 0)
    and @days_of_supplies(leg, sleds) >= days
}

// A scenario, whether each of its responses works, and its reserve days.
type Verdict = (Scenario, List<Bool>, Int?)

fn Case.model_loss(self, leg: Int, lost: Int) -> Verdict {
  done = @plan.route[..leg + 1]
  var turns_back = @gets_home(2 * metres_for(done), lost, metres_for(done))
  var goes_on = @gets_home(metres_for(@plan.route), lost, metres_for(done))
  for other in 0..@plan.route.size {
    if other >= leg and not @is_open_as_planned(other) { goes_on = false }
    if other > leg { continue }
    recrossed = minutes_for(done) + done[other..].sum(each => each.drive_minutes)
    if not @is_open(other, recrossed) { turns_back = false }
  }

  sleds = @sleds_without(lost)
  ways_out: List<Bool> = [turns_back, goes_on, @shelters(leg, sleds, @policy.reserves.rescue_days)]
  (:loss(leg, lost), ways_out, max(@days_of_supplies(leg, sleds), 0))
}

fn Case.model(self) -> List<Verdict> {
  sets_out = @gets_home(metres_for(@plan.route))
    and @has_skills(@policy.party_skills)
    and @plan.snowmobiles.all(each => each.sled.loaded_kg <= each.max_tow_kg)
  var ordinary: List<Verdict> = [(:whole_trip, [sets_out], none)]
  var losses = List<Verdict>(), storms = List<Verdict>()
  sleds = @sleds_without(-1)
  for n, leg in @plan.route {
    ordinary.push((:leg(n), [@has_skills(leg.skills) and @is_open_as_planned(n)], none))
    for lost in 0..@plan.snowmobiles.size { losses.push(@model_loss(n, lost)) }
    sheltered = @shelters(n, sleds, @policy.reserves.storm_days)
    storms.push((:storm(n), [sheltered], max(@days_of_supplies(n, sleds), 0)))
  }

  ordinary + losses + storms
}

test "every finding agrees with the model" (seed: u64) {
  case = Case(seed)
  expected = case.model()
  reviewed = case.review()
  expect expected == reviewed.findings.map(
    finding => (
      finding.scenario,
      finding.responses.map(response => response.works()),
      finding.reserve_days,
    )
  )
  expect reviewed.meets_policy() == expected.all(((_, works, _)) => works.has(true))
}

test "what was on a lost sled changes nothing about its loss" (seed: u64, sled: Sled) {
  case = Case(seed)
  lost = Int(seed % u64(case.plan.snowmobiles.size))
  var repacked = copy case
  repacked.plan.snowmobiles[lost].sled = sled
  expect case.review().findings.filter(each => each.scenario.lost_snowmobile() == lost)
    == repacked.review().findings.filter(each => each.scenario.lost_snowmobile() == lost)
}

test "a response that works at a leg's end works halfway along it" (seed: u64) {
  case = Case(seed)
  plan = case.plan
  at_leg = Int(seed % u64(plan.route.size))
  whole = plan.route[at_leg]
  half = Leg { ..whole, km: whole.km.div(2, :down), drive_minutes: whole.drive_minutes / 2 }
  var route: List<Leg> = plan.route[..at_leg] + [Leg { ..half, stop_minutes: 0 }]
  route.push(Leg { ..whole, km: whole.km - half.km, drive_minutes: half.drive_minutes })
  route.extend(plan.route[at_leg + 1..])

  split = Case { ..case, plan: Plan { ..plan, route } }.review().trip
  for lost in 0..plan.snowmobiles.size {
    halfway = split.examine(:loss(at_leg, lost))
    for n, response in case.review().trip.examine(:loss(at_leg, lost)).responses {
      if response.works() { expect halfway.responses[n].works() }
    }
  }
}

test "adding what's missing mends every loss and storm" (seed: u64) {
  case = Case(seed)
  var plan = copy case.plan
  if plan.snowmobiles.size == 1 { return }  // No other snowmobile could carry it.
  for shortfall in case.review().shortfalls() {
    count = shortfall.missing
    carrier = if shortfall.without == 0 { 1 } else { 0 }
    match shortfall.resource {
      :seats => plan.snowmobiles[carrier].seats += count
      :fuel => plan.snowmobiles[carrier].sled.fuel_litres += Thousandths.units(count)
      :food => plan.snowmobiles[carrier].sled.food_kg += Thousandths.units(count)
      :stove_fuel => plan.snowmobiles[carrier].sled.stove_litres += Thousandths.units(count)
      :berths => plan.snowmobiles[carrier].sled.berths += count
      :stoves => plan.snowmobiles[carrier].sled.stoves += count
      :drivers => for n in 0..plan.people.size {
        plan.people[n].training.push(Training { skill: case.policy.driver_skill })
      }
      :skill(_) | :towing(_) => {}  // Only the ordinary trip needs these.
    }
  }

  // With fewer people than snowmobiles, training can't supply the drivers.
  if plan.people.size < plan.snowmobiles.size - 1 { return }
  for finding in Case { ..case, plan }.review().findings {
    if finding.scenario is :loss(_, _) | :storm(_) { expect finding.passes() }
  }
}
