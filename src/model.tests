// Compares the review with a slow, plain model on generated trips, and tries the rules on them.
//
// Every number is drawn from a few that lie near each other's limits, so that scenarios pass and
// fail for many different reasons.
import random
import ./finding { Scenario }
import ./plan { Forecast, Leg, Person, Plan, Sled, Snowmobile, Training }
import ./review { Review }
import ./samples { at, camp_policy }
import ./units { Thousandths }

// Mostly the first choice, so that whole plans pass often enough.
fn pick(edit rng: random.Rng, choices: [Int]) -> Int {
  if rng.below(3) > 0 { choices[0] } else { choices[rng.below(choices.size)] }
}

fn pick_quantity(edit rng: random.Rng, thousandths: [Int]) -> Thousandths {
  Thousandths.units(pick(edit rng, thousandths))
}

fn any_person(edit rng: random.Rng, name: Str) -> Person {
  skills: List<Text> = ["snowmobile", "first aid", "crevasse rescue"]
  var training = List<Training>()
  for skill in skills {
    if rng.below(8) > 0 { training.push(Training { skill }) }
  }

  Person { name, training }
}

fn any_snowmobile(edit rng: random.Rng, name: Str) -> Snowmobile {
  Snowmobile {
    name,
    seats: pick(edit rng, [2, 1, 3]),
    tank_litres: pick_quantity(edit rng, [20_000, 0, 5000, 12_500, 60_000]),
    litres_per_100_km: if rng.below(2) == 0 { 25 } else { 33.3 },
    max_tow_kg: 200,
    sled: Sled {
      loaded_kg: pick_quantity(edit rng, [200_000, 0, 100_000, 150_000, 200_001]),
      fuel_litres: pick_quantity(edit rng, [10_000, 0, 2500, 30_000]),
      food_kg: pick_quantity(edit rng, [6000, 0, 2400, 5000]),
      stove_litres: pick_quantity(edit rng, [2000, 0, 750, 1600]),
      stoves: pick(edit rng, [1, 0]),
      berths: pick(edit rng, [3, 0, 2]),
    },
  }
}

fn any_leg(edit rng: random.Rng, to: Str) -> Leg {
  forecast = Forecast {
    issued: at("00:00") + pick(edit rng, [6, 8, 0, -2, -2, -3, 9]) * 1h,
    valid_from: at("00:00") + pick(edit rng, [6, 10, 11]) * 1h,
    valid_until: at("00:00") + pick(edit rng, [24, 13, 15, 17]) * 1h,
    wind_m_s: pick_quantity(edit rng, [5000, 0, 12_000, 12_000, 12_001]),
    visibility_km: 1,
    temperature_c: -35,
  }

  Leg {
    to,
    km: pick_quantity(edit rng, [20_000, 2, 7777, 45_000]),
    drive_minutes: pick(edit rng, [60, 2, 120]),
    stop_minutes: pick(edit rng, [60, 0, 7]),
    skills: Map.of_pairs([("crevasse rescue", pick(edit rng, [0, 1, 2]))]),
    forecast: if rng.below(20) == 0 { none } else { forecast },
  }
}

fn any_plan(seed: u64) -> Plan {
  var rng = random.new(seed)
  var people = List<Person>(), snowmobiles = List<Snowmobile>(), route = List<Leg>()
  for n in 0..pick(edit rng, [3, 1, 2, 4]) { people.push(any_person(edit rng, "P{n}")) }
  for n in 0..pick(edit rng, [2, 1, 3, 3]) { snowmobiles.push(any_snowmobile(edit rng, "S{n}")) }
  for n in 0..rng.below(4) { route.push(any_leg(edit rng, "W{n}")) }
  route.push(any_leg(edit rng, "Camp"))
  Plan { camp: "Camp", departure: at("10:00"), people, snowmobiles, route }
}

fn review(plan: Plan) -> Review { Review(camp_policy(), plan, at("08:00")) }

// The model has the numbers of examples/policy.json written into it.

fn trained(plan: Plan, skill: Str) -> Int {
  plan.people.count(person => person.training.any(course => course.skill == skill))
}

fn minutes_for(legs: [Leg]) -> Int { legs.sum(leg => leg.drive_minutes + leg.stop_minutes) }
fn metres_for(legs: [Leg]) -> Int { legs.sum(leg => leg.km.units) }

fn is_open(plan: Plan, leg: Int, until_minute: Int) -> Bool {
  forecast = plan.route[leg].forecast else return false
  at("10:00") - 12h <= forecast.issued <= at("08:00")
    and forecast.valid_from <= at("10:00") + minutes_for(plan.route[..leg]) * 1m
    and at("10:00") + until_minute * 1m <= forecast.valid_until
    and forecast.wind_m_s <= 12
}

fn is_open_as_planned(plan: Plan, leg: Int) -> Bool {
  is_open(plan, leg, minutes_for(plan.route[..leg + 1]))
}

// Drives each snowmobile in turn, and pours whole millilitres from the cans when its tank is dry.
fn gets_home(plan: Plan, metres: Int, lost: Int = -1, lost_after_metres: Int = 0) -> Bool {
  var seats = 0, drivers = trained(plan, "snowmobile"), cans = 0
  for n, each in plan.snowmobiles {
    driven = if n == lost { lost_after_metres } else { metres + 20_000 }
    microlitres = each.tank_litres.units * 1000 - driven * each.litres_per_100_km.units
    if microlitres < 0 { cans += microlitres.floor_div(1000) }
    if n == lost { continue }
    seats += each.seats
    drivers -= 1
    cans += each.sled.fuel_litres.units
  }

  seats >= plan.people.size and drivers >= 0 and cans >= 0
}

fn sleds_without(plan: Plan, lost: Int) -> List<Sled> {
  var sleds = plan.snowmobiles.map(each => each.sled)
  if lost >= 0 { _ = sleds.remove(lost) }
  sleds
}

// Lives through one day after another, until a supply gives out.
fn days_of_supplies(plan: Plan, leg: Int, sleds: [Sled]) -> Int {
  var days = 0
  loop {
    person_minutes = plan.people.size * (minutes_for(plan.route[..leg + 1]) + (days + 1) * 1440)
    if sleds.sum(sled => sled.food_kg.units) * 1440 < person_minutes * 800 { return days }
    if sleds.sum(sled => sled.stove_litres.units) * 1440 < person_minutes * 250 { return days }
    days += 1
  }
}

fn shelters(plan: Plan, leg: Int, sleds: [Sled], days: Int) -> Bool {
  sleds.sum(sled => sled.berths) >= plan.people.size
    and sleds.any(sled => sled.stoves > 0)
    and days_of_supplies(plan, leg, sleds) >= days
}

// A scenario, whether each of its responses works, and its reserve days.
type Verdict = (Scenario, List<Bool>, Int?)

fn model_loss(plan: Plan, leg: Int, lost: Int) -> Verdict {
  done = plan.route[..leg + 1]
  var turns_back = gets_home(plan, 2 * metres_for(done), lost, metres_for(done))
  var goes_on = gets_home(plan, metres_for(plan.route), lost, metres_for(done))
  for other in 0..plan.route.size {
    if other >= leg and not is_open_as_planned(plan, other) { goes_on = false }
    if other > leg { continue }
    recrossed = minutes_for(done) + done[other..].sum(each => each.drive_minutes)
    if not is_open(plan, other, recrossed) { turns_back = false }
  }

  sleds = sleds_without(plan, lost)
  ways_out: List<Bool> = [turns_back, goes_on, shelters(plan, leg, sleds, 2)]
  (:loss(leg, lost), ways_out, days_of_supplies(plan, leg, sleds))
}

fn model(plan: Plan) -> List<Verdict> {
  sets_out = gets_home(plan, metres_for(plan.route))
    and trained(plan, "first aid") >= 2
    and plan.snowmobiles.all(each => each.sled.loaded_kg <= each.max_tow_kg)
  var ordinary: List<Verdict> = [(:whole_trip, [sets_out], none)]
  var losses = List<Verdict>(), storms = List<Verdict>()
  sleds = sleds_without(plan, -1)
  for n, leg in plan.route {
    is_skilled = leg.skills.all((skill, count) => trained(plan, skill) >= count)
    ordinary.push((:leg(n), [is_skilled and is_open_as_planned(plan, n)], none))
    for lost in 0..plan.snowmobiles.size { losses.push(model_loss(plan, n, lost)) }
    storms.push((:storm(n), [shelters(plan, n, sleds, 3)], days_of_supplies(plan, n, sleds)))
  }

  ordinary + losses + storms
}

test "the generated plans both pass and fail" {
  var passed = 0
  for seed in 0..300 {
    if review(any_plan(u64(seed))).meets_policy() { passed += 1 }
  }

  expect 15 <= passed <= 285
}

test "every finding agrees with the model" (seed: u64) {
  plan = any_plan(seed)
  expected = model(plan)
  reviewed = review(plan)
  expect expected == reviewed.findings.map(
    finding => (
      finding.scenario,
      finding.responses.map(response => response.works()),
      finding.reserve_days,
    )
  )
  expect reviewed.meets_policy() == expected.all(((_, works, _)) => works.has(true))
}

test "what was on a lost sled changes nothing about its loss" (seed: u64, sled: Sled) {
  plan = any_plan(seed)
  lost = Int(seed % u64(plan.snowmobiles.size))
  var repacked = copy plan
  repacked.snowmobiles[lost].sled = sled
  expect review(plan).findings.filter(each => each.scenario.lost_snowmobile() == lost)
    == review(repacked).findings.filter(each => each.scenario.lost_snowmobile() == lost)
}

test "a response that works at a leg's end works halfway along it" (seed: u64) {
  plan = any_plan(seed)
  at_leg = Int(seed % u64(plan.route.size))
  whole = plan.route[at_leg]
  half = Leg { ..whole, km: whole.km.div(2, :down), drive_minutes: whole.drive_minutes / 2 }
  var route: List<Leg> = plan.route[..at_leg] + [Leg { ..half, stop_minutes: 0 }]
  route.push(Leg { ..whole, km: whole.km - half.km, drive_minutes: half.drive_minutes })
  route.extend(plan.route[at_leg + 1..])

  split = review(Plan { ..plan, route }).trip
  for lost in 0..plan.snowmobiles.size {
    halfway = split.examine(:loss(at_leg, lost))
    for n, response in review(plan).trip.examine(:loss(at_leg, lost)).responses {
      if response.works() { expect halfway.responses[n].works() }
    }
  }
}

test "adding what's missing mends every loss and storm" (seed: u64) {
  var plan = any_plan(seed)
  if plan.snowmobiles.size == 1 { return }  // No other snowmobile could carry it.
  for shortfall in review(plan).shortfalls() {
    count = shortfall.missing
    carrier = if shortfall.without == 0 { 1 } else { 0 }
    match shortfall.resource {
      :seats => plan.snowmobiles[carrier].seats += count
      :fuel => plan.snowmobiles[carrier].sled.fuel_litres += Thousandths.units(count)
      :food => plan.snowmobiles[carrier].sled.food_kg += Thousandths.units(count)
      :stove_fuel => plan.snowmobiles[carrier].sled.stove_litres += Thousandths.units(count)
      :berths => plan.snowmobiles[carrier].sled.berths += count
      :stoves => plan.snowmobiles[carrier].sled.stoves += count
      :drivers => for n in 0..plan.people.size {
        plan.people[n].training.push(Training { skill: "snowmobile" })
      }
      :skill(_) | :towing(_) => {}  // Only the ordinary trip needs these.
    }
  }

  // With fewer people than snowmobiles, training can't supply the drivers.
  if plan.people.size < plan.snowmobiles.size - 1 { return }
  for finding in review(plan).findings {
    if finding.scenario is :loss(_, _) | :storm(_) { expect finding.passes() }
  }
}
