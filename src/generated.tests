// Generates a policy, a plan and a time of review from a seed.
//
// Every number is drawn from a few that lie at or near each other's limits, so that scenarios pass
// and fail for many different reasons. No test relies on what a particular seed gives, so a plan
// that's worth keeping has to be written out.
import random { Rng }
import time
import ./amount
import ./plan { Forecast, Leg, Person, Plan, Sled, Snowmobile, Training }
import ./policy { Policy, Reserves, WeatherLimits }
import ./review { Review }
import ./samples { at }
import ./schedule { Window }
import ./units { Tenths, Thousandths }
import ./weather

pub data Case { policy: Policy, plan: Plan, now: Moment }

pub fn Case.new(seed: u64) -> Case {
  var rng = random.new(seed)
  policy = any_policy(edit rng)

  // Some trips end on the next day, or in the next year, and some plans are overdue.
  departure = at("00:00") + pick(edit rng, [0, 231]) * 24h + pick(edit rng, [10, 0, 20, 22]) * 1h
  now = departure + pick(edit rng, [-7200, 0, -1, 1, 5400, -5 * 3600]) * 1s

  leaves = max(departure, now)
  route = any_route(edit rng, policy.weather, leaves, now)
  due_back = leaves + route.sum(leg => leg.drive_minutes + leg.stop_minutes) * 1m

  var people = List<Person>(), snowmobiles = List<Snowmobile>()
  for n in 0..pick(edit rng, [3, 1, 2, 4]) { people.push(any_person(edit rng, "P{n}", due_back)) }
  for n in 0..pick(edit rng, [2, 1, 3, 3, 4]) { snowmobiles.push(any_snowmobile(edit rng, "S{n}")) }

  back_by = any_back_by(edit rng, due_back)
  Case { policy, plan: Plan { camp: "Camp", departure, back_by, people, snowmobiles, route }, now }
}

pub fn Case.review(self) -> Review { Review(@policy, @plan, @now) }

// Mostly the first choice, so that whole plans pass often enough.
fn pick(edit rng: Rng, choices: [Int]) -> Int {
  if rng.below(3) > 0 { choices[0] } else { choices[rng.below(choices.size)] }
}

fn pick_quantity(edit rng: Rng, thousandths: [Int]) -> Thousandths {
  Thousandths.units(pick(edit rng, thousandths))
}

// How far inside a limit to be: mostly well inside it or exactly at it, and sometimes just past it.
fn margin(edit rng: Rng, roomy: Int) -> Int {
  if rng.below(30) == 0 { -1 } else { pick(edit rng, [roomy, 0]) }
}

// Few are missed, so that whole plans still pass often enough.
fn any_back_by(edit rng: Rng, due_back: Moment) -> Moment? {
  offsets = [1us, 30s, 1m, 61s, 30m, 30h]
  offset = offsets[rng.below(offsets.size)]
  match rng.below(10) {
    0..=3 => none
    4..=6 => due_back + offset
    7..=8 => due_back
    else => due_back - offset
  }
}

fn any_policy(edit rng: Rng) -> Policy {
  Policy {
    weather: WeatherLimits {
      max_forecast_age_hours: pick(edit rng, [12, 6, 48, 2]),
      max_wind_m_s: pick_quantity(edit rng, [12_000, 5000, 20_500]),
      min_visibility_km: pick_quantity(edit rng, [1000, 1, 4500]),
      min_temperature_c: Tenths.units(pick(edit rng, [-350, -205, 0])),
    },
    reserves: Reserves {
      range_km: pick_quantity(edit rng, [20_000, 0, 5001, 40_000]),
      storm_days: pick(edit rng, [3, 0, 1, 5]),
      rescue_days: pick(edit rng, [2, 0, 1, 4]),
      food_kg_per_person_day: pick_quantity(edit rng, [800, 333, 1000]),
      stove_litres_per_person_day: pick_quantity(edit rng, [250, 101, 400]),
    },
    driver_skill: skills[pick(edit rng, [0, 1])],
    party_skills: any_skill_counts(edit rng),
  }
}

const skills: List<Text> = ["snowmobile", "first aid", "crevasse rescue"]

fn any_skill_counts(edit rng: Rng) -> units.SkillCounts {
  var counts: units.SkillCounts = Map()
  for skill in skills {
    if rng.below(3) == 0 { counts[skill] = pick(edit rng, [1, 0, 2, 3]) }
  }

  counts
}

// A course may be missing, misspelled or taken twice, and may expire around the day of the return.
fn any_person(edit rng: Rng, name: Str, due_back: Moment) -> Person {
  var training = List<Training>()
  for skill in skills {
    for _ in 0..pick(edit rng, [1, 0, 2, 2]) {
      var course = Training { skill: if rng.below(30) == 0 { skill.upper_ascii() } else { skill } }
      if rng.below(2) == 0 {
        course.valid_through = time.date(due_back + pick(edit rng, [0, -1, -400, 1, 400]) * 24h)
      }

      training.push(course)
    }
  }

  Person { name, training }
}

fn any_snowmobile(edit rng: Rng, name: Str) -> Snowmobile {
  max_tow_kg = pick_quantity(edit rng, [200_000, 150_500])
  Snowmobile {
    name,
    seats: pick(edit rng, [2, 1, 3]),
    tank_litres: pick_quantity(edit rng, [20_000, 0, 5000, 12_500, 60_000]),
    litres_per_100_km: if rng.below(2) == 0 { 25 } else { 33.3 },
    max_tow_kg,
    sled: Sled {
      loaded_kg: max_tow_kg - Thousandths.units(margin(edit rng, 50_000)),
      fuel_litres: pick_quantity(edit rng, [10_000, 0, 2500, 30_000]),
      food_kg: pick_quantity(edit rng, [6000, 0, 2400, 5000, 12_000]),
      stove_litres: pick_quantity(edit rng, [2000, 0, 750, 1600, 4000]),
      stoves: pick(edit rng, [1, 0, 2]),
      berths: pick(edit rng, [3, 0, 2, 4]),
    },
  }
}

// Some routes call at camp on the way. A few legs have no forecast, and half of the rest have
// several.
fn any_route(edit rng: Rng, limits: WeatherLimits, leaves: Moment, now: Moment) -> List<Leg> {
  oldest = leaves - limits.max_forecast_age_hours * 1h
  var route = List<Leg>(), from = leaves
  for legs_to_go in reverse 0..1 + rng.below(4) {
    ends_at_camp = legs_to_go == 0 or rng.below(4) == 0
    var leg = Leg {
      to: if ends_at_camp { "Camp" } else { "W{legs_to_go}" },
      km: pick_quantity(edit rng, [20_000, 2, 7777, 45_000]),
      drive_minutes: pick(edit rng, [60, 2, 120]),
      stop_minutes: if legs_to_go == 0 { 0 } else { pick(edit rng, [60, 0, 7]) },
      skills: any_skill_counts(edit rng),
    }

    arrives = from + leg.drive_minutes * 1m
    moves_on = arrives + leg.stop_minutes * 1m
    on_leg = Window { from, until: if ends_at_camp { arrives } else { moves_on } }
    if rng.below(30) > 0 {
      forecast = any_forecast(edit rng, limits, oldest, now, on_leg)
      if rng.below(2) == 0 {
        leg.forecast = forecast
      } else {
        leg.forecasts = any_periods(edit rng, limits, forecast, on_leg)
      }
    }

    route.push(leg)
    from = moves_on
  }

  route
}

// A current forecast is issued from `oldest` to `now`.
fn any_forecast(
  edit rng: Rng,
  limits: WeatherLimits,
  oldest: Moment,
  now: Moment,
  on_leg: Window,
) -> Forecast {
  Forecast {
    issued: if rng.below(2) == 0 {
      oldest + margin(edit rng, 3600) * 1s
    } else {
      now - margin(edit rng, 3600) * 1s
    },
    valid_from: on_leg.from - margin(edit rng, 4 * 3600) * 1s,
    valid_until: on_leg.until + margin(edit rng, pick(edit rng, [24, 1, 3, 4]) * 3600) * 1s,
    wind_m_s: limits.max_wind_m_s - Thousandths.units(margin(edit rng, 5000)),
    visibility_km: limits.min_visibility_km + Thousandths.units(margin(edit rng, 5000)),
    temperature_c: limits.min_temperature_c + Tenths.units(margin(edit rng, 100)),
  }
}

// Cuts a forecast into periods, which may not quite meet, and adds earlier and later issues.
// One that would already be over is issued just before it ends.
fn any_periods(
  edit rng: Rng,
  limits: WeatherLimits,
  whole: Forecast,
  on_leg: Window,
) -> List<Forecast> {
  times = [on_leg.from - 1h, on_leg.from, on_leg.from + 1m, on_leg.until, on_leg.until + 1h]
  var periods = List<Forecast>(), rest = whole
  for cut in times {
    if rng.below(2) == 0 { continue }
    resumes = cut + pick(edit rng, [0, 0, 0, 1, -1]) * 1us
    if cut <= rest.valid_from or resumes >= rest.valid_until { continue }
    periods.push(Forecast { ..rest, issued: min(rest.issued, cut - 1us), valid_until: cut })
    rest.valid_from = resumes
  }

  periods.push(rest)
  for _ in 0..rng.below(3) {
    from = rng.below(times.size - 1)
    issued = whole.issued + pick(edit rng, [-1, 0, 1, 3600]) * 1s
    valid_until = times[from + 1 + rng.below(times.size - 1 - from)]
    periods.push(Forecast {
      issued: min(issued, valid_until - 1us),
      valid_from: times[from],
      valid_until,
      wind_m_s: limits.max_wind_m_s + Thousandths.units(rng.below(2)),
      visibility_km: limits.min_visibility_km - pick_quantity(edit rng, [0, 1]),
      temperature_c: limits.min_temperature_c - Tenths.units(pick(edit rng, [0, 1])),
    })
  }

  rng.shuffle(edit periods)
  periods
}

fn first_cases(count: Size = 300) -> List<Case> { List.filled_by(count, seed => Case(u64(seed))) }

// It takes this many for the share not to depend on the luck of the seeds.
test "the generated plans both pass and fail" {
  expect 100 <= first_cases(2000).count(case => case.review().meets_policy()) <= 1900
}

test "the generated plans meet every hazard, and run short of every kind of thing" {
  responses = first_cases().flat_map(case => case.review().findings.flat_map(one => one.responses))
  hazards = responses.filter_map(each => each.obstacle).flat_map(obstacle => obstacle.hazards)
  expect weather.Hazard.all.all(hazard => hazards.has(hazard))

  short = responses.flat_map(each => each.shortages()).map(shortage => shortage.resource)
  expect short.any(each => each is :skill(_)) and short.any(each => each is :towing(_))
  expect [amount.Resource.seats, :drivers, :fuel, :berths, :stoves, :food, :stove_fuel].all(
    resource => short.has(resource)
  )
}

test "some generated legs stop at camp, and some have one forecast, several or none" {
  legs = first_cases().flat_map(case => case.plan.route)
  expect legs.any(leg => leg.to == "Camp" and leg.stop_minutes > 0)
  expect legs.any(leg => leg.forecast is not none)
  expect legs.any(leg => leg.all_forecasts().size > 1)
  expect legs.any(leg => leg.all_forecasts().is_empty())
}

test "some generated plans fail only because training expires" {
  expect first_cases().any(case => {
    var renewed = copy case
    for edit person in renewed.plan.people {
      for edit course in person.training { course.valid_through = none }
    }

    renewed.review().meets_policy() and not case.review().meets_policy()
  })
}

test "some generated plans fail only because they're late" {
  expect first_cases(1000).any(case => {
    unlimited = Case { ..case, plan: Plan { ..case.plan, back_by: none } }
    unlimited.review().meets_policy() and not case.review().meets_policy()
  })
}
