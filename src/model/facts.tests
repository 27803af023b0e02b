// What the two slow, plain models share: where the party is when, its weather, training and sleds.
//
// verdicts.tests works out what passes, and figures.tests what the party has and needs. They repeat
// the program's calculations on purpose, so that one slip can't change both.
import ../generated { Case }
import ../plan { Forecast, Leg, Plan, Sled }
import ../policy { Policy }
import ../weather { Hazard }

pub data Model { policy: Policy, plan: Plan, now: Moment }

pub fn Model.new(case: Case) -> Model {
  Model { policy: case.policy, plan: case.plan, now: case.now }
}

pub fn Model.minutes_before(self, leg: Int) -> Int {
  @plan.route[..leg].sum(each => each.drive_minutes + each.stop_minutes)
}

pub fn Model.ends_at_camp(self, leg: Int) -> Bool { @plan.route[leg].to == @plan.camp }

// The time that the first `count` legs take, which is up as soon as the last of them reaches camp.
pub fn Model.minutes_for(self, count: Int) -> Int {
  if not @ends_at_camp(count - 1) { return @minutes_before(count) }
  @minutes_before(count - 1) + @plan.route[count - 1].drive_minutes
}

// The legs that a party crosses to reach camp if it turns back, in that order.
pub fn Model.way_back(self, leg: Int) -> List<Int> {
  var legs: List<Int> = [leg]
  while legs.size <= leg and not @ends_at_camp(leg - legs.size) { legs.push(leg - legs.size) }
  legs
}

pub fn Model.way_on(self, leg: Int) -> List<Int> {
  var legs: List<Int> = [leg]
  while not @ends_at_camp(leg + legs.size - 1) { legs.push(leg + legs.size) }
  legs
}

// How far it has driven from the start on reaching camp, if it turns back at the end of this leg.
pub fn Model.metres_turning_back(self, leg: Int) -> Int {
  metres_for(@plan.route[..leg + 1]) + @way_back(leg).sum(n => @plan.route[n].km.units)
}

pub fn Model.metres_going_on(self, leg: Int) -> Int {
  metres_for(@plan.route[..leg]) + @way_on(leg).sum(n => @plan.route[n].km.units)
}

pub fn metres_for(legs: [Leg]) -> Int { legs.sum(leg => leg.km.units) }

// The time, so many minutes after the party really leaves.
fn Model.time_after(self, minutes: Int) -> Moment {
  leaves = if @now > @plan.departure { @now } else { @plan.departure }
  leaves + minutes * 1m
}

// Puts `back_by` off a minute at a time, until the party would make it.
pub fn Model.minutes_late(self) -> Int {
  back_by = @plan.back_by else return 0
  var minutes = 0
  while back_by + minutes * 1m < @time_after(@minutes_for(@plan.route.size)) { minutes += 1 }
  minutes
}

// Training lapses at the midnight that ends its last day.
pub fn Model.trained(self, skill: Str) -> Int {
  var names = Set<Text>()
  for person in @plan.people {
    for course in person.training {
      has_lapsed = course.valid_through is some(last_day)
        and last_day.start_of_day() + 24h <= @time_after(@minutes_for(@plan.route.size))
      if course.skill == skill and not has_lapsed { names.add(person.name) }
    }
  }

  names.size
}

// The forecasts that rule at each time between these two when one starts or ends, and halfway from
// each such time to the next. Times are doubled, so that halfway is a whole number.
fn rulers_between(forecasts: [Forecast], from: Moment, until: Moment) -> List<List<Forecast>> {
  changes = (
    forecasts.map(each => each.valid_from) + forecasts.map(each => each.valid_until)
  ).filter(time => from < time < until)
  edges = (changes + [from, until]).sorted()
  var doubled = changes.map(time => 2 * time.micros())
  for n in 1..edges.size { doubled.push(edges[n - 1].micros() + edges[n].micros()) }
  doubled.map(time => {
    covering = forecasts.filter(
      each => 2 * each.valid_from.micros() <= time <= 2 * each.valid_until.micros()
    )
    covering.filter(each => each.issued == covering.map(other => other.issued).max())
  })
}

pub fn Model.hazards(self, leg: Int, until_minute: Int) -> List<Hazard> {
  var all: List<Forecast> = @plan.route[leg].forecasts else []
  if @plan.route[leg].forecast is some(one) { all.push(one) }
  if all.is_empty() { return [:no_forecast] }
  rulers = rulers_between(all, @time_after(@minutes_before(leg)), @time_after(until_minute))
  judged = if rulers.all(each => each.is_empty()) { all } else { rulers.flat_map(each => each) }
  limits = @policy.weather
  Hazard.all.filter(hazard => judged.any(forecast => match hazard {
    :no_forecast => false
    :not_yet_issued => @now < forecast.issued
    :too_old => forecast.issued < @time_after(-60 * limits.max_forecast_age_hours)
    :not_covered => rulers.any(each => each.is_empty())
    :wind => limits.max_wind_m_s < forecast.wind_m_s
    :visibility => forecast.visibility_km < limits.min_visibility_km
    :cold => forecast.temperature_c < limits.min_temperature_c
  }))
}

pub fn Model.is_open(self, leg: Int, until_minute: Int) -> Bool {
  @hazards(leg, until_minute).is_empty()
}

pub fn grams_to_tow(sled: Sled) -> Int {
  tenths = 10 * sled.food_kg.units + 7 * sled.fuel_litres.units + 5 * sled.stove_litres.units
  if tenths > 10 * sled.loaded_kg.units { (tenths + 9) / 10 } else { sled.loaded_kg.units }
}

pub fn Model.sleds_without(self, lost: Int?) -> List<Sled> {
  var sleds = @plan.snowmobiles.map(each => each.sled)
  if lost is some(n) { _ = sleds.remove(n) }
  sleds
}
