// One field party's travel plan: who goes, on what, where to and in what weather.
//
// The fields below are those of a plan's file. One with `=` after it can be left out, and then has
// that value. A time is written as "2027-05-14T10:00:00Z", and a date as "2027-05-14".
import json { Json }
import time
import ./names { are_distinct }
import ./units { Celsius, Consumption, Count, Name, PositiveCount, PositiveQuantity, Quantity }
import ./units { SkillCounts }
import ./weight { grams_of_food_and_fuel }

pub data Plan {
  camp: Name,  // Where the route starts and ends.
  departure: Moment,
  back_by: Moment? = none,  // The latest that the party may be due back, if there's a limit.
  people: People,
  snowmobiles: Snowmobiles,
  route: Route,
}
  where route.last() is some(leg) and leg.to == camp, "the route's last leg has to end at the camp",
    route.last()?.stop_minutes == 0,
    "the last leg's stop_minutes has to be 0, so give the work its own waypoint"

// Someone who was listed twice would count as two trained people.
pub type People = List<Person>
  where not it.is_empty() and are_distinct(it.map(person => person.name)),
    "needs at least one person, and a different name for each"

pub type Snowmobiles = List<Snowmobile>
  where not it.is_empty() and are_distinct(it.map(snowmobile => snowmobile.name)),
    "needs at least one snowmobile, and a different name for each"

pub type Route = List<Leg> where not it.is_empty(), "needs at least one leg"

pub data Person { name: Name, training: List<Training> = [] }

// Training with no date doesn't expire.
pub data Training { skill: Name, valid_through: time.Date? = none }

pub data Snowmobile {
  name: Name,
  seats: PositiveCount,            // This includes the driver's.
  tank_litres: Quantity,           // What's in the tank at departure.
  litres_per_100_km: Consumption,  // With every seat taken and the sled in tow.
  max_tow_kg: Quantity,
  sled: Sled = Sled { loaded_kg: 0 },
}

pub data Sled {
  loaded_kg: Quantity,        // The sled itself and all that's on it.
  fuel_litres: Quantity = 0,  // In cans, which any snowmobile can use.
  food_kg: Quantity = 0,
  stove_litres: Quantity = 0,
  stoves: Count = 0,
  berths: Count = 0,  // A berth is a place in a tent, with a sleeping bag.
}

// The drive to a waypoint, and the stop there.
pub data Leg {
  to: Name,
  km: PositiveQuantity,
  drive_minutes: PositiveCount,
  stop_minutes: Count = 0,      // A stop at camp only puts off the next leg. The last leg has none.
  skills: SkillCounts = Map(),  // How many people this leg needs to be trained in each skill.
  forecast: Forecast? = none,
  forecasts: List<Forecast>? = none,  // Periods and their updates, in any order.
} where forecast is none or forecasts is none, "can't have both forecast and forecasts"

// The worst weather that's expected on a leg between two times.
pub data Forecast {
  issued: Moment,
  valid_from: Moment,
  valid_until: Moment,
  wind_m_s: Quantity,
  visibility_km: Quantity,
  temperature_c: Celsius,
}
  where valid_from < valid_until, "valid_until has to be after valid_from",
    issued < valid_until, "valid_until has to be after issued"

// The rest of this file is for programmers.

pub Plan is Json

// Reads a plan from JSON. An unknown field is refused, since it may be a misspelled requirement.
pub fn Plan.from_json(source: [u8]) -> Plan fails json.Error { json.decode_strict<Plan>(source) }

pub fn Person.is_trained(self, skill: Str, on: time.Date) -> Bool {
  @training.any(course => course.skill == skill and on <= (course.valid_through else on))
}

// Returns the weight that's given, or that of its food and fuel if they alone weigh more.
pub fn Sled.grams(self) -> Size { max(@loaded_kg.units, grams_of_food_and_fuel(self)) }

pub fn Leg.all_forecasts(self) -> List<Forecast> {
  if @forecast is some(only) { [only] } else { @forecasts else [] }
}
