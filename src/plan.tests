import sim
import ./bad_input { UncheckedForecast, can_build, plan_json_with }
import ./samples { at, calm, plan_json, radar_trip }

// Returns why the sample plan is refused once `before` is replaced by `after`.
fn refusal(before: Str, after: Str) -> Text {
  _ = Plan.from_json(plan_json.replace(before, after)) catch e { return "{e}" }
  "accepted"
}

fn can_read(source: Str) -> Bool {
  _ = Plan.from_json(source) catch _ { return false }
  true
}

test "a plan is read exactly" {
  plan = radar_trip()
  expect plan.departure == at("10:00")
  expect plan.snowmobiles[1].litres_per_100_km == 25
  expect plan.route[1].forecast?.wind_m_s == 9.5
  expect plan.route[2].stop_minutes == 0
}

test "a plan that makes no sense is refused" {
  expect refusal(`"Chen"`, `" AVIAJA"`)
    == `"people": needs at least one person, and a different name for each`
  expect refusal(`"Blue"`, `"Red"`)
    == `"snowmobiles": needs at least one snowmobile, and a different name for each`
  expect refusal(`"to": "Camp"`, `"to": "Summit"`) == `the route's last leg has to end at the camp`
  expect refusal(`"km": 25`, `"km": 0`) == `"route[0].km": must be more than 0 and at most 10000`
  expect refusal(`"food_kg": 7`, `"food_kg": -7`)
    == `"snowmobiles[0].sled.food_kg": must be 0 to 10000`
  expect refusal(`"food_kg": 7`, `"food_kg": 6.9999`)
    == `"snowmobiles[0].sled.food_kg": must have at most 3 digits after the point`
}

test "someone can't be listed twice under names that only differ invisibly" {
  pasted = each(`Chen Li\u200b`, `\ufeff Chen Li`, `Ch\u00aden Li`, `Chen\u00a0Li`, `Chen  Li`)
  expect refusal(`"Chen"`, `"Chen Li" }, { "name": "` + pasted + `"`)
    == `"people": needs at least one person, and a different name for each`
}

test "a requirement can't be lost by misspelling or repeating it" {
  expect refusal(`"skills"`, `"skils"`)
    == `"route[1]": line 49: skils isn't allowed here. Did you mean skills?`
  expect refusal(`rescue": 2`, `rescue": 2, "crevasse rescue": 0`)
    == `"route[1].skills.*, line 49": appears twice`
}

test "what's left out of a plan is never taken to be on board" {
  plan = Plan.from_json(`
    {
      "camp": "Camp", "departure": "2027-05-14T10:00:00Z", "people": [{ "name": "Chen" }],
      "snowmobiles": [
        { "name": "Red", "seats": 1, "tank_litres": 1, "litres_per_100_km": 1, "max_tow_kg": 1 },
        { "name": "Blue", "seats": 1, "tank_litres": 1, "litres_per_100_km": 1, "max_tow_kg": 1,
          "sled": { "loaded_kg": 0 } }
      ],
      "route": [{ "to": "Camp", "km": 1, "drive_minutes": 1 }]
    }
    `)
  empty = Sled { loaded_kg: 0, fuel_litres: 0, food_kg: 0, stove_litres: 0, stoves: 0, berths: 0 }
  expect plan.snowmobiles.all(snowmobile => snowmobile.sled == empty)
  expect plan.people[0].training.is_empty() and plan.route[0].forecast is none
}

test "an expiry date can't be lost by misspelling it, or by a date that doesn't exist" {
  expect refusal(`"valid_through"`, `"valid_thru"`).starts_with(`"people[0].training[1]"`)
  expect refusal(`2028-03-01`, `2028-02-30`).starts_with(`"people[0].training[1].valid_through"`)
}

test "a leg can't give both a forecast and a list of them" {
  expect refusal(`"km": 30,`, `"km": 30, "forecasts": [],`)
    == `"route[1]": can't have both forecast and forecasts`
  expect refusal(`"km": 30,`, `"km": 30, "forecasts": null,`) == "accepted"
}

test "a forecast has to end after it starts" {
  midnight = "2027-05-15T00:00:00Z"
  too_soon = each("2027-05-14T06:00:00Z", "2027-05-14T05:59:59Z", "2027-05-14T07:00:00+01:00")
  expect refusal(midnight, too_soon)
    == `"route[0].forecast": valid_until has to be after valid_from`
  expect refusal(midnight, "2027-05-14T06:00:00.000001Z") == "accepted"
}

// The sample plan with this forecast on a leg, either listed after the leg's own or in its place.
fn with_forecast(forecast: Forecast, leg: Int, is_listed: Bool) -> Plan {
  var plan = radar_trip()
  own = plan.route[leg]
  plan.route[leg] = if is_listed {
    Leg { ..own, forecast: none, forecasts: own.all_forecasts() + [forecast] }
  } else {
    Leg { ..own, forecast }
  }

  plan
}

// There are few of these, so that they often tie.
type Hour = Int where 0 <= it <= 3

test "a forecast is taken just if it still had some time to come when it was issued" (
  issued: Hour,
  from: Hour,
  until: Hour,
  is_listed: Bool,
) {
  is_of_use = [0, 1, 2, 3].any(hour => issued <= hour and from <= hour < until)
  leg = Sim.below(3)
  given = UncheckedForecast {
    issued: at("00:00") + issued * 1h,
    valid_from: at("00:00") + from * 1h,
    valid_until: at("00:00") + until * 1h,
  }

  expect can_read(plan_json_with(given, leg, is_listed)) == is_of_use
  expect is_of_use == can_build(() => {
    forecast = Forecast {
      ..calm("06:00", "24:00"),
      issued: given.issued,
      valid_from: given.valid_from,
      valid_until: given.valid_until,
    }

    with_forecast(forecast, leg, is_listed)
  })
}

test "a caller can add a stop to any leg but the last" {
  leg = each(0, 1, 2)
  expect (leg != 2) == can_build(() => {
    var plan = radar_trip()
    plan.route[leg].stop_minutes = 1
    plan
  })
}
