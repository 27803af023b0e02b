import ./samples { at, camp_policy, radar_trip }

// A forecast that's exactly at every limit, for a review at 08:00 and the leg from 10:00 to 12:00.
fn borderline() -> Forecast {
  Forecast {
    issued: at("10:00") - 12h,
    valid_from: at("10:00"),
    valid_until: at("12:00"),
    wind_m_s: 12,
    visibility_km: 1,
    temperature_c: -35,
  }
}

fn first_leg_hazards(forecast: Forecast?) -> List<Hazard> {
  schedule = Schedule(radar_trip(), at("08:00"))
  hazards(forecast, camp_policy().weather, schedule, schedule.stages[0].window)
}

test "a forecast at the limits passes" {
  expect first_leg_hazards(borderline()) == []
  expect first_leg_hazards(Forecast { ..borderline(), issued: at("08:00") }) == []
}

test "a leg needs a current forecast" {
  good = borderline()
  expect first_leg_hazards(none) == [:no_forecast]
  expect first_leg_hazards(Forecast { ..good, issued: good.issued - 1s }) == [:too_old]
  expect first_leg_hazards(Forecast { ..good, issued: at("08:01") }) == [:not_yet_issued]
  expect first_leg_hazards(Forecast { ..good, valid_from: at("10:01") }) == [:not_covered]
  expect first_leg_hazards(Forecast { ..good, valid_until: at("11:59") }) == [:not_covered]
}

test "every limit that's broken is named" {
  foul = Forecast { ..borderline(), wind_m_s: 12.001, visibility_km: 0.999, temperature_c: -35.1 }
  expect first_leg_hazards(foul) == [:wind, :visibility, :cold]
}
