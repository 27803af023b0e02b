import ./plan { Leg }
import ./samples { at, calm, camp_policy, radar_trip, windy }

// A forecast that's exactly at every limit, for a review at 08:00 and the leg from 10:00 to 12:00.
fn borderline() -> Forecast {
  Forecast {
    issued: at("10:00") - 12h,
    valid_from: at("10:00"),
    valid_until: at("12:00"),
    wind_m_s: 12,
    visibility_km: 1,
    temperature_c: -35,
  }
}

fn first_leg_hazards(forecast: Forecast?) -> List<Hazard> {
  schedule = Schedule(radar_trip(), at("08:00"))
  leg = Leg { ..radar_trip().route[0], forecast }
  hazards(leg.all_forecasts(), camp_policy().weather, schedule, schedule.stages[0].window)
}

test "a forecast at the limits passes" {
  expect first_leg_hazards(borderline()) == []
  expect first_leg_hazards(Forecast { ..borderline(), issued: at("08:00") }) == []
}

test "a leg needs a current forecast" {
  good = borderline()
  expect first_leg_hazards(none) == [:no_forecast]
  expect first_leg_hazards(Forecast { ..good, issued: good.issued - 1s }) == [:too_old]
  expect first_leg_hazards(Forecast { ..good, issued: at("08:01") }) == [:not_yet_issued]
  expect first_leg_hazards(Forecast { ..good, valid_from: at("10:01") }) == [:not_covered]
  expect first_leg_hazards(Forecast { ..good, valid_until: at("11:59") }) == [:not_covered]
}

test "every limit that's broken is named" {
  foul = Forecast { ..borderline(), wind_m_s: 12.001, visibility_km: 0.999, temperature_c: -35.1 }
  expect first_leg_hazards(foul) == [:wind, :visibility, :cold]
}

// The party is on this leg from 12:00 to 15:30.
fn second_leg_hazards(forecasts: [Forecast]) -> List<Hazard> {
  schedule = Schedule(radar_trip(), at("08:00"))
  hazards(forecasts, camp_policy().weather, schedule, schedule.stages[1].window)
}

test "the shortest hole closes a leg, or lets an older forecast rule" {
  morning = calm("06:00", "13:00")
  afternoon = Forecast { ..calm("13:00", "24:00"), valid_from: at("13:00") + 1us }
  older = windy("06:00", "24:00", issued: "05:00")
  expect second_leg_hazards([afternoon, morning]) == [:not_covered]
  expect second_leg_hazards([afternoon, older, morning]) == [:wind]
  expect second_leg_hazards([calm("13:00", "24:00"), older, morning]) == []
}

test "a forecast that's too old does no harm once it's replaced" {
  stale = Forecast { ..calm("06:00", "24:00"), issued: at("06:00") - 24h }
  expect second_leg_hazards([stale, calm("12:00", "15:30")]) == []
  expect second_leg_hazards([stale, calm("12:00", "15:29")]) == [:too_old]
}

test "an update that only touches the time on the leg doesn't rule" {
  (from, until) = each(("06:00", "12:00"), ("15:30", "24:00"))
  expect second_leg_hazards([calm("06:00", "24:00"), windy(from, until, issued: "07:00")]) == []
}
