import ./samples { at, radar_trip }

test "each leg follows the stop before it" {
  stages = Schedule(radar_trip(), at("08:00")).stages
  expect stages.map(stage => stage.window) == [
    Window { from: at("10:00"), until: at("12:00") },
    Window { from: at("12:00"), until: at("15:30") },
    Window { from: at("15:30"), until: at("18:00") },
  ]
  expect stages.map(stage => stage.minutes_from_start) == [120, 330, 480]
  expect stages.map(stage => stage.metres_from_start) == [25_000, 55_000, 100_000]
}

test "an overdue plan leaves now" {
  schedule = Schedule(radar_trip(), at("11:15"))
  expect schedule.departure == at("11:15")
  expect schedule.last_stage().window.until == at("19:15")
}
