import ./samples { at, radar_trip }

test "each leg follows the stop before it" {
  expect Schedule(radar_trip(), at("08:00")).stages == [
    Stage { window: Window { from: at("10:00"), until: at("12:00") }, metres_from_start: 25_000 },
    Stage { window: Window { from: at("12:00"), until: at("15:30") }, metres_from_start: 55_000 },
    Stage { window: Window { from: at("15:30"), until: at("18:00") }, metres_from_start: 100_000 },
  ]
}

test "an overdue plan leaves now" {
  schedule = Schedule(radar_trip(), at("11:15"))
  expect schedule.departure == at("11:15")
  expect schedule.last_stage().window.until == at("19:15")
}
