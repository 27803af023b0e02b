// These tests run the real main on a simulated machine.
import departure_review
import server/scenarios { CommandResult, run_command, start_command, write_file }
import ./bad_input { UncheckedForecast, plan_json_with }
import ./generated { Case }
import ./plan { Leg }
import ./samples { at, plan_json, policy_json }

const that_morning = "--at 2027-05-14T08:00:00Z"

fn with_tool(scene: fn()) {
  scenarios.run(main, autostart: false, () => {
    write_file("policy", policy_json)
    write_file("plan", plan_json)
    scene()
  })
}

// Runs the command at 08:00, on a file named "changed" that holds this plan.
fn run_on(plan: [u8], options: Str = "") -> CommandResult {
  write_file("changed", plan)
  run_command("policy changed {that_morning} {options}")
}

// What `run_on` gives for a plan that's bad input: exit code 2, the reason and no report.
fn refusal(reason: Str) -> CommandResult {
  CommandResult { exit_code: 2, stderr: "departure-review: changed: {reason}\n" }
}

test "a plan that passes exits with 0" with scenarios {
  with_tool(() => {
    run = run_command("policy plan {that_morning}")
    expect (run.exit_code, run.stderr) == (0, "")
    expect run.stdout.starts_with("PASS: ")
    expect run.stdout.count("Storm on leg") == 0
    expect run_command("policy plan --all {that_morning}").stdout.count("Storm on leg") == 3
  })
}

test "the library lists all of the example's scenarios as the command does" with scenarios {
  review = samples.review_of(samples.radar_trip())
  with_tool(() => {
    expect run_command("policy plan --all {that_morning}").stdout
      == departure_review.render(review, lists_all: true)
  })
}

test "a plan that fails exits with 1" with scenarios {
  with_tool(() => {
    run = run_command("policy plan --at 2027-05-14T17:00:00-02:00")
    expect (run.exit_code, run.stderr) == (1, "")
    expect run.stdout.contains("Leaves 2027-05-14 19:00 UTC (later than planned)")
    expect run.stdout.contains("leg 1: the forecast is too old")
  })
}

test "the command gives the library's review of generated files" (seed: u64) with scenarios {
  case = Case(seed)
  review = case.review()
  with_tool(() => {
    write_file("policy", json.encode(case.policy))
    write_file("plan", json.encode(case.plan))
    run = run_command("policy plan --at {case.now}")
    expect run.stdout == departure_review.render(review)
    expect run_command("policy plan --all --at {case.now}").stdout
      == departure_review.render(review, lists_all: true)
    expect (run.exit_code, run.stdout.first_bytes(5))
      == if review.meets_policy() { (0, "PASS:") } else { (1, "FAIL:") }
  })
}

test "without --at, forecasts are judged by the clock" with scenarios {
  with_tool(() => {
    expect run_command("policy plan") == run_command("policy plan --at {Clock.now()}")
  })
}

test "input that can't be used exits with 2, and gives no verdict" with scenarios {
  with_tool(() => {
    expect run_command("policy x")
      == CommandResult { exit_code: 2, stderr: "departure-review: \"x\": no such file or folder\n" }

    expect run_on(plan_json.replace(`"seats": 3`, `"seats": 0`))
      == refusal(`"snowmobiles[0].seats": must be 1 to 10000`)

    expect run_command("plan policy").exit_code == 2
    expect run_command("policy plan --at noon").exit_code == 2
  })
}

// The text of the sample plan, with nothing in one of its three lists.
fn with_empty(field: Str) -> List<u8> {
  (_, some(rest)) = plan_json.cut_bytes("\"{field}\": [") else panic("the plan has no such list")
  plan_json.replace(rest.cut_bytes("\n  ]").0, "")
}

test "a plan with no legs, no people or no snowmobiles exits with 2" with scenarios {
  (field, reason) = each(
    ("route", "needs at least one leg"),
    ("people", "needs at least one person, and a different name for each"),
    ("snowmobiles", "needs at least one snowmobile, and a different name for each"),
  )
  with_tool(() => {
    expect run_on(with_empty(field)) == refusal("\"{field}\": {reason}")
  })
}

test "a leg with both forecast and forecasts exits with 2" with scenarios {
  with_tool(() => {
    expect run_on(plan_json.replace(`"km": 30,`, `"km": 30, "forecasts": [],`))
      == refusal(`"route[1]": can't have both forecast and forecasts`)
  })
}

test "a forecast that doesn't end after it starts exits with 2, and is pointed out" with scenarios {
  update = UncheckedForecast {
    issued: at("07:00"),
    valid_from: at("14:00"),
    valid_until: at("00:00"),
    wind_m_s: 15,
  }

  with_tool(() => {
    expect run_on(plan_json_with(update, leg: 1, is_listed: true))
      == refusal(`"route[1].forecasts[1]": valid_until has to be after valid_from`)
    expect run_on(plan_json.replace("2027-05-15T00:00", "2027-05-14T06:00"))
      == refusal(`"route[0].forecast": valid_until has to be after valid_from`)
  })
}

// The text of a plan whose leg 2 has an update of a gale, issued at 07:00 but dated from yesterday.
fn with_misdated_gale(valid_until: Moment) -> Text {
  valid_from = at("14:00") - 24h
  gale = UncheckedForecast { issued: at("07:00"), valid_from, valid_until, wind_m_s: 25 }
  plan_json_with(gale, leg: 1, is_listed: true)
}

test "an update that had ended when it was issued exits with 2, and is pointed out" with scenarios {
  with_tool(() => {
    expect run_on(with_misdated_gale(at(each("00:00", "07:00"))))
      == refusal(`"route[1].forecasts[1]": valid_until has to be after issued`)
    expect run_on(with_misdated_gale(at("07:00") + 1s)).exit_code == 0
  })
}

test "a forecast from the future only fails the plan, unless it ends by then" with scenarios {
  soon = UncheckedForecast {
    issued: at("09:00"),
    valid_from: at("06:00"),
    valid_until: at("24:00"),
  }

  over = UncheckedForecast { ..soon, issued: at("06:00") + 24h }
  with_tool(() => {
    run = run_on(plan_json_with(soon, leg: 0, is_listed: false))
    expect run.exit_code == 1 and run.stdout.contains("leg 1: the forecast is dated in the future")
    expect run_on(plan_json_with(over, leg: 0, is_listed: false))
      == refusal(`"route[0].forecast": valid_until has to be after issued`)
  })
}

// The text of the sample plan, with a stop on its last leg.
fn with_last_stop(minutes: Int) -> List<u8> {
  plan_json.replace(`"km": 45,`, "\"km\": 45, \"stop_minutes\": {minutes},")
}

test "a stop on the last leg exits with 2, unless it's of 0 minutes" with scenarios {
  var round_trip = samples.back_by("18:00")
  round_trip.route = [Leg { ..round_trip.route[2], km: 100, drive_minutes: 315 }]
  advice = "the last leg's stop_minutes has to be 0, so give the work its own waypoint"
  with_tool(() => {
    expect run_on(json.encode(round_trip).replace(`"stop_minutes":0`, `"stop_minutes":600`))
      == refusal(advice)
    expect run_on(with_last_stop(1)) == refusal(advice)
    expect run_on(with_last_stop(0)) == run_on(plan_json)
  })
}

test "a route that doesn't end at camp is refused for that, and not for its stop" with scenarios {
  reason = "the route's last leg has to end at the camp"
  with_tool(() => {
    expect run_on(with_last_stop(10).replace(`"to": "Camp"`, `"to": "camp"`)) == refusal(reason)
  })
}

// The text of the sample plan, with other names for its two drivers.
fn with_drivers(first: Str, second: Str) -> List<u8> {
  plan_json.replace("Aviaja", first).replace("Bjarke", second)
}

test "two people with matching names exit with 2" with scenarios {
  (first, second) = each(
    ("J. P. Olsen", "J.P. Olsen"),
    ("Yılmaz", "YILMAZ"),
    ("O'Neil", "O’Neil"),
    ("Chen Li", "ChenLi"),
    ("İpek", "ipek"),
    ("Anne-Marie", "Anne Marie"),
    ("Aviaja", `Aviaja\u007f`),
  )
  reason = `"people": needs at least one person, and a different name for each`
  with_tool(() => {
    expect run_on(with_drivers(first, second)) == refusal(reason)
  })
}

test "two snowmobiles with matching names exit with 2" with scenarios {
  reason = `"snowmobiles": needs at least one snowmobile, and a different name for each`
  with_tool(() => {
    expect run_on(plan_json.replace("Red", "Red 1").replace("Blue", "Red1")) == refusal(reason)
  })
}

test "an accent or a number makes a different name" with scenarios {
  (first, second) = each(("René", "Rene"), ("Søren", "Soren"), ("Olsen 1", "Olsen 2"))
  with_tool(() => { expect run_on(with_drivers(first, second)).exit_code == 0 })
}

test "--departures searches from the time of the review" with scenarios {
  with_tool(() => {
    run = run_command("policy plan --at 2027-05-14T08:00:30Z --departures 2")
    expect (run.exit_code, run.stderr) == (0, "")
    expect run.stdout.lines()[3..7] == [
      "Departures that pass:",
      "  2027-05-14 08:01 UTC to 2027-05-14 10:00 UTC, where the search ends.",
      "",
      "Weakest point:",
    ]
  })
}

test "the exit code is for the planned departure, whatever the search finds" with scenarios {
  with_tool(() => {
    gale = samples.afternoon_gale()
    expect run_on(json.encode(gale), "--departures {each(24, 72)}").exit_code == 1
    expect run_on(json.encode(samples.back_by("22:00", gale)), "--departures 24").exit_code == 1

    brief = samples.radar_trip_with([samples.calm("12:00", "15:30")])
    run = run_on(json.encode(brief), "--departures 1")
    expect run.exit_code == 0 and run.stdout.contains("None, and the forecasts allow none.")
  })
}

test "the library gives the command's departures, with or without --all" with scenarios {
  plan = samples.afternoon_gale()
  found = Departures(samples.review_of(plan), 24)
  (option, lists_all) = each(("", false), ("--all", true))
  with_tool(() => {
    run = run_on(json.encode(plan), "--departures 24 {option}")
    expect run.stdout == departure_review.render_with_departures(found, lists_all)
    expect run.stdout.contains("All scenarios:") == lists_all
  })
}

// Adds a `back_by`, which is given as JSON, to the text of a plan.
fn with_back_by(plan: [u8], value: Str) -> List<u8> {
  plan.replace(`"departure"`, `"back_by": ` + value + `, "departure"`)
}

test "a back_by that's null or just met changes nothing in the report" with scenarios {
  value = each(`null`, `"2027-05-14T18:00:00Z"`, `"2027-05-14T16:00:00-02:00"`)
  with_tool(() => {
    timed = with_back_by(plan_json, value)
    expect run_on(timed) == run_on(plan_json)

    run = run_on(timed, "--all")
    expect run.exit_code == 0 and run == run_on(plan_json, "--all")

    // This return would reach camp at 18:15.
    expect run.stdout.cut_text("Loss of Blue on leg 2").1?.lines()[1] == "    turn back: yes"
  })
}

test "a back_by with no date exits with 2" with scenarios {
  with_tool(() => {
    run = run_on(with_back_by(plan_json, `"18:00"`))
    expect (run.exit_code, run.stdout) == (2, "")
    expect run.stderr.starts_with(`departure-review: changed: "back_by"`)
  })
}

test "a window ends at the last minute that has the party back in time" with scenarios {
  source = with_back_by(plan_json, each(`"2027-05-14T20:00:00Z"`, `"2027-05-14T20:00:30Z"`))
  review = samples.review_of(Plan.from_json(source))
  with_tool(() => {
    run = run_on(source, "--departures 24")
    expect run.exit_code == 0
    expect run.stdout == departure_review.render_with_departures(Departures(review, 24))
    expect run.stdout.lines()[3..8] == [
      "Departures that pass:",
      "  2027-05-14 08:00 UTC to 2027-05-14 12:00 UTC. A minute later:",
      "    Ordinary trip: FAILS",
      "      travel as planned: no; due back 1 minute late",
      "",
    ]
  })
}

test "HOURS has to be a whole number from 1 to 72" with scenarios {
  hours = each("0", "73", "1.5", "-1", "2h", "99999999999999999999", "")
  with_tool(() => {
    run = run_command("policy plan {that_morning} --departures {hours}")
    expect (run.exit_code, run.stdout) == (2, "")
  })
}

test "a report that's lost exits with 3" with scenarios {
  with_tool(() => {
    process = start_command("policy plan {that_morning}")
    process.close_output()
    expect process.wait_for_exit(1m) == 3
  })
}

test "a damaged plan is refused or reviewed, and never panics" (position: u16, new_byte: u8?) {
  var source = copy plan_json
  index = Int(position) % source.size
  if new_byte is some(byte) { source[index] = byte } else { source.truncate(index) }
  plan = Plan.from_json(source) catch _ { return }
  _ = report.render(samples.review_of(plan), lists_all: true)
}
