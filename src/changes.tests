// Changes a generated plan in a way that shouldn't matter, and compares the two reviews.
import random
import ./generated { Case }
import ./plan { Leg, Plan, Sled }

test "what's planned after the party reaches camp changes no earlier scenario" (seed: u64) {
  var case = Case(seed)

  // Training is the exception, since it has to last for the whole trip.
  for edit person in case.plan.people {
    for edit course in person.training { course.valid_through = none }
  }

  for n, leg in case.plan.route {
    if leg.to != case.plan.camp { continue }
    route = case.plan.route[..n] + [Leg { ..leg, stop_minutes: 0 }]
    shortened = Case { ..case, plan: Plan { ..case.plan, route } }
    for finding in shortened.review().findings[1..] { expect case.review().findings.has(finding) }
  }
}

test "no return crosses a leg from before the party last left camp" (seed: u64) {
  case = Case(seed)
  for n, leg in case.plan.route {
    if leg.to != case.plan.camp { continue }
    var closed = copy case
    for earlier in 0..=n {
      closed.plan.route[earlier].forecast = none
      closed.plan.route[earlier].forecasts = none
    }

    for finding in closed.review().findings {
      if finding.scenario is :loss(later, _) and later > n {
        expect case.review().findings.has(finding)
      }
    }
  }
}

test "what was on a lost sled changes nothing about its loss" (seed: u64, sled: Sled) {
  case = Case(seed)
  lost = Int(seed % u64(case.plan.snowmobiles.size))
  var repacked = copy case
  repacked.plan.snowmobiles[lost].sled = sled
  expect case.review().findings.filter(each => each.scenario.lost_snowmobile() == lost)
    == repacked.review().findings.filter(each => each.scenario.lost_snowmobile() == lost)
}

test "a response that works at a leg's end works halfway along it" (seed: u64) {
  case = Case(seed)
  plan = case.plan
  at_leg = Int(seed % u64(plan.route.size))
  whole = plan.route[at_leg]
  half = Leg { ..whole, km: whole.km.div(2, :down), drive_minutes: whole.drive_minutes / 2 }
  var route: List<Leg> = plan.route[..at_leg] + [Leg { ..half, to: "Halfway", stop_minutes: 0 }]
  route.push(Leg { ..whole, km: whole.km - half.km, drive_minutes: half.drive_minutes })
  route.extend(plan.route[at_leg + 1..])

  split = Case { ..case, plan: Plan { ..plan, route } }.review().trip
  for lost in 0..plan.snowmobiles.size {
    halfway = split.examine(:loss(at_leg, lost))
    for n, response in case.review().trip.examine(:loss(at_leg, lost)).responses {
      if response.works() { expect halfway.responses[n].works() }
    }
  }
}

test "the order of a leg's forecasts changes nothing" (seed: u64, order: u64) {
  case = Case(seed)
  var shuffled = copy case, rng = random.new(order)
  for n in 0..case.plan.route.size {
    if edit shuffled.plan.route[n].forecasts is some(forecasts) { rng.shuffle(edit forecasts) }
  }

  expect shuffled.review().findings == case.review().findings
}

test "a list of one is judged as a lone forecast is" (seed: u64) {
  case = Case(seed)
  var listed = copy case
  for n, leg in case.plan.route {
    only = leg.forecast else continue
    listed.plan.route[n] = Leg { ..leg, forecast: none, forecasts: [only] }
  }

  expect listed.review().findings == case.review().findings
}
