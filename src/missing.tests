// Adds what a review reports missing to generated plans, and reviews them again.
import time
import ./generated { Case }
import ./plan { Snowmobile, Training }
import ./report
import ./review { Review }
import ./samples { at, blue, camp_policy, radar_trip, red }
import ./units { Thousandths }

// Returns the skill that someone has to learn to supply this resource, if any.
fn Case.training_for(self, resource: Resource) -> Text? {
  if resource is :skill(skill) { return skill }
  if resource is :drivers { @policy.driver_skill } else { none }
}

// Trains up to `count` people who lack the skill, until just the day that they're due back.
fn Case.train(edit self, skill: Str, count: Int) {
  due_back = time.date(@review().trip.schedule.last_stage().window.until)
  var left = count
  for edit person in @plan.people {
    if left == 0 or person.is_trained(skill, due_back) { continue }
    person.training.push(Training { skill, valid_through: due_back })
    left -= 1
  }
}

// Puts it on any snowmobile but the one that's ruled out, if there is another.
fn Case.supply(edit self, shortfall: Shortfall) {
  count = shortfall.missing
  if @training_for(shortfall.resource) is some(skill) { return @train(skill, count) }

  carriers = List.filled_by(@plan.snowmobiles.size, n => n).filter(n => {
    n != shortfall.without
      and if shortfall.resource is :towing(name) { @plan.snowmobiles[n].name == name } else { true }
  })

  if carriers.is_empty() { return }
  edit carrier = @plan.snowmobiles[carriers[count % carriers.size]]
  match shortfall.resource {
    :seats => carrier.seats += count
    :towing(_) => carrier.max_tow_kg += Thousandths.units(count)
    :fuel => carrier.sled.fuel_litres += Thousandths.units(count)
    :food => carrier.sled.food_kg += Thousandths.units(count)
    :stove_fuel => carrier.sled.stove_litres += Thousandths.units(count)
    :berths => carrier.sled.berths += count
    :stoves => carrier.sled.stoves += count
    :drivers | :skill(_) => panic("these take training")
  }
}

// Whether the scenario fails with one unit less than the shortfall, though it's given all else that
// its nearest way out lacks.
fn Case.fails_with_less(self, finding: Finding, shortfall: Shortfall) -> Bool {
  var supplied = copy self
  supplied.supply(Shortfall { ..shortfall, missing: shortfall.missing - 1 })
  training = @training_for(shortfall.resource)
  for amount in finding.best_response().shortages() {
    is_same_training = training is not none and @training_for(amount.resource) == training
    if amount.resource == shortfall.resource or is_same_training { continue }
    supplied.supply(Shortfall { ..shortfall, resource: amount.resource, missing: amount.missing() })
  }

  supplied.review().trip
    .examine(finding.scenario).responses
    .all(
      response => not response.shortages().is_empty()
        or (response.obstacle is not none and finding.scenario is :loss(_, _))
    )
}

test "each amount that's reported missing is needed in full by some scenario" (seed: u64) {
  case = Case(seed)
  review = case.review()
  for shortfall in review.shortfalls() {
    expect shortfall.missing > 0
    expect review.findings.any(finding => {
      finding.scenario.lost_snowmobile() == shortfall.without
        and finding.best_response().shortages().any(each => each.resource == shortfall.resource)
        and case.fails_with_less(finding, shortfall)
    })
  }
}

fn Case.with_what_is_missing(self) -> Case {
  var supplied = copy self
  for shortfall in @review().shortfalls() { supplied.supply(shortfall) }
  supplied
}

// Whether nothing is missing, and any scenario that fails is a leg that its forecasts close.
fn fails_only_for_weather(review: Review) -> Bool {
  review.shortfalls().is_empty()
    and review.findings.all(
      each => each.passes() or (each.scenario is :leg(_) and each.responses[0].obstacle is not none)
    )
}

test "adding what's missing leaves only the weather, unless the party has a gap" (seed: u64) {
  case = Case(seed)
  before = case.review()
  var supplied = case.with_what_is_missing()
  after = supplied.review()
  expect after.party_gaps() == before.party_gaps()
  expect fails_only_for_weather(after) == before.party_gaps().is_empty()

  is_large_enough = before.party_gaps().all(gap => gap is :late)
  expect after.shortfalls().is_empty() == is_large_enough
  if not is_large_enough { return }

  if before.party_gaps().has(:late) {
    supplied.plan.back_by = before.trip.schedule.last_stage().window.until
  }

  for n, finding in supplied.review().findings {
    is_blocked =
      finding.scenario is :leg(_) and before.findings[n].responses[0].obstacle is not none
    expect finding.passes() == not is_blocked
  }
}

test "a report asks for another review just when its list may not be enough" (seed: u64) {
  var case = Case(seed)
  for edit each in case.plan.snowmobiles { each.sled.loaded_kg = each.max_tow_kg }

  // Whatever is put on a sled weighs something.
  var supplied = case.with_what_is_missing()
  for n, before in case.plan.snowmobiles {
    edit sled = supplied.plan.snowmobiles[n].sled
    if sled != before.sled { sled.loaded_kg += 0.001 }
  }

  expect report.render(case.review()).contains("Review the plan again")
    == not fails_only_for_weather(supplied.review())
}

// Whether each way out that the list was made for now lacks only what a gap in the party explains.
fn Case.is_mended_but_for_gaps(self) -> Bool {
  after = @with_what_is_missing().review().trip
  @review().findings.all(finding => {
    if finding.scenario is :loss(_, _) and @plan.snowmobiles.size == 1 { return true }
    action = finding.best_response().action
    after.examine(finding.scenario).responses
      .filter(response => response.action == action)
      .flat_map(response => response.shortages())
      .all(amount => amount.resource is :drivers | :skill(_) and amount.have == @plan.people.size)
  })
}

test "adding what's missing mends all that a gap in the party doesn't explain" (seed: u64) {
  expect Case(seed).is_mended_but_for_gaps()
}

test "that holds of two people with four snowmobiles, who are nearest to shelter afterward" {
  var plan = radar_trip()
  plan.people.truncate(2)
  plan.snowmobiles[blue].sled.food_kg = 0.8
  for name in ["Green", "Yellow"] {
    plan.snowmobiles.push(Snowmobile { ..plan.snowmobiles[blue], name })
  }

  // Without Red, the list has the food to shelter on leg 2, and a third driver to go on from leg 3.
  case = Case { policy: camp_policy(), plan, now: at("08:00") }
  expect case.review().trip.examine(:loss(2, red)).best_response().action == :go_on

  // There's nobody else to train, and that food leaves it just short of sheltering on leg 3.
  afterward = case.with_what_is_missing().review().trip.examine(:loss(2, red)).best_response()
  expect afterward.action == :shelter and not afterward.works()
  expect case.is_mended_but_for_gaps()
}

// Returns the plan with the fuel added in each place that the report's line allows.
fn Case.fuelled_as_told(self, shortfall: Shortfall) -> List<Case> {
  line = report.shortfall_line(@plan, shortfall)
  litres = Thousandths.units(shortfall.missing)
  var choices = List<Case>()
  for n, snowmobile in @plan.snowmobiles {
    if line.contains("not on {snowmobile.name} ") { continue }
    var in_cans = copy self, in_tank = copy self
    in_cans.plan.snowmobiles[n].sled.fuel_litres += litres
    in_tank.plan.snowmobiles[n].tank_litres += litres
    choices.push(in_cans)
    if not line.contains("in cans") { choices.push(in_tank) }
  }

  choices
}

test "the fuel that's asked for is enough, wherever its line lets it go" (seed: u64) {
  case = Case(seed)
  review = case.review()
  for shortfall in review.shortfalls().filter(each => each.resource is :fuel) {
    for fuelled in case.fuelled_as_told(shortfall) {
      for n, finding in fuelled.review().findings {
        if finding.scenario.lost_snowmobile() != shortfall.without { continue }
        action = review.findings[n].best_response().action
        expect finding.responses
          .filter(response => response.action == action)
          .flat_map(response => response.shortages())
          .all(amount => amount.resource is not :fuel)
      }
    }
  }
}
