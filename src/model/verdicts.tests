// A slow, plain model of which scenarios pass and how, compared with the review of generated trips.
import ../finding { Scenario }
import ../generated { Case }
import ../plan { Sled }
import ../units { SkillCounts }
import ./facts { Model, grams_to_tow, metres_for }

fn Model.has_skills(self, required: SkillCounts) -> Bool {
  required.all((skill, count) => @trained(skill) >= count)
}

fn Model.is_open_as_planned(self, leg: Int) -> Bool { @is_open(leg, @minutes_for(leg + 1)) }

// Drives each snowmobile in turn, and pours whole millilitres from the cans when its tank is dry.
fn Model.gets_home(self, metres: Int, lost: Int? = none, lost_after_metres: Int = 0) -> Bool {
  var seats = 0, drivers = @trained(@policy.driver_skill), cans = 0, needs_cans = false
  for n, each in @plan.snowmobiles {
    driven = if n == lost { lost_after_metres } else { metres + @policy.reserves.range_km.units }
    microlitres = each.tank_litres.units * 1000 - driven * each.litres_per_100_km.units
    if microlitres < 0 { cans += microlitres.floor_div(1000) }
    if n == lost { continue }
    seats += each.seats
    drivers -= 1
    if microlitres < 0 { needs_cans = true }
    cans += each.sled.fuel_litres.units
  }

  seats >= @plan.people.size and drivers >= 0 and (cans >= 0 or not needs_cans)
}

// Lives through one day after another, until a supply gives out. It's -1 if one already has.
fn Model.days_of_supplies(self, leg: Int, sleds: [Sled]) -> Int {
  var days = -1
  loop {
    person_minutes = @plan.people.size * (@minutes_for(leg + 1) + (days + 1) * 1440)
    eaten = person_minutes * @policy.reserves.food_kg_per_person_day.units
    burned = person_minutes * @policy.reserves.stove_litres_per_person_day.units
    if sleds.sum(sled => sled.food_kg.units) * 1440 < eaten { return days }
    if sleds.sum(sled => sled.stove_litres.units) * 1440 < burned { return days }
    days += 1
  }
}

fn Model.shelters(self, leg: Int, sleds: [Sled], days: Int) -> Bool {
  sleds.sum(sled => sled.berths) >= @plan.people.size
    and sleds.any(sled => sled.stoves > 0)
    and @days_of_supplies(leg, sleds) >= days
}

// A scenario, whether each of its responses works, and its reserve days.
type Verdict = (Scenario, List<Bool>, Int?)

fn Model.loss_verdict(self, leg: Int, lost: Int) -> Verdict {
  done = @plan.route[..leg + 1]
  var turns_back = @gets_home(@metres_turning_back(leg), lost, metres_for(done))
  var goes_on = @gets_home(@metres_going_on(leg), lost, metres_for(done))
  for other in 0..@plan.route.size {
    if @way_on(leg).has(other) and not @is_open_as_planned(other) { goes_on = false }
    if not @way_back(leg).has(other) { continue }
    recrossed = @minutes_for(done.size) + done[other..].sum(each => each.drive_minutes)
    if not @is_open(other, recrossed) { turns_back = false }
  }

  sleds = @sleds_without(lost)
  ways_out: List<Bool> = [turns_back, goes_on, @shelters(leg, sleds, @policy.reserves.rescue_days)]
  (:loss(leg, lost), ways_out, max(@days_of_supplies(leg, sleds), 0))
}

fn Model.verdicts(self) -> List<Verdict> {
  sets_out = @gets_home(metres_for(@plan.route))
    and @minutes_late() == 0
    and @has_skills(@policy.party_skills)
    and @plan.snowmobiles.all(each => grams_to_tow(each.sled) <= each.max_tow_kg.units)
  var ordinary: List<Verdict> = [(:whole_trip, [sets_out], none)]
  var losses = List<Verdict>(), storms = List<Verdict>()
  sleds = @sleds_without(lost: none)
  for n, leg in @plan.route {
    ordinary.push((:leg(n), [@has_skills(leg.skills) and @is_open_as_planned(n)], none))
    for lost in 0..@plan.snowmobiles.size { losses.push(@loss_verdict(n, lost)) }
    sheltered = @shelters(n, sleds, @policy.reserves.storm_days)
    storms.push((:storm(n), [sheltered], max(@days_of_supplies(n, sleds), 0)))
  }

  ordinary + losses + storms
}

// The scenarios in the model's order, which settles a tie for the weakest point.
pub fn scenarios_of(model: Model) -> List<Scenario> {
  model.verdicts().map(((scenario, _, _)) => scenario)
}

test "every finding agrees with the model" (seed: u64) {
  case = Case(seed)
  expected = Model(case).verdicts()
  reviewed = case.review()
  expect expected == reviewed.findings.map(
    finding => (
      finding.scenario,
      finding.responses.map(response => response.works()),
      finding.reserve_days,
    )
  )
  expect reviewed.meets_policy() == expected.all(((_, works, _)) => works.has(true))
}
