// What the review found in one scenario.
import ./amount { Amount }
import ./coverage { Coverage, ample, find_greatest, find_least, is_smaller_share, nothing }
import ./weather { Hazard }

// Legs and snowmobiles are named by their positions in the plan, from 0.
pub type Scenario =
  | whole_trip  // the seats, drivers, skills, loads and fuel of the ordinary trip
  | leg(Size)  // the weather and skills for one leg of it
  | loss(leg: Size, snowmobile: Size)  // a snowmobile and its sled are lost
  | storm(leg: Size)  // nobody can travel

pub fn Scenario.lost_snowmobile(self) -> Size? {
  if self is :loss(_, snowmobile) { snowmobile } else { none }
}

pub table Action | description: Str {
  travel         | "travel as planned"
  turn_back      | "turn back"
  go_on          | "go on to camp"
  shelter        | "shelter"
}

pub data Obstacle { leg: Size, hazards: List<Hazard> }

// Something that the party could do, and what that takes.
pub data Response {
  action: Action,
  amounts: List<Amount>,
  obstacle: Obstacle? = none,  // The first leg on the way that can't be traveled.
  minutes_late: Size = 0,  // Past the plan's `back_by`, rounded up. Only `:whole_trip` can be late.
}

pub fn Response.works(self) -> Bool {
  @obstacle is none and @minutes_late == 0 and @amounts.all(amount => amount.is_enough())
}

pub fn Response.shortages(self) -> List<Amount> {
  @amounts.filter(amount => not amount.is_enough())
}

// Returns the amount with the least coverage, or none if it takes nothing.
pub fn Response.scarcest(self) -> Amount? {
  @amounts[try find_least(@amounts.map(amount => amount.coverage()))]
}

// Returns the coverage of its scarcest resource, or nothing if it's late or the way is blocked.
pub fn Response.coverage(self) -> Coverage {
  claim result.is_full() == @works()
  claim if @obstacle is none and @minutes_late == 0 {
    every amount in @amounts { not is_smaller_share(amount.coverage(), result) }
      and (result == ample or any amount in @amounts { amount.coverage() == result })
  } else {
    result.have == 0
  }

  if @obstacle is not none or @minutes_late > 0 { return nothing }
  @scarcest()?.coverage() else ample
}

pub fn Response.lacks_seats(self) -> Bool {
  @amounts.any(amount => amount.resource is :seats and not amount.is_enough())
}

// One that the weather allows is nearer to working, and then one that has its seats, since supplies
// can't mend the others. Then it's one that's short of fewer things, or of less of the same things,
// and then one with more coverage.
fn Response.is_nearer_than(self, other: Response) -> Bool {
  if (@obstacle is none) != (other.obstacle is none) { return @obstacle is none }
  if @lacks_seats() != other.lacks_seats() { return other.lacks_seats() }
  shortages = @amounts.count(amount => not amount.is_enough())
  other_shortages = other.amounts.count(amount => not amount.is_enough())
  if shortages != other_shortages { return shortages < other_shortages }

  lacks_no_more = @lacks_no_more_than(other)
  if lacks_no_more != other.lacks_no_more_than(self) { return lacks_no_more }
  other.coverage().is_below(@coverage())
}

// Whether adding what the other response lacks would be enough for this one too.
fn Response.lacks_no_more_than(self, other: Response) -> Bool {
  @amounts.all(
    amount => amount.is_enough()
      or other.amounts.any(
        theirs => theirs.resource == amount.resource and theirs.missing() >= amount.missing()
      )
  )
}

pub data Finding {
  scenario: Scenario,
  responses: List<Response>,  // Any one that works is enough.
  reserve_days: Int? = none,  // The whole days of food and stove fuel left, in an emergency.
}

pub fn Finding.passes(self) -> Bool { @responses.any(response => response.works()) }

// Returns the coverage of its best response.
pub fn Finding.coverage(self) -> Coverage {
  claim result.is_full() == @passes()
  claim every response in @responses { not is_smaller_share(result, response.coverage()) }
  claim @responses.is_empty() or any response in @responses { response.coverage() == result }

  coverages = @responses.map(response => response.coverage())
  coverages[find_greatest(coverages) else return nothing]
}

// Returns the response that's nearest to working, or the first of those that tie.
pub fn Finding.best_response(self) -> Response {
  require not @responses.is_empty()
  claim never panics
  claim @responses.has(result) and result.works() == @passes()
  claim if @responses.any(response => response.obstacle is none) { result.obstacle is none }
  claim if @responses.any(response => response.obstacle is none and not response.lacks_seats()) {
    not result.lacks_seats()
  }

  var best = @responses[0]
  for response in @responses[1..] {
    if response.is_nearer_than(best) { best = response }
  }

  best
}
