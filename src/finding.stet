// What the review found in one scenario.
import ./amount { Amount, ample }
import ./weather { Hazard }

// Legs and snowmobiles are named by their positions in the plan, from 0.
pub type Scenario =
  | whole_trip  // the seats, drivers, skills, loads and fuel of the ordinary trip
  | leg(Size)  // the weather and skills for one leg of it
  | loss(leg: Size, snowmobile: Size)  // a snowmobile and its sled are lost
  | storm(leg: Size)  // nobody can travel

pub fn Scenario.lost_snowmobile(self) -> Size? {
  if self is :loss(_, snowmobile) { snowmobile } else { none }
}

pub table Action | description: Str {
  travel         | "travel as planned"
  turn_back      | "turn back"
  go_on          | "go on to camp"
  shelter        | "shelter"
}

pub data Obstacle { leg: Size, hazards: List<Hazard> }

// Something that the party could do, and what that takes.
pub data Response {
  action: Action,
  amounts: List<Amount>,
  obstacle: Obstacle? = none,  // The first leg on the way that can't be traveled.
}

pub fn Response.works(self) -> Bool {
  @obstacle is none and @amounts.all(amount => amount.is_enough())
}

pub fn Response.shortages(self) -> List<Amount> {
  @amounts.filter(amount => not amount.is_enough())
}

// Returns the coverage of its scarcest resource, or 0 if the way is blocked.
pub fn Response.coverage(self) -> Int {
  claim (result >= 100) == @works()

  if @obstacle is not none { return 0 }
  @amounts.map(amount => amount.coverage()).min() else ample
}

pub data Finding {
  scenario: Scenario,
  responses: List<Response>,  // Any one that works is enough.
  reserve_days: Int? = none,  // The whole days of food and stove fuel left, in an emergency.
}

pub fn Finding.passes(self) -> Bool { @responses.any(response => response.works()) }

// Returns the coverage of its best response.
pub fn Finding.coverage(self) -> Int {
  claim (result >= 100) == @passes()

  @responses.map(response => response.coverage()).max() else 0
}

// Returns the response that's nearest to working. One that the weather allows comes first, since
// supplies can't mend the others, and then one that's short of the fewest things.
pub fn Finding.best_response(self) -> Response {
  @responses.max_by(each => (each.obstacle is none, -each.shortages().size, each.coverage()))
    else panic("every scenario has a response")
}
