// Where the party is at what time, if it keeps to its route.
import ./plan { Plan }
import ./rules { metres_of, minutes_of, minutes_through }

pub data Window { from: Moment, until: Moment }

// The positions of the legs from when the party leaves camp until it's next there. Unless the route
// calls at camp on the way, that's all of them.
pub data Outing { first: Size, last: Size }

// One leg, from when the party sets out on it until its stop at the waypoint is over.
// A leg into camp ends on arrival. The totals are those at its end.
pub data Stage { window: Window, minutes_from_start: Int, metres_from_start: Int, outing: Outing }

pub data Schedule {
  reviewed: Moment,
  departure: Moment,
  stages: List<Stage>,  // One for each leg.
}

// A party can't leave in the past, so a plan that's overdue is scheduled to leave now.
pub fn Schedule.new(plan: Plan, now: Moment) -> Schedule {
  claim result.reviewed == now and result.departure == max(plan.departure, now)
  claim follows(result.stages, plan, result.departure)

  departure = max(plan.departure, now)
  var stages = List<Stage>(), minutes = 0, metres = 0
  for at, leg in plan.route {
    invariant minutes == minutes_of(plan.route[..at]) and metres == metres_of(plan.route[..at])
    invariant stages.size == at
      and every done in 0..at { is_stage(stages[done], plan, done, departure) }

    from = departure + minutes * 1m
    arrival = minutes + leg.drive_minutes
    minutes = arrival + leg.stop_minutes
    metres += leg.km.units
    minutes_from_start = if leg.to == plan.camp { arrival } else { minutes }
    window = Window { from, until: departure + minutes_from_start * 1m }
    outing = outing_of(plan, at)
    stages.push(Stage { window, minutes_from_start, metres_from_start: metres, outing })
  }

  Schedule { reviewed: now, departure, stages }
}

fn outing_of(plan: Plan, leg: Size) -> Outing {
  claim is_outing_of(result, plan, leg)

  came_in = plan.route[..leg].find_last_where(each => each.to == plan.camp)
  legs_to_go =
    plan.route[leg..].find_where(each => each.to == plan.camp) else panic("a route ends at camp")
  Outing { first: if came_in is some(earlier) { earlier + 1 } else { 0 }, last: leg + legs_to_go }
}

// The stage that ends the trip.
pub fn Schedule.last_stage(self) -> Stage { @stages.last() else panic("a route has a leg") }

pub spec fn follows(stages: [Stage], plan: Plan, departure: Moment) -> Bool {
  stages.size == plan.route.size
    and every leg in 0..plan.route.size { is_stage(stages[leg], plan, leg, departure) }
}

spec fn is_stage(stage: Stage, plan: Plan, leg: Int, departure: Moment) -> Bool {
  route = plan.route
  stage.metres_from_start == metres_of(route[..leg + 1])
    and stage.minutes_from_start == minutes_through(plan, leg)
    and stage.window.from == departure + minutes_of(route[..leg]) * 1m
    and stage.window.until == departure + minutes_through(plan, leg) * 1m
    and is_outing_of(stage.outing, plan, leg)
}

// It includes the leg, starts and ends at camp, and doesn't call there in between.
spec fn is_outing_of(outing: Outing, plan: Plan, leg: Int) -> Bool {
  outing.first <= leg <= outing.last < plan.route.size
    and (outing.first == 0 or plan.route[outing.first - 1].to == plan.camp)
    and plan.route[outing.last].to == plan.camp
    and every between in outing.first..outing.last { plan.route[between].to != plan.camp }
}
