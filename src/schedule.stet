// Where the party is at what time, if it keeps to its route.
import ./plan { Leg, Plan }
import ./rules { metres_of, minutes_of, minutes_through }

pub data Window { from: Moment, until: Moment }

// One leg, from when the party sets out on it until its stop at the waypoint is over.
// The last one ends on reaching camp. The totals are those at its end.
pub data Stage { window: Window, minutes_from_start: Int, metres_from_start: Int }

pub data Schedule {
  reviewed: Moment,
  departure: Moment,
  stages: List<Stage>,  // One for each leg.
}

// A party can't leave in the past, so a plan that's overdue is scheduled to leave now.
pub fn Schedule.new(plan: Plan, now: Moment) -> Schedule {
  claim result.reviewed == now and result.departure == max(plan.departure, now)
  claim follows(result.stages, plan.route, result.departure)

  departure = max(plan.departure, now)
  var stages = List<Stage>(), minutes = 0, metres = 0
  for at, leg in plan.route {
    invariant minutes == minutes_of(plan.route[..at]) and metres == metres_of(plan.route[..at])
    invariant stages.size == at
      and every done in 0..at { is_stage(stages[done], plan.route, done, departure) }

    from = departure + minutes * 1m
    arrival = minutes + leg.drive_minutes
    minutes = arrival + leg.stop_minutes
    metres += leg.km.units
    minutes_from_start = if at == plan.route.size - 1 { arrival } else { minutes }
    window = Window { from, until: departure + minutes_from_start * 1m }
    stages.push(Stage { window, minutes_from_start, metres_from_start: metres })
  }

  Schedule { reviewed: now, departure, stages }
}

// The stage that ends at camp.
pub fn Schedule.last_stage(self) -> Stage { @stages.last() else panic("a route has a leg") }

pub spec fn follows(stages: [Stage], route: [Leg], departure: Moment) -> Bool {
  stages.size == route.size
    and every leg in 0..route.size { is_stage(stages[leg], route, leg, departure) }
}

spec fn is_stage(stage: Stage, route: [Leg], leg: Int, departure: Moment) -> Bool {
  stage.metres_from_start == metres_of(route[..leg + 1])
    and stage.minutes_from_start == minutes_through(route, leg)
    and stage.window.from == departure + minutes_of(route[..leg]) * 1m
    and stage.window.until == departure + minutes_through(route, leg) * 1m
}
