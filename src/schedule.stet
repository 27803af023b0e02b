// Where the party is at what time, if it keeps to its route.
import ./plan { Leg, Plan }

pub data Window { from: Moment, until: Moment }

// One leg, from when the party sets out on it until its stop at the waypoint is over.
// The totals are those at its end.
pub data Stage { window: Window, minutes_from_start: Int, metres_from_start: Int }

pub data Schedule {
  reviewed: Moment,
  departure: Moment,
  stages: List<Stage>,  // One for each leg.
}

// A party can't leave in the past, so a plan that's overdue is scheduled to leave now.
pub fn Schedule.new(plan: Plan, now: Moment) -> Schedule {
  departure = max(plan.departure, now)
  var stages = List<Stage>(), minutes = 0, metres = 0
  for leg in plan.route {
    from = departure + minutes * 1m
    minutes += leg.drive_minutes + leg.stop_minutes
    metres += leg.km.units
    window = Window { from, until: departure + minutes * 1m }
    stages.push(Stage { window, minutes_from_start: minutes, metres_from_start: metres })
  }

  Schedule { reviewed: now, departure, stages }
}

// The stage that ends at camp.
pub fn Schedule.last_stage(self) -> Stage { @stages.last() else panic("a route has a leg") }
