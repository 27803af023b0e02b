// Nobody is left behind or in the open after a breakdown, and seats are only asked for to set out.
import ../finding { Finding }
import ../missing { Shortfall }
import ../plan { Plan }
import ../review { Review }
import ../rules

pub proof fn no_return_leaves_anyone_behind(review: Review, finding: Finding) {
  require review.findings.has(finding)

  spec all = review.trip.plan.snowmobiles
  claim if finding.scenario is :loss(_, lost) {
    every response in finding.responses {
      if response.works() and response.action is not :shelter {
        all.sum(each => each.seats) - all[lost].seats >= review.trip.plan.people.size
      }
    }
  }
}

pub proof fn no_breakdown_leaves_anyone_in_the_open(review: Review, lost: Size) {
  require lost < review.trip.plan.snowmobiles.size

  spec all = review.trip.plan.snowmobiles
  spec people = review.trip.plan.people.size
  claim if review.meets_policy() {
    all.sum(each => each.seats) - all[lost].seats >= people
      or all.sum(each => each.sled.berths) - all[lost].sled.berths >= people
  }

  prove rules.is_part_of(review.trip, :loss(0, lost))
}

spec fn unseated(plan: Plan) -> Int { plan.people.size - plan.snowmobiles.sum(each => each.seats) }

// A seat can't be packed, so the only ones to ask for are those that the party lacks to set out.
pub proof fn no_breakdown_asks_for_seats(review: Review, shortfall: Shortfall) {
  require review.shortfalls().has(shortfall), shortfall.resource is :seats
  claim shortfall.without is none and shortfall.missing == unseated(review.trip.plan)

  prove every finding in review.findings {
    if finding.scenario is :loss(_, _) { not finding.best_response().lacks_seats() }
  } by {
    // Sheltering takes no seats, and no weather rules it out.
    if finding.scenario is :loss(_, _) {
      prove finding.responses[2].obstacle is none and not finding.responses[2].lacks_seats()
    }
  }
}

pub proof fn seats_to_set_out_are_asked_for(review: Review) {
  require unseated(review.trip.plan) > 0
  claim any shortfall in review.shortfalls() { shortfall.resource is :seats }

  prove rules.is_part_of(review.trip, :whole_trip)
}
