// No snowmobile runs dry, on the trip or on a return.
import ../finding { Finding }
import ../fuel { exact_top_up, left_in_cans }
import ../plan { Snowmobile }
import ../review { Review }
import ../rules
import ./forecasts { stays_out }

// Even with all of `cans` to itself, it would run dry before it had gone this far.
spec fn runs_dry(snowmobile: Snowmobile, cans: Int, metres: Int) -> Bool {
  (snowmobile.tank_litres.units + cans) * 1000 < metres * snowmobile.litres_per_100_km.units
}

proof fn cans_that_last_feed_each(snowmobiles: [Snowmobile], at: Int, metres: Int, farther: Int) {
  require 0 <= at < snowmobiles.size, metres <= farther, left_in_cans(snowmobiles, farther) >= 0
  claim not runs_dry(snowmobiles[at], snowmobiles.sum(each => each.sled.fuel_litres.units), metres)

  prove every each in snowmobiles { exact_top_up(each, farther) >= 0 }
}

pub proof fn nobody_sets_out_without_a_seat_or_the_fuel(review: Review, driven: Size) {
  require driven < review.trip.plan.snowmobiles.size

  spec all = review.trip.plan.snowmobiles
  spec metres = review.trip.plan.route.sum(leg => leg.km.units)
  claim if review.meets_policy() {
    all.sum(each => each.seats) >= review.trip.plan.people.size
      and not runs_dry(all[driven], all.sum(each => each.sled.fuel_litres.units), metres)
  }

  if review.meets_policy() {
    cans_that_last_feed_each(
      all,
      driven,
      metres,
      metres + review.trip.policy.reserves.range_km.units,
    )
  }
}

pub proof fn no_return_runs_dry_or_uses_a_lost_can(
  review: Review,
  finding: Finding,
  driven: Size,
  crossed: Size,
) {
  require review.findings.has(finding), driven < review.trip.plan.snowmobiles.size
  require crossed < review.trip.plan.route.size

  spec all = review.trip.plan.snowmobiles
  spec route = review.trip.plan.route
  claim if finding.scenario is :loss(leg, lost) and driven != lost {
    cans = all.sum(each => each.sled.fuel_litres.units) - all[lost].sled.fuel_litres.units
    out = route[..leg + 1].sum(each => each.km.units)
    every response in finding.responses {
      not response.works() or match response.action {
        :turn_back => not stays_out(review.trip.plan, crossed, leg)
          or not runs_dry(
            all[driven],
            cans,
            out + route[crossed..leg + 1].sum(each => each.km.units),
          )
        :go_on => not stays_out(review.trip.plan, leg, crossed)
          or not runs_dry(all[driven], cans, route[..crossed + 1].sum(each => each.km.units))
        :shelter => true
        :travel => false
      }
    }
  }

  if finding.scenario is :loss(leg, lost) and driven != lost {
    left = rules.survivors(review.trip, lost)
    at = if driven < lost { driven } else { driven - 1 }
    reserve = review.trip.policy.reserves.range_km.units
    prove left[at] == all[driven]
    prove left.sum(each => each.sled.fuel_litres.units)
      == all.sum(each => each.sled.fuel_litres.units) - all[lost].sled.fuel_litres.units
    if stays_out(review.trip.plan, crossed, leg) and rules.can_turn_back(review.trip, leg, lost) {
      back = rules.metres_of(route[..leg + 1]) + rules.metres_of(route[crossed..leg + 1])
      cans_that_last_feed_each(
        left,
        at,
        back,
        rules.metres_turning_back(review.trip, leg) + reserve,
      )
    }

    if stays_out(review.trip.plan, leg, crossed) and rules.can_go_on(review.trip, leg, lost) {
      on = rules.metres_of(route[..crossed + 1])
      cans_that_last_feed_each(left, at, on, rules.metres_going_on(review.trip, leg) + reserve)
    }
  }
}
