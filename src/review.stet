// A plan's review: what was found in every scenario, the verdict and the weakest point.
import ./coverage { find_least, is_smaller_share }
import ./figures { has_right_figures }
import ./finding { Finding, Scenario }
import ./missing { Shortfall, is_about, shortfalls_in }
import ./party_gap { PartyGap, party_gaps_in }
import ./plan { Plan }
import ./policy { Policy }
import ./rules { is_late, is_part_of, is_passed, is_right }
import ./trip { Trip }

pub type Review {
  pub readonly trip: Trip,
  pub readonly findings: List<Finding>,  // The ordinary trip, then the losses, then the storms.
}
  claim every finding in @findings { is_right(@trip, finding) }
  claim every finding in @findings { has_right_figures(@trip, finding) }

  // The ordinary trip comes first, so that it wins any tie for the weakest point.
  claim @findings is [first, ..] and first.scenario is :whole_trip

  // No scenario is skipped.
  claim every scenario: Scenario {
    if is_part_of(@trip, scenario) {
      any finding in @findings { finding.scenario == scenario }
    }
  }

// Tests every scenario. `now` is the time of the review, which decides if a forecast is current.
pub fn Review.new(policy: Policy, plan: Plan, now: Moment) -> Review {
  claim identical(result.trip.policy, policy) and identical(result.trip.plan, plan)
  claim result.trip.schedule.reviewed == now
    and result.trip.schedule.departure == max(plan.departure, now)

  trip = Trip(policy, plan, now)
  findings = trip.examine_all()
  Review { trip, findings }
}

pub fn Review.meets_policy(self) -> Bool {
  claim result == every scenario: Scenario {
    if is_part_of(@trip, scenario) { is_passed(@trip, scenario) }
  }

  @findings.all(finding => finding.passes())
}

// Returns the finding with the least coverage, or the first of those that tie.
pub fn Review.weakest(self) -> Finding {
  claim @findings.has(result)
  claim every finding in @findings { not is_smaller_share(finding.coverage(), result.coverage()) }
  claim any at in 0..@findings.size {
    @findings[at] == result and every earlier in 0..at {
      is_smaller_share(result.coverage(), @findings[earlier].coverage())
    }
  }

  claim result.passes() == @meets_policy()

  least = find_least(@findings.map(finding => finding.coverage()))
    else panic("the ordinary trip is always tested")
  @findings[least]
}

// Returns what to add so that every scenario's best response has enough. That leaves the weather,
// and any `party_gaps()`.
pub fn Review.shortfalls(self) -> List<Shortfall> {
  // Nothing that a best response lacks is left off the list.
  claim every finding in @findings {
    every amount in finding.best_response().amounts {
      amount.is_enough() or any shortfall in result {
        is_about(shortfall, finding, amount) and shortfall.missing >= amount.missing()
      }
    }
  }

  // Each amount on it is exactly what one of them lacks.
  claim every shortfall in result {
    shortfall.missing > 0 and any finding in @findings {
      any amount in finding.best_response().amounts {
        is_about(shortfall, finding, amount) and shortfall.missing == amount.missing()
      }
    }
  }

  shortfalls_in(@findings)
}

// Returns each reason why adding the `shortfalls()` won't be enough, apart from the weather.
pub fn Review.party_gaps(self) -> List<PartyGap> {
  claim result.has(:late) == is_late(@trip)

  party_gaps_in(@trip)
}
