// The list of what's missing from a plan: the things that packing or training can supply.
import ./amount { Amount, Resource }
import ./finding { Finding }

// More of a resource that the party needs. If it's needed once snowmobile `without` is lost, it has
// to be carried by another.
pub data Shortfall { without: Size?, resource: Resource, missing: Int }

// Returns what to add so that every finding's best response has enough. The claims on the result
// are on `Review.shortfalls`.
pub fn shortfalls_in(findings: [Finding]) -> List<Shortfall> {
  var largest: Largest = Map()
  for at, finding in findings {
    invariant every done in findings[..at] {
      every amount in done.best_response().amounts { is_met(largest, done, amount) }
    }

    invariant every key, missing in largest {
      missing > 0 and any done in findings[..at] {
        any amount in done.best_response().amounts {
          key == (done.scenario.lost_snowmobile(), amount.resource) and missing == amount.missing()
        }
      }
    }

    raise_to_meet(edit largest, finding.scenario.lost_snowmobile(), finding.best_response().amounts)
  }

  largest.map(((without, resource), missing) => Shortfall { without, resource, missing })
}

// The most that's missing of each resource, for each snowmobile that may be lost.
type Largest = Map<(Size?, Resource), Int>

fn raise_to_meet(edit largest: Largest, without: Size?, amounts: [Amount]) {
  claim every key, missing in old largest {
    (largest.get(key) else 0) >= missing and largest.has(key)
  }

  claim every amount in amounts {
    amount.is_enough() or (largest.get((without, amount.resource)) else 0) >= amount.missing()
  }

  claim every key, missing in largest {
    (old largest).get(key) == missing
      or (missing > 0 and any amount in amounts {
        key == (without, amount.resource) and missing == amount.missing()
      })
  }

  for amount in amounts {
    if amount.is_enough() { continue }
    edit missing = largest.get_or_insert((without, amount.resource), 0)
    missing = max(missing, amount.missing())
  }
}

spec fn is_met(largest: Largest, finding: Finding, amount: Amount) -> Bool {
  amount.is_enough()
    or (largest.get((finding.scenario.lost_snowmobile(), amount.resource)) else 0)
      >= amount.missing()
}

pub spec fn is_about(shortfall: Shortfall, finding: Finding, amount: Amount) -> Bool {
  shortfall.resource == amount.resource
    and if finding.scenario is :loss(_, lost) {
      shortfall.without == lost
    } else {
      shortfall.without is none
    }
}
