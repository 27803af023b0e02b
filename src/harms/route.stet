// A term that the claims on returns share.
import ../plan { Plan }

// The party takes leg `later` with or after leg `earlier`, and isn't at camp in between.
pub spec fn stays_out(plan: Plan, earlier: Int, later: Int) -> Bool {
  earlier <= later and every leg in earlier..later { plan.route[leg].to != plan.camp }
}
