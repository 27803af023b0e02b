// Imports the library by its name, and so sees only what another project would.
import departure_review { Plan, Policy, Review, Shortfall, Sled }
import time

const policy_json: [u8] = embed "../examples/policy.json"
const plan_json: [u8] = embed "../examples/radar-trip.json"

test "another project can change a plan, review it and read the results" {
  var plan = Plan.from_json(plan_json)
  plan.snowmobiles[1].sled = Sled { ..plan.snowmobiles[1].sled, food_kg: 5.5 }
  now = time.parse("2027-05-14T08:00:00Z") else panic("not a time")
  review = Review(Policy.from_json(policy_json), plan, now)

  expect not review.meets_policy()
  expect review.weakest().scenario == :loss(2, 0)
  expect review.weakest().coverage().percent() == 98
  expect review.shortfalls() == [Shortfall { without: 0, resource: :food, missing: 100 }]
  expect review.party_gaps() == []
  expect departure_review.render(review).starts_with("FAIL: ")
}
