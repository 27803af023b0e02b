// Compares the words that the library gives one at a time with the report's, on generated plans.
import ./src/generated { Case }
import ./src/sections { lines_under }

// Reviews a plan in which every kind of name has control characters in it, and ends with `ending`.
fn review_with_odd_names(seed: u64, ending: Str) -> Review {
  odd = "\n\t\u{1b}\u{202e}{ending}"
  var case = Case(seed)
  case.policy.party_skills["radio{odd}"] = 1
  for edit snowmobile in case.plan.snowmobiles { snowmobile.name = "{snowmobile.name}{odd}" }
  route = case.plan.route.map(leg => Leg { ..leg, to: "{leg.to}{odd}" })
  case.plan = Plan { ..case.plan, camp: "{case.plan.camp}{odd}", route }
  case.review()
}

test "each shortfall has the report's line and name" (seed: u64, ending: Text) {
  review = review_with_odd_names(seed, ending)
  lines = lines_under("Missing", render(review, lists_all: true))
    .filter(line => not line.starts_with("That adds weight."))
  expect lines == review.shortfalls().map(shortfall => shortfall_line(review, shortfall))
  for n, shortfall in review.shortfalls() {
    expect lines[n].starts_with("{resource_name(shortfall.resource)}: ")
  }
}

test "each gap has the report's line" (seed: u64) {
  review = Case(seed).review()
  warning = if review.shortfalls().is_empty() { "" } else { "That won't be enough. " }
  expect lines_under("{warning}Review the plan again once it has", render(review, lists_all: true))
    == review.party_gaps().map(gap => gap_line(review, gap))
}

test "each scenario has the report's title" (seed: u64, ending: Text) {
  review = review_with_odd_names(seed, ending)
  headings = lines_under("All scenarios", render(review, lists_all: true))
    .filter(line => not line.starts_with("  "))
  expect headings.map(heading => Text(heading.cut_last(':').0))
    == review.findings.map(finding => scenario_title(review, finding.scenario))
}
