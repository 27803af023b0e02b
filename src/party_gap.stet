// What a plan needs that no packing or training can supply, and the words for it.
//
// These are kept off the list of what's missing. Whatever fills one may change what else the party
// needs, which a review can't know until it's in the plan.
import ./clock_time { clock_time }
import ./plan { Plan }
import ./trip { Trip }

// A description is true of any plan, for a caller that has only the gap. Reports use `gap_line`.
pub table PartyGap | description: Str {
  lone_snowmobile  | "a second snowmobile, which will need a driver and fuel"
  too_few_people   | "more people to drive or to train, who will need seats, berths and supplies"
  late             | "the party due back by the plan's back_by"
}

// Returns a report's words for one of this plan's gaps. They're its description, except that a late
// party is told the time, which the table can't hold since it differs from plan to plan.
pub fn gap_line(plan: Plan, gap: PartyGap) -> Text {
  match gap {
    :lone_snowmobile | :too_few_people => gap.description
    :late => {
      back_by = plan.back_by else panic("only a plan with a back_by can be late")
      "the party due back by {clock_time(back_by)}"
    }
  }
}

// Returns the trip's gaps, in the table's order.
pub fn party_gaps_in(trip: Trip) -> List<PartyGap> {
  var gaps = List<PartyGap>()
  if trip.plan.snowmobiles.size == 1 { gaps.push(:lone_snowmobile) }
  if has_too_few_people(trip) { gaps.push(:too_few_people) }
  if trip.minutes_late() > 0 { gaps.push(:late) }
  gaps
}

// Whether it would be short of drivers or of some skill, even if everyone were trained in all.
pub fn has_too_few_people(trip: Trip) -> Bool {
  people = trip.plan.people.size
  people < trip.plan.snowmobiles.size
    or trip.policy.party_skills.any((_, need) => people < need)
    or trip.plan.route.any(leg => leg.skills.any((_, need) => people < need))
}
