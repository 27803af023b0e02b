# Notes

## Open questions about the spec
None.

## Rules that must always hold
1. Supplies on a lost sled never count toward the remaining reserves.
2. No return passes unless it has a seat for each person.
3. Reserve days are rounded down: nobody is promised a day that the food or stove fuel won't last.
4. A leg without a current forecast can't pass, and nor can a plan or a return that uses it. No trip or
   return passes if it's on a leg at a moment that no forecast covers, or when a ruling one isn't
   current or is beyond the limits.
5. A plan passes only if the ordinary trip, the loss of each snowmobile on each leg and a storm on
   each leg all pass. None is skipped.
6. No trip or return passes unless every snowmobile on it has the fuel to reach camp.
7. The weakest point of a plan that fails is a scenario that fails, and what's reported missing is
   enough to put right all but the weather, or else the report says what more the plan needs.
   - Enough means that once it's added to the plan's own snowmobiles and people, every scenario passes
     but for the legs that their forecasts close. Fuel goes in cans, training goes to people who lack
     it and lasts until they're due back, and any sled that's made heavier can still be towed.
   - The report says that it needs more exactly when the plan has a lone snowmobile, has fewer people
     than it needs drivers or people with some one skill, or is late. No packing or training mends those.
   - If anything on the list goes on a sled, the report asks for another review with the new weights.
8. No amount that's reported missing is more than is needed: some scenario would still fail with any
   less of it, even given the other things that its nearest way out lacks. Fuel is counted in cans,
   and its line says so. Filling a tank may take less.
9. A loss never puts seats on the list of what's missing, even with a lone snowmobile. The ordinary
   trip does, when it's short of them.
10. The library and the command say the same thing in the same words: the report, with or without
    `--all` and `--departures`, and each resource's name, shortfall's line and scenario's title.
11. A minute that's tried is in a window of departures exactly when the plan, changed only to leave
    then, passes its review.
12. The order in which a leg's forecasts are listed changes nothing.
13. No plan passes, and no departure is offered, that has the party due back after its `back_by`.
14. A plan without `back_by` has no limit, and gets the same report as one that's back in time.
15. No plan is reviewed, whether it's read or built by a caller, that has a forecast which ended by the
    time it was issued, a stop on its last leg, or matching names.

## Other rules
- After a breakdown, either shelter or a return is enough. A party that loses its only tent passes if
  it can drive home.
- The storm is tested apart from a breakdown, so it finds the party with all of its sleds. To cover a
  storm while it waits for rescue, make `rescue_days` long enough.
- A loss or a storm is tested as the stop at a leg's waypoint ends, which is the leg's worst moment.
  A leg into camp is tested too, as if it happened just short of camp.
- A leg into camp ends on arrival, and a stop there only puts off the next leg. The party is due back
  when the last leg arrives. A stop of more than 0 on that leg is bad input, and the message says to
  give the work its own waypoint.
- A return ends as soon as it reaches a waypoint with exactly the camp's name.
- Nobody restocks at camp: a party has only what it first left with. To restock, review each outing
  as its own plan.
- Nobody is hurt in a loss, it takes no time to repack, and every snowmobile that's left is driven home.
  No working one is abandoned, so a return can fail for fuel though one of them could carry everyone.
- Turning back retraces the route without stops. Each leg's forecast has to last from the first
  crossing until the party is back over it. Going on keeps the planned stops and times.
- A leg's skills are checked once, in the ordinary trip, and not again for each return.
- Cans are shared, but fuel isn't siphoned between tanks. So the fuel that a report says a party
  "has" leaves out what's in a tank that the worst-off snowmobile can't use.
- The worst order of opening cans is assumed: every top-up before a loss, even the lost snowmobile's,
  came from the sleds that are left until their cans were empty. Snowmobiles that can get home on
  their own tanks don't need those cans. A top-up is only what's burned.
- What a report says that a party has and needs of a supply is counted from departure, and not from
  the loss or the storm.
- A passenger doesn't change what a snowmobile burns, so a plan gives its fully loaded rate.
- Food and stove fuel are used at the policy's rate from departure, and what's used isn't a reserve.
  After a loss, all of it is taken to have come from the sleds that are left.
- A plan whose departure has passed is reviewed as leaving now.
- Only the ordinary trip as a whole is held to `back_by`. A party in trouble comes home when it can.
- Being due back exactly at `back_by` passes. Any later fails, by minutes that are rounded up. That's
  the last reason on its line, and is never listed as missing. Being due back by `back_by` is the last
  thing that the plan is said to need. Its seconds aren't printed, as with other times.
- A `back_by` that's before the departure, or has passed, isn't bad input. The plan is just late.
- A search for departures keeps `back_by` fixed.
- A forecast whose `valid_until` isn't after both its `valid_from` and its `issued` is bad input, alone
  or in a list. The message says where it is, and names the first of those two that it isn't after.
- A forecast is current if it has been issued, and is no older than the policy allows at departure.
- At each moment, of a leg's forecasts that cover it, the one issued last rules, even if it isn't
  current. Those that tie all rule. One that only touches the party's time on the leg doesn't rule.
- A leg is open if all of that time is covered, and every forecast that rules any of it is current and
  within the limits. Periods may meet end to start, but any hole closes the leg, however short.
- A closed leg names any hole and each hazard of its ruling forecasts, once. If none rules, it names
  the hazards of them all. An empty list is no forecast.
- A leg can't give both `forecast` and `forecasts`, even if the list is empty. One that's `null`
  counts as left out.
- The forecasts allow a departure if they leave every leg of the ordinary trip open, whatever they say
  of turning back, and however late the party would be.
- A forecast that's exactly at a limit passes. One that's dated after the review doesn't.
- Training counts if it's valid through the UTC date on which the party is due back. Skills' names
  have to match exactly.
- The weakest point is the scenario whose best way out covers the smallest share of a need, and the
  first of any that tie. Shares are compared exactly, and only rounded down to be printed. Bad weather
  counts as none. Seats, berths, stoves, drivers, skills and towing count only when they're short.
- Weather within its limits is never the weakest point, however close to them it is.
- A late ordinary trip is always the weakest point. Time to spare never is.
- What's missing is given for each failed scenario's nearest way out: one that the weather allows,
  then one that isn't short of seats, then the one that's short of the fewest things, or of less of
  the same things, and then the one that covers the largest share. The weight of what's added isn't
  allowed for.
- The list of what's missing needn't be the shortest, and its lines may overlap. Food that's added for
  a loss also counts in a storm, fuel that's added for one leg may make the food for another needless,
  and the drivers' training is listed twice if the policy also asks for it as a skill.
- The report says when another snowmobile or person is needed, and asks for another review, since
  their own needs aren't known until they're in the plan.
- A sled weighs its `loaded_kg`, or what its food and fuel weigh if that's more, at 0.7 kg for a litre
  of fuel and 0.5 kg for one of stove fuel. Those are the lightest that they can be. The manager
  answers for `loaded_kg` beyond food and fuel.
- Two people, or two snowmobiles, are refused if their names match once case, all spaces, punctuation
  and characters that aren't shown are ignored. Control characters aren't shown, and I, i, İ and ı are
  one letter. Any other spelling, even an accent, makes a different name.
- Punctuation is what Unicode calls that, and also `` ` ``, `´` and `ʼ`, which get typed as apostrophes.
  Other symbols, such as `+`, are part of a name's spelling.
- No number is over 10,000. Quantities have up to three decimal places, and temperatures and
  consumption have one. Unknown and repeated fields are refused.
