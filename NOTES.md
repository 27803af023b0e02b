# Notes

## Open questions about the spec
None.

## Rules that must always hold
1. Supplies on a lost sled never count toward the remaining reserves.
2. No return passes unless it has a seat for each person.
3. Reserve days are rounded down: nobody is promised a day that the food or stove fuel won't last.
4. A leg without a current forecast can't pass, and nor can a plan or a return that uses it. No trip or
   return passes if it's on a leg at a moment that no forecast covers, or when a ruling one isn't
   current or is beyond the limits. The order in which a leg's forecasts are listed changes nothing.
5. A plan passes only if the ordinary trip, the loss of each snowmobile on each leg and a storm on
   each leg all pass. None is skipped. The weakest point of a plan that fails is a scenario that fails.
6. No trip or return passes unless every snowmobile on it has the fuel to reach camp.
7. What's reported missing is enough to put right all but the weather, or else the report says what more
   the plan needs. No amount is more than is needed.
   - Enough means that once it's added to the plan's own snowmobiles and people, every scenario passes
     but for the legs that their forecasts close. Fuel goes in cans, and its line says so. Training goes
     to people who lack it and lasts until they're due back. Any sled that's made heavier can still be
     towed, and so if anything goes on a sled, the report asks for another review with the new weights.
   - The report says that it needs more exactly when the plan has a lone snowmobile, has fewer people
     than it needs drivers or people with some one skill, or is late. No packing or training mends those.
   - Needed means that some scenario would still fail with any less, even given the other things that
     its nearest way out lacks.
   - A loss never puts seats on the list, even with a lone snowmobile. The ordinary trip does, when it's
     short of them.
8. No plan passes, and no departure is offered, that has the party due back after its `back_by`. A plan
   without one has no limit, and gets the same report as one that's back in time.
9. A minute that's tried is in a window of departures exactly when the plan, changed only to leave
   then, passes its review.
10. The library and the command say the same thing in the same words: the report, with or without
    `--all` and `--departures`, and each resource's name, shortfall's line and scenario's title.
11. A plan that a caller builds is refused for the same things as one that's read: a forecast that ended
    by the time it was issued, a stop on the last leg, or matching names. No such plan is reviewed.

## Other rules

### Losses and storms
- A loss or a storm is tested as the stop at a leg's waypoint ends, which is the leg's worst moment.
  A leg into camp is tested too, as if it happened just short of camp.
- The storm is tested apart from a breakdown, so it finds the party with all of its sleds. To cover a
  storm while it waits for rescue, make `rescue_days` long enough.
- Nobody is hurt in a loss, it takes no time to repack, and every snowmobile that's left is driven home.
  No working one is abandoned, so a return can fail for fuel though one of them could carry everyone.
- Turning back retraces the route without stops, and going on keeps the planned stops and times. Either
  ends as soon as it reaches a waypoint with exactly the camp's name.
- A leg's skills are checked once, in the ordinary trip, and not again for each return. Skills' names
  have to match exactly.

### Fuel and supplies
- Cans are shared, but fuel isn't siphoned between tanks. So the fuel that a report says a party
  "has" leaves out what's in a tank that the worst-off snowmobile can't use.
- The worst order of opening cans is assumed: every top-up before a loss, even the lost snowmobile's,
  came from the sleds that are left until their cans were empty. Snowmobiles that can get home on
  their own tanks don't need those cans. A top-up is only what's burned.
- A passenger doesn't change what a snowmobile burns, so a plan gives its fully loaded rate.
- Food and stove fuel are used at the policy's rate from departure, and what's used isn't a reserve.
  After a loss, all of it is taken to have come from the sleds that are left.
- What a report says that a party has and needs of a supply is counted from departure, and not from
  the loss or the storm.
- Nobody restocks at camp: a party has only what it first left with. To restock, review each outing
  as its own plan.
- A sled weighs its `loaded_kg`, or what its food and fuel weigh if that's more, at 0.7 kg for a litre
  of fuel and 0.5 kg for one of stove fuel. Those are the lightest that they can be.

### Times and forecasts
- A plan whose departure has passed is reviewed as leaving now.
- A leg into camp ends on arrival, and a stop there only puts off the next leg.
- Being due back exactly at `back_by` passes. A `back_by` that's before the departure, or has passed,
  isn't bad input, and the plan is just late.
- Forecasts that tie for the last issued all rule, and one rules even if it isn't current. One that only
  touches the party's time on the leg doesn't. Periods may meet end to start, but any hole closes the
  leg, however short. A forecast that's exactly at a limit passes.
- The forecasts can allow a departure whatever they say of turning back, and however late it would be.

### The report
- Shares are compared exactly, and only rounded down to be printed. Times are printed without seconds.
- A closed leg names any hole and each hazard of its ruling forecasts, once. If none rules, it names
  the hazards of them all.
- Being late is the last reason on the ordinary trip's line, and the last thing that the plan is said to
  need. It's never listed as missing. "That won't be enough" is left out if nothing is missing.
- What's missing is given for each failed scenario's nearest way out: one that the weather allows,
  then one that isn't short of seats, then the one that's short of the fewest things, or of less of
  the same things, and then the one that covers the largest share.
- That list needn't be the shortest, and its lines may overlap. Food that's added for a loss also counts
  in a storm, fuel that's added for one leg may make the food for another needless, and the drivers'
  training is listed twice if the policy also asks for it as a skill. It doesn't allow for the weight of
  what's added, or for the needs of another snowmobile or person.

### Input
- No number is over 10,000. Quantities have up to three decimal places, and temperatures and
  consumption have one. Unknown and repeated fields are refused.
- A leg can't give both `forecast` and `forecasts`, even if the list is empty. One that's `null` counts
  as left out, and an empty list is no forecast.
- Only one fault is named. A forecast's `valid_from` comes before its `issued`, and a route that doesn't
  end at camp comes before a stop on its last leg.
- In matching names, control characters count as not shown. Punctuation is what Unicode calls that, and
  also `` ` ``, `´` and `ʼ`, which get typed as apostrophes. Other symbols, such as `+`, are spelling.
