# Notes

## Open questions about the spec
- **Is one way out enough after a breakdown?** The spec says "shelter or return", so either passes.
  A party that loses its only tent passes if it can drive home.
- **Can the storm come on top of a breakdown?** They're tested apart: the storm finds the party with
  all of its sleds. To cover a storm while it waits for rescue, make `rescue_days` long enough.
- **When is a forecast current?** Taken to mean that it has been issued, is no older than the policy
  allows when the party leaves camp, and covers all of the time that the party is on the leg.
- **Which fuel cans were opened before a sled was lost?** A plan doesn't say, so the review assumes
  the worst: every top-up, even the lost snowmobile's, came from the sleds that are left.

## Rules that must always hold
1. Supplies on a lost sled never count toward the remaining reserves.
2. No return passes unless it has a seat for each person.
3. Reserve days are rounded down: nobody is promised a day that the food or stove fuel won't last.
4. A leg without a current forecast can't pass, and nor can a plan or a return that uses it.
5. A plan passes only if the ordinary trip, the loss of each snowmobile on each leg and a storm on
   each leg all pass. None is skipped.
6. No trip or return passes unless every snowmobile on it has the fuel to reach camp.
7. The weakest point of a plan that fails is a scenario that fails, and what's reported missing is
   enough to put right all but the weather.
