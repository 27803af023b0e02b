# Ice Camp Departure Review

This program helps the manager of an ice camp decide whether a field party may leave on a day trip.
She gives it the camp's policy and the party's travel plan, and it asks whether the party could shelter
or return after a breakdown on each leg. It reports whether the plan meets policy, where it's weakest
and what's missing. It's a Stet library, with a small command that drives it.

A plan passes only if all of these scenarios do.

| Scenario | To pass, the party needs |
|-|-|
| The ordinary trip | A seat each, a driver and fuel for each snowmobile, sleds that can be towed, the policy's skills, and to be due back by any `back_by` |
| Each leg of it | Current forecasts within the limits for all of its time, and the leg's skills |
| The loss of each snowmobile and its sled, on each leg | To turn back or go on to camp (seats, drivers, fuel and forecasts), or else to shelter for `rescue_days` |
| A storm on each leg | To shelter for `storm_days` |

Sheltering takes a berth each, a stove, food and stove fuel. [NOTES.md](NOTES.md) has the finer rules.

## Review a plan

Run these from the project's top folder. They build the command, and review a trip to a radar as if it
were 08:00 on the day. Without `--at`, the review is as of now.

    stet build
    tmp/main examples/policy.json examples/radar-trip.json --at 2027-05-14T08:00:00Z

```text
PASS: the plan meets camp policy in all 13 scenarios.
Leaves 2027-05-14 10:00 UTC, due back 2027-05-14 18:00 UTC.

Weakest point:
  Loss of Red on leg 3 (Radar to Camp): passes, with supplies for 2 days
    turn back: no; seats (has 2, needs 3); fuel (has 40 L, needs 55 L)
    go on to camp: no; seats (has 2, needs 3)
    shelter: yes
    least to spare: stove fuel (has 2 L, needs 1.75 L), 114% of the need
```

The exit code is 0 for a pass, 1 for a fail, 2 for input that can't be used and 3 if the report couldn't
be written. Add `--all` to list every scenario, including those that pass.

If a plan fails, the report lists what's missing, as in `food: 0.1 kg more, not on Red or its sled`, and
then each scenario that failed. Missing fuel is counted in cans, which any snowmobile can use. Filling a
tank may take less, but only helps the snowmobile that it's on. The report asks for another review if
the list adds weight, or if the party needs a second snowmobile or more people or is late, since no list
would be enough for those.

Here is the same trip with a `back_by` of 17:30. It has nothing missing, but it's late.

    tmp/main examples/policy.json examples/late-return.json --at 2027-05-14T08:00:00Z

```text
FAIL: the plan breaks camp policy in 1 of 13 scenarios.
Leaves 2027-05-14 10:00 UTC, due back 2027-05-14 18:00 UTC.

Weakest point:
  Ordinary trip: FAILS
    travel as planned: no; due back 30 minutes late

Review the plan again once it has:
  the party due back by 2027-05-14 17:30 UTC

Failed scenarios:
  Ordinary trip: FAILS
    travel as planned: no; due back 30 minutes late
```

To find when a party could leave, add `--departures HOURS`, with a whole number from 1 to 72. That tries
the plan as leaving at each whole UTC minute, from the time of the review to HOURS later, and leaves
any `back_by` where it is. In this plan, leg 2 has a gale from 14:00 to 16:00, and the report begins as
shown.

    tmp/main examples/policy.json examples/afternoon-gale.json --at 2027-05-14T08:00:00Z --departures 24

```text
FAIL: the plan breaks camp policy in 1 of 13 scenarios.
Leaves 2027-05-14 10:00 UTC, due back 2027-05-14 18:00 UTC.

Departures that pass:
  2027-05-14 08:00 UTC to 2027-05-14 08:30 UTC. A minute later:
    Ordinary trip on leg 2 (Weather mast to Radar): FAILS
      travel as planned: no; leg 2: too much wind
  2027-05-14 14:00 UTC to 2027-05-14 15:59 UTC. A minute later:
    Ordinary trip: FAILS
      travel as planned: no; people trained in first aid (has 1, needs 2)
```

The rest of the report and the exit code are still for the departure that was planned. If no minute
passes, the report says whether the forecasts allow any, by leaving every leg of the ordinary trip open.

## Write a policy and a plan

Start by copying the files in [examples/](examples), which between them use every field.
[src/policy.stet](src/policy.stet) and [src/plan.stet](src/plan.stet) explain the fields, and show
which can be left out.

The route's last leg ends on reaching camp, so a `stop_minutes` of more than 0 there is refused. Give
any work on the way its own waypoint.

A leg gives either one `forecast` or a list of `forecasts` in any order, as leg 2 does in
[examples/afternoon-gale.json](examples/afternoon-gale.json). At each moment, the one issued last rules,
for better or worse, so you just add an update to the list. The leg is closed if the forecasts leave
any hole in the party's time on it. A forecast is refused unless its `valid_until` is after both its
`valid_from` and its `issued`. The message says where it is, counting from 0, so
`route[1].forecasts[1]` is leg 2's second forecast.

A plan may give a `back_by`, such as the end of the radio watch. If that's left out or `null`, there's
no limit. The ordinary trip fails if the party is due back after it, even by a second. A return after a
loss isn't held to it, since a party in trouble comes home when it can.

## Before you rely on a pass

- The review is for day trips. A longer one is judged on the forecasts that it left with.
- Pouring more into a tank than it needs puts fuel at risk that the review counts on, since it's lost
  with that snowmobile.
- Tents, stoves and the sled itself aren't weighed. It's up to you to include them in `loaded_kg`.
- Two people, or two snowmobiles, are refused if their names match but for case, spaces, punctuation
  and characters that aren't shown, with I, i, İ and ı as one letter. Any other spelling makes a
  different name, even an accent or a look-alike letter from another alphabet. So someone who's listed
  as both `René` and `Rene` is counted twice.
- Apart from [what's checked](#whats-checked-at-run-time), dates and figures are taken as typed. So an
  update that's issued with yesterday's date is overruled, and a `back_by` that's dated tomorrow or a
  lost minus sign goes unnoticed.

## Call it from another project

Add the library to your project with `stet add FOLDER camp/departure_review`, where FOLDER is this one.
It reads no files and no clock, so you pass it the two files' contents and the time.

```stet
import camp/departure_review { Plan, Policy, Review, scenario_title, shortfall_line }

pub fn advise(policy_json: [u8], plan_json: [u8], now: Moment) {
  review = Review(Policy.from_json(policy_json), Plan.from_json(plan_json), now)
  Console.print("Passes: {review.meets_policy()}")
  Console.print("Weakest point: {scenario_title(review, review.weakest().scenario)}")
  for shortfall in review.shortfalls() { Console.print(shortfall_line(review, shortfall)) }
}
```

`review.findings` has every scenario's figures. For any finding, `finding.best_response().minutes_late`
is the number in `due back 30 minutes late`, or 0 if it isn't late. `review.party_gaps()` says why the
list of what's missing won't be enough, and is empty unless the party needs a second snowmobile or more
people, or is late.

To find when the party could leave, search from a review.

```stet
import camp/departure_review { Departures, Review, scenario_title }

pub fn say_when(review: Review) {
  found = Departures(review, 24)
  Console.print("The forecasts allow a departure: {found.forecasts_allow_some}")
  for window in found.windows {
    Console.print("{window.first} to {window.last}")
    if window.a_minute_later is some(finding) {
      Console.print("Then this fails: {scenario_title(review, finding.scenario)}")
    }
  }
}
```

`departure_review.render(review)` and `departure_review.render_with_departures(found)` give the
command's reports, and take `lists_all: true` for `--all`. `scenario_title`, `shortfall_line`,
`resource_name` and `gap_line` give parts of a report in its own words, with no indent or line ending,
and with any control characters in names replaced. A late plan's `gap_line(review, gap)` has the time,
which `gap.description` lacks. [departure_review.stet](departure_review.stet) lists all that you can
import.

## What's proved

These hold for every review that finishes. [src/rules.stet](src/rules.stet) says what passing means,
and the files in [src/harms/](src/harms) say, separately, what must never happen to a party.

These are proved of each verdict:

- A plan meets policy exactly when every scenario in the table at the top passes, and none is skipped.
- No trip or return passes without a seat for each person on the snowmobiles that are left, and the
  fuel for each of those to reach camp with its reserve.
- No plan passes with a sled that's too heavy to tow, by its given weight or by its food and fuel.
- Nothing on a lost sled counts toward fuel, shelter or reserve days.
- Reserve days are the whole days that both the food and the stove fuel would last.
- A person counts as trained exactly when their course is valid through the UTC date on which the
  party is due back. That date is also used for a return that would get home later.
- Every drive and every stop in the plan counts toward when the party is due back.
- No plan passes, and no departure is offered, that has the party due back after its `back_by`.
  `back_by` never fails a trip that's back in time, and isn't applied after a loss or in a storm.

These are proved of the weather:

- A plan doesn't pass if any leg lacks a current forecast, and nor does a return over such a leg.
  Current means issued by the time of the review, and not too old at departure.
- The weather closes a leg exactly when some of the party's time on it has no forecast, or the last
  one issued for that time isn't current or is beyond the limits. No trip or return passes over a
  closed leg. For turning back, that time runs from first setting out on the leg until back across it.
- The order of a leg's forecasts never decides whether it's open.

These are proved of the search for departures, in [src/departures.stet](src/departures.stet):

- Each whole minute of the search is offered exactly when the plan, changed only to leave then, passes
  its review. No time outside the search is offered.
- The forecasts are said to allow a departure exactly when leaving at one of those minutes has every
  leg of the ordinary trip open.

These are proved of the figures and the weakest point:

- Each figure for what the party has and needs is right ([src/figures.stet](src/figures.stet)), except
  for how much fuel it has beyond its need, and a sled's exact weight, which are only tested.
- The weakest point is the scenario whose best way out covers the smallest share of a need, and the
  first of any that tie. Fuel, food and stove fuel always count. Seats, berths and the rest count only
  when they're short. A way that's closed or late covers none.
- The weakest point fails exactly when the plan does.
- A late ordinary trip is always the weakest point, and its minutes are right, rounded up.

These are proved of the list of what's missing:

- The list takes each scenario's way out that's nearest to working, and gives the most that any of
  those lacks of each thing. It does so separately for each snowmobile that could be lost.
- If all of the list is added to the plan's own snowmobiles and people, no sled is overloaded by it,
  and nothing else changes, only a closed leg can still fail a plan that isn't late
  ([src/mended.stet](src/mended.stet)). The same holds of a late one once its `back_by` is put off far
  enough.
- The review gives being late as a reason why the list won't be enough exactly when the plan is late.
- The list never asks for seats to get through a breakdown. It asks for them exactly when the ordinary
  trip is short of them, and for just as many as that lacks.
- A plan that's said to need a second snowmobile or more people doesn't pass. That it's said of every
  plan which needs them is only tested.

The proofs start from a policy and a plan that have been read, and stop at the library's `Review` and
`Departures`. They take each entry in `people` to be a different person, and the standard library's
calendar as given.

## What's only tested

Tests check each of these, but no proof does:

- The figure for spare fuel is right. It can decide the weakest point.
- A sled is never taken to weigh more than its given weight or its food and fuel.
- A return is only short of fuel if some order of opening the cans would leave it dry.
- The right way out is taken as nearest, of those that have their seats and that the weather allows, and
  so no amount on the list is more than some scenario needs.
- The list can be added to the plan whenever the report doesn't ask for another review.
- The right leg and hazards are named when the weather blocks a way, in whatever order the forecasts are.
- The scenarios come in the right order. Windows come earliest first and are never split, and each names
  what fails a minute later.
- A `back_by` that's met changes nothing in the report, and one that's missed changes nothing under
  `Missing:` or in another scenario's lines.
- A party that can cope with a loss at the end of a leg can cope partway along it.
- The right names count as the same, so that someone who's listed twice is refused.
- The files are read correctly, and the report's words, its printed figures and the exit codes are right.
- The library gives the same words as the command, with or without `--all` and `--departures`.

Generated policies, plans and times of review are compared with the plain models in
[src/model/](src/model), figure by figure, and are reviewed again with what's missing added. A plan of
300 legs, 50 snowmobiles and 200 people is run through the built command. So is a search of 72 hours
for 6 snowmobiles on 20 legs with 24 forecasts each, which has to take under 10 seconds.

Run `stet prove` to check the proofs, and `stet test --scripts` to run the tests.

## What's checked at run time

Ranges, distinct names, forecasts that end after they start and after they're issued, and a route that
ends at camp with no stop are checked as a plan is read or built. Overflow stops the program, with no
verdict and exit code 101.
