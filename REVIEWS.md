# Reviews

Nothing below is still open. Both bugs are fixed, and the owner has decided the other findings.
README.md and NOTES.md say what holds today.

## 2027-01-08, at 3551c91

One bug was found. Each input below is a change to examples/radar-trip.json, reviewed with
examples/policy.json and `--at 2027-05-14T08:00:00Z`.

### Bug: someone listed twice, with a space left out, counts as two people

**Input.** Replace `people` with:

```json
[
  { "name": "J. P. Olsen",
    "training": [{ "skill": "snowmobile" }, { "skill": "first aid" }, { "skill": "crevasse rescue" }] },
  { "name": "J.P. Olsen",
    "training": [{ "skill": "snowmobile" }, { "skill": "first aid" }, { "skill": "crevasse rescue" }] },
  { "name": "Chen", "training": [{ "skill": "crevasse rescue" }] }
]
```

**The right answer** is exit code 2, with `"people": needs at least one person, and a different name
for each`. NOTES.md says that two people are refused "if their names differ only in case, in spacing
or in characters that aren't shown". With Olsen listed once, the plan fails with `drivers (has 1,
needs 2); people trained in first aid (has 1, needs 2)`.

**The program** exits with 0, and prints `PASS: the plan meets camp policy in all 13 scenarios.`

It does the same for `Chen Li` and `ChenLi`, and for names that differ only by a control character,
such as `Aviaja` and `Aviaja\u007f`. It does refuse a doubled or trailing space.

### For the owner to decide

These follow the rules as they're written, but could hurt a party.

1. **A gale update with the wrong date in `issued` is ignored.** Give leg 2 its own forecast and an
   update from 14:00 with wind 25, issued at 07:00 on the 13th in place of the 14th. The plan passes,
   with no word of the gale. The last ticket caught the same slip in `valid_until`.
2. **The report never shows `back_by`, so a wrong date goes unseen.** With 17:00 on the 15th in place
   of the 14th, the plan passes, and `--departures 24` offers 15:59, which is back at 23:59.
3. **A late plan's list looks complete.** With `back_by` at 17:30 and 2 berths on Blue's sled, `Missing:`
   asks for one berth, and nothing says that it won't be enough. This is the open question in NOTES.md.
4. **A return can outlast the drivers' training.** Leave at 15:50, with forecasts until the 16th and
   both drivers' courses valid through the 14th. The loss of Blue on leg 2 shows `turn back: yes`,
   though that reaches camp at 00:05 on the 15th.
5. **The limits that were accepted earlier get no warning in the report.** Each of these passes:
   - a trip of 54 hours, with more supplies, on forecasts that are 58 hours old when it ends;
   - a tent, a stove, 20 L of fuel, 7 kg of food and 2 L of stove fuel on a sled whose `loaded_kg` is
     0, behind a snowmobile that can tow 22 kg;
   - the only tent and stove on one sled, when the other snowmobile can carry everyone home;
   - Aviaja listed twice, once with a Cyrillic A, as the only driver.

### What else was tried, with nothing found

- 6,000 random plans against a separate model with exact fractions: every line of `--all`, the weakest
  point and the exit code. They had ties, gaps, updates, calls at camp, lapsed training and `back_by`.
  Shuffling the forecasts changed nothing, and dropping `back_by` changed nothing under `Missing:`.
  For 300 of them, `--departures 12` was compared minute by minute, and 19 of those had a window.
- 1,075 failed plans with what's missing added. Only weather and lateness were left.
- Another project that calls the library, which gave the command's text for 200 plans.
- `back_by` to the microsecond, UTC offsets, impossible dates, each form of number, repeated fields,
  control characters in names, and bad options.
- Files that are empty, cut short, doubled, nested, swapped, in another encoding, or behind a link or
  a pipe, and a full disk for the report.
- Speed. A search of 72 hours with 336 forecasts a leg took 1 to 10 s on 20 legs, and 25 s on 40.
  A review of 300 legs, 50 snowmobiles and 200 people took under a second.

## 2027-01-08, at 7701588

A second review of the same code, which looked where the first didn't. It found one small bug, against
the same rule as the one above, which is still open. The inputs are given in the same way.

### Bug: a Turkish name that's listed again in capitals counts as two people

**Input.** The `people` of the bug above, with `Yılmaz` and `YILMAZ` in place of the two Olsens.

**The right answer** is exit code 2, as for `Olsen` and `OLSEN`. I is the capital of ı, and NOTES.md
says that names which "differ only in case" are refused. With Yılmaz listed once, the plan fails with
`drivers (has 1, needs 2); people trained in first aid (has 1, needs 2)`.

**The program** exits with 0, and prints `PASS: the plan meets camp policy in all 13 scenarios.`

### For the owner to decide

These follow the rules as they're written, but could mislead the manager.

1. **A gale update that ended before it was issued is ignored.** Give leg 2 its own forecast and an
   update with wind 25, issued at 07:00 on the 14th, but valid from 14:00 on the 13th until
   2027-05-14T00:00:00Z. The plan passes. It's the last ticket's slip, made in both dates.
2. **A stop on the last leg is dropped without a word.** Make the route one loop to `Camp`, with leg 3's
   forecast, 100 km, 315 minutes of driving and `stop_minutes` of 600 for the work on the way. With
   `back_by` at 18:00 it passes, due back at 15:15. With the work, the party would be back at 01:15.
3. **Figures that can't be right are taken.** Each of these passes: a `temperature_c` of 40 on leg 2,
   where -40 fails; a `visibility_km` of 200, where 0.2 fails; 45 km in 2 minutes on leg 3; and
   0.3 litres per 100 km for Red.
4. **Missing fuel is counted in cans, and the report doesn't say so, or say whose tank is short.**
   - Give Red 10 L in its tank, and 40 L of fuel, 14 kg of food and 4 L of stove fuel on its sled. Give
     Blue 3 seats, 29 L in its tank and an empty sled. The list is `fuel: 21 L more, not on Red or its
     sled`, yet 1 L more in Blue's tank makes the plan pass. So rule 8 holds only for fuel in cans.
     Going on from leg 3 `needs 50 L`, of which 20 L is for Red, from cans that Blue doesn't carry.
   - With just Red's tank changed, to 5 L, the list is `fuel: 1 L more`. Put that in Blue's tank, and
     the list is the same.
5. **The list can read as more drivers than there are people to train.** Add Green, a copy of Red. Take
   the berths and stoves off Green's and Blue's sleds, and take away Bjarke's driving. The list is
   `drivers: 2 more` and `drivers: 1 more, not on Red or its sled`. Two in all are enough.
6. **A plan can look on time and be called late.** With `back_by` at 18:00, reviewed at 10:00:20, the
   report says both `due back 2027-05-14 18:00 UTC` and `due back 1 minute late`.
7. **`O'Neil` and `O’Neil` count as two people,** and so do names that differ only in the kind of hyphen.
   README.md warns only of letters from another alphabet.

### What else was tried, with nothing found

- 3,000 random plans against a simulation that burns the fuel and opens the cans, in a random order and
  in the worst, with a loss at every kilometre. No return that was said to have its fuel ran dry, and
  no party that was allowed to turn back met a gale by turning partway along a leg. Each return that
  was called short of fuel could run dry, three of them only after a loss within 1 km of camp.
- The same plans, changed in one way. Splitting a leg never changed the verdict. Reordering the people
  and snowmobiles changed no scenario's lines or missing amount. More supplies never closed a way out,
  and larger reserves never opened one. With `--departures 24`, moving to a leap day, a new year, the
  start of summer time or 1969, under another time zone and locale, changed only the dates.
- Every field of both files left out, or given each of 23 odd values, such as `null`, the wrong type
  and the years 1 and 9999. There was no panic in 2,568 runs, and no field of the policy could be left
  out. A skill that's repeated in `party_skills` is refused, even if it's spelled with an escape.
- A review and a search by the real clock, without `--at`.
- Another project that builds a plan in code, edits one, or writes one as JSON and reads it back. It got
  the command's text. Seven edits that break a plan's rules, such as adding someone twice or moving the
  camp, each stopped the caller at that line.
- Speed. A search of the ticket's size took under a second, with forecasts reversed, nested or tied.
  One of 72 hours took 2 s for 120 legs with 24 forecasts each, and 3 s for 300 legs with one each.
