# Reviews

## 2027-01-08, at 3551c91

One bug was found. Each input below is a change to examples/radar-trip.json, reviewed with
examples/policy.json and `--at 2027-05-14T08:00:00Z`.

### Bug: someone listed twice, with a space left out, counts as two people

**Input.** Replace `people` with:

```json
[
  { "name": "J. P. Olsen",
    "training": [{ "skill": "snowmobile" }, { "skill": "first aid" }, { "skill": "crevasse rescue" }] },
  { "name": "J.P. Olsen",
    "training": [{ "skill": "snowmobile" }, { "skill": "first aid" }, { "skill": "crevasse rescue" }] },
  { "name": "Chen", "training": [{ "skill": "crevasse rescue" }] }
]
```

**The right answer** is exit code 2, with `"people": needs at least one person, and a different name
for each`. NOTES.md says that two people are refused "if their names differ only in case, in spacing
or in characters that aren't shown". With Olsen listed once, the plan fails with `drivers (has 1,
needs 2); people trained in first aid (has 1, needs 2)`.

**The program** exits with 0, and prints `PASS: the plan meets camp policy in all 13 scenarios.`

It does the same for `Chen Li` and `ChenLi`, and for names that differ only by a control character,
such as `Aviaja` and `Aviaja\u007f`. It does refuse a doubled or trailing space.

### For the owner to decide

These follow the rules as they're written, but could hurt a party.

1. **A gale update with the wrong date in `issued` is ignored.** Give leg 2 its own forecast and an
   update from 14:00 with wind 25, issued at 07:00 on the 13th in place of the 14th. The plan passes,
   with no word of the gale. The last ticket caught the same slip in `valid_until`.
2. **The report never shows `back_by`, so a wrong date goes unseen.** With 17:00 on the 15th in place
   of the 14th, the plan passes, and `--departures 24` offers 15:59, which is back at 23:59.
3. **A late plan's list looks complete.** With `back_by` at 17:30 and 2 berths on Blue's sled, `Missing:`
   asks for one berth, and nothing says that it won't be enough. This is the open question in NOTES.md.
4. **A return can outlast the drivers' training.** Leave at 15:50, with forecasts until the 16th and
   both drivers' courses valid through the 14th. The loss of Blue on leg 2 shows `turn back: yes`,
   though that reaches camp at 00:05 on the 15th.
5. **The limits that were accepted earlier get no warning in the report.** Each of these passes:
   - a trip of 54 hours, with more supplies, on forecasts that are 58 hours old when it ends;
   - a tent, a stove, 20 L of fuel, 7 kg of food and 2 L of stove fuel on a sled whose `loaded_kg` is
     0, behind a snowmobile that can tow 22 kg;
   - the only tent and stove on one sled, when the other snowmobile can carry everyone home;
   - Aviaja listed twice, once with a Cyrillic A, as the only driver.

### What else was tried, with nothing found

- 6,000 random plans against a separate model with exact fractions: every line of `--all`, the weakest
  point and the exit code. They had ties, gaps, updates, calls at camp, lapsed training and `back_by`.
  Shuffling the forecasts changed nothing, and dropping `back_by` changed nothing under `Missing:`.
  For 300 of them, `--departures 12` was compared minute by minute, and 19 of those had a window.
- 1,075 failed plans with what's missing added. Only weather and lateness were left.
- Another project that calls the library, which gave the command's text for 200 plans.
- `back_by` to the microsecond, UTC offsets, impossible dates, each form of number, repeated fields,
  control characters in names, and bad options.
- Files that are empty, cut short, doubled, nested, swapped, in another encoding, or behind a link or
  a pipe, and a full disk for the report.
- Speed. A search of 72 hours with 336 forecasts a leg took 1 to 10 s on 20 legs, and 25 s on 40.
  A review of 300 legs, 50 snowmobiles and 200 people took under a second.
