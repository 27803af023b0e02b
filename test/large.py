#!/usr/bin/env python3
"""Reviews a plan far larger than any day trip, with every number at its limit."""
import json
import os
import subprocess
from datetime import date

LEGS, SNOWMOBILES, PEOPLE, LIMIT = 300, 50, 200, 10_000
NOW = "2027-05-14T08:00:00Z"

policy = {
    "weather": {
        "max_forecast_age_hours": LIMIT,
        "max_wind_m_s": LIMIT,
        "min_visibility_km": LIMIT,
        "min_temperature_c": 100,
    },
    "reserves": dict.fromkeys(
        ["range_km", "storm_days", "rescue_days", "food_kg_per_person_day",
         "stove_litres_per_person_day"],
        LIMIT,
    ),
    "driver_skill": "snowmobile",
    "party_skills": {},
}
forecast = {
    "issued": NOW,
    "valid_from": NOW,
    "valid_until": "9999-12-31T23:59:59Z",
    "wind_m_s": LIMIT,
    "visibility_km": LIMIT,
    "temperature_c": 100,
}
sled = dict.fromkeys(
    ["loaded_kg", "fuel_litres", "food_kg", "stove_litres", "stoves", "berths"], LIMIT
)
capacities = dict.fromkeys(["seats", "tank_litres", "litres_per_100_km", "max_tow_kg"], LIMIT)
leg = dict.fromkeys(["km", "drive_minutes", "stop_minutes"], LIMIT)
waypoints = [f"W{n}" for n in range(1, LEGS)] + ["Camp"]


def review(departure, back_by=None):
    plan = {
        "camp": "Camp",
        "departure": departure,
        "back_by": back_by,
        "people": [{"name": f"P{n}", "training": [{"skill": "snowmobile"}]} for n in range(PEOPLE)],
        "snowmobiles": [{"name": f"S{n}", "sled": sled, **capacities} for n in range(SNOWMOBILES)],
        "route": [{"to": to, "forecast": forecast, **leg} for to in waypoints],
    }
    plan["route"][-1]["stop_minutes"] = 0
    for name, contents in [("policy.json", policy), ("plan.json", plan)]:
        with open(name, "w") as file:
            json.dump(contents, file)

    command = [os.environ["PROGRAM"], "policy.json", "plan.json", "--at", NOW]
    run = subprocess.run(command, capture_output=True, text=True, timeout=60)
    assert (run.returncode, run.stderr) == (1, ""), run.stderr
    return run.stdout.splitlines()


total = 1 + LEGS + LEGS * SNOWMOBILES + LEGS

# Only the weather is good enough. Each snowmobile burns 100 L a km, and carries 20,000 L.
lines = review(NOW)
assert lines[0] == f"FAIL: the plan breaks camp policy in {total - LEGS} of {total} scenarios."
assert f"  fuel: {SNOWMOBILES * (100 * (LEGS + 1) * LIMIT - 2 * LIMIT)} L more in cans" in lines

# This trip would end after the last date that can be written.
lines = review("9999-12-31T23:00:00Z")
assert lines[0] == f"FAIL: the plan breaks camp policy in {total} of {total} scenarios."

# It's as late as a plan can be.
lines = review("9999-12-31T00:00:00Z", back_by="0001-01-01T00:00:00Z")
minutes = (date.max - date.min).days * 1440 + (2 * LEGS - 1) * LIMIT
assert lines[5].endswith(f"; due back {minutes} minutes late")
