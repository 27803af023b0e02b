#!/usr/bin/env python3
"""Searches 72 hours for 6 snowmobiles on 20 legs with 24 forecasts each, in under 10 seconds."""
import json
import os
import subprocess
from datetime import datetime, timedelta
from pathlib import Path

POLICY = Path(__file__).parent / "../examples/policy.json"


def hour(count):
    return f"{datetime(2027, 5, 14, 8) + timedelta(hours=count):%Y-%m-%dT%H:%M:%SZ}"


def forecast(issued, start, end, wind=6):
    return {
        "issued": hour(issued), "valid_from": hour(start), "valid_until": hour(end),
        "wind_m_s": wind, "visibility_km": 10, "temperature_c": -22,
    }


def search(forecasts, drive_minutes):
    assert len(forecasts) == 24
    policy = json.loads(POLICY.read_text())
    policy["weather"]["max_forecast_age_hours"] = 100
    training = [{"skill": "snowmobile"}, {"skill": "first aid"}]
    sled = {"loaded_kg": 900, "food_kg": 500, "stove_litres": 200, "stoves": 1, "berths": 3}
    machine = {"seats": 3, "tank_litres": 90, "litres_per_100_km": 25, "max_tow_kg": 900}
    leg = {"km": 5, "drive_minutes": drive_minutes, "forecasts": forecasts}
    plan = {
        "camp": "W19",
        "departure": hour(0),
        "people": [{"name": f"P{n}", "training": training} for n in range(15)],
        "snowmobiles": [{"name": f"S{n}", "sled": sled, **machine} for n in range(6)],
        "route": [{"to": f"W{n}", **leg} for n in range(20)],
    }
    Path("policy.json").write_text(json.dumps(policy))
    Path("plan.json").write_text(json.dumps(plan))

    command = [os.environ["PROGRAM"], "policy.json", "plan.json", "--at", hour(0)]
    run = subprocess.run(command + ["--departures", "72"], capture_output=True, text=True, timeout=10)
    assert (run.returncode, run.stderr) == (0, ""), run
    return run.stdout.splitlines()[4]


# No leg is ever closed, so every leg of every return has to be judged.
ANY_TIME = "  2027-05-14 08:00 UTC to 2027-05-17 08:00 UTC, where the search ends."

# A day trip, on which each period has had an update.
periods = [(start, start + 8) for start in range(0, 96, 8)]
gales = [forecast(-3, *period, wind=15) for period in periods]
assert search(gales + [forecast(-1, *period) for period in periods], 25) == ANY_TIME

# The slowest kind: returns span many periods, which are listed last first, and it takes all of those
# to replace each older forecast.
gales = [forecast(-3, 0, 1080, wind=15)] * 12
updates = [forecast(-1, end - 90, end) for end in range(1080, 0, -90)]
assert search(gales + updates, 1500) == ANY_TIME
