import ./samples { camp_policy, policy_json }

test "a policy is read exactly" {
  expect camp_policy().reserves.stove_litres_per_person_day == 0.25
  expect camp_policy().party_skills.get("first aid") == 2
}

test "a rule can't be left out" {
  expect Policy.from_json(policy_json.replace(`"storm_days": 3,`, "")) fails json.Error {
    path: "reserves.storm_days",
    ..,
  }
}

test "a ration can't be nothing" {
  expect Policy.from_json(policy_json.replace("0.8", "0")) fails json.Error {
    path: "reserves.food_kg_per_person_day",
    ..,
  }
}

test "a rule that the program doesn't know is refused" {
  source = policy_json.replace(`"storm_days": 3,`, `"storm_days": 3, "rifles": 1,`)
  expect Policy.from_json(source) fails json.Error { path: "reserves.rifles", .. }
}
