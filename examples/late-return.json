{
  "camp": "Camp",
  "departure": "2027-05-14T10:00:00Z",
  "back_by": "2027-05-14T17:30:00Z",
  "people": [
    {
      "name": "Aviaja",
      "training": [
        { "skill": "snowmobile" },
        { "skill": "first aid", "valid_through": "2028-03-01" },
        { "skill": "crevasse rescue" }
      ]
    },
    {
      "name": "Bjarke",
      "training": [
        { "skill": "snowmobile" },
        { "skill": "first aid", "valid_through": "2027-05-14" }
      ]
    },
    { "name": "Chen", "training": [{ "skill": "crevasse rescue" }] }
  ],
  "snowmobiles": [
    {
      "name": "Red", "seats": 3, "tank_litres": 30, "litres_per_100_km": 30, "max_tow_kg": 300,
      "sled": {
        "loaded_kg": 220, "fuel_litres": 20,
        "food_kg": 7, "stove_litres": 2, "stoves": 1, "berths": 3
      }
    },
    {
      "name": "Blue", "seats": 2, "tank_litres": 30, "litres_per_100_km": 25, "max_tow_kg": 250,
      "sled": {
        "loaded_kg": 160, "fuel_litres": 10,
        "food_kg": 7, "stove_litres": 2, "stoves": 1, "berths": 3
      }
    }
  ],
  "route": [
    {
      "to": "Weather mast", "km": 25, "drive_minutes": 75, "stop_minutes": 45,
      "forecast": {
        "issued": "2027-05-14T06:00:00Z",
        "valid_from": "2027-05-14T06:00:00Z", "valid_until": "2027-05-15T00:00:00Z",
        "wind_m_s": 6, "visibility_km": 10, "temperature_c": -22
      }
    },
    {
      "to": "Radar", "km": 30, "drive_minutes": 90, "stop_minutes": 120,
      "skills": { "crevasse rescue": 2 },
      "forecast": {
        "issued": "2027-05-14T06:00:00Z",
        "valid_from": "2027-05-14T06:00:00Z", "valid_until": "2027-05-15T00:00:00Z",
        "wind_m_s": 9.5, "visibility_km": 5, "temperature_c": -26
      }
    },
    {
      "to": "Camp", "km": 45, "drive_minutes": 150,
      "forecast": {
        "issued": "2027-05-14T06:00:00Z",
        "valid_from": "2027-05-14T06:00:00Z", "valid_until": "2027-05-15T00:00:00Z",
        "wind_m_s": 8, "visibility_km": 5, "temperature_c": -28
      }
    }
  ]
}
