[
  {
    "name": "Mere Tane",
    "dependents": ["Sam", "Aroha"],
    "events": [
      { "on": "2022-02-01", "type": "posting", "city": "London", "initiator": "employer", "cost": 21000 },
      { "on": "2022-02-01", "type": "arrival", "name": "Sam" },
      { "on": "2024-09-01", "type": "posting", "city": "Jakarta", "initiator": "employee", "cost": 18250 },
      { "on": "2024-09-01", "type": "arrival", "name": "Sam" },
      { "on": "2024-12-15", "type": "arrival", "name": "Aroha" },
      { "on": "2025-03-01", "type": "temporary_duty", "city": "Port Moresby" },
      { "on": "2025-04-15", "type": "temporary_duty_end" },
      { "on": "2025-08-20", "type": "departure", "name": "Aroha" },
      { "on": "2025-09-10", "type": "evacuation", "city": "Singapore" },
      { "on": "2025-11-01", "type": "evacuation_end" },
      { "on": "2025-12-01", "type": "arrival", "name": "Sam" },
      { "on": "2026-02-02", "type": "home_trip" },
      { "on": "2026-02-02", "type": "home_trip", "name": "Sam" },
      { "on": "2026-02-23", "type": "home_trip_end" },
      { "on": "2026-03-09", "type": "home_trip_end", "name": "Sam" }
    ]
  },
  {
    "name": "Tom Reid",
    "events": [
      { "on": "2025-01-01", "type": "posting", "city": "São Paulo", "initiator": "employee", "cost": 12000 },
      { "on": "2026-01-01", "type": "separation", "initiator": "employee" }
    ]
  }
]
