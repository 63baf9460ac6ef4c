{
  "home": "Wellington",
  "weighted_days_per_trip": 540,
  "repayment_months": 24,
  "credit_months": 60,
  "grades": {
    "A": { "weight": 1.00, "tour_months": 48, "credit_to_request": 300 },
    "B": { "weight": 1.25, "tour_months": 36, "credit_to_request": 100 },
    "C": { "weight": 1.50, "tour_months": 30 },
    "D": { "weight": 2.00, "tour_months": 18 }
  },
  "cities": {
    "Wellington": { "2015-01-01": "A" },
    "London": { "2015-01-01": "A" },
    "Singapore": { "2015-01-01": "A" },
    "São Paulo": { "2015-01-01": "B" },
    "Jakarta": { "2015-01-01": "B", "2025-07-01": "C" },
    "Port Moresby": { "2020-01-01": "D" }
  }
}
