{
  "client": "Acme Freight",
  "currency": "USD",
  "staff": {
    "Ann": { "role": "partner", "standard_rate": 450 },
    "Bo": { "role": "analyst", "standard_rate": 180 }
  },
  "projects": {
    "Atlas": {
      "phases": {
        "Discovery": { "cap": 5000, "billed_before": 3500 },
        "Delivery": {}
      },
      "tasks": {
        "interviews": { "phase": "Discovery" },
        "site travel": { "phase": "Discovery", "is_travel": true },
        "modeling": { "phase": "Delivery" }
      }
    }
  },
  "rates": [
    { "hourly": 160 },
    { "hourly": 400, "role": "partner" },
    { "hourly": 175, "person": "Bo", "task": "modeling" }
  ],
  "increment": { "minutes": 15, "rounding": "up" },
  "travel_percent_billed": 50,
  "volume_discounts": [{ "above": 2000, "percent": 5 }]
}
