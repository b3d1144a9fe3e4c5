{
  "from": "2027-01-07 18:00",
  "until": "2027-01-08 02:00",
  "look_ahead_minutes": 120,
  "transformer": {
    "rated_kva": 1000, "oil_rise": 45, "winding_rise": 35, "loss_ratio": 8,
    "oil_exponent": 0.8, "winding_exponent": 1.3, "oil_minutes": 150, "winding_minutes": 7,
    "k11": 0.5, "k21": 2, "k22": 2, "paper": "kraft"
  },
  "limit": {"winding_celsius": 120},
  "air": [{"at": "2027-01-07 17:00", "celsius": 31}, {"at": "2027-01-08 04:00", "celsius": 20}],
  "rebounds": {
    "homes": {
      "growth": [
        {"outage_minutes": 60, "peak_factor": 2, "hold_minutes": 10},
        {"outage_minutes": 180, "peak_factor": 2.5, "hold_minutes": 30}
      ],
      "decay_minutes": 20
    }
  },
  "feeders": [
    {"name": "Flats", "load_kva": [400, 100, 300, 520], "rebound": "homes"},
    {"name": "Clinic", "essential": true, "load_kva": [300], "rebound": "homes"}
  ],
  "outages": [
    {"from": "2027-01-07 19:00", "until": "2027-01-07 21:00"},
    {"from": "2027-01-07 23:45", "until": "2027-01-08 00:15", "feeders": ["Flats"]}
  ]
}
