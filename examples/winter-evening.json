{
  "from": "2027-07-14 12:00",
  "until": "2027-07-15 04:00",
  "look_ahead_minutes": 240,
  "minutes_between_closings": 3,
  "transformer": {
    "rated_kva": 10000, "oil_rise": 52, "winding_rise": 26, "loss_ratio": 6,
    "oil_exponent": 0.8, "winding_exponent": 1.3, "oil_minutes": 210, "winding_minutes": 10,
    "k11": 0.5, "k21": 2, "k22": 2, "paper": "kraft"
  },
  "limit": {
    "winding_celsius": 120, "oil_celsius": 105,
    "overloads": [{"kva": 15000, "minutes": 30}, {"kva": 18000, "minutes": 0}]
  },
  "air": [
    {"at": "2027-07-14 12:00", "celsius": 18},
    {"at": "2027-07-14 15:00", "celsius": 20},
    {"at": "2027-07-14 19:00", "celsius": 13},
    {"at": "2027-07-15 06:00", "celsius": 4},
    {"at": "2027-07-15 08:00", "celsius": 7}
  ],
  "rebounds": {
    "homes": {
      "growth": [
        {"outage_minutes": 30, "peak_factor": 1.4, "hold_minutes": 5},
        {"outage_minutes": 120, "peak_factor": 2.0, "hold_minutes": 20},
        {"outage_minutes": 270, "peak_factor": 2.3, "hold_minutes": 35}
      ],
      "decay_minutes": 30
    },
    "business": {
      "growth": [{"outage_minutes": 120, "peak_factor": 1.4, "hold_minutes": 10}],
      "decay_minutes": 15
    }
  },
  "feeders": [
    {"name": "Extension 4", "rebound": "homes",
     "load_kva": [1100, 900, 2300, 1600, 1400, 1600, 2900, 2100]},
    {"name": "Hillside", "rebound": "homes",
     "load_kva": [900, 800, 2000, 1400, 1200, 1400, 2500, 1800]},
    {"name": "Station Road", "rebound": "homes",
     "load_kva": [800, 700, 1700, 1200, 1100, 1200, 2200, 1600]},
    {"name": "Market", "rebound": "business",
     "load_kva": [400, 400, 600, 1500, 1600, 1500, 1100, 600]},
    {"name": "Hospital", "essential": true, "rebound": "business", "load_kva": [900]},
    {"name": "Water pumps", "essential": true, "rebound": "business", "load_kva": [700]}
  ],
  "outages": [
    {"from": "2027-07-14 14:00", "until": "2027-07-14 16:00", "feeders": ["Station Road"]},
    {"from": "2027-07-14 16:00", "until": "2027-07-14 18:30"}
  ]
}
