#!/bin/bash
# Checks that a study's time grows in step with its length. One study of eight months is compared
# with eight runs of one month, by processor time, so that a slow or busy machine doesn't matter.
set -eu

# Prints a study with an outage every ten minutes, on the first 28 days of each month.
study() {
  awk -v months="$1" '
    function time(month, day, minute) {
      return sprintf("\"2027-%02d-%02d %02d:%02d\"", month, day, int(minute / 60), minute % 60)
    }
    BEGIN {
      print "{\"from\": " time(1, 1, 0) ", \"until\": " time(months + 1, 1, 0) ", \"outages\": ["
      for (month = 1; month <= months; month++)
        for (day = 1; day <= 28; day++)
          for (minute = 0; minute < 1440; minute += 10) {
            print comma "{\"from\": " time(month, day, minute) ","
            print "\"until\": " time(month, day, minute + 5) "}"
            comma = ","
          }
      print "],"
    }'
  cat <<END
  "look_ahead_minutes": 1,
  "transformer": {
    "rated_kva": 1000, "oil_rise": 52, "winding_rise": 26, "loss_ratio": 6,
    "oil_exponent": 0.8, "winding_exponent": 1.3, "oil_minutes": 210, "winding_minutes": 10,
    "k11": 0.5, "k21": 2, "k22": 2, "paper": "upgraded"
  },
  "limit": {"winding_celsius": 120},
  "air": [{"at": "2027-01-01 00:00", "celsius": 20}, {"at": "2028-01-01 00:00", "celsius": 20}],
  "rebounds": {
    "homes": {
      "growth": [{"outage_minutes": 120, "peak_factor": 2, "hold_minutes": 20}],
      "decay_minutes": 30
    }
  },
  "feeders": [
    {"name": "A", "rebound": "homes", "load_kva": [100]},
    {"name": "B", "rebound": "homes", "load_kva": [100]}
  ]
}
END
}

# Prints the processor's milliseconds for some runs of a study.
milliseconds() {
  local TIMEFORMAT='%3U %3S' LC_ALL=C
  { time for _ in $(seq "$1"); do "$PROGRAM" "$2" > out; done; } 2>&1 \
    | awk '{ print int(1000 * ($1 + $2)) }'
}

study 1 > short.json
study 8 > long.json
short=$(milliseconds 8 short.json)
long=$(milliseconds 1 long.json)
test "$(grep -c '  on  ' out)" = $((2 * 8 * 28 * 144))

# They'd be about equal if time grew in step, and eight times apart if it grew with the square.
echo "eight short studies took $short ms, and one long one took $long ms"
test "$long" -lt $((3 * short))
