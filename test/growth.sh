#!/bin/bash
# Checks that a study's time grows in step with its length. One study of eight months is compared
# with eight runs of one month, by processor time, so that a slow or busy machine doesn't matter.
set -eu

# Prints a study in which an outage starts, and the air is read, every ten minutes until 23:00 on
# the first 28 days of each month. The outages are listed from the last to the first.
study() {
  local months=$1 minutes_off=$2 who=$3 limit=$4 gap=$5 overloads=$6
  awk -v months="$months" -v minutes_off="$minutes_off" -v who="$who" '
    function time(month, day, minute) {
      return sprintf("\"2027-%02d-%02d %02d:%02d\"", month, day, int(minute / 60), minute % 60)
    }
    BEGIN {
      print "{\"from\": " time(1, 1, 0) ", \"until\": " time(months + 1, 1, 0) ", \"air\": ["
      for (month = 1; month <= months; month++)
        for (day = 1; day <= 28; day++)
          for (minute = 0; minute < 1380; minute += 10) {
            starts[++count] = time(month, day, minute)
            ends[count] = time(month, day, minute + minutes_off)
            print "{\"at\": " starts[count] ", \"celsius\": 20},"
          }
      print "{\"at\": " time(12, 31, 0) ", \"celsius\": 20}], \"outages\": ["
      for (i = count; i > 0; i--) {
        feeders = who == "both" ? "" : ", \"feeders\": [\"" (i % 2 ? "A" : "B") "\"]"
        print "{\"from\": " starts[i] ", \"until\": " ends[i] feeders "}" (i > 1 ? "," : "],")
      }
    }'
  cat <<END
  "look_ahead_minutes": 1,
  "minutes_between_closings": $gap,
  "transformer": {
    "rated_kva": 1000, "oil_rise": 52, "winding_rise": 26, "loss_ratio": 6,
    "oil_exponent": 0.8, "winding_exponent": 1.3, "oil_minutes": 210, "winding_minutes": 10,
    "k11": 0.5, "k21": 2, "k22": 2, "paper": "upgraded"
  },
  "limit": {"winding_celsius": $limit, "overloads": $overloads},
  "rebounds": {
    "homes": {
      "growth": [{"outage_minutes": 120, "peak_factor": 2, "hold_minutes": 20}],
      "decay_minutes": 30
    }
  },
  "feeders": [
    {"name": "A", "rebound": "homes", "load_kva": [100]},
    {"name": "B", "rebound": "homes", "load_kva": [100]}
  ]
}
END
}

# Prints the processor's milliseconds for some runs of a study, and leaves the last report in out.
milliseconds() {
  local runs=$1 file=$2 TIMEFORMAT='%3U %3S' LC_ALL=C
  { time for _ in $(seq "$runs"); do "$PROGRAM" "$file" > out || true; done; } 2>&1 \
    | awk 'END { print int(1000 * ($1 + $2)) }'
}

failed=0
while read -r minutes_off who limit gap overloads daily_reconnections kind; do
  study 1 "$minutes_off" "$who" "$limit" "$gap" "$overloads" > short.json
  study 8 "$minutes_off" "$who" "$limit" "$gap" "$overloads" > long.json
  short=$(milliseconds 8 short.json)
  long=$(milliseconds 1 long.json)
  grep -q '^Insulation life used' out
  test "$(grep -c '  on  ' out)" = $((8 * 28 * daily_reconnections))

  # They'd be about equal if time grew in step, and eight times apart if it grew with the square.
  echo "$kind: eight short studies took $short ms, and one long one took $long ms"
  [ "$long" -lt $((3 * short)) ] || failed=1
done <<END
5   both   120  0  []                            276  brief outages
25  both   120  0  []                            2    overlapping outages
10  turns  120  0  []                            138  feeders cut in turn
5   both   0    0  []                            0    feeders that never fit
5   both   120  2  []                            276  a gap between closings
10  turns  120  0  [{"kva":1,"minutes":999999}]  138  a run that never ends
END

exit $failed
