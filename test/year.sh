#!/bin/sh
# Runs a year of load shedding through the built program: 20 feeders, and 1,008 outages.
set -eu

feeders() {
  for number in $(seq 20); do
    echo "{\"name\": \"F$number\", \"rebound\": \"homes\", \"load_kva\": [20, 40, 28, 50]}"
  done | paste -sd, -
}

outages() {
  for month in $(seq -w 12); do
    for day in $(seq -w 28); do
      for hours in 02-04 10-12 16-18; do
        date=2027-$month-$day
        echo "{\"from\": \"$date ${hours%-*}:00\", \"until\": \"$date ${hours#*-}:30\"}"
      done
    done
  done | paste -sd, -
}

cat > year.json <<END
{
  "from": "2027-01-01 00:00", "until": "2028-01-01 00:00",
  "transformer": {
    "rated_kva": 1000, "oil_rise": 52, "winding_rise": 26, "loss_ratio": 6,
    "oil_exponent": 0.8, "winding_exponent": 1.3, "oil_minutes": 210, "winding_minutes": 10,
    "k11": 0.5, "k21": 2, "k22": 2, "paper": "upgraded"
  },
  "limit": {"winding_celsius": 120},
  "air": [
    {"at": "2027-01-01 00:00", "celsius": 28},
    {"at": "2027-07-01 00:00", "celsius": 10},
    {"at": "2028-01-02 00:00", "celsius": 28}
  ],
  "rebounds": {
    "homes": {
      "growth": [{"outage_minutes": 120, "peak_factor": 2, "hold_minutes": 20}],
      "decay_minutes": 30
    }
  },
  "feeders": [$(feeders)],
  "outages": [$(outages)]
}
END

"$PROGRAM" year.json > out

# Every feeder comes back after every outage, and only reconnecting all at once overheats.
test "$(grep -c '  on  ' out)" = 20160
grep -Eq '^Minutes at or over the limit +0 +[1-9][0-9]*$' out

# Each outage is 150 minutes long, so a row's extra minutes are the rest of its time off, and a
# feeder's rows add up to its total, as do its causes.
awk '
  $3 == "on" { if ($9 != $8 - 150) wrong = 1; extra[$4] += $9 }
  $2 == "no" { if ($3 != extra[$1] || $3 != $4 + $5 + $6) wrong = 1; total += $3 }
  END { exit wrong || total == 0 }
' out

# The same year, with overload limits and a minute between closings.
overloads='"overloads": [{"kva": 1200, "minutes": 30}, {"kva": 1400, "minutes": 0}]'
sed "s/\"limit\": {/\"minutes_between_closings\": 1, &$overloads, /" year.json > limited.json
"$PROGRAM" limited.json > out

test "$(grep -c '  on  ' out)" = 20160
grep -Eq '^Minutes past an overload limit +0 +[1-9][0-9]*$' out

# No two reconnections share a minute or reach 1,400 kVA. The causes add up, and both of these occur.
awk '
  $3 == "on" { if ($1 $2 == last || $5 >= 1400) wrong = 1; last = $1 $2; extra[$4] += $9 }
  $2 == "no" { if ($3 != extra[$1] || $3 != $4 + $5 + $6) wrong = 1; load += $4; switching += $6 }
  END { exit wrong || load == 0 || switching == 0 }
' out

# That year again, with a timer on every other feeder.
sed 's/"name": "F[0-9]*[02468]"/&, "timer": true/g' limited.json > timed.json
"$PROGRAM" timed.json > out

test "$(grep -c '  on  ' out)" = 10080
test "$(grep -c '  timer  ' out)" = 10080
grep -Eq '^Minutes past an overload limit +0 +[1-9][0-9]*$' out

# Just those feeders close by timer, each after exactly its 150 minutes, and the rest keep the gap.
awk '
  $3 == "timer" { if ($4 !~ /[02468]$/ || $8 != 150 || $9 != 0) wrong = 1 }
  $3 == "on" { if ($4 ~ /[02468]$/ || $1 $2 == last) wrong = 1; last = $1 $2 }
  END { exit wrong }
' out

# All 20 feeders share one rebound, so it gets one note, for at least the longest time off.
test "$(grep -c '^The surge may be too low: rebound "homes" ends at 120 minutes' out)" = 1
awk '
  $3 == "on" && $8 > longest { longest = $8 }
  /^The surge may be too low/ { noted = $NF + 0 }
  END { exit !(longest > 150 && noted >= longest) }
' out
