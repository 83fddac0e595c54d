#!/bin/sh
# Reviews a year of a 20-chiller plant, with a demand reading for every minute.
#
# Chillers 1 to 10 run all year. Each of the others makes three 30-minute runs a day, one at a time.
# The demand is above the base chillers' capacity from 08:00 to 16:00, which has their second run.
set -eu

awk 'BEGIN {
  print "chiller,capacity_tr,valves,pumps,compressor" > "plant.csv"
  print "time,equipment,event" > "events.csv"
  print "time,demand_tr" > "demand.csv"
  for (c = 1; c <= 20; c++) print "CH" c ",2500,V" c ",P1|P2,C" c > "plant.csv"
  for (c = 1; c <= 10; c++) print "2026-01-01 00:00,C" c ",running" > "events.csv"
  split("31 28 31 30 31 30 31 31 30 31 30 31", days)
  for (month = 1; month <= 12; month++) for (d = 1; d <= days[month]; d++) {
    day = sprintf("2026-%02d-%02d", month, d)
    for (m = 0; m < 1440; m++) {
      print at(m) "," (m >= 480 && m < 960 ? 26000 : 24000) + m % 7 > "demand.csv"
    }
    for (c = 11; c <= 20; c++) for (shift = 0; shift < 3; shift++) {
      m = shift * 480 + (c - 11) * 48
      event(m, "V" c, "open"); event(m, "P1", "start"); event(m + 1, "C" c, "start")
      event(m + 31, "C" c, "stop"); event(m + 32, "P1", "stop"); event(m + 33, "V" c, "close")
    }
  }
}
function at(m) { return sprintf("%s %02d:%02d", day, m / 60, m % 60) }
function event(m, tag, word) { print at(m) "," tag "," word > "events.csv" }'

"$PROGRAM" --plant plant.csv --demand demand.csv events.csv > out
days=$(grep -cx 'Compressor starts: 30 (10 needed, 20 unnecessary)' out)
[ "$days" = 365 ] || { echo "only $days days have the expected summary"; exit 1; }

# Outside those hours, the base chillers have just over 4% to spare.
timeout 30 "$PROGRAM" --plant plant.csv --demand demand.csv --reserve 4 events.csv > reserved
cmp -s out reserved || { echo "a reserve that was always there changed the timeline"; exit 1; }
timeout 30 "$PROGRAM" --plant plant.csv --demand demand.csv --reserve 5 events.csv > out
days=$(grep -cx 'Compressor starts: 30 (10 needed, 20 reserve)' out)
[ "$days" = 365 ] || { echo "only $days days have 20 reserve starts"; exit 1; }

# A trip on the first day that is never made up, so that every later start has to consider it.
printf 'time,equipment,event\n2026-01-01 00:00:30,C1,trip\n' > trip.csv
timeout 30 "$PROGRAM" --plant plant.csv --demand demand.csv events.csv trip.csv > out
days=$(grep -cx 'Compressor starts: 30 (30 replacement)' out)
[ "$days" = 365 ] || { echo "only $days days count the starts as replacements"; exit 1; }

# Every short run trips, so there are over 10,000 trips for the starts to consider.
sed 's/\(,C[0-9]*\),stop$/\1,trip/' events.csv > trips.csv
timeout 30 "$PROGRAM" --plant plant.csv --demand demand.csv trips.csv > out
days=$(grep -cx 'Compressor starts: 30 (30 replacement)' out)
[ "$days" = 364 ] || { echo "$days days after the first count the starts as replacements"; exit 1; }

# Each of those trips is followed by a restart that fails. It is requested before the compressor
# stops, and before the valve closes and reopens.
awk -F, 'BEGIN { OFS = "," } { print } $3 == "trip" {
  n = substr($2, 2)
  print $1 ":10", "CH" n, "start"; print $1 ":20", $2, "stop"
  print $1 ":30", "V" n, "close"; print $1 ":40", "V" n, "open"
}' trips.csv > early.csv
timeout 30 "$PROGRAM" --plant plant.csv --demand demand.csv early.csv > out
days=$(grep -cx 'Failed starts: 30' out)
gaps=$(grep -c 'gap in the logs' out || true)
[ "$days $gaps" = '365 0' ] || { echo "$days days have 30 failed restarts, with $gaps gaps"; exit 1; }

# The base chillers' year-long runs are judged too. With a flat demand, they are only ever short
# because chiller 1 tripped, and each of their readings has to be set against the trips of its time.
sed '/,C1,/!s/,running$/,start/' trips.csv > long.csv
sed 's/,[0-9]*$/,22500/' demand.csv > flat.csv
timeout 10 "$PROGRAM" --plant plant.csv --demand flat.csv long.csv trip.csv > out
stand_ins=$(grep -c 'start: replacement, stood in for CH1 ' out)
[ "$stand_ins" = 9 ] || { echo "$stand_ins of the base chillers stood in"; exit 1; }

# Every short run has lost its stop, so each of their closings may have been a trip. Only the
# first start comes before them all.
grep -v ',C[0-9]*,stop$' events.csv > lost.csv
sed 's/,[0-9]*$/,60000/' demand.csv > high.csv
timeout 10 "$PROGRAM" --plant plant.csv --demand high.csv lost.csv > out
in_doubt=$(grep -c ' may have tripped by ' out)
[ "$in_doubt" = 10949 ] || { echo "$in_doubt starts follow a possible trip"; exit 1; }

# No short run starts, and an alarm follows each failure. P2 is on all year for the base chillers,
# from the very time that the first attempt begins.
grep -v ',P1,\|,C[0-9]*,st' events.csv > failed.csv
awk -F, 'BEGIN { OFS = ","; print "time,equipment,event\n2026-01-01 00:00,P2,running" }
  $3 == "close" { sub("V", "C", $2); print $1 ":30", $2, "trip" }' events.csv > alarms.csv
timeout 10 "$PROGRAM" --plant plant.csv --demand demand.csv failed.csv alarms.csv > out
stalls=$(grep -c "stalled at the pumps: P1 didn't start" out)
alarms=$(grep -c 'alarm while off' out)
[ "$stalls $alarms" = '10950 10950' ] || { echo "$stalls stalls and $alarms alarms"; exit 1; }

# Every chiller has a figure for each quarter of an hour. The base chillers fall 1000 TR or more
# below their ratings, so the runs that were unnecessary are now needed.
awk -F, 'NR == 1 { print "time,chiller,capacity_tr" }
  NR % 15 == 2 { for (c = 1; c <= 20; c++) print $1 ",CH" c "," 2399 - (NR + c) % 7 }' \
  demand.csv > capacity.csv
timeout 30 "$PROGRAM" --plant plant.csv --demand demand.csv --capacity capacity.csv events.csv > out
days=$(grep -c '^Starts needed only because of derating: 20 ' out)
[ "$days" = 365 ] || { echo "only $days days have 20 starts put down to derating"; exit 1; }

# Every short run trips, and comes back with a blank, so no trip is ever made up.
sed 's/\(,CH1[1-9],\|,CH20,\).*/\1/' capacity.csv > blanks.csv
timeout 30 "$PROGRAM" --plant plant.csv --demand demand.csv --capacity blanks.csv trips.csv > out
days=$(grep -cx 'Compressor starts: 30 (30 replacement)' out)
[ "$days" = 364 ] || { echo "$days days count the starts with blanks as replacements"; exit 1; }
