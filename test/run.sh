#!/bin/sh
# Runs the built program, $PROGRAM, on far more than any club has: 1,000 swimmers with 300 races
# each, and a meet of 20 events.
set -eu

work=$(mktemp -d)
trap 'rm -rf "$work"' EXIT
cd "$work"

mkdir club
awk 'BEGIN {
  split("free back breast fly IM", strokes, " ")
  print "name,born,category" > "club/swimmers.csv"
  print "swimmer,date,meet,course,event,time,relay_leg,official_splits,disqualified" > "club/results.csv"
  print "from_course,from_event,to_course,to_event,factor,offset" > "club/conversions.csv"
  for (e = 0; e < 20; e++) {
    event[e] = 100 * (int(e / 5) + 1) " " strokes[e % 5 + 1]
    print "LCM," event[e] ",SCM," event[e] ",1,-1" > "club/conversions.csv"
    standards = standards (e ? "," : "") \
      "{\"event\":\"" event[e] "\",\"upper\":\"2:01.00\",\"qualifying\":\"2:06.00\"}"
  }
  print "{\"name\":\"Big\",\"course\":\"SCM\",\"age_on\":\"2027-02-06\"," \
    "\"times_from\":\"2026-01-01\",\"times_until\":\"2026-12-31\"," \
    "\"accepts\":{\"conversions\":true},\"standards\":[" standards "]}" > "meet.json"

  # Once converted, the best time of swimmer s in every event is 1:59.00 plus s hundredths.
  for (s = 0; s < 1000; s++) {
    print "Swimmer " s ",2014-05-05,female" > "club/swimmers.csv"
    for (r = 0; r < 300; r++) {
      t = 12000 + s + 7 * int(r / 20)
      printf "Swimmer %d,2026-06-01,Gala,LCM,%s,%d.%02d,,50=28.00,\n", \
        s, event[r % 20], t / 100, t % 100 > "club/results.csv"
    }
  }
}'

"$PROGRAM" entries club meet.json > out

expect_lines() {
  count=$(grep -c "^  $1 " out || true)
  [ "$count" = "$2" ] || { echo "expected $2 lines of '$1', but got $count"; exit 1; }
}

expect_lines barred $((200 * 20))
expect_lines open $((501 * 20))
expect_lines needs $((299 * 20))

# Swimmer 0's best of 15 in each event is 1:59.00.
"$PROGRAM" bests club meet.json > out
expect_lines '[1-4]00' $((1000 * 20))
expect_lines '[1-4]00 [a-zIM]*  *1:59\.00' 20

# With the same limits listed for LCM, the times count as swum, so each is a second slower.
sed 's/\("upper":[^}]*\)}/\1,"other_pools":[{"course":"LCM",\1}]}/g' meet.json > pools.json
"$PROGRAM" entries club pools.json > out
expect_lines 'barred .* in LCM' $((100 * 20))
expect_lines 'open .* in LCM' $((501 * 20))
expect_lines 'needs .* in LCM' $((399 * 20))

"$PROGRAM" bests club pools.json > out
expect_lines '[1-4]00' $((2 * 1000 * 20))
expect_lines '[1-4]00 [a-zIM]*  *2:00\.00 LCM' 20

# The same races give the same reports from a folder of 3,000 sheets, with no results.csv.
mkdir -p galas/results
cp club/swimmers.csv club/conversions.csv galas
awk 'NR == 1 { headings = $0; next }
  (NR - 2) % 100 == 0 { close(sheet); sheet = "galas/results/" NR ".csv"; print headings > sheet }
  { print > sheet }' club/results.csv
for command in entries bests; do
  "$PROGRAM" $command club meet.json > expected
  "$PROGRAM" $command galas meet.json > out
  cmp expected out
done
