#!/bin/sh
# Runs the built program, $PROGRAM, on a real disk, with links, pipes and odd names as sheets.
set -eu

work=$(mktemp -d)
trap 'rm -rf "$work"' EXIT
cd "$work"

headings=swimmer,date,meet,course,event,time,relay_leg,official_splits,disqualified
echo '{"name": "County", "course": "SCM", "age_on": "2027-02-01", "times_from": "2026-01-01",
  "times_until": "2027-01-15", "standards": [{"event": "100 free", "qualifying": "1:15.00"}]}' \
  > meet.json

# Ada has 1:16.00 in results.csv, and 1:14.50 in a sheet that only a link would bring in.
new_club() {
  rm -rf club
  mkdir -p club/results club/archive
  printf 'name,born,category\nAda,2015-05-01,female\n' > club/swimmers.csv
  printf '%s\nAda,2026-11-14,Gala,SCM,100 free,1:16.00,,,\n' $headings > club/results.csv
  printf '%s\nAda,2026-12-05,Winter Gala,SCM,100 free,1:14.50,,,\n' $headings \
    > club/archive/winter.csv
}

expect_best() {
  "$PROGRAM" bests club meet.json > out
  grep -q "^  100 free  $1 " out || { echo "expected a best of $1, but got:"; cat out; exit 1; }
}

# The runtime adds a line of its own above the message, for a link that leaves the club's folder.
expect_refusal() {
  for command in entries bests; do
    code=0
    "$PROGRAM" $command club meet.json > out 2> err || code=$?
    if [ $code != 1 ] || [ -s out ] || [ "$(tail -n 1 err)" != "qualify: $1" ]; then
      echo "expected '$1', but it exited with $code after:"
      cat out err
      exit 1
    fi
  done
}

# Links within the club are followed. One to a folder is skipped, and so is any under another name.
new_club
ln -s ../archive club/results/old.csv
ln -s nowhere club/results/.hidden.csv
ln -s nowhere club/results/notes.txt
expect_best 1:16.00
ln -s ../archive/winter.csv club/results/winter.csv
expect_best 1:14.50

new_club
rmdir club/results
ln -s archive club/results
expect_best 1:14.50

# What can't be read is reported, unless an earlier sheet has a mistake.
new_club
ln -s nowhere club/results/winter.csv
expect_refusal '"club/results/winter.csv": no such file or folder'
cp club/archive/winter.csv outside.csv
ln -s ../../outside.csv club/results/summer.csv
expect_refusal '"club/results/summer.csv": access is denied'
mkfifo club/results/spring.csv
expect_refusal \
  "\"club/results/spring.csv\": it's a pipe, a socket or a device that can't be used here"
: > club/results/autumn.csv
expect_refusal "results/autumn.csv: there's no column named swimmer"

new_club
rmdir club/results
ln -s nowhere club/results
expect_refusal '"club/results": no such file or folder'

# A link that's broken by a plain file on the way leads nowhere too. One to that file is ignored.
touch club/drive
ln -sfn drive/galas club/results
expect_refusal "\"club/results\": it isn't a folder"
ln -sfn drive club/results
expect_best 1:16.00

# However a link is broken, as the system sees it, there's no report, and the link is named.
ln -s drive club/to_file
ln -s drive/galas club/to_nowhere
for start in drive archive nowhere results to_file to_nowhere "$PWD/club/drive"; do
  for rest in '' / /. /galas /../drive /../archive; do
    ln -sfn "$start$rest" club/results
    if [ -d club/results ]; then
      expect_best 1:14.50
    elif [ -e club/results ]; then
      expect_best 1:16.00
    else
      # Another program gives the system's reason, which the message has to match.
      case $(LC_ALL=C cat club/results 2>&1) in
        *'No such file'*) reason='no such file or folder' ;;
        *'Not a directory'*) reason="it isn't a folder" ;;
        *) reason='the path or the operation is invalid' ;;
      esac
      expect_refusal "\"club/results\": $reason"
    fi
  done
done

new_club
mv club/archive/winter.csv club/results
rm club/results.csv
expect_best 1:14.50
ln -s nowhere club/results.csv
expect_refusal '"club/results.csv": no such file or folder'

# `results` is listed even if its link leaves the club and comes back, but no sheet is read that way.
new_club
rmdir club/results
mkdir club/galas
ln -s ../club/galas club/results
expect_best 1:16.00
cp club/archive/winter.csv club/galas
expect_refusal '"club/results/winter.csv": access is denied'

# A conversions.csv that links to a missing file counts as no conversions.
new_club
printf '%s\nAda,2026-11-14,Gala,LCM,100 free,1:10.00,,,\n' $headings > club/results.csv
ln -s nowhere club/conversions.csv
sed 's/"qualifying": "1:15.00"/"upper": "1:20.00"/' meet.json > novice.json
"$PROGRAM" entries club novice.json > out
row='  undecided  100 free  1:20.00 or slower  no conversion for 1:10.00 LCM at Gala on 2026-11-14'
[ "$(tail -n 1 out)" = "$row" ] || { echo "expected '$row', but got:"; cat out; exit 1; }

# A sheet's name needn't be UTF-8, though some disks insist on that.
new_club
if cp club/archive/winter.csv "club/results/$(printf 'f\352te').csv" 2> /dev/null; then
  expect_best 1:14.50
fi
