#!/bin/sh
# Tests the output and exit codes of the built program, $PROGRAM. It runs in an empty folder.
set -eu

# Runs a command, saves what it prints in the files out and err, and checks its exit code.
expect_exit() {
  expected_code=$1
  shift
  code=0
  "$@" > out 2> err || code=$?
  if [ "$code" != "$expected_code" ]; then
    echo "$*: expected exit code $expected_code, but got $code: $(cat err)"
    exit 1
  fi
}

expect_text() {
  grep -qF -- "$2" "$1" || { echo "expected '$2' in $1, but got: $(cat "$1")"; exit 1; }
}

mkdir paper
echo '<rss><channel><item><guid>1</guid><link>/story/1</link><title>A story</title></item></channel></rss>' \
  > paper/20270108T090000Z.xml
expect_exit 0 "$PROGRAM" paper
expect_text out 'paper: no faults'

sed 's/>1</>2</' paper/20270108T090000Z.xml > paper/20270108T100000Z.xml
expect_exit 1 "$PROGRAM" paper
expect_text out 'Reissued as new'

cp -R "$(dirname "$0")/../samples" .
expect_exit 1 "$PROGRAM" samples/*
expect_text out 'Wrong time zone: dates are 2 hours ahead'
expect_text out 'samples/nile-daily: 3 faults'
expect_text out '3 versions of the feed, 4 stories, 1 ordinary correction'
expect_text out 'samples/sinai-post: no faults'

# The README's first example prints just what it shows.
expect_exit 1 "$PROGRAM" samples/sinai-post samples/delta-news
sed -n '/^    samples\/sinai-post: /,/That date is/s/^\(    \)\{0,1\}//p' "$(dirname "$0")/../README.md" | diff - out

# Fetching every feed again half an hour later leaves the report and the actions as they were.
expect_exit 1 "$PROGRAM" --actions samples/*
mv out actions_before
expect_exit 1 "$PROGRAM" --all samples/*
mv out before
for snapshot in samples/*/*; do cp "$snapshot" "${snapshot%0000Z.xml}3000Z.xml"; done
expect_exit 1 "$PROGRAM" --all samples/*
diff before out
expect_exit 1 "$PROGRAM" --actions samples/*
diff actions_before out
expect_text out '"action":"hide","faults":["reissued"]'

# As in the README, the aggregator takes each run's --since from the last line that it got.
mkdir growing
: > received
for snapshot in samples/nile-daily/*; do
  cp "$snapshot" growing
  since=$(tail -n 1 received | sed 's/.*"item":"\([^#]*\)#.*/\1/')
  "$PROGRAM" --actions ${since:+--since "$since"} growing >> received || [ $? = 1 ]
done
expect_exit 1 "$PROGRAM" --actions growing
diff received out

expect_exit 2 "$PROGRAM" missing
expect_text err 'no such file or folder'

expect_exit 0 "$PROGRAM" --help
expect_text out usage
expect_text out --actions
expect_text out '--since TIME'
