#!/bin/sh
# No adult can take any of these 2,000 students, and each gets a conflict. That takes seconds, so
# long as it needs no search for each of them.
set -eu
. "$(dirname "$0")/helpers.sh"
time_limit=45

awk 'BEGIN {
  print "name,age,medications" > "students"
  for (i = 0; i < 2000; i++) print "S" i "," 4 + i % 8 ",insulin" > "students"

  print "name,medications" > "adults"
  for (i = 0; i < 400; i++) print "A" i "," > "adults"

  print "ages 4-5: 4\nages 6-8: 6\nages 9+: 10" > "rules"
}'

expect_exit 1 "2,000 stranded students"
[ "$(grep -c 'needs insulin, which no adult may give' out)" = 2000 ]
