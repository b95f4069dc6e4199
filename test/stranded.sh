#!/bin/sh
# No adult can take any of these 2,000 students, and each gets a conflict. That takes seconds, so
# long as it needs no search for each of them.
set -eu

awk 'BEGIN {
  print "name,age,medications" > "students"
  for (i = 0; i < 2000; i++) print "S" i "," 4 + i % 8 ",insulin" > "students"

  print "name,medications" > "adults"
  for (i = 0; i < 400; i++) print "A" i "," > "adults"

  print "ages 4-5: 4\nages 6-8: 6\nages 9+: 10" > "rules"
}'

code=0
timeout 45 "$PROGRAM" students adults rules > out || code=$?
[ "$code" = 1 ] || { echo "expected exit code 1, but got $code"; exit 1; }
[ "$(grep -c 'needs insulin, which no adult may give' out)" = 2000 ]
