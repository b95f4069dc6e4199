#!/bin/sh
# Classes who are kept apart, and have too few adults, get their whole answer within 10 seconds.
set -eu

# Runs the program on the three files, and saves what it prints in out.
expect_impossible() {
  code=0
  timeout 10 "$PROGRAM" students adults rules > out 2> err || code=$?
  [ "$code" = 1 ] || { echo "$1: expected exit code 1, but got $code"; exit 1; }
  [ ! -s err ] || { echo "$1: $(cat err)"; exit 1; }
}

awk 'BEGIN {
  print "name,age,medications" > "students"
  for (i = 1; i <= 25; i++) print "A" i ",8," > "students"
  for (i = 1; i <= 25; i++) print "B" i ",8," > "students"

  print "name,medications" > "adults"
  for (i = 1; i <= 7; i++) print "T" i "," > "adults"

  print "ages 4-5: 4\nages 6-8: 8\nages 9+: 10" > "rules"
  print "50 students, 7 adults\nThis trip is impossible.\n"
  print "These can\047t all be met with 7 adults:"
  for (a = 1; a <= 25; a++) for (b = 1; b <= 25; b++) {
    print "apart: A" a "; B" b > "rules"
    print "  - A" a " and B" b " must be kept apart."
  }

  print "  - The 50 students aged 6-8 can\047t be in a group of more than 8.\n"
  print "It would be possible with 1 more adult."
}' > expected

expect_impossible "two classes of 25"
diff expected out
