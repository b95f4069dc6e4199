#!/bin/sh
# Trips of up to 150, whose only rules are ratios and parents who are each with one child, get their
# whole answer within 10 seconds.
set -eu
. "$(dirname "$0")/helpers.sh"
time_limit=10

# Of 150 children, $1 are younger. Of 29 adults, $2 are parents of those, and $3 of the older ones.
two_ages() {
  write_students "$1:4" "$((150 - $1)):9"
  write_adults 29
  awk -v young="$1" -v of_young="$2" -v of_old="$3" 'BEGIN {
    print "ages 4-4: 3\nages 9-9: 10" > "rules"
    for (i = 1; i <= of_young; i++) print "together: S" i "; A" i > "rules"
    for (i = 1; i <= of_old; i++) print "together: S" young + i "; A" of_young + i > "rules"
  }'
}

two_ages 49 8 21
expect_short_by 1 "29 parents"

two_ages 50 0 20
expect_exit 1 "20 parents"
awk 'BEGIN {
  print "150 students, 29 adults\nThis trip is impossible.\n"
  print "These can\047t all be met with 29 adults:"
  for (i = 1; i <= 20; i++) print "  - S" 50 + i " and A" i " must be together."
  print "  - The 50 students aged 4 can\047t be in a group of more than 3."
  print "  - The 100 students aged 9 can\047t be in a group of more than 10.\n"
  print "It would be possible with 1 more adult."
}' | diff - out

for seed in $(seq 80); do
  short=$(draw families "$seed")
  expect_short_by "$short" "seed $seed"
done
