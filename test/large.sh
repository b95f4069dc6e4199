#!/bin/sh
# Sends a whole school of 1,200 on a trip that needs every seat, and checks the printed rosters
# against the files. Then it takes one adult away.
set -eu
. "$(dirname "$0")/helpers.sh"
time_limit=0

awk 'BEGIN {
  print "name,age,medications" > "students"
  for (i = 0; i < 1200; i++) {
    need = i % 40 == 0 ? "insulin" : i % 25 == 0 ? "inhaler" : ""
    print "S" i "," 4 + i % 3 * 3 "," need > "students"
  }

  print "name,medications" > "adults"
  for (i = 0; i < 190; i++) print "A" i "," (i % 9 == 0 ? "insulin" : i % 5 == 0 ? "inhaler" : "") > "adults"

  print "ages 4-5: 4\nages 6-8: 8\nages 9+: 10" > "rules"
  for (i = 0; i < 1190; i += 7) print "apart: S" i "; S" i + 3 "; S" i + 6 > "rules"
  for (i = 0; i < 20; i++) print "apart: S" i * 50 "; A" i * 5 > "rules"
}'

expect_rosters "a whole school"

sed -i '$d' adults
expect_exit 1 "a whole school with an adult too few"
cat > expected <<'END'
1,200 students, 189 adults
This trip is impossible.

These can't all be met with 189 adults:
  - The 400 students aged 4-5 can't be in a group of more than 4.
  - The 400 students aged 6-8 can't be in a group of more than 8.
  - The 400 students aged 9+ can't be in a group of more than 10.

It would be possible with 1 more adult.
END
diff expected out
