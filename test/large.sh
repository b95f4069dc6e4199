#!/bin/sh
# Sends a whole school of 1,200 on a trip that needs every seat, and checks the printed rosters
# against the files. Then it takes one adult away.
set -eu

awk 'BEGIN {
  print "name,age,medications" > "students"
  for (i = 0; i < 1200; i++) {
    need = i % 40 == 0 ? "insulin" : i % 25 == 0 ? "inhaler" : ""
    print "S" i "," 4 + i % 3 * 3 "," need > "students"
  }

  print "name,medications" > "adults"
  for (i = 0; i < 190; i++) print "A" i "," (i % 9 == 0 ? "insulin" : i % 5 == 0 ? "inhaler" : "") > "adults"

  print "ages 4-5: 4\nages 6-8: 8\nages 9+: 10" > "rules"
  for (i = 0; i < 1190; i += 7) print "apart: S" i "; S" i + 3 "; S" i + 6 > "rules"
  for (i = 0; i < 20; i++) print "apart: S" i * 50 "; A" i * 5 > "rules"
}'

"$PROGRAM" students adults rules > out
awk -F '[,:; ]+' '
  function fail(why) { print why; exit 1 }
  FILENAME == "out" && /^A/ { adult = $1; group[adult] = adult }
  FILENAME == "out" && /^  / {
    if ($2 in group) fail($2 " is listed twice")
    group[$2] = adult
    size[adult]++
  }
  FILENAME == "adults" { may_give[$1] = $2 }
  FILENAME == "students" && FNR > 1 {
    if (!($1 in group)) fail($1 " is missing")
    if (size[group[$1]] > ($2 == 4 ? 4 : $2 == 7 ? 8 : 10)) fail($1 " is in too large a group")
    if ($3 != "" && may_give[group[$1]] != $3) fail($1 " gets no " $3)
  }
  FILENAME == "rules" && $1 == "apart" {
    for (i = 2; i <= NF; i++) for (j = 2; j < i; j++) if (group[$i] == group[$j]) fail($0)
  }
' out adults students rules

sed '$d' adults > fewer
code=0
"$PROGRAM" students fewer rules > out || code=$?
[ "$code" = 1 ]
cat > expected <<'END'
1,200 students, 189 adults
This trip is impossible.

These can't all be met with 189 adults:
  - The 400 students aged 4-5 can't be in a group of more than 4.
  - The 400 students aged 6-8 can't be in a group of more than 8.
  - The 400 students aged 9+ can't be in a group of more than 10.

It would be possible with 1 more adult.
END
diff expected out
