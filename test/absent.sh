#!/bin/sh
# A school of 3,000 with many absent gets the rosters that it would if they had been deleted from
# all three files by hand.
set -eu

awk 'BEGIN {
  print "name,age,medications" > "students"
  print "name,age,medications" > "students-came"
  print "name,medications" > "adults"
  print "name,medications" > "adults-came"
  print "ages 4-5: 4\nages 6-8: 8\nages 9+: 10" > "rules"
  print "ages 4-5: 4\nages 6-8: 8\nages 9+: 10" > "rules-came"
  for (i = 0; i < 3000; i++) person("students", "S" i, 4 + i % 3 * 3 ",", i % 7 == 0)
  for (i = 0; i < 600; i++) person("adults", "A" i, "", i % 11 == 0)
  for (i = 0; i < 2990; i += 10) rule("apart", "S" i, "S" i + 3)
  for (i = 0; i < 2990; i += 10) rule("together", "S" i + 1, "S" i + 4)
  for (i = 0; i < 299; i++) rule("together", "S" i * 10 + 5, "A" i)
  sub(/, A594$/, " and A594", listed)
  print "Absent: " substr(listed, 3) > "absent-line"
}

function person(file, name, cells, is_absent) {
  print name "," cells > file
  if (!is_absent) { print name "," cells > (file "-came"); return }
  absent[name] = 1
  listed = listed ", " name
  print "absent: " name > "rules"
}

function rule(kind, one, other) {
  print kind ": " one "; " other > "rules"
  if (!(one in absent) && !(other in absent)) print kind ": " one "; " other > "rules-came"
}'

"$PROGRAM" students adults rules > out
"$PROGRAM" students-came adults-came rules-came > by-hand
[ "$(head -n 1 out)" = "2,571 students, 545 adults" ]
sed '1r absent-line' by-hand | diff - out
