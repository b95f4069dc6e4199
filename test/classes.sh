#!/bin/sh
# Classes who are kept apart, and have too few adults, get their whole answer within 10 seconds.
set -eu
. "$(dirname "$0")/helpers.sh"
time_limit=10

awk 'BEGIN {
  print "name,age,medications" > "students"
  for (i = 1; i <= 25; i++) print "A" i ",8," > "students"
  for (i = 1; i <= 25; i++) print "B" i ",8," > "students"

  print "name,medications" > "adults"
  for (i = 1; i <= 7; i++) print "T" i "," > "adults"

  print "ages 4-5: 4\nages 6-8: 8\nages 9+: 10" > "rules"
  print "50 students, 7 adults\nThis trip is impossible.\n"
  print "These can\047t all be met with 7 adults:"
  for (a = 1; a <= 25; a++) for (b = 1; b <= 25; b++) {
    print "apart: A" a "; B" b > "rules"
    print "  - A" a " and B" b " must be kept apart."
  }

  print "  - The 50 students aged 6-8 can\047t be in a group of more than 8.\n"
  print "It would be possible with 1 more adult."
}' > expected

expect_exit 1 "two classes of 25"
diff expected out

# keep_apart SIZE...
# Prints the lines that keep classes of these sizes apart. The first class starts with S1.
keep_apart() {
  awk -v sizes="$*" 'BEGIN {
    classes = split(sizes, size)
    for (class = 1; class <= classes; class++) for (i = 0; i < size[class]; i++) of[++count] = class
    for (a = 1; a <= count; a++) for (b = a; b <= count; b++) {
      if (of[a] != of[b]) print "apart: S" a "; S" b
    }
  }'
}

# eight_year_olds STUDENTS ADULTS SIZE...
# Writes a trip with classes of these sizes, and any further students are in no class. It also
# writes the start of an explanation that blames every separation.
eight_year_olds() {
  write_students "$1:8"
  write_adults "$2"
  printf '%s\n' "$1 students, $2 adults" "This trip is impossible." "" \
    "These can't all be met with $2 adults:" > expected

  shift 2
  { echo "ages 8-8: 8"; keep_apart "$@"; } > rules
  sed -n 's/^apart: \(.*\); \(.*\)/  - \1 and \2 must be kept apart./p' rules >> expected
}

# Ends that explanation, for $1 students.
blame_the_ratio() {
  echo "  - The $1 students aged 8 can't be in a group of more than 8." >> expected
  printf '\nIt would be possible with 1 more adult.\n' >> expected
}

# The aide's child is in the larger class, and then in neither.
for second in 26 25; do
  eight_year_olds 51 8 25 "$second"
  echo "only: A8; S51" >> rules
  echo "  - A8 must take S51, and nobody else." >> expected
  blame_the_ratio 51
  expect_exit 1 "two classes and an aide"
  grep -v "and S51 must" expected | diff - out
done

# Only the five children with a parent matter in the first class, however large it is.
for first in 5 25; do
  eight_year_olds $((first + 50)) 12 "$first" 25 25
  for i in 1 2 3 4 5; do
    echo "together: S$i; A$i" >> rules
    echo "  - S$i and A$i must be together." >> expected
  done

  blame_the_ratio $((first + 50))
  expect_exit 1 "five parents from a class of $first"
  awk -v first="$first" '{ child = substr($2, 2) + 0 } !(/apart/ && 5 < child && child <= first)' \
    expected | diff - out
done

# Small classes with ties get the longest searches for a conflict. These need 2, 2, 2 and 3 adults
# besides the aide. Each class has an age of its own.
write_students 7:5 5:6 7:7 6:8 1:5
write_adults 9
{
  printf 'age %s\n' "5: 4" "6: 3" "7: 4" "8: 4"
  keep_apart 7 5 7 6 | LC_ALL=C sort
  echo "only: A9; S26"
  printf 'together: %s\n' "S20; A2" "S21; A3" "S22; A4" "S8; A1"
} > rules
expect_short_by 1 "four small classes with parents and an aide"

# expect_drawn KIND SEED...
expect_drawn() {
  kind=$1
  shift
  for seed; do
    short=$(draw classes "$seed" "$kind")
    expect_short_by "$short" "seed $seed"
    if grep 'The 0 students' out; then fail "seed $seed" "that ratio covers nobody"; fi
  done
}

expect_drawn plain $(seq 1 40)
expect_drawn tied $(seq 41 80)
expect_drawn small $(seq 81 90)
expect_drawn small 1118 1184 1364  # These were the slowest of a thousand draws.

# Ties that clash get conflicts of their own, and can hide the classes from the one that's left.
for seed in $(seq 81 85); do
  draw classes "$seed" small > /dev/null
  printf 'together: %s\n' "C0-0; C1-0" "C1-3; C2-3" "C2-0; C3-0" >> rules
  expect_impossible "seed $seed with ties across classes" "More adults wouldn't make it possible."
done
