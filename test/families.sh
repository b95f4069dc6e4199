#!/bin/sh
# Trips of up to 150, whose only rules are ratios and parents who are each with one child, get their
# whole answer within 10 seconds.
set -eu
. "$(dirname "$0")/helpers.sh"
time_limit=10

# Of 150 children, $1 are younger. Of 29 adults, $2 are parents of those, and $3 of the older ones.
two_ages() {
  awk -v young="$1" -v of_young="$2" -v of_old="$3" 'BEGIN {
    print "name,age,medications" > "students"
    for (i = 1; i <= 150; i++) print "S" i "," (i <= young ? 4 : 9) "," > "students"
    print "name,medications" > "adults"
    for (i = 1; i <= 29; i++) print "A" i "," > "adults"
    print "ages 4-4: 3\nages 9-9: 10" > "rules"
    for (i = 1; i <= of_young; i++) print "together: S" i "; A" i > "rules"
    for (i = 1; i <= of_old; i++) print "together: S" young + i "; A" of_young + i > "rules"
  }'
}

two_ages 49 8 21
expect_short_by 1 "29 parents"

two_ages 50 0 20
expect_exit 1 "20 parents"
awk 'BEGIN {
  print "150 students, 29 adults\nThis trip is impossible.\n"
  print "These can\047t all be met with 29 adults:"
  for (i = 1; i <= 20; i++) print "  - S" 50 + i " and A" i " must be together."
  print "  - The 50 students aged 4 can\047t be in a group of more than 3."
  print "  - The 100 students aged 9 can\047t be in a group of more than 10.\n"
  print "It would be possible with 1 more adult."
}' | diff - out

# Draws a trip, and prints how many adults it is short of. The ratios needn't rise with age, the
# rows and lines are in any order, and the adults who are missing are marked absent.
draw() {
  awk -v state="$1" '
    function below(n) { state = state * 16807 % 2147483647; return state % n }
    function write(lines, count, file,    at, pick) {
      for (at = 0; at < count; at++) {
        pick = at + below(count - at)
        print lines[pick] > file
        lines[pick] = lines[at]
      }
    }

    # The fewest adults besides the parents, once the strictest `led` children with a parent and
    # `seated` without one have groups. The next group may be any size that its children allow.
    function helpers(led, seated,    best, size, rest) {
      if (seated >= others) return 0
      if ((led, seated) in known) return known[led, seated]
      best = 1 + helpers(led, seated + other[seated])
      for (size = 1; led < parents && size <= own[led] && size <= other[seated]; size++) {
        rest = helpers(led + 1, seated + size - 1)
        if (rest < best) best = rest
      }

      return known[led, seated] = best
    }

    BEGIN {
      for (i = 0; i < 3; i++) below(2)
      ages = below(2) ? 2 + below(2) : 1 + below(26)
      for (age = 0; age < ages; age++) {
        limit[age] = age % 2 ? 6 + below(10) : 1 + below(5)
        rules[rule_count++] = "age " age ": " limit[age]
      }

      # Seats are wasted when the parents are mostly those of children with loose ratios.
      children = below(4) ? 150 - below(10) : 1 + below(150)
      percent = 20 + below(81)
      parents = others = 0
      for (child = 0; child < children; child++) {
        age = below(ages)
        rows[child] = "S" child "," age ","
        if (below(limit[age] > 5 ? 100 : 800) >= percent) { without[limit[age]]++; continue }
        with[limit[age]]++
        rules[rule_count++] = "together: S" child "; P" child
        adults[adult_count++] = "P" child ","
      }

      for (each = 1; each <= 15; each++) {
        for (i = 0; i < with[each]; i++) own[parents++] = each
        for (i = 0; i < without[each]; i++) other[others++] = each
      }

      # Going from the end keeps the recursion shallow.
      for (i = parents; i >= 0; i--) for (j = others; j >= 0; j--) needed = helpers(i, j)
      short = needed == 0 ? 0 : below(4) ? below(2) : below(needed)
      for (i = 0; i < needed; i++) adults[adult_count++] = "T" i ","
      for (i = 0; i < short; i++) rules[rule_count++] = "absent: T" i
      print "name,age,medications" > "students"
      print "name,medications" > "adults"
      write(rows, children, "students")
      write(adults, adult_count, "adults")
      write(rules, rule_count, "rules")
      print short
    }'
}

for seed in $(seq 80); do
  short=$(draw "$seed")
  expect_short_by "$short" "seed $seed"
done
