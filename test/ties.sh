#!/bin/sh
# Trips of 120 in pairs, and of 150 with parents, get their whole answer within 10 seconds.
set -eu
. "$(dirname "$0")/helpers.sh"
time_limit=10

helpers='
  function below(n) { state = state * 16807 % 2147483647; return state % n }
  function write(lines, count, file,    at, pick) {
    for (at = 0; at < count; at++) {
      pick = at + below(count - at)
      print lines[pick] > file
      lines[pick] = lines[at]
    }
  }

  BEGIN {
    for (i = 0; i < 3; i++) below(2)
    print "name,age,medications" > "students"
    print "name,medications" > "adults"
  }
'

# Draws 60 pairs, and prints how many adults they are short of. The ratios needn't rise with age.
draw_pairs() {
  awk -v state="$1" "$helpers"'
    BEGIN {
      ages = 1 + below(14)
      for (age = 4; age < 4 + ages; age++) {
        limit[age] = below(3) ? 3 + 2 * below(5) : 2 + below(12)
        rules[rule_count++] = "age " age ": " limit[age]
      }

      for (pair = 0; pair < 60; pair++) {
        one = 4 + below(ages)
        other = below(2) ? one : 4 + below(ages)
        rows[row_count++] = "A" pair "," one ","
        rows[row_count++] = "B" pair "," other ","
        rules[rule_count++] = "together: A" pair "; B" pair
        with_limit[limit[one] < limit[other] ? limit[one] : limit[other]]++
      }

      # The strictest pairs get adults first, and leave any spare seats to the next.
      for (each = 2; each <= 13; each++) {
        for (spare -= with_limit[each]; spare < 0; spare += int(each / 2)) needed++
      }

      short = below(4) ? below(2) : below(needed)
      for (i = 0; i < needed - short; i++) print "T" i "," > "adults"
      write(rows, row_count, "students")
      write(rules, rule_count, "rules")
      print short
    }'
}

for seed in $(seq 60); do
  short=$(draw_pairs "$seed")
  expect_short_by "$short" "pairs $seed"
done

# Draws full groups, of which most have their adult's own child and a few are an aide's. Young
# children walk in pairs. Then it adds two adults to spare.
draw_parents() {
  awk -v state="$1" "$helpers"'
    BEGIN {
      young = 3 + below(3)
      for (age = 4; age <= 12; age++) {
        limit[age] = young + 2 * int((age - 4) / 3)
        rules[rule_count++] = "age " age ": " limit[age]
      }

      for (adult = 0; child < 150; adult++) {
        may_give = below(3) ? "" : below(2) ? "insulin" : "inhaler"
        print "T" adult "," may_give > "adults"
        youngest = 4 + 3 * below(3)
        is_aide = !below(15)
        has_own = is_aide || below(5)
        if (has_own) rules[rule_count++] = (is_aide ? "only" : "together") ": T" adult "; S" child + 0
        for (seat = 0; seat < (is_aide ? 1 : limit[youngest]) && child < 150; seat++) {
          age = youngest + below(seat == 0 && has_own ? 13 - youngest : 3)
          rows[row_count++] = "S" child + 0 "," age "," (below(5) ? "" : may_give)
          if (youngest == 4 && seat > (has_own ? 1 : 0) && (limit[4] - seat) % 2) {
            rules[rule_count++] = "together: S" child - 1 "; S" child
          }

          adult_of[child++] = adult
        }
      }

      for (i = 0; i < 15; i++) {
        one = below(150)
        other = below(150)
        if (adult_of[one] != adult_of[other]) rules[rule_count++] = "apart: S" one "; S" other
      }

      print "T" adult ",\nT" adult + 1 "," > "adults"
      write(rows, row_count, "students")
      write(rules, rule_count, "rules")
    }'
}

for seed in $(seq 60); do
  draw_parents "$seed"
  expect_rosters "parents $seed"
done
