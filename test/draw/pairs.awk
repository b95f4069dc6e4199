# Draws 60 pairs, and prints how many adults they are short of. The ratios needn't rise with age.
BEGIN {
  ages = 1 + below(14)
  for (age = 4; age < 4 + ages; age++) {
    limit[age] = below(3) ? 3 + 2 * below(5) : 2 + below(12)
    rules[rule_count++] = "age " age ": " limit[age]
  }

  for (pair = 0; pair < 60; pair++) {
    one = 4 + below(ages)
    other = below(2) ? one : 4 + below(ages)
    rows[row_count++] = "A" pair "," one ","
    rows[row_count++] = "B" pair "," other ","
    rules[rule_count++] = "together: A" pair "; B" pair
    with_limit[limit[one] < limit[other] ? limit[one] : limit[other]]++
  }

  # The strictest pairs get adults first, and leave any spare seats to the next.
  for (each = 2; each <= 13; each++) {
    for (spare -= with_limit[each]; spare < 0; spare += int(each / 2)) needed++
  }

  short = below(4) ? below(2) : below(needed)
  for (i = 0; i < needed - short; i++) print "T" i "," > "adults"
  write(rows, row_count, "students")
  write(rules, rule_count, "rules")
  print short
}
