# Draws a trip, and prints how many adults it is short of. The ratios needn't rise with age, the
# rows and lines are in any order, and the adults who are missing are marked absent.

# The fewest adults besides the parents, once the strictest `led` children with a parent and
# `seated` without one have groups. The next group may be any size that its children allow.
function helpers(led, seated,    best, size, rest) {
  if (seated >= others) return 0
  if ((led, seated) in known) return known[led, seated]
  best = 1 + helpers(led, seated + other[seated])
  for (size = 1; led < parents && size <= own[led] && size <= other[seated]; size++) {
    rest = helpers(led + 1, seated + size - 1)
    if (rest < best) best = rest
  }

  return known[led, seated] = best
}

BEGIN {
  ages = below(2) ? 2 + below(2) : 1 + below(26)
  for (age = 0; age < ages; age++) {
    limit[age] = age % 2 ? 6 + below(10) : 1 + below(5)
    rules[rule_count++] = "age " age ": " limit[age]
  }

  # Seats are wasted when the parents are mostly those of children with loose ratios.
  children = below(4) ? 150 - below(10) : 1 + below(150)
  percent = 20 + below(81)
  parents = others = 0
  for (child = 0; child < children; child++) {
    age = below(ages)
    rows[child] = "S" child "," age ","
    if (below(limit[age] > 5 ? 100 : 800) >= percent) { without[limit[age]]++; continue }
    with[limit[age]]++
    rules[rule_count++] = "together: S" child "; P" child
    adults[adult_count++] = "P" child ","
  }

  for (each = 1; each <= 15; each++) {
    for (i = 0; i < with[each]; i++) own[parents++] = each
    for (i = 0; i < without[each]; i++) other[others++] = each
  }

  # Going from the end keeps the recursion shallow.
  for (i = parents; i >= 0; i--) for (j = others; j >= 0; j--) needed = helpers(i, j)
  short = needed == 0 ? 0 : below(4) ? below(2) : below(needed)
  for (i = 0; i < needed; i++) adults[adult_count++] = "T" i ","
  for (i = 0; i < short; i++) rules[rule_count++] = "absent: T" i
  write(rows, children, "students")
  write(adults, adult_count, "adults")
  write(rules, rule_count, "rules")
  print short
}
