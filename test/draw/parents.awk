# Draws full groups, of which most have their adult's own child and a few are an aide's. Young
# children walk in pairs. Then it adds two adults to spare.
BEGIN {
  young = 3 + below(3)
  for (age = 4; age <= 12; age++) {
    limit[age] = young + 2 * int((age - 4) / 3)
    rules[rule_count++] = "age " age ": " limit[age]
  }

  for (adult = 0; child < 150; adult++) {
    may_give = below(3) ? "" : below(2) ? "insulin" : "inhaler"
    print "T" adult "," may_give > "adults"
    youngest = 4 + 3 * below(3)
    is_aide = !below(15)
    has_own = is_aide || below(5)
    if (has_own) rules[rule_count++] = (is_aide ? "only" : "together") ": T" adult "; S" child + 0
    for (seat = 0; seat < (is_aide ? 1 : limit[youngest]) && child < 150; seat++) {
      age = youngest + below(seat == 0 && has_own ? 13 - youngest : 3)
      rows[row_count++] = "S" child + 0 "," age "," (below(5) ? "" : may_give)
      if (youngest == 4 && seat > (has_own ? 1 : 0) && (limit[4] - seat) % 2) {
        rules[rule_count++] = "together: S" child - 1 "; S" child
      }

      adult_of[child++] = adult
    }
  }

  for (i = 0; i < 15; i++) {
    one = below(150)
    other = below(150)
    if (adult_of[one] != adult_of[other]) rules[rule_count++] = "apart: S" one "; S" other
  }

  print "T" adult ",\nT" adult + 1 "," > "adults"
  write(rows, row_count, "students")
  write(rules, rule_count, "rules")
}
