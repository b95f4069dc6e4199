# Draws classes who are kept apart and have too few adults, and prints how many they lack. The
# ratios needn't rise with age, and the rows and lines may be in any order. `kind` is one of these:
#   plain  two to four classes of up to 30
#   tied   the same with aides and parents, and the adults who are missing are marked absent
#   small  as tied, but four classes of 7 or 8, with ratios of 3 to 5 and an aide or two in each
BEGIN {
  has_ties = kind != "plain"
  keeps_order = !below(3)
  for (age = 4; age < 14; age++) {
    limit[age] = draw_limit()
    add_rule("age " age ": " limit[age])
  }

  classes = draw_class_count()
  for (class = 0; class < classes; class++) {
    add_class(class)
    seat_class(class)
  }

  if (has_ties && below(2)) {
    rows[row_count++] = "Sam," 4 + below(10) ","
    add_aide("Aide", "Sam")
  }

  short = add_too_few_teachers()
  write(rows, row_count, "students")
  write(rules, rule_count, "rules")
  write(adults, adult_count, "adults")
  print short
}

function draw_limit() { return kind == "small" ? 3 + below(3) : 1 + below(12) }
function draw_class_count() { return kind == "small" ? 4 : 2 + below(3) }
function draw_aide_count() { return kind == "small" ? 1 + below(2) : has_ties ? below(3) : 0 }
function draw_class_size() {
  if (kind == "small") return 7 + below(2)
  return below(4) ? 30 - below(6) : 1 + below(30)
}

function add_rule(rule) { rules[rule_count++] = rule }
function add_adult(name) { adults[adult_count++] = name "," }
function add_aide(name, student) {
  add_adult(name)
  add_rule("only: " name "; " student)
  needed++
}

# Those who have no aide are kept in `child`, by their class and limit.
function add_class(class,    spread, youngest, aides, i, name, age, other, j) {
  size[class] = draw_class_size()
  spread = below(2) ? 1 + below(2) : 1 + below(10)
  youngest = 4 + below(11 - spread)
  aides = draw_aide_count()
  for (i = 0; i < size[class]; i++) {
    name = "C" class "-" i
    age = youngest + below(spread)
    if (0 < i && i <= aides) {
      add_aide("Aide" class "-" i, name)
      if (!below(4)) add_rule("absent: " name)
    } else {
      child[class, limit[age], with_limit[class, limit[age]]++] = name
    }

    rows[row_count++] = name "," age ","
    for (other = 0; other < class; other++) for (j = 0; j < size[other]; j++) {
      add_rule("apart: C" other "-" j "; " name)
    }
  }
}

# Counts the adults that the class needs, and adds its parents. The strictest children get adults
# first, and leave any spare seats to the next. A parent may lead the group that their child starts.
# If parents lead all of those groups, any other parent is an adult more. The first class has none,
# so that someone can be absent.
function seat_class(class,    parents, spare, each, i, starts_group, has_parent) {
  parents = has_ties && class > 0 ? below(3) : 0
  for (each = 1; each <= 12; each++) for (i = 0; i < with_limit[class, each]; i++) {
    starts_group = spare == 0
    spare += starts_group ? each - 1 : -1
    has_parent = parents == 2 ? starts_group || !below(6) : parents && starts_group && below(2)
    if (starts_group || has_parent) needed++
    if (!has_parent) continue
    add_adult("P" child[class, each, i])
    add_rule("together: P" child[class, each, i] "; " child[class, each, i])
  }
}

# Returns how many are missing.
function add_too_few_teachers(    teachers, missing, i) {
  teachers = needed - adult_count
  missing = below(3) || teachers == 1 ? 1 : 1 + below(teachers - 1)
  for (i = 0; i < teachers - missing; i++) add_adult("T" i)
  for (; has_ties && i < teachers; i++) {
    add_adult("T" i)
    add_rule("absent: T" i)
  }

  return missing
}
