# Checks printed rosters against the trip. It reads out, adults, rules and students, in that order.
# Each name has to be one word, and nobody may have more than one medication.
BEGIN { FS = "[,:; ]+" }

function fail(why) { print trip ": " why; exit 1 }

FILENAME == "out" && /^[^ ]+:/ { adult = $1; group[adult] = adult }
FILENAME == "out" && /^  / {
  if ($2 in group) fail($2 " is listed twice")
  group[$2] = adult
  size[adult]++
}

FILENAME == "adults" { may_give[$1] = $2 }

$1 == "age" || $1 == "ages" {
  ends = split($2, range, "-")
  oldest = $2 ~ /\+$/ ? 25 : range[ends] + 0
  for (age = range[1] + 0; age <= oldest; age++) {
    if (!(age in limit) || $3 < limit[age]) limit[age] = $3
  }
}

$1 == "apart" {
  for (i = 2; i <= NF; i++) for (j = 2; j < i; j++) if (group[$i] == group[$j]) fail($0)
}

$1 == "together" || $1 == "only" { for (i = 3; i <= NF; i++) if (group[$i] != group[$2]) fail($0) }
$1 == "only" && size[group[$2]] != NF - 2 { fail($0) }

FILENAME == "students" && FNR > 1 {
  if (!($1 in group)) fail($1 " is missing")
  if (size[group[$1]] > limit[$2]) fail($1 " is in too large a group")
  if ($3 != "" && may_give[group[$1]] != $3) fail($1 " gets no " $3)
}
