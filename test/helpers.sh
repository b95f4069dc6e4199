# What the scripts here share. Each trip is the files students, adults and rules in the working
# folder. The argument TRIP only names it in a failure's message.
tests=$(dirname "$0")

fail() {
  echo "$1: $2"
  exit 1
}

# expect_exit CODE TRIP
# Runs the program, and saves what it prints in out. It has to finish within the script's
# $time_limit, which is in seconds or 0 for none, and without saying that it's slow.
expect_exit() {
  code=0
  timeout "$time_limit" "$PROGRAM" students adults rules > out 2> err || code=$?
  [ "$code" = "$1" ] || fail "$2" "expected exit code $1, but got $code"
  [ ! -s err ] || fail "$2" "$(cat err)"
}

# expect_rosters TRIP
expect_rosters() {
  expect_exit 0 "$1"
  awk -v trip="$1" -f "$tests/check_rosters.awk" out adults rules students
}

# expect_impossible TRIP LAST_LINE
expect_impossible() {
  expect_exit 1 "$1"
  [ "$(tail -n 1 out)" = "$2" ] || fail "$1" "expected '$2', but got '$(tail -n 1 out)'"
}

# expect_short_by ADULTS TRIP
# Expects a remedy of just that many adults, or rosters if that's 0.
expect_short_by() {
  case $1 in
    0) expect_rosters "$2" ;;
    1) expect_impossible "$2" "It would be possible with 1 more adult." ;;
    *) expect_impossible "$2" "It would be possible with $1 more adults." ;;
  esac
}

# draw NAME SEED [KIND]
# Writes a random trip by draw/NAME.awk, and prints whatever that does.
draw() {
  awk -v seed="$2" -v kind="${3-}" -f "$tests/draw/common.awk" -f "$tests/draw/$1.awk"
}

# write_students COUNT:AGE...
# Writes that many students of each age in turn. They're named S1, S2 and so on.
write_students() {
  echo "name,age,medications" > students
  for run; do
    for _ in $(seq "${run%:*}"); do echo "${run#*:}"; done
  done | awk '{ print "S" NR "," $1 "," }' >> students
}

# write_adults COUNT
# They're named A1, A2 and so on.
write_adults() {
  echo "name,medications" > adults
  seq -f 'A%g,' "$1" >> adults
}
