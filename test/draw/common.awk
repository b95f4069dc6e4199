# What the other files here share. Each draws a trip from `seed`, and writes its three files. Any
# change to the order of the calls of `below` changes which trip a seed gives.
BEGIN {
  state = seed
  for (i = 0; i < 3; i++) below(2)  # A small seed's first numbers are hardly random.
  print "name,age,medications" > "students"
  print "name,medications" > "adults"
}

function below(n) { state = state * 16807 % 2147483647; return state % n }

# Writes the lines in a random order, unless `keeps_order` is set.
function write(lines, count, file,    at, pick) {
  for (at = 0; at < count; at++) {
    pick = keeps_order ? at : at + below(count - at)
    print lines[pick] > file
    lines[pick] = lines[at]
  }
}
