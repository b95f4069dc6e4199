// Terms for the proofs that count seats: how many of some children a grouping gives to some adults.
import ./trip { group_size }

// How many of these children this adult has.
pub spec fn taken(children: [Size], grouping: [Size], adult: Int) -> Int {
  children.count(child => child < grouping.size and grouping[child] == adult)
}

// How many of these children these adults have.
pub spec fn seated(children: [Size], grouping: [Size], adults: [Size]) -> Int {
  children.count(child => child < grouping.size and adults.has(grouping[child]))
}

pub proof fn taken_fit_in_group(children: [Size], grouping: [Size], adult: Size) {
  require children.all_distinct(child => child)
  claim taken(children, grouping, adult) <= group_size(grouping, adult)
  decreases children.size

  last = children.last() else return
  rest = children[..children.size - 1]
  if last < grouping.size and grouping[last] == adult {
    other: Size = if adult == 0 { 1 } else { 0 }
    moved = grouping.with_item_at(last, other)
    taken_fit_in_group(rest, moved, adult)
  } else {
    taken_fit_in_group(rest, grouping, adult)
  }
}
