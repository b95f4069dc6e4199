// Why a grouping's groups are no larger than the lists that it was made from, and why tied sets can
// come and go.
part of groups

spec fn is_listed(members: [List<Size>], child: Size, adult: Size) -> Bool {
  adult < members.size and members[adult].has(child)
}

proof fn no_larger(grouping: [Size], adult: Int, group: [Size]) {
  require every child in 0..grouping.size {
    if grouping[child] == adult { group.has(child) }
  }

  claim group_size(grouping, adult) <= group.size
  decreases grouping.size

  if grouping.size > 0 {
    spec last = grouping.size - 1
    if grouping[last] == adult and group.find(last) is some(at) {
      no_larger(grouping[..last], adult, group.without(at))
    } else {
      no_larger(grouping[..last], adult, group)
    }
  }
}

spec fn keeps_sets(puzzle: Puzzle, grouping: [Size]) -> Bool {
  grouping.size == puzzle.children.size and every at, child in puzzle.children {
    every mate in child.tied { mate < grouping.size and grouping[mate] == grouping[at] }
  }
}

// Whether these children, who keep the rules among themselves, could be joined by the child's set.
pub spec fn has_room_for(puzzle: Puzzle, adult: Size, group: [Size], child: Size) -> Bool {
  if not puzzle.is_open(child, adult) { return false }
  size = group.size + puzzle.children[child].tied.size
  size <= puzzle.children[child].limit and is_whole(puzzle, group) and every member in group {
    puzzle.is_open(member, adult)
      and size <= puzzle.children[member].limit
      and not puzzle.children[child].rivals.has(member)
      and every other in group { not puzzle.children[member].rivals.has(other) }
  }
}

pub proof fn set_joins(puzzle: Puzzle, adult: Size, group: [Size], child: Size) {
  require puzzle.is_well_formed(), has_room_for(puzzle, adult, group, child)
  claim fits(puzzle, adult, group + puzzle.children[child].tied)
}

pub proof fn sets_leave(puzzle: Puzzle, adult: Size, group: [Size], leaving: [Size]) {
  require puzzle.has_whole_sets(), fits(puzzle, adult, group), is_whole(puzzle, leaving)
  claim fits(puzzle, adult, group.filter(member => not leaving.has(member)))

  prove every member in group {
    every mate in puzzle.children[member].tied { puzzle.children[mate].tied.has(member) }
  }
}

pub spec fn have_same_children(one: [Size], other: [Size]) -> Bool {
  (every child in one { other.has(child) }) and every child in other { one.has(child) }
}

pub proof fn fits_in_any_order(puzzle: Puzzle, adult: Size, group: [Size], other: [Size]) {
  require fits(puzzle, adult, group), have_same_children(other, group), other.size <= group.size
  claim fits(puzzle, adult, other)
}

pub proof fn set_moves(
  puzzle: Puzzle,
  before: [List<Size>],
  after: [List<Size>],
  child: Size,
  from: Size,
  to: Size,
) {
  require puzzle.has_whole_sets(), are_complete(puzzle, before), child < puzzle.children.size
  require from < before.size, to < before.size, after.size == before.size

  spec tied = puzzle.children[child].tied

  require fits(puzzle, to, before[to] + tied), after[to] == before[to] + tied
  require after[from] == before[from].filter(member => not tied.has(member))
  require every adult in 0..before.size {
    if adult != from and adult != to { after[adult] == before[adult] }
  }

  claim are_complete(puzzle, after)

  sets_leave(puzzle, from, before[from], tied)
}
