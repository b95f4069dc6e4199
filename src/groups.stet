// A grouping as a list of each adult's children, which is how the quick search and the evening out
// keep it.
import ./puzzle { Puzzle }
import ./trip { group_size }

part proofs/groups

// Whether these children include the whole tied set of each.
pub spec fn is_whole(puzzle: Puzzle, group: [Size]) -> Bool {
  every child in group {
    child < puzzle.children.size and every mate in puzzle.children[child].tied { group.has(mate) }
  }
}

// Whether these children may be this adult's group.
pub spec fn fits(puzzle: Puzzle, adult: Int, group: [Size]) -> Bool {
  is_whole(puzzle, group) and every child in group {
    puzzle.is_open(child, adult)
      and group.size <= puzzle.children[child].limit
      and every other in group { not puzzle.children[child].rivals.has(other) }
  }
}

pub spec fn all_fit(puzzle: Puzzle, members: [List<Size>]) -> Bool {
  members.size == puzzle.groups.size
    and every adult, group in members { fits(puzzle, adult, group) }
}

pub spec fn is_placed(members: [List<Size>], child: Size) -> Bool {
  any group in members { group.has(child) }
}

// Whether every child is in a group, and every group keeps the rules.
pub spec fn are_complete(puzzle: Puzzle, members: [List<Size>]) -> Bool {
  all_fit(puzzle, members) and every child in 0..puzzle.children.size { is_placed(members, child) }
}

pub fn members_of(puzzle: Puzzle, grouping: [Size]) -> List<List<Size>> {
  proved require puzzle.has_whole_sets() and puzzle.permits(grouping)
  claim are_complete(puzzle, result)

  var members = List.filled(puzzle.groups.size, List<Size>())
  for child, adult in grouping {
    invariant every at, group in members {
      group.size == group_size(grouping[..child], at)
        and every member in group { member < child and grouping[member] == at }
    }

    members[adult].push(child)
  }

  members
}

pub fn grouping_of(puzzle: Puzzle, members: [List<Size>]) -> List<Size> {
  proved require puzzle.has_whole_sets() and are_complete(puzzle, members)
  claim puzzle.permits(result)

  var grouping: List<Size> = List.filled(puzzle.children.size, 0)
  for adult, group in members {
    invariant every earlier in 0..adult {
      every child in members[earlier] { is_listed(members, child, grouping[child]) }
    }

    invariant keeps_sets(puzzle, grouping)

    spec before = grouping
    for at, child in group {
      invariant grouping.size == before.size and every each in 0..grouping.size {
        grouping[each] == if group[..at].has(each) { adult } else { before[each] }
      }

      grouping[child] = adult
    }
  }

  prove every child in 0..grouping.size { is_listed(members, child, grouping[child]) }
  prove every adult in 0..members.size { group_size(grouping, adult) <= members[adult].size } by {
    no_larger(grouping, adult, members[adult])
  }

  grouping
}
