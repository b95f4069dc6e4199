// Why a chain of moves leaves every group within the rules.
part of balance

spec fn is_single(puzzle: Puzzle, child: Size) -> Bool {
  child < puzzle.children.size and puzzle.children[child].tied == [child]
}

// Whether the child's tied set could join this group, once the one whose place it takes had left.
spec fn has_place(puzzle: Puzzle, adult: Size, group: [Size], child: Size, leaver: Size?) -> Bool {
  child < puzzle.children.size
    and fits(puzzle, adult, group.filter(member => member != leaver) + puzzle.children[child].tied)
}

// Whether a mover is in its group, and could be replaced there by the one that it makes way for.
// That one's own chain doesn't pass through the group.
spec fn is_link(puzzle: Puzzle, members: [List<Size>], movers: [Mover], at: Int) -> Bool {
  if not (0 <= at < movers.size) { return false }
  Mover { child, from, makes_way_for } = movers[at]
  if from >= members.size or not members[from].has(child) or not is_single(puzzle, child) {
    return false
  }

  earlier = makes_way_for else return true
  earlier < at
    and has_place(puzzle, from, members[from], movers[earlier].child, child)
    and every each in 0..earlier + 1 { movers[each].from != from }
}

spec fn Groups.are_links(self, movers: [Mover], is_reached: [Bool]) -> Bool {
  is_reached.size == @members.size and every at in 0..movers.size {
    is_link(@puzzle, @members, movers, at) and is_reached[movers[at].from]
  }
}
