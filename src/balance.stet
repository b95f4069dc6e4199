// Evens out the sizes of valid groups, by moving children and tied sets from large groups toward
// small ones.
import ./groups { are_complete, fits, grouping_of, members_of, is_whole, set_moves }
import ./lists { indexes }
import ./puzzle { Puzzle }

part proofs/balance

type Groups { puzzle: read Puzzle, members: List<List<Size>> }
  // No move breaks a rule or loses a child.
  claim @puzzle.is_well_formed() and are_complete(@puzzle, @members)

// A child who's tied to no other, and could leave its group. `makes_way_for` is the earlier mover
// who'd take its place.
type Mover { child: Size, from: Size, makes_way_for: Size? }

pub fn even_out(puzzle: Puzzle, grouping: [Size]) -> List<Size> {
  proved require puzzle.is_well_formed() and puzzle.permits(grouping)
  claim puzzle.permits(result)

  var groups = Groups { puzzle, members: members_of(puzzle, grouping) }

  // Each chain of moves, and each move of a tied set, lowers the sum of the squares of the sizes,
  // so this ends.
  loop {
    var has_moved = false
    for size in reverse 2..=(groups.members.map(group => group.size).max() else 0) {
      while groups.shrink_one(size) { has_moved = true }
    }

    for child in 0..puzzle.children.size {
      if groups.is_tied(child) and groups.move_set(child) { has_moved = true }
    }

    if not has_moved { break }
  }

  grouping_of(puzzle, groups.members)
}

// Moves this child's tied set to the smallest group that it may join, if that leaves the two groups
// closer in size.
fn Groups.move_set(edit self, child: Size) -> Bool {
  claim @puzzle == old @puzzle

  tied = @puzzle.children[child].tied
  from = @members.find_where(group => group.has(child)) else panic("every child is in a group")
  target = indexes(@members.size)
      .filter(adult => @members[adult].size + tied.size < @members[from].size)
      .sorted_by(adult => @members[adult].size)
      .first_where(adult => @can_join(child, adult, in_place_of: none))
    else return false
  prove target != from and fits(@puzzle, target, @members[target] + tied)
  spec before = @members
  @members[target].extend(tied)
  @members[from].retain(member => not tied.has(member))
  proof set_moves(@puzzle, before, @members, child, from, target)
  true
}

// Looks for a chain of moves that takes a child from a group of this size, and ends in one that's
// smaller by two or more. The groups along the way each swap one child for another.
fn Groups.shrink_one(edit self, size: Size) -> Bool {
  claim @puzzle == old @puzzle

  smallest_first = indexes(@members.size).sorted_by(adult => @members[adult].size)
  targets = smallest_first.filter(adult => @members[adult].size + 2 <= size)
  if targets.is_empty() { return false }

  var movers = List<Mover>(), is_reached = @members.map(group => group.size == size)
  for adult, group in @members {
    if group.size != size { continue }
    for child in group {
      if @is_tied(child) { continue }
      movers.push(Mover { child, from: adult, makes_way_for: none })
    }
  }

  var at: Size = 0
  while at < movers.size {
    invariant @are_links(movers, is_reached)

    // Try all of one length before making the chains longer, to disturb as few groups as possible.
    end = movers.size
    for target in targets {
      for last in at..end {
        if not is_reached[target] and @can_join(movers[last].child, target, in_place_of: none) {
          @apply(movers, last, target)
          return true
        }
      }
    }

    for earlier in at..end { @extend_chain(edit movers, earlier, edit is_reached) }
    at = end
  }

  false
}

// A group is reached only once, so that no chain changes it twice.
fn Groups.extend_chain(self, edit movers: List<Mover>, at: Size, edit is_reached: List<Bool>) {
  proved require @are_links(movers, is_reached)
  claim @are_links(movers, is_reached)

  child = movers[at].child
  for adult, group in @members {
    if is_reached[adult] { continue }
    for member in group {
      if not @is_tied(member) and @can_join(child, adult, in_place_of: member) {
        movers.push(Mover { child: member, from: adult, makes_way_for: at })
        is_reached[adult] = true
      }
    }
  }
}

fn Groups.is_tied(self, child: Size) -> Bool {
  claim result == not is_single(@puzzle, child)

  @puzzle.children[child].tied.size > 1
}

// Whether the child's tied set could join this group. Only children who aren't tied trade places.
fn Groups.can_join(self, child: Size, adult: Size, in_place_of: Size?) -> Bool {
  proved require if in_place_of is some(leaver) {
    adult < @members.size and @members[adult].has(leaver) and is_single(@puzzle, leaver)
  }

  claim if result {
    has_place(@puzzle, adult, @members[adult], child, in_place_of)
  } by {
    spec staying = @members[adult].filter(member => member != in_place_of)
    prove is_whole(@puzzle, staying)
  }

  claim if result and in_place_of is none {
    fits(@puzzle, adult, @members[adult] + @puzzle.children[child].tied)
  }

  joiner = @puzzle.children[child]
  size = @members[adult].size + joiner.tied.size - Int(in_place_of is not none)

  // `allows` goes last, since on a large trip it's the one that misses the cache.
  size <= joiner.limit
    and @members[adult].all(
      member => member == in_place_of
        or (size <= @puzzle.children[member].limit and not joiner.rivals.has(member))
    )
    and @puzzle.allows(child, adult)
}

fn Groups.apply(edit self, movers: [Mover], last: Size, target: Size) {
  proved require last < movers.size and target < @members.size
  proved require every at in 0..last + 1 {
    is_link(@puzzle, @members, movers, at) and movers[at].from != target
  }

  proved require has_place(@puzzle, target, @members[target], movers[last].child, none)
  claim @puzzle == old @puzzle

  var at = last, adult = target
  loop {
    invariant at <= last and adult < @members.size and are_complete(@puzzle, @members)
    invariant every each in 0..at + 1 {
      is_link(@puzzle, @members, movers, each) and movers[each].from != adult
    }

    invariant fits(@puzzle, adult, @members[adult] + [movers[at].child])

    mover = movers[at]
    spec before = @members
    @members[adult].push(mover.child)
    @members[mover.from].retain(member => member != mover.child)
    proof set_moves(@puzzle, before, @members, mover.child, mover.from, adult)
    adult = mover.from
    at = mover.makes_way_for else return
  }
}
