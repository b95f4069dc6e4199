// A quick search that can find a grouping but never rule one out. Each child without a group pushes
// into the one where it turns out the least. A child who's often turned out gains weight, so the
// hard cases end up staying put while the easy ones move around them. A tied set comes and goes as
// one.
import random
import ./groups {
  all_fit, fits, fits_in_any_order, grouping_of, have_same_children, is_placed, is_whole, set_joins,
  sets_leave,
}
import ./lists { indexes }
import ./puzzle { Puzzle }

pub type Shuffle {
  pub readonly puzzle: read Puzzle,
  members: List<List<Size>>,
  waiting: List<Size>,
  weights: List<Int>,
  rng: random.Rng,
}
  // Every group keeps the rules at all times, and no child is ever lost.
  claim @puzzle.is_well_formed() and all_fit(@puzzle, @members)
  claim every group in @members { group.all_distinct(child => child) }
  claim every child in 0..@puzzle.children.size {
    @waiting.has(child) or is_placed(@members, child)
  }

pub fn Shuffle.new(puzzle: Puzzle) -> Shuffle {
  proved require puzzle.is_well_formed()
  claim result.puzzle == puzzle

  // The last goes first. Tied sets are hard to fit in afterward, so they go before others who are
  // as strict, and after the children who have only one adult.
  has_sets = puzzle.children.any(child => child.tied.size > 1)
  waiting = indexes(puzzle.children.size).sorted_by(at => {
    child = puzzle.children[at]
    (has_sets and child.may_join.count(may => may) == 1, -child.limit, child.tied.size)
  })

  Shuffle {
    puzzle,
    members: List.filled(puzzle.groups.size, []),
    waiting,
    weights: List.filled(puzzle.children.size, 1),
    rng: random.new(1),  // The seed is fixed, so that the same files give the same rosters.
  }
}

// Makes up to this many more moves, and returns the grouping once nobody is waiting.
pub fn Shuffle.run(edit self, moves: Int) -> List<Size>? {
  claim @puzzle == old @puzzle
  claim if result is some(grouping) { @puzzle.permits(grouping) }

  for _ in 0..moves {
    if @waiting.is_empty() { break }
    @push_in_next()
  }

  if not @waiting.is_empty() { return none }
  grouping_of(@puzzle, @members)
}

fn Shuffle.push_in_next(edit self) {
  claim @puzzle == old @puzzle

  child = @waiting[@waiting.size - 1]
  tied = @puzzle.children[child].tied
  var best: (Size, List<Size>)? = none, best_rank = (Int.max_value(), false, 0, 0)
  for adult in @puzzle.options(child) {
    invariant if best is some((chosen, leaving)) { @makes_room(chosen, child, leaving) }

    turned_out = @cheapest_to_turn_out(adult, child)

    // Among equals, prefer a group that's strict already, to leave the others free to grow.
    tightens = @members[adult].all(member => @limit(member) > @limit(child))

    // If a tied set makes a group strict, the emptiest has the most seats left for others like it.
    crowding = if tightens and tied.size > 1 { @members[adult].size } else { 0 }
    rank = (@weight_of(turned_out), tightens, crowding, @rng.below(1 << 30))
    if rank < best_rank {
      best = (adult, turned_out)
      best_rank = rank
    }
  }

  (adult, turned_out) = best else return
  _ = @waiting.pop()
  if tied.size > 1 { @waiting.retain(each => not tied.has(each)) }
  @members[adult].retain(member => not turned_out.has(member))
  spec planned = @members[adult] + tied
  add_to(edit @members[adult], tied)
  proof fits_in_any_order(@puzzle, adult, planned, @members[adult])
  @waiting.extend(turned_out)
  if not turned_out.is_empty() {
    for mate in tied { @weights[mate] += 1 }
  }
}

// Adds those who aren't in the group already.
fn add_to(edit group: List<Size>, joining: [Size]) {
  proved require group.all_distinct(child => child) and joining.all_distinct(child => child)
  claim group.all_distinct(child => child) and group.size <= (old group).size + joining.size
  claim have_same_children(group, old group + joining)

  group.retain(member => not joining.has(member))
  group.extend(joining)
}

// Whether the child's tied set could join this adult's group once these others had left.
spec fn Shuffle.makes_room(self, adult: Size, child: Size, leaving: [Size]) -> Bool {
  adult < @members.size
    and fits(
      @puzzle,
      adult,
      @members[adult].filter(member => not leaving.has(member)) + @puzzle.children[child].tied,
    )
}

// Who has to leave for this child's tied set to join: its rivals, and enough others to keep the
// ratio.
fn Shuffle.cheapest_to_turn_out(self, adult: Size, child: Size) -> List<Size> {
  proved require @puzzle.is_open(child, adult)
  claim @makes_room(adult, child, result)

  rivals = @puzzle.children[child].rivals
  var others = @members[adult].filter(member => not rivals.has(member))
  proof sets_leave(@puzzle, adult, @members[adult], rivals)
  prove every member in others { @members[adult].has(member) and not rivals.has(member) }
  joining = @puzzle.children[child].tied.size
  largest = min(others.size + joining, @limit(child))
  if others.size + joining <= largest and others.all(member => @limit(member) >= largest) {
    return @all_but(adult, child, others)
  }

  // Try each size that's someone's limit, keeping the heaviest children who can be in such a group.
  others.sort_by(member => -@weights[member])
  prove is_whole(@puzzle, others)
  var sizes = [largest] + others.map(member => @limit(member)).filter(limit => limit < largest)
  sizes.sort()
  sizes.dedup()
  var staying = List<Size>()
  for size in sizes {
    invariant @may_stay(adult, child, staying)

    lenient = others.filter(member => @limit(member) >= size)
    prove every member in lenient {
      every mate in @puzzle.children[member].tied {
        others.has(mate) and @puzzle.children[mate].limit >= size
      }
    }

    kept = @first_sets(lenient, seats: size - joining)
    if @weight_of(kept) >= @weight_of(staying) { staying = kept }
  }

  @all_but(adult, child, staying)
}

// Whether these members of the group could stay if the child's tied set joined it.
spec fn Shuffle.may_stay(self, adult: Size, child: Size, staying: [Size]) -> Bool {
  if adult >= @members.size or not @puzzle.is_open(child, adult) { return false }
  joiner = @puzzle.children[child]
  size = staying.size + joiner.tied.size
  size <= joiner.limit and is_whole(@puzzle, staying) and every member in staying {
    @members[adult].has(member)
      and not joiner.rivals.has(member)
      and size <= @puzzle.children[member].limit
  }
}

// The members who have to leave, if these ones stay.
fn Shuffle.all_but(self, adult: Size, child: Size, staying: [Size]) -> List<Size> {
  proved require @may_stay(adult, child, staying)
  claim @makes_room(adult, child, result)

  leaving = @members[adult].filter(member => not staying.has(member))
  spec remaining = @members[adult].filter(member => not leaving.has(member))
  proof pigeonhole(remaining, member => member, staying)
  proof set_joins(@puzzle, adult, remaining, child)
  leaving
}

// Goes through these children, and picks each one's tied set if there are still seats for it.
fn Shuffle.first_sets(self, children: [Size], seats: Int) -> List<Size> {
  proved require is_whole(@puzzle, children)
  claim result.size <= max(seats, 0) and is_whole(@puzzle, result)
  claim every child in result { children.has(child) }

  var picked = List<Size>()
  picked.reserve(children.size)
  for child in children {
    if picked.size >= seats { break }
    tied = @puzzle.children[child].tied
    if picked.size + tied.size <= seats and (tied.size == 1 or not picked.has(child)) {
      picked.extend(tied)
    }
  }

  picked
}

fn Shuffle.limit(self, child: Size) -> Size { @puzzle.children[child].limit }
fn Shuffle.weight_of(self, children: [Size]) -> Int { children.sum(child => @weights[child]) }
