// A quick search that can find a grouping but never rule one out. Each child without a group pushes
// into the one where it turns out the least. A child who's often turned out gains weight, so the
// hard cases end up staying put while the easy ones move around them.
import random
import ./puzzle { Puzzle, indexes }

pub type Shuffle {
  puzzle: read Puzzle,
  members: List<List<Size>>,  // every group keeps the rules at all times
  waiting: List<Size>,
  weights: List<Int>,
  rng: random.Rng,
}

pub fn Shuffle.new(puzzle: Puzzle) -> Shuffle {
  Shuffle {
    puzzle,
    members: List.filled(puzzle.groups.size, []),
    waiting: indexes(puzzle.children.size).sorted_by(child => -puzzle.children[child].limit),
    weights: List.filled(puzzle.children.size, 1),
    rng: random.new(1),  // The seed is fixed, so that the same files give the same rosters.
  }
}

// Makes up to this many more moves, and returns the grouping once nobody is waiting.
pub fn Shuffle.run(edit self, moves: Int) -> List<Size>? {
  for _ in 0..moves {
    child = @waiting.pop() else break
    @push_in(child)
  }

  if not @waiting.is_empty() { return none }
  var grouping: List<Size> = List.filled(@puzzle.children.size, 0)
  for adult, group in @members {
    for child in group { grouping[child] = adult }
  }

  grouping
}

fn Shuffle.push_in(edit self, child: Size) {
  var best: (Size, List<Size>)? = none, best_rank = (Int.max_value(), false, 0)
  for adult in @puzzle.options(child) {
    turned_out = @cheapest_to_turn_out(adult, child)

    // Among equals, prefer a group that's strict already, to leave the others free to grow.
    tightens = @members[adult].all(member => @limit(member) > @limit(child))
    rank = (@weight_of(turned_out), tightens, @rng.below(1 << 30))
    if rank < best_rank {
      best = (adult, turned_out)
      best_rank = rank
    }
  }

  (adult, turned_out) = best else {
    @waiting.push(child)
    return
  }

  @members[adult].retain(member => not turned_out.has(member))
  @members[adult].push(child)
  @waiting.extend(turned_out)
  if not turned_out.is_empty() { @weights[child] += 1 }
}

// Who has to leave for this child to join: its rivals, and enough others to keep the ratio.
fn Shuffle.cheapest_to_turn_out(self, adult: Size, child: Size) -> List<Size> {
  rivals = @puzzle.children[child].rivals
  var others = @members[adult].filter(member => not rivals.has(member))
  largest = min(others.size + 1, @limit(child))
  if others.size < largest and others.all(member => @limit(member) >= largest) {
    return @members[adult].filter(member => rivals.has(member))
  }

  // Try each size that's someone's limit, keeping the heaviest children who can be in such a group.
  others.sort_by(member => -@weights[member])
  var sizes = [largest] + others.map(member => @limit(member)).filter(limit => limit < largest)
  sizes.sort()
  sizes.dedup()
  var staying = List<Size>()
  for size in sizes {
    var kept = others.filter(member => @limit(member) >= size)
    kept.truncate(size - 1)
    if @weight_of(kept) >= @weight_of(staying) { staying = kept }
  }

  @members[adult].filter(member => not staying.has(member))
}

fn Shuffle.limit(self, child: Size) -> Size { @puzzle.children[child].limit }
fn Shuffle.weight_of(self, children: [Size]) -> Int { children.sum(child => @weights[child]) }
