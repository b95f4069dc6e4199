// A counting argument that a puzzle has no solution. Anything may propose one, since `rules_out`
// checks it from the puzzle alone.
//
// Some adults form a pool. The others are credited with all the children they could take, and the
// pool has to take the rest. Going from the strictest ratio up, each tier says how many of the
// pool's groups must be at least that strict. If that's more than the pool has, nothing works.
import ./lists { are_distinct }
import ./puzzle { Puzzle }
import ./tally { taken, taken_fit_in_group }
import ./trip { group_size }

part proofs/shortage

// Some children, who each have at most this limit or can't join the pool at all. They're divided
// into cliques of rivals, of which a group can take one child each. Most cliques are a single
// child.
pub data Tier { limit: Size, cliques: List<List<Size>> }

pub data Shortage { in_pool: List<Bool>, tiers: List<Tier> }

pub fn Shortage.rules_out(self, puzzle: Puzzle) -> Bool {
  claim if result { puzzle.has_no_solution() }

  if @in_pool.size != puzzle.groups.size { return false }
  pool_size = @in_pool.count(is_in => is_in)

  // At least `strict_groups` of the pool's groups are held to `limit` or less, and together they
  // are at least `lost_seats` short of that limit.
  var limit = 0, strict_groups = 0, lost_seats = 0
  for tier in @tiers {
    invariant every grouping: List<Size> {
      if puzzle.is_solved_by(grouping) {
        strict_groups <= strict_count(puzzle, @in_pool, grouping, limit)
          and lost_seats <= lost_count(puzzle, @in_pool, grouping, limit)
      }
    }

    if tier.limit < max(limit, 1) or not tier.is_accurate(puzzle, @in_pool) { return false }
    lost = lost_seats + (tier.limit - limit) * strict_groups
    needed = max(strict_groups, tier.strict_groups_needed(puzzle, @in_pool, lost))
    prove every grouping: List<Size> {
      if puzzle.is_solved_by(grouping) {
        lost <= lost_count(puzzle, @in_pool, grouping, tier.limit)
          and needed <= strict_count(puzzle, @in_pool, grouping, tier.limit) <= pool_size
      }
    } by {
      next_tier(puzzle, @in_pool, grouping, limit, tier.limit, strict_groups)
    }

    if needed > pool_size { return true }
    limit = tier.limit
    strict_groups = needed
    lost_seats = lost
  }

  false
}

// How many of the pool's groups have to be held to this tier's limit or less.
fn Tier.strict_groups_needed(self, puzzle: Puzzle, in_pool: [Bool], lost_seats: Int) -> Int {
  proved require describes(self, puzzle, in_pool)
  claim every grouping: List<Size> {
    if puzzle.is_solved_by(grouping)
        and lost_seats <= lost_count(puzzle, in_pool, grouping, @limit) {
      result <= strict_count(puzzle, in_pool, grouping, @limit)
    }
  }

  left_over = @cliques.sum(clique => clique.size) - @seats_outside(puzzle, in_pool)
  for_seats = (left_over + lost_seats).ceil_div(@limit)
  for_rivals = left_over.ceil_div(@cliques.size)
  already = already_strict(puzzle, in_pool, @limit)
  prove every grouping: List<Size> {
    if puzzle.is_solved_by(grouping)
        and lost_seats <= lost_count(puzzle, in_pool, grouping, @limit) {
      max(already, max(for_seats, for_rivals)) <= strict_count(puzzle, in_pool, grouping, @limit)
    }
  } by {
    pool_takes_the_rest(self, puzzle, in_pool, grouping)
    small_rooms_are_strict(puzzle, in_pool, grouping, @limit)
  }

  max(already, max(for_seats, for_rivals))
}

fn Tier.is_accurate(self, puzzle: Puzzle, in_pool: [Bool]) -> Bool {
  claim if result and @limit > 0 and in_pool.size == puzzle.groups.size {
    describes(self, puzzle, in_pool)
  }

  not @cliques.is_empty()
    and are_distinct(@cliques.flat_map(clique => clique))
    and @cliques.all(clique => is_accurate_clique(puzzle, in_pool, @limit, clique))
}

fn is_accurate_clique(puzzle: Puzzle, in_pool: [Bool], limit: Size, clique: [Size]) -> Bool {
  claim if result { is_clique_within(puzzle, in_pool, limit, clique) }

  clique.all(
    child => child < puzzle.children.size
      and (puzzle.children[child].limit <= limit or not may_join_pool(puzzle, in_pool, child))
      and clique.all(other => other == child or puzzle.children[child].rivals.has(other))
  ) and are_distinct(clique)
}

fn may_join_pool(puzzle: Puzzle, in_pool: [Bool], child: Size) -> Bool {
  claim result == any adult in 0..in_pool.size { in_pool[adult] and puzzle.is_open(child, adult) }

  for adult, is_in in in_pool {
    if is_in and puzzle.allows(child, adult) { return true }
  }

  false
}

// The most of these children that the adults outside the pool could take.
fn Tier.seats_outside(self, puzzle: Puzzle, in_pool: [Bool]) -> Int {
  proved require in_pool.size == puzzle.groups.size
  claim result == range_list(0, in_pool.size).sum(adult => seats_at(self, puzzle, in_pool, adult))

  var seats = 0
  for adult in 0..in_pool.size {
    if not in_pool[adult] {
      seats += min(@cliques_open_to(puzzle, adult), puzzle.groups[adult].room)
    }
  }

  seats
}

fn Tier.cliques_open_to(self, puzzle: Puzzle, adult: Size) -> Int {
  claim result == @cliques.count(clique => is_open_to(puzzle, clique, adult))

  var count = 0
  for clique in @cliques {
    if clique.any(child => puzzle.allows(child, adult)) { count += 1 }
  }

  count
}

// How many of the pool's groups have no room for more than `limit` children.
fn already_strict(puzzle: Puzzle, in_pool: [Bool], limit: Int) -> Int {
  claim result
    == range_list(0, in_pool.size).count(adult => is_small(puzzle, in_pool, limit, adult))

  var count = 0
  for adult in 0..in_pool.size {
    if in_pool[adult] and puzzle.groups[adult].room <= limit { count += 1 }
  }

  count
}
