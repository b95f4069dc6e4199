// A counting argument that a puzzle has no solution. Anything may propose one, since `rules_out`
// checks it from the puzzle alone.
//
// Some adults form a pool. The others are credited with all the children they could take, and the
// pool has to take the rest. Going from the strictest ratio up, each tier says how many of the
// pool's groups must be at least that strict. If that's more than the pool has, nothing works.
import ./puzzle { Puzzle }

// Some children, who each have at most this limit or can't join the pool at all. They're divided
// into cliques of rivals, of which a group can take one child each. Most cliques are a single
// child.
pub data Tier { limit: Size, cliques: List<List<Size>> }

pub data Shortage { in_pool: List<Bool>, tiers: List<Tier> }

pub fn Shortage.rules_out(self, puzzle: Puzzle) -> Bool {
  if @in_pool.size != puzzle.groups.size { return false }
  pool_size = @in_pool.count(is_in => is_in)

  // At least `strict_groups` of the pool's groups are held to `limit` or less, and together they
  // are at least `lost_seats` short of that limit.
  var limit = 0, strict_groups = 0, lost_seats = 0
  for tier in @tiers {
    if tier.limit < max(limit, 1) or not tier.is_accurate(puzzle, @in_pool) { return false }
    lost_seats += (tier.limit - limit) * strict_groups
    limit = tier.limit

    left_over = tier.cliques.sum(clique => clique.size) - tier.seats_outside(puzzle, @in_pool)
    for_seats = (left_over + lost_seats).ceil_div(limit)
    for_rivals = left_over.ceil_div(tier.cliques.size)
    strict_groups =
      max(max(for_seats, for_rivals), max(strict_groups, already_strict(puzzle, @in_pool, limit)))
    if strict_groups > pool_size { return true }
  }

  false
}

fn Tier.is_accurate(self, puzzle: Puzzle, in_pool: [Bool]) -> Bool {
  var seen = Set<Size>()
  for clique in @cliques {
    for child in clique {
      if child >= puzzle.children.size or seen.has(child) { return false }
      seen.add(child)
      if puzzle.children[child].limit > @limit and may_join_pool(puzzle, in_pool, child) {
        return false
      }

      if not clique.all(other => other == child or puzzle.children[child].rivals.has(other)) {
        return false
      }
    }
  }

  not @cliques.is_empty()
}

fn may_join_pool(puzzle: Puzzle, in_pool: [Bool], child: Size) -> Bool {
  any adult in 0..in_pool.size { in_pool[adult] and puzzle.allows(child, adult) }
}

// The most of these children that the adults outside the pool could take.
fn Tier.seats_outside(self, puzzle: Puzzle, in_pool: [Bool]) -> Int {
  var seats = 0
  for adult in 0..in_pool.size {
    if in_pool[adult] { continue }
    cliques = @cliques.count(clique => clique.any(child => puzzle.allows(child, adult)))
    seats += min(cliques, puzzle.groups[adult].room)
  }

  seats
}

// How many of the pool's groups have no room for more than `limit` children.
fn already_strict(puzzle: Puzzle, in_pool: [Bool], limit: Int) -> Int {
  var count = 0
  for adult in 0..in_pool.size {
    if in_pool[adult] and puzzle.groups[adult].room <= limit { count += 1 }
  }

  count
}
