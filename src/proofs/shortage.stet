// Why a shortage leaves no solution. Each fact is shown for one adult, and then summed.
part of shortage

spec fn is_clique_within(puzzle: Puzzle, in_pool: [Bool], limit: Int, clique: [Size]) -> Bool {
  clique.all_distinct(child => child) and every child in clique {
    child < puzzle.children.size
      and (puzzle.children[child].limit <= limit
        or not any adult in 0..in_pool.size { in_pool[adult] and puzzle.is_open(child, adult) })
      and every other in clique { other == child or puzzle.children[child].rivals.has(other) }
  }
}

spec fn describes(tier: Tier, puzzle: Puzzle, in_pool: [Bool]) -> Bool {
  in_pool.size == puzzle.groups.size
    and tier.limit > 0
    and tier.cliques.size > 0
    and tier.cliques.flat_map(clique => clique).all_distinct(child => child)
    and every clique in tier.cliques { is_clique_within(puzzle, in_pool, tier.limit, clique) }
}

spec fn is_pooled(puzzle: Puzzle, in_pool: [Bool], adult: Int) -> Bool {
  0 <= adult < in_pool.size and adult < puzzle.groups.size and in_pool[adult]
}

spec fn is_small(puzzle: Puzzle, in_pool: [Bool], limit: Int, adult: Int) -> Bool {
  is_pooled(puzzle, in_pool, adult) and puzzle.groups[adult].room <= limit
}

// 1 for a group in the pool that its room or one of its children holds to `limit`, and otherwise 0.
spec fn strict_at(
  puzzle: Puzzle,
  in_pool: [Bool],
  grouping: [Size],
  limit: Int,
  adult: Int,
) -> Int {
  has_strict_child = any child in 0..min(grouping.size, puzzle.children.size) {
    grouping[child] == adult and puzzle.children[child].limit <= limit
  }

  Int(
    is_small(puzzle, in_pool, limit, adult)
      or (is_pooled(puzzle, in_pool, adult) and has_strict_child)
  )
}

spec fn lost_at(puzzle: Puzzle, in_pool: [Bool], grouping: [Size], limit: Int, adult: Int) -> Int {
  if strict_at(puzzle, in_pool, grouping, limit, adult) == 1 {
    limit - group_size(grouping, adult)
  } else {
    0
  }
}

spec fn strict_count(puzzle: Puzzle, in_pool: [Bool], grouping: [Size], limit: Int) -> Int {
  claim result >= 0

  range_list(0, in_pool.size).sum(adult => strict_at(puzzle, in_pool, grouping, limit, adult))
}

spec fn lost_count(puzzle: Puzzle, in_pool: [Bool], grouping: [Size], limit: Int) -> Int {
  claim if puzzle.is_solved_by(grouping) { result >= 0 }

  range_list(0, in_pool.size).sum(adult => lost_at(puzzle, in_pool, grouping, limit, adult))
}

spec fn is_open_to(puzzle: Puzzle, clique: [Size], adult: Int) -> Bool {
  any child in clique { puzzle.is_open(child, adult) }
}

spec fn seats_at(tier: Tier, puzzle: Puzzle, in_pool: [Bool], adult: Int) -> Int {
  if not (0 <= adult < puzzle.groups.size) or is_pooled(puzzle, in_pool, adult) { return 0 }
  min(tier.cliques.count(clique => is_open_to(puzzle, clique, adult)), puzzle.groups[adult].room)
}

proof fn one_from_a_clique(puzzle: Puzzle, clique: [Size], grouping: [Size], adult: Size) {
  require puzzle.is_solved_by(grouping), clique.all_distinct(child => child)
  require every child in clique {
    child < puzzle.children.size
      and every other in clique { other == child or puzzle.children[child].rivals.has(other) }
  }

  claim taken(clique, grouping, adult) <= Int(is_open_to(puzzle, clique, adult))
  decreases clique.size

  last = clique.last() else return
  rest = clique[..clique.size - 1]
  one_from_a_clique(puzzle, rest, grouping, adult)
  if grouping[last] == adult {
    prove every other in rest { grouping[other] != adult }
    prove taken(rest, grouping, adult) == 0
  }
}

proof fn one_from_each_clique(
  puzzle: Puzzle,
  in_pool: [Bool],
  limit: Int,
  cliques: [List<Size>],
  grouping: [Size],
  adult: Size,
) {
  require puzzle.is_solved_by(grouping)
  require every clique in cliques { is_clique_within(puzzle, in_pool, limit, clique) }
  claim taken(cliques.flat_map(clique => clique), grouping, adult)
    <= cliques.count(clique => is_open_to(puzzle, clique, adult))
  decreases cliques.size

  last = cliques.last() else return
  one_from_each_clique(puzzle, in_pool, limit, cliques[..cliques.size - 1], grouping, adult)
  one_from_a_clique(puzzle, last, grouping, adult)
}

proof fn each_child_is_taken_once(children: [Size], grouping: [Size], adults: Int) {
  require adults >= 0,
    every child in children { child < grouping.size and grouping[child] < adults }
  claim range_list(0, adults).sum(adult => taken(children, grouping, adult)) == children.size
  decreases children.size

  last = children.last() else return
  rest = children[..children.size - 1]
  each_child_is_taken_once(rest, grouping, adults)
  sum_differs_at(
    range_list(0, adults),
    grouping[last],
    adult => taken(children, grouping, adult),
    adult => taken(rest, grouping, adult),
  )
}

proof fn one_adult_takes(
  tier: Tier,
  puzzle: Puzzle,
  in_pool: [Bool],
  grouping: [Size],
  adult: Size,
) {
  require describes(tier, puzzle, in_pool), puzzle.is_solved_by(grouping), adult < in_pool.size

  spec children = tier.cliques.flat_map(clique => clique)
  spec extra = taken(children, grouping, adult) - seats_at(tier, puzzle, in_pool, adult)
  spec strict = strict_at(puzzle, in_pool, grouping, tier.limit, adult)
  claim extra + lost_at(puzzle, in_pool, grouping, tier.limit, adult) <= tier.limit * strict
  claim extra <= tier.cliques.size * strict

  taken_fit_in_group(children, grouping, adult)
  one_from_each_clique(puzzle, in_pool, tier.limit, tier.cliques, grouping, adult)
}

proof fn first_adults_take(
  tier: Tier,
  puzzle: Puzzle,
  in_pool: [Bool],
  grouping: [Size],
  count: Size,
) {
  require describes(tier, puzzle, in_pool), puzzle.is_solved_by(grouping), count <= in_pool.size

  spec children = tier.cliques.flat_map(clique => clique)
  spec adults = range_list(0, count)
  spec extra = adults.sum(adult => taken(children, grouping, adult))
    - adults.sum(adult => seats_at(tier, puzzle, in_pool, adult))
  spec strict = adults.sum(adult => strict_at(puzzle, in_pool, grouping, tier.limit, adult))
  spec lost = adults.sum(adult => lost_at(puzzle, in_pool, grouping, tier.limit, adult))
  claim extra + lost <= tier.limit * strict
  claim extra <= tier.cliques.size * strict

  decreases count

  if count == 0 { return }
  first_adults_take(tier, puzzle, in_pool, grouping, count - 1)
  one_adult_takes(tier, puzzle, in_pool, grouping, count - 1)
}

proof fn sizes_add_up(cliques: [List<Size>]) {
  claim cliques.flat_map(clique => clique).size == cliques.sum(clique => clique.size)
}

proof fn pool_takes_the_rest(tier: Tier, puzzle: Puzzle, in_pool: [Bool], grouping: [Size]) {
  require describes(tier, puzzle, in_pool), puzzle.is_solved_by(grouping)

  spec left_over = tier.cliques.sum(clique => clique.size)
    - range_list(0, in_pool.size).sum(adult => seats_at(tier, puzzle, in_pool, adult))
  spec strict = strict_count(puzzle, in_pool, grouping, tier.limit)
  claim left_over + lost_count(puzzle, in_pool, grouping, tier.limit) <= tier.limit * strict
  claim left_over <= tier.cliques.size * strict

  spec children = tier.cliques.flat_map(clique => clique)
  sizes_add_up(tier.cliques)
  first_adults_take(tier, puzzle, in_pool, grouping, in_pool.size)
  each_child_is_taken_once(children, grouping, in_pool.size)
}

proof fn small_rooms_are_strict(puzzle: Puzzle, in_pool: [Bool], grouping: [Size], limit: Int) {
  claim range_list(0, in_pool.size).count(adult => is_small(puzzle, in_pool, limit, adult))
    <= strict_count(puzzle, in_pool, grouping, limit)
}

// A group that's held to one limit is short of a higher one by the difference as well.
proof fn next_tier(
  puzzle: Puzzle,
  in_pool: [Bool],
  grouping: [Size],
  low: Int,
  high: Int,
  at_least: Int,
) {
  require puzzle.is_solved_by(grouping), low <= high, in_pool.size == puzzle.groups.size
  require at_least <= strict_count(puzzle, in_pool, grouping, low)
  claim at_least <= strict_count(puzzle, in_pool, grouping, high) <= in_pool.count(is_in => is_in)
  claim lost_count(puzzle, in_pool, grouping, low) + (high - low) * at_least
    <= lost_count(puzzle, in_pool, grouping, high)

  next_tier_for_first(puzzle, in_pool, grouping, low, high, in_pool.size)
}

proof fn next_tier_for_first(
  puzzle: Puzzle,
  in_pool: [Bool],
  grouping: [Size],
  low: Int,
  high: Int,
  count: Size,
) {
  require puzzle.is_solved_by(grouping), low <= high, count <= in_pool.size

  spec adults = range_list(0, count)
  spec strict = adults.sum(adult => strict_at(puzzle, in_pool, grouping, low, adult))
  claim strict
    <= adults.sum(adult => strict_at(puzzle, in_pool, grouping, high, adult))
    <= in_pool[..count].count(is_in => is_in)
  claim adults.sum(adult => lost_at(puzzle, in_pool, grouping, low, adult)) + (high - low) * strict
    <= adults.sum(adult => lost_at(puzzle, in_pool, grouping, high, adult))

  decreases count

  if count > 0 {
    next_tier_for_first(puzzle, in_pool, grouping, low, high, count - 1)
  }
}
