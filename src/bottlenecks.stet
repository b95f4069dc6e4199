// Looks for a shortage among the children who are likeliest to have one. Finding it spares the
// search from trying every way to put 31 children in 30 seats. A mistake here can only cost time.
import ./lists { indexes }
import ./puzzle { Puzzle }
import ./seating { Seating }
import ./shortage { Shortage, Tier }

// Each list of children has the strictest first.
pub type Bottlenecks {
  everyone: List<Size>,
  crowds: List<List<Size>>,   // children who depend on the same adults
  cliques: List<List<Size>>,  // children who are all each other's rivals
  clique_of: List<Size>,      // a label for each child, for cliques that don't overlap
}

pub fn Bottlenecks.of(puzzle: Puzzle) -> Bottlenecks {
  everyone = puzzle.strictest_first()
  var crowds = Set.of([everyone]), cliques = Set<List<Size>>()
  for adults in Set.of(puzzle.children.map(child => child.may_join)) {
    crowds.add(everyone.filter(child => every adult, may_join in puzzle.children[child].may_join {
      adults[adult] or not may_join
    }))
  }

  for child in everyone {
    if puzzle.children[child].rivals.is_empty() { continue }
    cliques.add(clique_around(puzzle, child))
  }

  Bottlenecks {
    everyone,
    crowds: crowds.keys().filter(crowd => crowd.size > 1),
    cliques: cliques.keys(),
    clique_of: label_cliques(cliques.keys(), everyone.size),
  }
}

// Greedily adds whichever rival leaves the most candidates.
fn clique_around(puzzle: Puzzle, child: Size) -> List<Size> {
  var clique: List<Size> = [child], candidates = Set.of(puzzle.children[child].rivals)
  loop {
    best = candidates.keys()
        .max_by(each => puzzle.children[each].rivals.count(rival => candidates.has(rival)))
      else break
    clique.push(best)
    candidates = Set.of(puzzle.children[best].rivals.filter(rival => candidates.has(rival)))
  }

  clique.sorted_by(each => (puzzle.children[each].limit, each))
}

// A clique is labeled by one of its children. Large cliques get first pick of those that they
// share.
fn label_cliques(cliques: [List<Size>], child_count: Size) -> List<Size> {
  var clique_of = indexes(child_count), is_taken = List.filled(child_count, false)
  loop {
    largest = cliques.max_by(clique => clique.count(child => not is_taken[child])) else break
    members = largest.filter(child => not is_taken[child])
    if members.size < 2 { break }
    for child in members {
      clique_of[child] = members[0]
      is_taken[child] = true
    }
  }

  clique_of
}

// Fills the groups up to their room, unless there are too few seats. The result may break a ratio
// or put rivals together.
pub fn Bottlenecks.seat_everyone(self, puzzle: Puzzle, options: [List<Size>]) -> List<Size>? {
  var seating = Seating(options, @clique_of, puzzle.groups.map(group => group.room))
  for child in @everyone {
    if not seating.seat(puzzle, child) { return none }
  }

  seating.grouping()
}

// `options` has the adults who are open to each child, and `is_unsettled` marks the adults whose
// ratio is still to be chosen.
pub fn Bottlenecks.rules_out(
  self,
  puzzle: Puzzle,
  options: [List<Size>],
  is_unsettled: [Bool],
) -> Bool {
  claim if result { puzzle.has_no_solution() }

  if @propose(puzzle, options, @everyone, List.filled(is_unsettled.size, false)).rules_out(puzzle) {
    return true
  }

  for crowd in @crowds {
    in_pool = List.filled_by(
      is_unsettled.size,
      adult => is_unsettled[adult] and crowd.any(child => puzzle.allows(child, adult)),
    )
    if in_pool.has(true) and @propose(puzzle, options, crowd, in_pool).rules_out(puzzle) {
      return true
    }
  }

  false
}

fn Bottlenecks.propose(
  self,
  puzzle: Puzzle,
  options: [List<Size>],
  crowd: [Size],
  in_pool: [Bool],
) -> Shortage {
  var tiers = overflow(puzzle, options, crowd, @clique_of, in_pool)
  one_clique: List<Size> = List.filled(options.size, 0)
  members = Set.of(crowd)
  for clique in @cliques {
    if clique.count(child => members.has(child)) < 2 { continue }
    rivals = clique.filter(child => members.has(child))
    tiers.append(overflow(puzzle, options, rivals, one_clique, in_pool))
  }

  tiers.sort_by(tier => tier.limit)
  Shortage { in_pool, tiers }
}

// Seats the children outside the pool, and makes a tier for each limit from those who don't fit and
// those who are in their way. Children who can't join the pool go first, and then the strictest.
fn overflow(
  puzzle: Puzzle,
  options: [List<Size>],
  children: [Size],
  clique_of: [Size],
  in_pool: [Bool],
) -> List<Tier> {
  var seats = puzzle.groups.map(group => group.room)
  for adult, is_in in in_pool {
    if is_in { seats[adult] = 0 }
  }

  var queue = children.map(child => {
    may_join_pool = options[child].any(adult => in_pool[adult])
    (if may_join_pool { puzzle.children[child].limit } else { 1 }, child)
  })

  queue.sort_by(((limit, _)) => limit)

  var seating = Seating(options, clique_of, seats), tiers = List<Tier>()
  for run in queue.chunks_by(((limit, _)) => limit) {
    for (_, child) in run { _ = seating.seat(puzzle, child) }
    if seating.stuck.is_empty() { continue }
    cliques = seating.stuck.keys().group_by(child => clique_of[child]).values()
    tiers.push(Tier { limit: run[0].0, cliques })
  }

  tiers
}
