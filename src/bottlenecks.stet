// Looks for a shortage among the children who are likeliest to have one. Finding it spares the
// search from trying every way to put 31 children in 30 seats. A mistake here can only cost time.
import ./puzzle { Puzzle, indexes }
import ./seating { Seating }
import ./shortage { Shortage, Tier }

// Each list of children has the strictest first.
pub type Bottlenecks {
  everyone: List<Size>,
  crowds: List<List<Size>>,   // children who depend on the same adults
  cliques: List<List<Size>>,  // children who are all each other's rivals
}

pub fn Bottlenecks.of(puzzle: Puzzle) -> Bottlenecks {
  everyone = indexes(puzzle.children.size).sorted_by(child => puzzle.children[child].limit)
  var crowds = Set.of([everyone]), cliques = Set<List<Size>>()
  for adults in Set.of(puzzle.children.map(child => child.may_join)) {
    crowds.add(everyone.filter(child => every adult, may_join in puzzle.children[child].may_join {
      adults[adult] or not may_join
    }))
  }

  for child in everyone {
    if puzzle.children[child].rivals.is_empty() { continue }
    cliques.add(clique_around(puzzle, child))
  }

  Bottlenecks {
    everyone,
    crowds: crowds.keys().filter(crowd => crowd.size > 1),
    cliques: cliques.keys(),
  }
}

// Greedily adds whichever rival leaves the most candidates.
fn clique_around(puzzle: Puzzle, child: Size) -> List<Size> {
  var clique: List<Size> = [child], candidates = Set.of(puzzle.children[child].rivals)
  loop {
    best = candidates.keys()
        .max_by(each => puzzle.children[each].rivals.count(rival => candidates.has(rival)))
      else break
    clique.push(best)
    candidates = Set.of(puzzle.children[best].rivals.filter(rival => candidates.has(rival)))
  }

  clique.sorted_by(each => (puzzle.children[each].limit, each))
}

// `options` has the adults who are open to each child, and `is_unsettled` marks the adults whose
// ratio is still to be chosen.
pub fn Bottlenecks.rule_out(
  self,
  puzzle: Puzzle,
  options: [List<Size>],
  is_unsettled: [Bool],
) -> Bool {
  if @propose(puzzle, options, @everyone, List.filled(is_unsettled.size, false)).rules_out(puzzle) {
    return true
  }

  for crowd in @crowds {
    in_pool = List.filled_by(
      is_unsettled.size,
      adult => is_unsettled[adult] and crowd.any(child => puzzle.allows(child, adult)),
    )
    if in_pool.has(true) and @propose(puzzle, options, crowd, in_pool).rules_out(puzzle) {
      return true
    }
  }

  false
}

fn Bottlenecks.propose(
  self,
  puzzle: Puzzle,
  options: [List<Size>],
  crowd: [Size],
  in_pool: [Bool],
) -> Shortage {
  var tiers = overflow(puzzle, options, crowd, in_pool, are_rivals: false)
  members = Set.of(crowd)
  for clique in @cliques {
    if clique.count(child => members.has(child)) < 2 { continue }
    rivals = clique.filter(child => members.has(child))
    tiers.append(overflow(puzzle, options, rivals, in_pool, are_rivals: true))
  }

  tiers.sort_by(tier => tier.limit)
  Shortage { in_pool, tiers }
}

// Seats the children outside the pool, and makes a tier for each limit from those who don't fit and
// those who are in their way. Children who can't join the pool go first, and then the strictest.
fn overflow(
  puzzle: Puzzle,
  options: [List<Size>],
  children: [Size],
  in_pool: [Bool],
  are_rivals: Bool,
) -> List<Tier> {
  var seating = Seating(List.filled_by(in_pool.size, adult => if in_pool[adult] {
    0
  } else if are_rivals {
    1
  } else {
    puzzle.groups[adult].room
  }))

  var queue = children.map(child => {
    may_join_pool = options[child].any(adult => in_pool[adult])
    (if may_join_pool { puzzle.children[child].limit } else { 1 }, child)
  })

  queue.sort_by(((limit, _)) => limit)

  var tiers = List<Tier>(), unseated = List<Size>()
  for run in queue.chunks_by(((limit, _)) => limit) {
    for (_, child) in run {
      if not seating.seat(puzzle, options, child) { unseated.push(child) }
    }

    if unseated.is_empty() { continue }
    tiers.push(Tier {
      limit: run[0].0,
      children: (unseated + seating.stuck()).sorted(),
      are_rivals,
    })
  }

  tiers
}
