// An exhaustive search for a grouping. It makes a choice and explores what follows, and if that's
// nothing, it excludes the choice. Floors are chosen first, since once each group's ratio is
// known, seating does all the rest apart from separating rivals and keeping tied sets whole.
import ./bottlenecks { Bottlenecks }
import ./classes
import ./families
import ./lists { indexes }
import ./packing
import ./puzzle { Choice, Puzzle }
import ./shuffle { Shuffle }
import ./trip { group_size }

pub type Outcome = found(List<Size>) | impossible | undecided

// This many moves of the quick search take about as long as a step of the exhaustive one.
const moves_per_step = 20

// The least that the first turn gets, which is enough to decide a class-sized trip.
const first_turn_steps = 64

// The ways to decide a puzzle, which a turn tries in order.
type Tactic = shuffle | count_families | search | place_families | search_loosened

// The tactics for families don't get better with more steps, so only the first turn has them. The
// count comes after the shuffle, so that a large trip which that solves doesn't pay for it. Placing
// comes after both searches, since moving it up would change the rosters of trips that they solve.
const first_turn: List<Tactic> = [
  :shuffle,
  :count_families,
  :search,
  :place_families,
  :search_loosened,
]

const later_turn: List<Tactic> = [:shuffle, :search, :search_loosened]

// What a choice is about.
type Subject = child(Size) | adult(Size)

type Search {
  bottlenecks: Bottlenecks,
  // The subjects of choices that failed, with the latest last. They're tried first from then on, so
  // that trouble among a few people isn't found anew for each way of grouping all the others.
  troubled: List<Subject> = [],
  steps_left: Int = 0,
}

// It's only undecided if it runs out of `max_turns`.
pub fn solve(puzzle: Puzzle, max_turns: Int? = none) -> Outcome {
  proved require puzzle.is_well_formed()
  claim if result is :undecided { max_turns is not none }
  claim if result is :found(grouping) { puzzle.permits(grouping) }
  claim if result is :impossible { puzzle.has_no_solution() }

  take_turns(puzzle, max_turns, on_wasted_turn: _ => {})
}

// Lets the quick search and the exhaustive one take turns, each twice as long as its last. After a
// turn that decides nothing, it calls `on_wasted_turn` with that turn's steps.
pub fn take_turns(puzzle: Puzzle, max_turns: Int?, on_wasted_turn: fn(Int)) -> Outcome {
  proved require puzzle.is_well_formed()
  claim if result is :undecided { max_turns is not none }
  claim if result is :found(grouping) { puzzle.permits(grouping) }
  claim if result is :impossible { puzzle.has_no_solution() }

  if classes.find_short_of_adults(puzzle) is not none { return :impossible }

  var search = Search.of(puzzle), shuffle = Shuffle(puzzle)
  var turns = 0, steps = max(first_turn_steps, puzzle.groups.size)
  if search.run(puzzle, 1) is :impossible { return :impossible }

  while turns != max_turns {
    for tactic in if turns == 0 { first_turn } else { later_turn } {
      outcome: Outcome = match tactic {
        :shuffle => run_shuffle(edit shuffle, steps)
        :count_families => if families.rules_out(puzzle) { :impossible } else { :undecided }
        :search => search.run(puzzle, steps)
        :place_families => place_families(puzzle)
        :search_loosened => if fails_when_loosened(puzzle, steps) {
          :impossible
        } else {
          :undecided
        }
      }

      if outcome is not :undecided { return outcome }
    }

    on_wasted_turn(steps)
    turns += 1
    steps *= 2
  }

  :undecided
}

// Gives the quick search about as much time as the exhaustive one takes for these steps.
fn run_shuffle(edit shuffle: Shuffle, steps: Int) -> Outcome {
  claim shuffle.puzzle == (old shuffle).puzzle and result is not :impossible
  claim if result is :found(grouping) { shuffle.puzzle.permits(grouping) }

  moves = shuffle.puzzle.children.size + moves_per_step * steps
  if shuffle.run(moves) is some(grouping) { :found(grouping) } else { :undecided }
}

fn place_families(puzzle: Puzzle) -> Outcome {
  claim result is not :impossible
  claim if result is :found(grouping) { puzzle.permits(grouping) }

  grouping = families.propose(puzzle) else return :undecided
  if is_solution(puzzle, grouping) { :found(grouping) } else { :undecided }
}

// Small differences between adults multiply the search, and often have nothing to do with why it
// fails. So this tries without them, and then with only those that leave a child few options.
fn fails_when_loosened(puzzle: Puzzle, steps: Int) -> Bool {
  claim if result { puzzle.has_no_solution() }

  for few in [0, puzzle.groups.size / 4] {
    easier = puzzle.loosened(few)
    var search = Search.of(easier)
    if search.run(easier, steps) is :impossible { return true }
  }

  false
}

fn Search.of(puzzle: Puzzle) -> Search { Search { bottlenecks: Bottlenecks.of(puzzle) } }

fn Search.run(edit self, puzzle: Puzzle, steps: Int) -> Outcome {
  claim if result is :found(grouping) { puzzle.permits(grouping) }
  claim if result is :impossible { puzzle.has_no_solution() }

  // Old troubles would lead each run back into the corner where the last one was stuck.
  @troubled.clear()
  @steps_left = steps
  @explore(puzzle)
}

fn Search.explore(edit self, take puzzle: Puzzle) -> Outcome {
  claim if result is :found(grouping) { (old puzzle).permits(grouping) }
  claim if result is :impossible { (old puzzle).has_no_solution() }

  loop {
    invariant puzzle.keeps_solutions_of(old puzzle) and puzzle.is_within(old puzzle)

    if @steps_left <= 0 { return :undecided }
    @steps_left -= 1
    puzzle.tighten()
    (subject, choice) = match @examine(puzzle) {
      :dead_end => return :impossible
      :solved(grouping) => return :found(grouping)
      :choose(subject, choice) => (subject, choice)
    }

    var narrowed = puzzle
    narrowed.assume(choice)
    outcome = @explore(narrowed)
    if outcome is not :impossible { return outcome }

    puzzle.exclude(choice)
    @troubled.retain(each => each != subject)
    @troubled.push(subject)
  }
}

type Step = dead_end | solved(List<Size>) | choose(Subject, Choice)

fn Search.examine(self, puzzle: Puzzle) -> Step {
  claim if result is :solved(grouping) { puzzle.permits(grouping) }
  claim if result is :dead_end { puzzle.has_no_solution() }

  options = List.filled_by(puzzle.children.size, child => puzzle.options(child))
  if packing.rules_out(puzzle, options) { return :dead_end }

  floors = List.filled_by(puzzle.groups.size, adult => next_floor(puzzle, adult))
  if @bottlenecks.rules_out(puzzle, options, floors.map(floor => floor is not none)) {
    return :dead_end
  }

  @guided_step(puzzle, options, floors) else plain_step(puzzle)
}

// Goes by a seating of everyone. That should always give a step, but it isn't proved to.
fn Search.guided_step(self, puzzle: Puzzle, options: [List<Size>], floors: [Size?]) -> Step? {
  claim if result is some(:solved(grouping)) { puzzle.permits(grouping) }
  claim result is not some(:dead_end)

  grouping = try @bottlenecks.seat_everyone(puzzle, options)
  if is_solution(puzzle, grouping) { return :solved(grouping) }

  for subject in @troubled.reversed() + by_urgency(puzzle, options, grouping) {
    match subject {
      :child(child) => if options[child].size > 1 and options[child].has(grouping[child]) {
        return :choose(subject, :place(child, grouping[child]))
      }
      :adult(adult) => if floors[adult] is some(floor) {
        return :choose(subject, :raise_floor(adult, floor))
      }
    }
  }

  none
}

// A slow step that needs no heuristics, so that a mistake in those can't leave the search with
// none.
fn plain_step(puzzle: Puzzle) -> Step {
  claim if result is :solved(grouping) { puzzle.permits(grouping) }
  claim if result is :dead_end { puzzle.has_no_solution() }

  var forced = List<Size>()
  for child in 0..puzzle.children.size {
    invariant every grouping: List<Size> {
      if puzzle.is_solved_by(grouping) { grouping[..child] == forced }
    }

    match puzzle.options(child) {
      [] => return :dead_end
      [only] => forced.push(only)
      [first, ..] => return :choose(:child(child), :place(child, first))
    }
  }

  if is_solution(puzzle, forced) { :solved(forced) } else { :dead_end }
}

// The adults who are most in demand, and then the children who were seated with a rival or
// away from their tied set.
fn by_urgency(puzzle: Puzzle, options: [List<Size>], grouping: [Size]) -> List<Subject> {
  var demand = List.filled(puzzle.groups.size, 0.0)
  for adults in options {
    for adult in adults { demand[adult] += 1.0 / F64(adults.size) }
  }

  adults = indexes(demand.size).sorted_by(adult => -demand[adult])
  children = indexes(options.size)
    .filter(child => not has_right_company(puzzle, grouping, child))
    .sorted_by(child => (options[child].size, -puzzle.children[child].rivals.size))
  adults.map(adult => Subject.adult(adult)) + children.map(child => Subject.child(child))
}

fn is_solution(puzzle: Puzzle, grouping: [Size]) -> Bool {
  claim result == puzzle.permits(grouping)

  if grouping.size != puzzle.children.size { return false }
  var sizes = List.filled(puzzle.groups.size, 0)
  for child, adult in grouping {
    invariant every each, size in sizes { size == group_size(grouping[..child], each) }

    sizes[adult] += 1
  }

  every child, adult in grouping {
    puzzle.allows(child, adult)
      and sizes[adult] <= puzzle.children[child].limit
      and has_right_company(puzzle, grouping, child)
  }
}

fn has_right_company(puzzle: Puzzle, grouping: [Size], child: Size) -> Bool {
  puzzle.children[child].rivals.all(rival => grouping[rival] != grouping[child])
    and puzzle.children[child].tied.all(mate => grouping[mate] == grouping[child])
}

// The floor that would let a group be as large as its room, unless it already may be.
fn next_floor(puzzle: Puzzle, adult: Size) -> Size? {
  var floor: Size? = none
  for child, each in puzzle.children {
    if each.limit < puzzle.groups[adult].room and puzzle.allows(child, adult) {
      floor = max(each.limit, floor else 0)
    }
  }

  floor
}
