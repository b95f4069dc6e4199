// Counts the adults that classes need. A class here is any set of children who can't share a group
// with a child of another class, so each class needs adults of its own. The rules don't name
// classes, and they're found from the separations. Aides and their students are set aside first.
import ./lists { are_distinct, indexes }
import ./puzzle { Puzzle }
import ./tally { seated, taken, taken_fit_in_group }

part proofs/classes

// Its children, with the strictest first.
pub type Class = List<Size>

// Who's left once the aides and their students are set aside.
type Rest { children: Set<Size>, adults: Size }

// Looks for classes who need more adults than there are.
pub fn find_short_of_adults(puzzle: Puzzle) -> List<Class>? {
  claim if result is not none { puzzle.has_no_solution() }

  classes = try propose(puzzle)
  if rules_out(puzzle, classes) { classes } else { none }
}

// If some classes are short of adults, gives pairs of rivals who are enough to make them so.
pub fn pairs_to_blame(puzzle: Puzzle) -> Set<(Size, Size)>? {
  var pairs = Set<(Size, Size)>(), earlier = List<Size>()
  for class in trimmed(puzzle, try find_short_of_adults(puzzle)) {
    children = class.filter(child => not goes_alone(puzzle, child))
    for child in children { pairs.extend(earlier.map(other => (other, child))) }
    earlier.append(children)
  }

  pairs
}

// Leaves out each child without whom the classes are still short of adults.
fn trimmed(puzzle: Puzzle, take classes: List<Class>) -> List<Class> {
  available = without_aides(puzzle).adults
  var needed = total_needed(puzzle, classes)
  for edit class in classes {
    for spare in copy class {
      smaller = class.filter(child => child != spare)
      saved = adults_needed(puzzle, class) - adults_needed(puzzle, smaller)
      if needed - saved > available {
        needed -= saved
        class = smaller
      }
    }
  }

  classes
}

// Goes by the puzzle alone, so that a mistake in finding the classes can only cost time.
fn rules_out(puzzle: Puzzle, classes: [Class]) -> Bool {
  claim if result { puzzle.has_no_solution() }

  var counted = List<Size>(), needed = 0
  for class in classes {
    invariant every grouping: List<Size> {
      if puzzle.is_solved_by(grouping) { take_up(counted, grouping, needed) }
    }

    if not is_class(puzzle, class, counted) { return false }
    adults = adults_needed(puzzle, class)
    prove every grouping: List<Size> {
      if puzzle.is_solved_by(grouping) { take_up(counted + class, grouping, needed + adults) }
    } by {
      adults_add_up(puzzle, class, counted, grouping, adults, needed)
    }

    needed += adults
    counted.extend(class)
  }

  available = adults_open_to(puzzle, counted)
  prove every grouping: List<Size> {
    if puzzle.is_solved_by(grouping) { needed <= available.size }
  } by {
    no_more_than_there_are(puzzle, counted, grouping, needed, available)
  }

  needed > available.size
}

fn adults_open_to(puzzle: Puzzle, children: [Size]) -> List<Size> {
  claim has_all_open_to(result, puzzle, children)

  indexes(puzzle.groups.size).filter(adult => children.any(child => puzzle.allows(child, adult)))
}

fn is_class(puzzle: Puzzle, class: [Size], others: [Size]) -> Bool {
  claim if result {
    is_in_order(puzzle, class) and are_apart(puzzle, class, others)
  }

  class.all(child => child < puzzle.children.size)
    and are_distinct(class)
    and class.map(child => puzzle.children[child].limit).is_sorted()
    and class.all(child => others.all(other => is_kept_from(puzzle, child, other)))
}

fn is_kept_from(puzzle: Puzzle, child: Size, other: Size) -> Bool {
  puzzle.children[child].rivals.has(other) or (goes_alone(puzzle, child) and other != child)
}

fn goes_alone(puzzle: Puzzle, child: Size) -> Bool { puzzle.children[child].limit == 1 }

fn adults_needed(puzzle: Puzzle, class: [Size]) -> Int {
  claim every grouping: List<Size> {
    if puzzle.is_solved_by(grouping) and is_in_order(puzzle, class) {
      take_up(class, grouping, result)
    }
  }

  max(needed_for_ratios(puzzle, class), tied_adults(puzzle, class).size)
}

// The adults who are the only option of one of these children, such as their parents.
fn tied_adults(puzzle: Puzzle, class: [Size]) -> List<Size> {
  claim every grouping: List<Size> {
    if puzzle.is_solved_by(grouping) and is_in_order(puzzle, class) {
      are_leaders(class, grouping, result)
    }
  }

  var adults = List<Size>()
  for child in class {
    if puzzle.only_option(child) is some(adult) and not adults.has(adult) { adults.push(adult) }
  }

  adults
}

// The strictest child who's left starts each group, and the next ones fill it.
fn needed_for_ratios(puzzle: Puzzle, class: [Size]) -> Int {
  claim every grouping: List<Size> {
    if puzzle.is_solved_by(grouping) and is_in_order(puzzle, class) {
      take_up(class, grouping, result)
    }
  }

  var adults = 0, seats = 0
  prove every grouping: List<Size> { seat_at_most(class, grouping, 0, 0) } by {
    prove are_leaders(class, grouping, []) and seated(class, grouping, []) == 0
  }

  for at, child in class {
    invariant every grouping: List<Size> {
      if puzzle.is_solved_by(grouping) and is_in_order(puzzle, class) {
        seat_at_most(class, grouping, adults, seats)
      }
    }

    if at >= seats {
      prove every grouping: List<Size> {
        if puzzle.is_solved_by(grouping) and is_in_order(puzzle, class) {
          seat_at_most(class, grouping, adults + 1, seats + puzzle.children[child].limit)
        }
      } by {
        one_more_adult(puzzle, class, grouping, adults, seats, at)
      }

      adults += 1
      seats += puzzle.children[child].limit
    }
  }

  adults
}

fn total_needed(puzzle: Puzzle, classes: [Class]) -> Int {
  classes.sum(class => adults_needed(puzzle, class))
}

// Tries all the children who have rivals. One who's in none of the classes would run those
// together, so it then tries each child's rivals, with whoever is a rival of them all.
fn propose(puzzle: Puzzle) -> List<Class>? {
  rest = without_aides(puzzle)
  everyone = rest.children.keys()
  alone = everyone.filter(child => goes_alone(puzzle, child))
  with_rivals = everyone.filter(child => not puzzle.children[child].rivals.is_empty())
  if propose_among(puzzle, rest, with_rivals, alone) is some(classes) { return classes }

  for rivals in Set.of(with_rivals.map(child => puzzle.children[child].rivals)) {
    children = rivals + rivals_of_all(puzzle, rivals.filter(rival => rest.children.has(rival)))
    if propose_among(puzzle, rest, children, alone) is some(classes) { return classes }
  }

  none
}

fn without_aides(puzzle: Puzzle) -> Rest {
  is_aide = puzzle.mark_aides()
  children = indexes(puzzle.children.size)
    .filter(child => not (puzzle.only_option(child) is some(adult) and is_aide[adult]))
  Rest { children: Set.of(children), adults: is_aide.count(aide => not aide) }
}

// A child who has to go alone is a class of one, whatever the separations.
fn propose_among(puzzle: Puzzle, rest: Rest, children: [Size], alone: [Size]) -> List<Class>? {
  classes = split(
    puzzle,
    children.filter(child => rest.children.has(child) and not goes_alone(puzzle, child)),
  )
  if total_needed(puzzle, classes) + alone.size <= rest.adults { return none }
  classes + alone.map(child => List.filled(1, child))
}

fn rivals_of_all(puzzle: Puzzle, children: [Size]) -> List<Size> {
  var counts = Map<Size, Int>()
  for child in children {
    for rival in puzzle.children[child].rivals { counts.increment(rival) }
  }

  counts.retain((_, count) => count == children.size)
  counts.keys()
}

// Divides the children into as many classes as it can. Any two who aren't rivals are classmates.
fn split(puzzle: Puzzle, take children: List<Size>) -> List<Class> {
  var classes = List<Class>()
  while children.pop() is some(first) {
    var class: Class = [first], at: Size = 0
    while at < class.size and not children.is_empty() {
      rivals = Set.of(puzzle.children[class[at]].rivals)
      class.append(children.filter(child => not rivals.has(child)))
      children.retain(child => rivals.has(child))
      at += 1
    }

    classes.push(class.sorted_by(child => (puzzle.children[child].limit, child)))
  }

  classes
}
