// A trip reduced to numbers, as the search sees it. Each choice that the search makes narrows the
// puzzle, so that fewer groupings solve it.
import ./lists { indexes }
import ./ties { are_together, fits_in_its_group, label_sets, set_with }
import ./trip { Adult, Student, Trip, group_size, is_valid }

part proofs/puzzle

pub data Child {
  limit: Size,           // the size of the largest group that this child may be in
  rivals: List<Size>,    // the children who can't be in that group
  may_join: List<Bool>,  // for each adult
  tied: List<Size>,      // the children who must be in that group, including this one
}

// One adult's group. It has at most `room` children, whose limits are all above `floor`.
pub data Group { room: Size, floor: Size = 0 }

pub type Puzzle { pub readonly children: List<Frozen<Child>>, pub readonly groups: List<Group> }

pub spec fn Puzzle.is_open(self, child: Int, adult: Int) -> Bool {
  0 <= child < @children.size
    and 0 <= adult < @groups.size
    and adult < @children[child].may_join.size
    and @children[child].may_join[adult]
    and @children[child].limit > @groups[adult].floor
}

pub spec fn Puzzle.is_solved_by(self, grouping: [Size]) -> Bool {
  grouping.size == @children.size
    and (every adult in 0..@groups.size { group_size(grouping, adult) <= @groups[adult].room })
    and every child in 0..grouping.size {
      @is_open(child, grouping[child])
        and group_size(grouping, grouping[child]) <= @children[child].limit
        and (every rival in @children[child].rivals {
          if rival < grouping.size { grouping[rival] != grouping[child] }
        })
        and every mate in @children[child].tied {
          if mate < grouping.size { grouping[mate] == grouping[child] }
        }
    }
}

// Whether each child has an open adult and a group that's small enough, with their tied set and no
// rival in it. Unlike a solution, it needn't keep to the groups' room, which is only the search's
// own bookkeeping.
pub spec fn Puzzle.permits(self, grouping: [Size]) -> Bool {
  grouping.size == @children.size and every child in 0..grouping.size {
    @is_open(child, grouping[child])
      and group_size(grouping, grouping[child]) <= @children[child].limit
      and (every rival in @children[child].rivals {
        if rival < grouping.size { grouping[rival] != grouping[child] }
      })
      and every mate in @children[child].tied {
        if mate < grouping.size { grouping[mate] == grouping[child] }
      }
  }
}

// A child's rivals are other children, who each have that child as a rival too.
pub spec fn Puzzle.has_mutual_rivals(self) -> Bool {
  every child in 0..@children.size {
    every rival in @children[child].rivals {
      rival != child and rival < @children.size and @children[rival].rivals.has(child)
    }
  }
}

// The children of a tied set are alike in every way, so any one of them can stand for it.
pub spec fn Puzzle.has_whole_sets(self) -> Bool {
  every at, child in @children {
    child.tied.has(at)
      and child.tied.all_distinct(mate => mate)
      and (if child.may_join.has(true) { child.tied.size <= child.limit })
      and every mate in child.tied { mate < @children.size and @children[mate] == child }
  }
}

pub spec fn Puzzle.is_well_formed(self) -> Bool { @has_mutual_rivals() and @has_whole_sets() }

pub spec fn Puzzle.has_no_solution(self) -> Bool {
  every grouping: List<Size> { not @is_solved_by(grouping) }
}

pub spec fn Puzzle.keeps_solutions_of(self, other: Puzzle) -> Bool {
  every grouping: List<Size> {
    if other.is_solved_by(grouping) { @is_solved_by(grouping) }
  }
}

// Whether this has the same children as the other puzzle, and opens no adult to one that it
// doesn't.
pub spec fn Puzzle.is_within(self, other: Puzzle) -> Bool {
  @children.size == other.children.size
    and @groups.size == other.groups.size
    and every child in 0..@children.size {
      @children[child].limit == other.children[child].limit
        and @children[child].rivals == other.children[child].rivals
        and @children[child].tied == other.children[child].tied
        and every adult in 0..@groups.size {
          if @is_open(child, adult) { other.is_open(child, adult) }
        }
    }
}

pub type Choice = place(child: Size, adult: Size) | raise_floor(adult: Size, floor: Size)

// Whether this grouping is a solution that makes this choice.
pub spec fn Puzzle.is_solved_with(self, grouping: [Size], choice: Choice) -> Bool {
  @is_solved_by(grouping) and match choice {
    :place(child, adult) => child < grouping.size and grouping[child] == adult
    :raise_floor(adult, floor) => every child in 0..grouping.size {
      if grouping[child] == adult { @children[child].limit > floor }
    }
  }
}

pub spec fn Puzzle.is_hopeless(self, choice: Choice) -> Bool {
  every grouping: List<Size> { not @is_solved_with(grouping, choice) }
}

fn Choice.adult(self) -> Size {
  match self {
    :place(_, adult) | :raise_floor(adult, _) => adult
  }
}

fn Choice.given_to(self, adult: Size) -> Choice {
  match self {
    :place(child, _) => :place(child, adult)
    :raise_floor(_, floor) => :raise_floor(adult, floor)
  }
}

pub fn Puzzle.of(trip: Trip) -> Puzzle {
  claim every grouping: List<Size> {
    if is_valid(trip, grouping) { result.is_solved_by(grouping) }
  }

  claim every grouping: List<Size> {
    if result.permits(grouping) { is_valid(trip, grouping) }
  }

  claim result.is_well_formed()

  unjoined = Puzzle.of_students(trip)
  if trip.ties.is_empty() { return unjoined }
  labels = label_sets(trip)

  unjoined.joined(labels)
}

// Has every rule, except that students who are tied needn't be with each other.
fn Puzzle.of_students(trip: Trip) -> Puzzle {
  claim every grouping: List<Size> {
    if is_valid(trip, grouping) { result.is_solved_by(grouping) }
  }

  claim every grouping: List<Size> {
    if result.permits(grouping)
        and every tie in trip.ties { are_together(grouping, tie.students) } {
      is_valid(trip, grouping)
    }
  }

  claim result.has_mutual_rivals()
    and result.is_unjoined()
    and result.children.size == trip.students.size
  claim result.has_whole_sets()

  Puzzle {
    children: List.filled_by(trip.students.size, student => Frozen.of(child_of(trip, student))),
    groups: List.filled(trip.adults.size, Group { room: trip.students.size }),
  }
}

// Ties together the children who have the same label.
fn Puzzle.joined(self, labels: [Size]) -> Puzzle {
  proved require @has_mutual_rivals() and @is_unjoined() and labels.size == @children.size
  claim every grouping: List<Size> {
    if @is_solved_by(grouping) and follows(grouping, labels) { result.is_solved_by(grouping) }
  }

  claim every grouping: List<Size> {
    if result.permits(grouping) { @permits(grouping) and follows(grouping, labels) }
  }

  claim result.is_well_formed()

  sets = List.filled_by(labels.size, label => Frozen.of(@merged(labels, label)))
  joined = Puzzle { children: labels.map(label => sets[label]), groups: @groups }
  proof joined_keeps_solutions(joined, self, labels)
  proof joined_adds_no_solutions(joined, self, labels)
  proof joined_is_well_formed(joined, self, labels)
  joined
}

// The child who stands for everyone with this label, and has all of their rules.
fn Puzzle.merged(self, labels: [Size], label: Size) -> Child {
  proved require @has_mutual_rivals() and @is_unjoined() and labels.size == @children.size
  claim if labels.has(label) { merges(result, self, labels, label) }

  tied = set_with(labels, label)
  limit = tied.map(child => @children[child].limit).min() else 0
  rival_labels = Set.of(tied.flat_map(child => @children[child].rivals).map(rival => labels[rival]))
  prove every other: Size {
    rival_labels.has(other) == are_rival_labels(self, labels, label, other)
  }

  can_be_a_group = tied.size <= limit and not rival_labels.has(label)
  Child {
    limit,
    rivals: indexes(labels.size)
      .filter(other => labels[other] != label and rival_labels.has(labels[other])),
    may_join: List.filled_by(
      @groups.size,
      adult => can_be_a_group and tied.all(child => @children[child].may_join[adult]),
    ),
    tied,
  }
}

// A student by themselves, before they're joined to anyone.
fn child_of(trip: Trip, index: Size) -> Child {
  claim every grouping: List<Size> {
    if is_valid(trip, grouping) {
      group_size(grouping, grouping[index]) <= result.limit
        and 0 < result.limit
        and result.may_join.size == trip.adults.size
        and result.may_join[grouping[index]]
        and every rival in result.rivals {
          rival < grouping.size and grouping[rival] != grouping[index]
        }
    }
  }

  claim stands_for(result, trip, index) and result.tied == [index] and result.limit > 0

  student = trip.students[index]
  everyone = trip.students.size
  separations = trip.separations.filter(separation => separation.students.has(index))
  var may_join = List.filled_by(
    trip.adults.size,
    adult => can_medicate(trip.adults[adult], student)
      and not separations.any(separation => separation.adults.has(adult)),
  )
  for tie in trip.ties {
    adult = tie.adult else continue
    if tie.students.has(index) {
      may_join = List.filled_by(may_join.size, each => each == adult and may_join[each])
    } else if tie.is_only {
      may_join[adult] = false
    }
  }

  Child {
    // No group is larger than the trip, so a more generous ratio is the same as none.
    limit: min(trip.limit_for(student.age) else everyone, everyone),
    rivals: indexes(everyone).filter(
      other => other != index and separations.any(separation => separation.students.has(other))
    ),
    may_join,
    tied: [index],
  }
}

fn can_medicate(adult: Adult, student: Student) -> Bool {
  student.needs.all(needed => adult.is_qualified(needed))
}

pub fn Puzzle.allows(self, child: Size, adult: Size) -> Bool {
  claim result == @is_open(child, adult)

  @children[child].may_join[adult] and @children[child].limit > @groups[adult].floor
}

// The adults who are still open to this child.
pub fn Puzzle.options(self, child: Size) -> List<Size> {
  claim every adult in result { @is_open(child, adult) }
  claim every adult in 0..@groups.size {
    if @is_open(child, adult) { result.has(adult) }
  }

  var adults = List<Size>()
  for adult in 0..@groups.size {
    if @allows(child, adult) { adults.push(adult) }
  }

  adults
}

// All the children, from the lowest limit up.
pub fn Puzzle.strictest_first(self) -> List<Size> {
  indexes(@children.size).sorted_by(child => @children[child].limit)
}

// Whether each adult is an aide. That's any adult who can only take children who have no other,
// whether or not an `only` rule says so. They're of no use to the rest, so counts set them aside.
pub fn Puzzle.mark_aides(self) -> List<Bool> {
  with_a_choice = indexes(@children.size).filter(child => @only_option(child) is none)
  List.filled_by(@groups.size, adult => not with_a_choice.any(child => @allows(child, adult)))
}

// An easier puzzle, in which a child who has more than a few options may join any adult.
pub fn Puzzle.loosened(self, few: Int) -> Puzzle {
  claim result.keeps_solutions_of(self)

  anyone = List.filled(@groups.size, true)
  children = @children.map(child => if child.may_join.count(may => may) > few {
    Frozen.of(Child { ..child, may_join: anyone })
  } else {
    child
  })

  Puzzle { children, groups: @groups }
}

// Keeps the solutions that make this choice.
pub fn Puzzle.assume(edit self, choice: Choice) {
  claim @is_within(old self)
  claim every grouping: List<Size> {
    if (old self).is_solved_with(grouping, choice) { @is_solved_by(grouping) }
  }

  match choice {
    :place(child, adult) => {
      only = List.filled_by(@groups.size, each => each == adult and @allows(child, each))
      @children[child].edit_value(changed => changed.may_join = only)
    }
    :raise_floor(adult, floor) => @groups[adult].floor = max(@groups[adult].floor, floor)
  }
}

// Excludes a choice that has failed, for its own adult and for every one who is alike. They could
// swap groups, so what can't work for one can't work for another.
pub fn Puzzle.exclude(edit self, choice: Choice) {
  proved require @is_hopeless(choice)
  claim @keeps_solutions_of(old self) and @is_within(old self)

  before = copy self
  for other in 0..before.groups.size {
    if before.are_alike(choice.adult(), other) {
      proof hopeless_for_both(before, choice, other)
      @take_opposite(choice.given_to(other))
    }
  }
}

fn Puzzle.take_opposite(edit self, choice: Choice) {
  claim @is_within(old self)
  claim every grouping: List<Size> {
    if (old self).is_solved_by(grouping) and not (old self).is_solved_with(grouping, choice) {
      @is_solved_by(grouping)
    }
  }

  match choice {
    :place(child, adult) => @forbid(child, adult)
    // The group has a child whose limit is at most the floor, so it can't be larger than that.
    :raise_floor(adult, floor) => @shrink(adult, floor)
  }
}

fn Puzzle.are_alike(self, one: Size, other: Size) -> Bool {
  claim if result { could_swap(self, one, other) }

  if @groups[one].room != @groups[other].room { return false }
  for child in 0..@children.size {
    if @allows(child, one) != @allows(child, other) { return false }
  }

  true
}

// Draws the plain consequences of the choices so far, and loses no solution.
pub fn Puzzle.tighten(edit self) {
  claim @keeps_solutions_of(old self) and @is_within(old self)

  loop {
    var has_changed = false
    for child in 0..@children.size {
      if @children[child].tied.size > 1 and @follow_set(child) { has_changed = true }
      if @only_option(child) is some(adult) and @settle(child, adult) { has_changed = true }
    }

    if not has_changed { break }
  }

  for adult in 0..@groups.size { @shrink(adult, @most_lenient_limit(adult)) }
}

// Closes each adult to a child that's closed to another of its tied set. Returns whether any was.
fn Puzzle.follow_set(edit self, child: Size) -> Bool {
  claim @keeps_solutions_of(old self) and @is_within(old self)

  closed =
    @options(child).filter(adult => @children[child].tied.any(mate => not @allows(mate, adult)))
  for adult in closed { @forbid(child, adult) }

  not closed.is_empty()
}

pub fn Puzzle.only_option(self, child: Size) -> Size? {
  claim if result is some(adult) {
    every other in 0..@groups.size {
      if @is_open(child, other) { other == adult }
    }
  }

  var only: Size? = none
  for adult in 0..@groups.size {
    invariant every other in 0..adult {
      if @is_open(child, other) { only == other }
    }

    if not @allows(child, adult) { continue }
    if only is not none { return none }
    only = adult
  }

  only
}

// Makes the group fit a child who has nowhere else to go. Returns whether a rival lost an option.
fn Puzzle.settle(edit self, child: Size, adult: Size) -> Bool {
  claim @is_within(old self)
  claim every grouping: List<Size> {
    if (old self).is_solved_with(grouping, :place(child, adult)) { @is_solved_by(grouping) }
  }

  displaced = @children[child].rivals.filter(rival => @allows(rival, adult))
  @shrink(adult, @children[child].limit)
  for rival in displaced { @forbid(rival, adult) }

  not displaced.is_empty()
}

fn Puzzle.most_lenient_limit(self, adult: Size) -> Size {
  claim every grouping: List<Size> {
    if @is_solved_by(grouping) { group_size(grouping, adult) <= result }
  }

  var highest: Size = 0
  for child in 0..@children.size {
    invariant every each in 0..child {
      if @is_open(each, adult) { @children[each].limit <= highest }
    }

    if @allows(child, adult) { highest = max(highest, @children[child].limit) }
  }

  highest
}

fn Puzzle.forbid(edit self, child: Size, adult: Size) {
  claim @is_within(old self)
  claim every grouping: List<Size> {
    if (old self).is_solved_by(grouping) and grouping[child] != adult { @is_solved_by(grouping) }
  }

  @children[child].edit_value(changed => changed.may_join[adult] = false)
}

fn Puzzle.shrink(edit self, adult: Size, room: Size) {
  claim @is_within(old self)
  claim every grouping: List<Size> {
    if (old self).is_solved_by(grouping) and group_size(grouping, adult) <= room {
      @is_solved_by(grouping)
    }
  }

  @groups[adult].room = min(@groups[adult].room, room)
}
