// Why a table bounds what some adults have between them, in every solution.
part of packing

spec fn Packing.heads(self) -> [Size] { @blocks.map(block => block.first() else 0) }
spec fn Packing.everyone(self) -> [Size] { @blocks.flat_map(block => block) + @anchors + @loose }

spec fn open_to(puzzle: Puzzle, children: [Size], adult: Int) -> Int {
  children.count(child => puzzle.is_open(child, adult))
}

spec fn are_blocks(puzzle: Puzzle, blocks: [List<Size>], size: Size) -> Bool {
  size > 0 and every block in blocks {
    block.size == size and every child in block {
      child < puzzle.children.size
        and block[0] < puzzle.children.size
        and puzzle.children[block[0]].tied.has(child)
    }
  }
}

spec fn describes(packing: Packing, puzzle: Puzzle) -> Bool {
  packing.everyone().all_distinct(child => child)
    and (every child in packing.anchors { child < puzzle.children.size })
    and (every child in packing.loose { child < puzzle.children.size })
    and are_blocks(puzzle, packing.blocks, packing.block_size)
    and every adult in 0..puzzle.groups.size { open_to(puzzle, packing.anchors, adult) <= 1 }
}

spec fn is_rising(numbers: [Size]) -> Bool {
  every later in 0..numbers.size {
    every earlier in 0..later { numbers[earlier] <= numbers[later] }
  }
}

spec fn are_limits_of(puzzle: Puzzle, children: [Size], limits: [Size]) -> Bool {
  limits.size == children.size and is_rising(limits) and every at, child in children {
    child < puzzle.children.size and limits[at] == puzzle.children[child].limit
  }
}

spec fn has_limits(packing: Packing, puzzle: Puzzle, limits: Limits) -> Bool {
  limits.block_size == packing.block_size
    and are_limits_of(puzzle, packing.heads(), limits.blocks)
    and are_limits_of(puzzle, packing.anchors, limits.anchors)
    and are_limits_of(puzzle, packing.loose, limits.loose)
}

spec fn are_adults(puzzle: Puzzle, adults: [Size]) -> Bool {
  adults.all_distinct(adult => adult) and every adult in adults { adult < puzzle.groups.size }
}

spec fn has_rooms(packing: Packing, puzzle: Puzzle, adults: [Size], rooms: [Size]) -> Bool {
  are_adults(puzzle, adults)
    and rooms.size == adults.size
    and is_rising(rooms)
    and every at, adult in adults {
      rooms[at] == min(puzzle.groups[adult].room, open_to(puzzle, packing.everyone(), adult))
    }
}

spec fn Limits.has_shape(self, table: [List<Int>]) -> Bool {
  table.size == @anchors.size + 1 and every row in table { row.size == @blocks.size + 1 }
}

spec fn capped(seats: Int, limits: [Size], at: Int) -> Int {
  if 0 <= at < limits.size { min(seats, limits[at]) } else { seats }
}

spec fn Limits.seats_after(self, anchors: Int, blocks: Int, loose: Int, room: Size) -> Int {
  capped(capped(capped(room, @anchors, anchors), @blocks, blocks), @loose, loose)
}

spec fn Limits.seats_left(self, seats: Int, blocks: Int) -> Int { seats - blocks * @block_size }

spec fn Limits.is_filled(self, row: [Int], blocks: Int, loose: Int, seats: Int) -> Bool {
  every total in max(blocks, 0)..row.size {
    if @seats_left(seats, total - blocks) >= 0 {
      row[total] >= loose + @seats_left(seats, total - blocks)
    }
  }
}

// Whether `next` allows for each group that one more adult could add to this cell.
spec fn Limits.leads_to(
  self,
  next: [List<Int>],
  anchors: Int,
  blocks: Int,
  loose: Int,
  room: Size,
) -> Bool {
  seats = @seats_after(anchors, blocks, loose, room)
  loose < 0
    or (0 <= anchors < next.size
      and @is_filled(next[anchors], blocks, loose, seats)
      and (anchors + 1 >= next.size or @is_filled(next[anchors + 1], blocks, loose, seats - 1)))
}

// Whether the table allows for what these adults have.
spec fn bounds(packing: Packing, grouping: [Size], table: [List<Int>], adults: [Size]) -> Bool {
  anchors = seated(packing.anchors, grouping, adults)
  blocks = seated(packing.heads(), grouping, adults)
  anchors < table.size
    and blocks < table[anchors].size
    and seated(packing.loose, grouping, adults) <= table[anchors][blocks]
}

spec fn bounds_some(
  packing: Packing,
  puzzle: Puzzle,
  grouping: [Size],
  table: [List<Int>],
  count: Int,
) -> Bool {
  any adults: List<Size> {
    adults.size == count and are_adults(puzzle, adults) and bounds(packing, grouping, table, adults)
  }
}

// How many of the packing's children this adult has.
spec fn load(packing: Packing, grouping: [Size], adult: Size) -> Int {
  taken(packing.everyone(), grouping, adult)
}

// Whether an adult who isn't among these has no more than this load.
spec fn has_another(
  packing: Packing,
  puzzle: Puzzle,
  grouping: [Size],
  adults: [Size],
  seats: Int,
) -> Bool {
  any adult in 0..puzzle.groups.size {
    not adults.has(adult) and load(packing, grouping, adult) <= seats
  }
}

proof fn blocks_go_whole(
  puzzle: Puzzle,
  blocks: [List<Size>],
  size: Size,
  grouping: [Size],
  adult: Size,
) {
  require puzzle.is_solved_by(grouping), are_blocks(puzzle, blocks, size)
  claim taken(blocks.flat_map(block => block), grouping, adult)
    == taken(blocks.map(block => block.first() else 0), grouping, adult) * size
  decreases blocks.size

  last = blocks.last() else return
  blocks_go_whole(puzzle, blocks[..blocks.size - 1], size, grouping, adult)
  prove every child in last {
    child < grouping.size and grouping[child] == grouping[last[0]]
  }
}

proof fn taken_are_open(puzzle: Puzzle, children: [Size], grouping: [Size], adult: Size) {
  require puzzle.is_solved_by(grouping)
  claim taken(children, grouping, adult) <= open_to(puzzle, children, adult)
}

proof fn seated_exactly(children: [Size], grouping: [Size], adults: [Size], adult: Size) {
  require not adults.has(adult)
  claim seated(children, grouping, adults + [adult])
    == seated(children, grouping, adults) + taken(children, grouping, adult)
}

// If these adults have at most `at` of the children, one of the first `at + 1` has another adult.
proof fn another_by_limit(
  packing: Packing,
  puzzle: Puzzle,
  grouping: [Size],
  adults: [Size],
  children: [Size],
  limits: [Size],
  at: Int,
) {
  require describes(packing, puzzle),
    puzzle.is_solved_by(grouping),
    are_limits_of(puzzle, children, limits)
  require seated(children, grouping, adults) <= at
  claim if at < limits.size { has_another(packing, puzzle, grouping, adults, limits[at]) }

  if at >= limits.size { return }
  prove seated(children[..at + 1], grouping, adults) <= at
  prove every left in 0..=at {
    if not adults.has(grouping[children[left]]) {
      has_another(packing, puzzle, grouping, adults, limits[at])
    }
  } by {
    taken_fit_in_group(packing.everyone(), grouping, grouping[children[left]])
  }
}

proof fn another_by_room(
  packing: Packing,
  puzzle: Puzzle,
  grouping: [Size],
  adults: [Size],
  by_room: [Size],
  rooms: [Size],
) {
  require describes(packing, puzzle),
    puzzle.is_solved_by(grouping),
    has_rooms(packing, puzzle, by_room, rooms)
  require adults.size < rooms.size
  claim has_another(packing, puzzle, grouping, adults, rooms[adults.size])

  if every adult in by_room[..adults.size + 1] { adults.has(adult) } {
    pigeonhole(by_room[..adults.size + 1], adult => adult, adults)
  }

  prove every left in 0..=adults.size {
    if not adults.has(by_room[left]) {
      has_another(packing, puzzle, grouping, adults, rooms[adults.size])
    }
  } by {
    taken_fit_in_group(packing.everyone(), grouping, by_room[left])
  }
}

proof fn adds_up(packing: Packing, puzzle: Puzzle, grouping: [Size], adult: Size) {
  require describes(packing, puzzle), puzzle.is_solved_by(grouping), adult < puzzle.groups.size
  claim taken(packing.anchors, grouping, adult) <= 1
  claim load(packing, grouping, adult)
    == taken(packing.heads(), grouping, adult) * packing.block_size
      + taken(packing.anchors, grouping, adult)
      + taken(packing.loose, grouping, adult)

  blocks_go_whole(puzzle, packing.blocks, packing.block_size, grouping, adult)
  taken_are_open(puzzle, packing.anchors, grouping, adult)
}

proof fn bounds_with(
  packing: Packing,
  puzzle: Puzzle,
  grouping: [Size],
  limits: Limits,
  next: [List<Int>],
  adults: [Size],
  adult: Size,
  loose: Int,
  room: Size,
) {
  spec anchors = seated(packing.anchors, grouping, adults)
  spec blocks = seated(packing.heads(), grouping, adults)

  require describes(packing, puzzle),
    puzzle.is_solved_by(grouping),
    has_limits(packing, puzzle, limits)
  require limits.has_shape(next), limits.leads_to(next, anchors, blocks, loose, room)
  require seated(packing.loose, grouping, adults) <= loose
  require adult < puzzle.groups.size, not adults.has(adult)
  require load(packing, grouping, adult) <= limits.seats_after(anchors, blocks, loose, room)

  claim bounds(packing, grouping, next, adults + [adult])

  adds_up(packing, puzzle, grouping, adult)
  seated_exactly(packing.anchors, grouping, adults, adult)
}

proof fn no_adults(packing: Packing, puzzle: Puzzle, table: [List<Int>]) {
  require table.size > 0, table[0].size > 0, table[0][0] == 0
  claim every grouping: List<Size> { bounds_some(packing, puzzle, grouping, table, 0) } by {
    prove are_adults(puzzle, []) and bounds(packing, grouping, table, [])
  }
}

proof fn one_more_adult(
  packing: Packing,
  puzzle: Puzzle,
  grouping: [Size],
  limits: Limits,
  by_room: [Size],
  rooms: [Size],
  table: [List<Int>],
  next: [List<Int>],
  count: Size,
) {
  require describes(packing, puzzle),
    puzzle.is_solved_by(grouping),
    has_limits(packing, puzzle, limits)
  require has_rooms(packing, puzzle, by_room, rooms), count < rooms.size, limits.has_shape(next)
  require every anchors, row in table {
    every blocks, loose in row { limits.leads_to(next, anchors, blocks, loose, rooms[count]) }
  }

  require bounds_some(packing, puzzle, grouping, table, count)
  claim bounds_some(packing, puzzle, grouping, next, count + 1)

  prove every adults: List<Size> {
    if adults.size == count
        and are_adults(puzzle, adults)
        and bounds(packing, grouping, table, adults) {
      bounds_some(packing, puzzle, grouping, next, count + 1)
    }
  } by {
    spec anchors = seated(packing.anchors, grouping, adults)
    spec blocks = seated(packing.heads(), grouping, adults)
    spec loose = table[anchors][blocks]
    spec seats = limits.seats_after(anchors, blocks, loose, rooms[count])
    another_by_room(packing, puzzle, grouping, adults, by_room, rooms)
    another_by_limit(packing, puzzle, grouping, adults, packing.anchors, limits.anchors, anchors)
    another_by_limit(packing, puzzle, grouping, adults, packing.heads(), limits.blocks, blocks)
    another_by_limit(packing, puzzle, grouping, adults, packing.loose, limits.loose, loose)
    prove every adult in 0..puzzle.groups.size {
      if not adults.has(adult) and load(packing, grouping, adult) <= seats {
        bounds_some(packing, puzzle, grouping, next, count + 1)
      }
    } by {
      bounds_with(packing, puzzle, grouping, limits, next, adults, adult, loose, rooms[count])
      pigeonhole_in_range(adults + [adult], each => each, 0, puzzle.groups.size)
    }
  }
}

proof fn all_adults(packing: Packing, puzzle: Puzzle, grouping: [Size], table: [List<Int>]) {
  require describes(packing, puzzle), puzzle.is_solved_by(grouping)
  require bounds_some(packing, puzzle, grouping, table, puzzle.groups.size)
  claim packing.anchors.size < table.size
    and packing.blocks.size < table[packing.anchors.size].size
    and packing.loose.size <= table[packing.anchors.size][packing.blocks.size]

  prove every adults: List<Size> {
    if adults.size == puzzle.groups.size and are_adults(puzzle, adults) {
      seated(packing.anchors, grouping, adults) == packing.anchors.size
        and seated(packing.heads(), grouping, adults) == packing.blocks.size
        and seated(packing.loose, grouping, adults) == packing.loose.size
    }
  } by {
    prove every adult in 0..puzzle.groups.size { adults.has(adult) } by {
      if not adults.has(adult) {
        pigeonhole_in_range(adults + [adult], each => each, 0, puzzle.groups.size)
      }
    }
  }
}
