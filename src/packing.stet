// Counts the seats that tied sets waste. Under a ratio of 5 an adult takes just two pairs, and the
// fifth seat is lost unless a child who's in no pair can have it.
//
// The groups are filled from the strictest up, each with every mix of children that fits. If there
// are just ratios, and either pairs or parents with one child each, this rules out every puzzle
// that has no solution.
import ./lists { are_distinct, indexes }
import ./puzzle { Puzzle }
import ./tally { seated, taken, taken_fit_in_group }
import ./trip { group_size }

part proofs/packing

// A count that would fill more cells than this is left out, as it would only slow the search.
const max_cells = 20_000_000

// Some of the children, in three kinds. Each list has the strictest first.
pub type Packing {
  block_size: Size,
  blocks: List<List<Size>> = [],  // pieces of tied sets, which all have that size
  anchors: List<Size> = [],       // children who have no open adult in common, such as parents' own
  loose: List<Size> = [],
}

// The limits of a packing's blocks, anchors and loose children, in the same order.
type Limits { block_size: Size, blocks: List<Size>, anchors: List<Size>, loose: List<Size> }

// For each number of anchors, and then of blocks, the most loose children that the adults so far
// could take as well. It's negative if they couldn't take those.
type Table = List<List<Int>>

// Makes a count for each size of tied set that the puzzle has. `options` has the adults who are
// open to each child.
pub fn rules_out(puzzle: Puzzle, options: [List<Size>]) -> Bool {
  claim if result { puzzle.has_no_solution() }

  for size in Set.of(puzzle.children.map(child => child.tied.size)) {
    if size < 2 { continue }

    // A parent's two children can be counted as a block or by an anchor. Either may show more.
    by_blocks = propose(puzzle, options, size, prefers_anchors: false)
    by_anchors = propose(puzzle, options, size, prefers_anchors: true)
    for packing in Set.of([by_blocks, by_anchors]) {
      if packing.quickly_rules_out(puzzle) { return true }
    }
  }

  false
}

// Cuts the tied sets into blocks, and whoever is left over is loose. It leaves out the aides'
// children. A set that has just one adult gives up a child as an anchor if it wouldn't cut evenly,
// or always if this `prefers_anchors`.
pub fn propose(
  puzzle: Puzzle,
  options: [List<Size>],
  block_size: Size,
  prefers_anchors: Bool,
) -> Packing {
  is_aide = puzzle.mark_aides()
  var packing = Packing { block_size }, has_anchor = List.filled(puzzle.groups.size, false)
  for child in puzzle.strictest_first() {
    var rest = copy puzzle.children[child].tied
    if child != rest[0] or options[child].all(adult => is_aide[adult]) { continue }
    if options[child] is [adult]
        and not has_anchor[adult]
        and (prefers_anchors or rest.size % block_size != 0) {
      has_anchor[adult] = true
      packing.anchors.push(rest.remove(0))
    }

    for piece in rest.chunks(block_size) {
      if piece.size == block_size {
        packing.blocks.push(piece)
      } else {
        packing.loose.extend(piece)
      }
    }
  }

  packing
}

// Makes the count, unless it would take too long.
pub fn Packing.quickly_rules_out(self, puzzle: Puzzle) -> Bool {
  claim if result { puzzle.has_no_solution() }

  cells = i128(@anchors.size + 1) * (@blocks.size + 1) * puzzle.groups.size
  cells <= max_cells and @rules_out(puzzle)
}

// Goes by the puzzle alone, so that a mistake in the proposal can only cost time.
fn Packing.rules_out(self, puzzle: Puzzle) -> Bool {
  claim if result { puzzle.has_no_solution() }

  if not @is_accurate(puzzle) { return false }
  limits = Limits {
    block_size: @block_size,
    blocks: limits_of(puzzle, @blocks.map(block => block[0])),
    anchors: limits_of(puzzle, @anchors),
    loose: limits_of(puzzle, @loose),
  }

  if not (limits.blocks.is_sorted() and limits.anchors.is_sorted() and limits.loose.is_sorted()) {
    return false
  }

  children = @blocks.flat_map(block => block) + @anchors + @loose
  room_of = List.filled_by(puzzle.groups.size, adult => room_for(puzzle, children, adult))
  adults = indexes(room_of.size).sorted_by(adult => room_of[adult])
  rooms = adults.map(adult => room_of[adult])
  prove has_limits(self, puzzle, limits)
  prove has_rooms(self, puzzle, adults, rooms)

  var table = limits.empty_table()
  table[0][0] = 0
  proof no_adults(self, puzzle, table)
  for count, room in rooms {
    invariant limits.has_shape(table)
    invariant every grouping: List<Size> {
      if puzzle.is_solved_by(grouping) { bounds_some(self, puzzle, grouping, table, count) }
    }

    next = limits.add_adult(table, room)
    prove every grouping: List<Size> {
      if puzzle.is_solved_by(grouping) { bounds_some(self, puzzle, grouping, next, count + 1) }
    } by {
      one_more_adult(self, puzzle, grouping, limits, adults, rooms, table, next, count)
    }

    table = next
  }

  prove every grouping: List<Size> {
    if puzzle.is_solved_by(grouping) { @loose.size <= table[@anchors.size][@blocks.size] }
  } by {
    all_adults(self, puzzle, grouping, table)
  }

  table[@anchors.size][@blocks.size] < @loose.size
}

fn Packing.is_accurate(self, puzzle: Puzzle) -> Bool {
  claim if result { describes(self, puzzle) }

  children = @blocks.flat_map(block => block) + @anchors + @loose
  @block_size > 0
    and children.all(child => child < puzzle.children.size)
    and are_distinct(children)
    and @blocks.all(
      block => block.size == @block_size
        and block.all(child => puzzle.children[block[0]].tied.has(child))
    )
    and indexes(puzzle.groups.size).all(adult => count_open(puzzle, @anchors, adult) <= 1)
}

fn limits_of(puzzle: Puzzle, children: [Size]) -> List<Size> {
  children.map(child => puzzle.children[child].limit)
}

// The most of these children that the adult could take.
fn room_for(puzzle: Puzzle, children: [Size], adult: Size) -> Size {
  min(puzzle.groups[adult].room, count_open(puzzle, children, adult))
}

fn count_open(puzzle: Puzzle, children: [Size], adult: Size) -> Size {
  claim result == open_to(puzzle, children, adult)

  var count = 0
  for child in children {
    if puzzle.allows(child, adult) { count += 1 }
  }

  count
}

fn Limits.empty_table(self) -> Table {
  List.filled(@anchors.size + 1, List.filled(@blocks.size + 1, -1))
}

fn Limits.add_adult(self, table: Table, room: Size) -> Table {
  proved require @has_shape(table) and @block_size > 0
  claim @has_shape(result)
  claim every anchors, row in table {
    every blocks, loose in row { @leads_to(result, anchors, blocks, loose, room) }
  }

  var next = @empty_table()
  for anchors, row in table {
    invariant @has_shape(next)
    invariant every earlier in 0..anchors {
      every blocks, loose in table[earlier] { @leads_to(next, earlier, blocks, loose, room) }
    }

    for blocks, loose in row {
      invariant @has_shape(next)
      invariant every earlier in 0..anchors {
        every each, most in table[earlier] { @leads_to(next, earlier, each, most, room) }
      }

      invariant every each in 0..blocks { @leads_to(next, anchors, each, row[each], room) }

      if loose < 0 { continue }
      seats = @next_seats(anchors, blocks, loose, room)
      @fill(edit next[anchors], blocks, loose, seats)
      if anchors < @anchors.size { @fill(edit next[anchors + 1], blocks, loose, seats - 1) }
    }
  }

  next
}

// Once this many of each kind are seated, one of the groups that are left has the strictest child
// who isn't, and one has the least room. So the next group can be taken to be no larger than this.
fn Limits.next_seats(self, anchors: Int, blocks: Int, loose: Int, room: Size) -> Size {
  claim result == @seats_after(anchors, blocks, loose, room)

  var seats = room
  if @anchors.get(anchors) is some(limit) { seats = min(seats, limit) }
  if @blocks.get(blocks) is some(limit) { seats = min(seats, limit) }
  if @loose.get(loose) is some(limit) { seats = min(seats, limit) }
  seats
}

// Gives these seats to each number of blocks in turn, and the rest of them to loose children.
fn Limits.fill(self, edit row: List<Int>, blocks: Size, loose: Int, seats: Int) {
  proved require @block_size > 0
  claim row.size == (old row).size and every at in 0..row.size { row[at] >= (old row)[at] }
  claim @is_filled(row, blocks, loose, seats)

  for total in blocks..row.size {
    left = seats - (total - blocks) * @block_size
    if left < 0 { break }
    row[total] = max(row[total], loose + left)
  }
}
