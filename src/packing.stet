// Counts the seats that tied sets waste. Under a ratio of 5 an adult takes just two pairs, and the
// fifth seat is lost unless a child who's in no pair can have it.
//
// The groups are filled from the strictest up, each with every mix of children that fits. If there
// are just pairs, single children and ratios, this rules out every puzzle that has no solution.
import ./puzzle { Puzzle, indexes }
import ./shortage { are_distinct }

// A count that would fill more cells than this is left out, as it would only slow the search.
const max_cells = 20_000_000

// Some of the children, in three kinds. Each list has the strictest first.
type Packing {
  block_size: Size,
  blocks: List<List<Size>> = [],  // pieces of tied sets, which all have that size
  anchors: List<Size> = [],       // children who have no open adult in common, such as parents' own
  loose: List<Size> = [],
}

// The limits of a packing's blocks, anchors and loose children, in the same order.
type Limits { block_size: Size, blocks: List<Size>, anchors: List<Size>, loose: List<Size> }

// For each number of anchors, and then of blocks, the most loose children that the adults so far
// could take as well. It's negative if they couldn't take those.
type Table = List<List<Int>>

// `options` has the adults who are open to each child.
pub fn rule_out(puzzle: Puzzle, options: [List<Size>]) -> Bool {
  claim if result { puzzle.has_no_solution() }

  for size in Set.of(puzzle.children.map(child => child.tied.size)) {
    if size < 2 { continue }

    // A parent's two children can be counted as a block or by an anchor. Either may show more.
    for packing in Set.of([false, true].map(is_so => propose(puzzle, options, size, is_so))) {
      cells = i128(packing.anchors.size + 1) * (packing.blocks.size + 1) * puzzle.groups.size
      if cells <= max_cells and packing.rules_out(puzzle) { return true }
    }
  }

  false
}

// Cuts the tied sets into blocks. It leaves out the children of an adult who can take nobody else.
fn propose(
  puzzle: Puzzle,
  options: [List<Size>],
  block_size: Size,
  prefers_anchors: Bool,
) -> Packing {
  var has_a_choice = List.filled(puzzle.groups.size, false)
  for adults in options {
    if adults.size < 2 { continue }
    for adult in adults { has_a_choice[adult] = true }
  }

  var packing = Packing { block_size }, has_anchor = List.filled(puzzle.groups.size, false)
  for child in indexes(puzzle.children.size).sorted_by(child => puzzle.children[child].limit) {
    var rest = copy puzzle.children[child].tied
    if child != rest[0] or not options[child].any(adult => has_a_choice[adult]) { continue }
    if options[child] is [adult]
        and not has_anchor[adult]
        and (prefers_anchors or rest.size % block_size != 0) {
      has_anchor[adult] = true
      packing.anchors.push(rest.remove(0))
    }

    for piece in rest.chunks(block_size) {
      if piece.size == block_size {
        packing.blocks.push(piece)
      } else {
        packing.loose.extend(piece)
      }
    }
  }

  packing
}

// Goes by the puzzle alone, so that a mistake in the proposal can only cost time.
fn Packing.rules_out(self, puzzle: Puzzle) -> Bool {
  claim if result { puzzle.has_no_solution() }

  if not @is_accurate(puzzle) { return false }
  limits = Limits {
    block_size: @block_size,
    blocks: limits_of(puzzle, @blocks.map(block => block[0])),
    anchors: limits_of(puzzle, @anchors),
    loose: limits_of(puzzle, @loose),
  }

  if not (limits.blocks.is_sorted() and limits.anchors.is_sorted() and limits.loose.is_sorted()) {
    return false
  }

  children = @blocks.flat_map(block => block) + @anchors + @loose
  rooms = List.filled_by(puzzle.groups.size, adult => room_for(puzzle, children, adult))
  var table = limits.empty_table()
  table[0][0] = 0
  for adult in indexes(rooms.size).sorted_by(adult => rooms[adult]) {
    table = limits.add_adult(table, rooms[adult])
  }

  table[@anchors.size][@blocks.size] < @loose.size
}

fn Packing.is_accurate(self, puzzle: Puzzle) -> Bool {
  children = @blocks.flat_map(block => block) + @anchors + @loose
  if not children.all(child => child < puzzle.children.size) { return false }
  anchored = @anchors.flat_map(child => puzzle.options(child))
  @block_size > 0
    and are_distinct(children)
    and are_distinct(anchored)
    and @blocks.all(
      block => block.size == @block_size
        and block.all(child => puzzle.children[block[0]].tied.has(child))
    )
}

fn limits_of(puzzle: Puzzle, children: [Size]) -> List<Size> {
  children.map(child => puzzle.children[child].limit)
}

// The most of these children that the adult could take.
fn room_for(puzzle: Puzzle, children: [Size], adult: Size) -> Size {
  min(puzzle.groups[adult].room, children.count(child => puzzle.allows(child, adult)))
}

fn Limits.empty_table(self) -> Table {
  List.filled(@anchors.size + 1, List.filled(@blocks.size + 1, -1))
}

fn Limits.add_adult(self, table: Table, room: Size) -> Table {
  var next = @empty_table()
  for anchors, row in table {
    for blocks, loose in row {
      if loose < 0 { continue }
      seats = @next_seats(anchors, blocks, loose, room)
      @fill(edit next[anchors], blocks, loose, seats)
      if anchors < @anchors.size { @fill(edit next[anchors + 1], blocks, loose, seats - 1) }
    }
  }

  next
}

// Once this many of each kind are seated, one of the groups that are left has the strictest child
// who isn't, and one has the least room. So the next group can be taken to be no larger than this.
fn Limits.next_seats(self, anchors: Int, blocks: Int, loose: Int, room: Size) -> Size {
  var seats = room
  if @anchors.get(anchors) is some(limit) { seats = min(seats, limit) }
  if @blocks.get(blocks) is some(limit) { seats = min(seats, limit) }
  if @loose.get(loose) is some(limit) { seats = min(seats, limit) }
  seats
}

// Gives these seats to each number of blocks in turn, and the rest of them to loose children.
fn Limits.fill(self, edit row: List<Int>, blocks: Size, loose: Int, seats: Int) {
  for total in blocks..row.size {
    left = seats - (total - blocks) * @block_size
    if left < 0 { break }
    row[total] = max(row[total], loose + left)
  }
}
