// Decides a trip with parents, going by the ratios alone. If those are its only rules, and each
// parent has one child, then `rules_out` or `propose` always has the answer.
import ./lists { indexes }
import ./packing
import ./puzzle { Puzzle }

// A packing needs a size of block, though these trips have no blocks. Each of their sets is one
// child, so with any larger size, every child is either an anchor or loose.
const larger_than_any_set = 2

// Each list of children has the strictest first.
type Families {
  puzzle: read Puzzle,
  own: List<Size>,    // children who can only go with one adult, who counts as their parent
  loose: List<Size>,  // all the others
}

// Parents waste seats even if no children are tied to each other, since their own child may have to
// join a stricter group. This counts those trips, which `packing.rules_out` leaves alone.
pub fn rules_out(puzzle: Puzzle) -> Bool {
  claim if result { puzzle.has_no_solution() }

  everyone = indexes(puzzle.children.size)
  if puzzle.children.any(child => child.tied.size > 1)
      or everyone.all(child => puzzle.only_option(child) is none) {
    return false
  }

  options = everyone.map(child => puzzle.options(child))
  packing.propose(puzzle, options, block_size: larger_than_any_set, prefers_anchors: true)
    .quickly_rules_out(puzzle)
}

// The search checks the proposal, so a mistake here can only cost time.
pub fn propose(puzzle: Puzzle) -> List<Size>? {
  parent_of = List.filled_by(puzzle.children.size, child => puzzle.only_option(child))
  parents = Set.of(parent_of.filter_map(parent => parent))
  if parents.is_empty() or puzzle.children.any(child => not child.rivals.is_empty()) { return none }

  everyone = puzzle.strictest_first()
  families = Families {
    puzzle,
    own: everyone.filter(child => parent_of[child] is not none),
    loose: everyone.filter(child => parent_of[child] is none),
  }

  helpers = indexes(puzzle.groups.size).filter(adult => not parents.has(adult))
  table = families.most_seated(helpers.size)
  var led = families.own.size, helped = helpers.size
  if table[led][helped] < families.loose.size { return none }

  // Go back through the table, and give each adult the children whom they added to it.
  var grouping: List<Size> = parent_of.map(parent => parent else 0)
  while table[led][helped] > 0 {
    seated = table[led][helped]
    is_helper = helped > 0 and families.after_helper(table[led][helped - 1]) == seated
    if is_helper { helped -= 1 } else { led -= 1 }
    adult = if is_helper { helpers[helped] } else { grouping[families.own[led]] }
    for child in families.loose[table[led][helped]..seated] { grouping[child] = adult }
  }

  grouping
}

// For each number of parents, and then of other adults, the most loose children that they can take.
fn Families.most_seated(self, helpers: Size) -> List<List<Size>> {
  var table: List<List<Size>> = List.filled(@own.size + 1, List.filled(helpers + 1, 0))
  for led in 0..=@own.size {
    for helped in 0..=helpers {
      by_parent = if led > 0 { @after_parent(table[led - 1][helped], @own[led - 1]) } else { 0 }
      by_helper = if helped > 0 { @after_helper(table[led][helped - 1]) } else { 0 }
      table[led][helped] = max(by_parent, by_helper)
    }
  }

  table
}

// The strictest loose child who's left starts each group, and the next ones fill it.
fn Families.after_helper(self, seated: Size) -> Size {
  next = @loose.get(seated) else return seated
  min(seated + @limit(next), @loose.size)
}

fn Families.after_parent(self, seated: Size, own_child: Size) -> Size {
  next = @loose.get(seated) else return seated
  min(seated + min(@limit(next), @limit(own_child)) - 1, @loose.size)
}

fn Families.limit(self, child: Size) -> Size { @puzzle.children[child].limit }
