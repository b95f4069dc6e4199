// Helpers for lists of children or adults, who are known by their positions.

pub fn indexes(count: Size) -> List<Size> {
  claim result == range_list(0, count)

  List.filled_by(count, index => index)
}

pub fn are_distinct(children: [Size]) -> Bool {
  claim if result { children.all_distinct(child => child) }

  if children.size < 2 { return true }
  var seen = Set<Size>()
  for child in children {
    if seen.has(child) { return false }
    seen.add(child)
  }

  true
}
