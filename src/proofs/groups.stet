// Why a grouping's groups are no larger than the lists that it was made from.
part of groups

spec fn is_listed(members: [List<Size>], child: Size, adult: Size) -> Bool {
  adult < members.size and members[adult].has(child)
}

proof fn no_larger(grouping: [Size], adult: Int, group: [Size]) {
  require every child in 0..grouping.size {
    if grouping[child] == adult { group.has(child) }
  }

  claim group_size(grouping, adult) <= group.size
  decreases grouping.size

  if grouping.size > 0 {
    spec last = grouping.size - 1
    if grouping[last] == adult and group.find(last) is some(at) {
      no_larger(grouping[..last], adult, group.without(at))
    } else {
      no_larger(grouping[..last], adult, group)
    }
  }
}
