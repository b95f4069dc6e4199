// Why picking out each adult's students lists everyone once.
part of roster

proof fn listed_once(rosters: [Roster], student: Size, adult: Size) {
  require every at, roster in rosters { roster.students.count_of(student) == Int(at == adult) }
  claim rosters.sum(roster => roster.students.count_of(student)) == Int(adult < rosters.size)
}

proof fn counts_members(grouping: [Size], adult: Size) {
  claim range_list(0, grouping.size).count(student => grouping[student] == adult)
    == group_size(grouping, adult)
}

proof fn member_once(grouping: [Size], adult: Size, end: Int, student: Int) {
  require 0 <= end <= grouping.size, 0 <= student < grouping.size
  claim range_list(0, end).filter(each => grouping[each] == adult).count_of(student)
    == Int(student < end and grouping[student] == adult)
}
