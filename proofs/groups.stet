part of groups

// There's only one way to store what the labels hold.
internal proof fn is_canonical<T: Owned + Equal>(a: Groups<T>, b: Groups<T>) {
  require every label: Int { a.at(label) == b.at(label) }
  claim a == b

  same_start(a, b, a.members.size)
  same_start(b, a, b.members.size)
}

// The first members are the same, and so are the groups that they use.
proof fn same_start<T: Owned + Equal>(a: Groups<T>, b: Groups<T>, count: Int) {
  require 0 <= count <= a.members.size
  require every label: Int { a.at(label) == b.at(label) }
  decreases count
  claim count <= b.members.size and a.members[..count] == b.members[..count]
  claim every group in 0..group_count(a.members[..count]) { a.inners[group] == b.inners[group] }

  if count > 0 {
    at = count - 1
    same_start(a, b, at)
    prove a.at(a.members[at].label) == b.at(a.members[at].label)
    prove at < b.members.size and b.members[at].label <= a.members[at].label
    prove a.at(b.members[at].label) == b.at(b.members[at].label)
    prove a.members[at].label == b.members[at].label
    prove a.inners[a.members[at].group] == b.inners[b.members[at].group]
    prove a.members[at].group == b.members[at].group
  }
}

internal proof fn lists_what_it_holds<T: Owned + Equal>(groups: Groups<T>) {
  claim groups.inner_list().is_empty() == every label: Int { groups.at(label) is none }

  if groups.members.last() is some(member) { prove groups.at(member.label) is not none }
}

// For each slice, the first of the parts that it was merged from.
internal spec fn Groups.first_parts(self, parts: [Part<T?>]) -> [Int] {
  require every label: Int { @at(label) is none or covers(parts, label) }
  require every part in parts {
    every label: Int {
      if part.keys.has(label) { @at(label) == part.inner }
    }
  }

  claim keys.are_picks(result, @inner_list(), parts)

  proof each_group_has_a_member(@members)
  prove every member in @members { @at(member.label) == @inners[member.group] }
  prove every inner in @inners {
    any part in parts { part.inner == inner }
  }

  @inners.map(inner => parts.find_where(part => part.inner == inner) else 0)
}

proof fn each_group_has_a_member(members: [Member]) {
  require is_numbered(members)
  decreases members.size
  claim every group in 0..group_count(members) {
    any member in members { member.group == group }
  }

  if members.size > 0 { each_group_has_a_member(members[..members.size - 1]) }
}
