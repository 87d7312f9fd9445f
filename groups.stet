// The slices of a categorical dimension: groups of labels, each of which holds a T.

part proofs/groups

import ./keys { Keys, Part, are_apart, are_merged, are_nonempty, are_within, covers, is_ascending }

// The group is an index into `inners`.
data Member { label: Int, group: Size }

// A label that holds nothing isn't a member.
internal type Groups<T: Owned + Equal> { members: List<Member>, inners: List<T> }
  claim is_by_label(@members) and are_distinct(@inners)
  claim is_numbered(@members) and group_count(@members) == @inners.size

internal fn Groups.new() -> Groups<T> {
  claim every label: Int { result.at(label) is none }

  Groups { members: [], inners: [] }
}

internal fn Groups.get(self, label: Int) -> read T? {
  claim result == @at(label)

  @inners[try @group_of(label)]
}

// Returns the slices in order of their first labels.
internal fn Groups.slices<T: Owned + Copy + Equal>(self) -> List<Part<T>> {
  claim result.map(slice => slice.inner) == @inner_list() and are_merged(result)
  claim are_apart(result)
    and are_nonempty(result)
    and every slice in result { slice.keys is :set(_) }
  claim every label: Int { covers(result, label) == (@at(label) is not none) }
  claim every slice in result {
    every label: Int {
      if slice.keys.has(label) { @at(label) == slice.inner }
    }
  }

  var sets = List.filled(@inners.size, List<Int>())
  for done, member in @members {
    invariant every set in sets { is_ascending(set) }
    invariant every i in 0..done { sets[@members[i].group].has(@members[i].label) }
    invariant every group, set in sets {
      every label in set {
        any i in 0..done { @members[i].label == label and @members[i].group == group }
      }
    }

    invariant every group in 0..group_count(@members[..done]) { sets[group].size > 0 }
    invariant every group in group_count(@members[..done])..sets.size { sets[group].size == 0 }
    invariant every j in 0..group_count(@members[..done]) {
      every i in 0..j { sets[i][0] < sets[j][0] }
    }

    sets[member.group].push(member.label)
  }

  List.filled_by(sets.size, group => Part { keys: :set(sets[group]), inner: @inners[group] })
}

internal fn Groups.sum(self, amount: fn(T) -> Int) -> i128 {
  @inners.sum(inner => i128(amount(inner)))
}

// Divides a set of labels by their slices. Those that aren't in a slice make a part that holds
// none.
internal fn Groups.parts<T: Owned + Copy + Equal>(self, labels: [Int]) -> List<Part<T?>> {
  proved require is_ascending(labels)
  claim are_apart(result) and are_nonempty(result) and are_within(result, :set(labels))
  claim every label in labels { covers(result, label) }
  claim every part in result {
    every label: Int {
      if part.keys.has(label) { @at(label) == part.inner }
    }
  }

  labels.group_by(label => @group_of(label)).map((group, set) => {
    Part { keys: :set(set), inner: group.map(at => @inners[at]) }
  })
}

// Returns a copy in which a set of labels holds just these parts.
internal fn Groups.replaced<T: Owned + Copy + Equal>(
  self,
  labels: [Int],
  parts: [Part<T?>],
) -> Groups<T> {
  proved require is_ascending(labels) and are_apart(parts) and are_within(parts, :set(labels))
  claim every part in parts {
    every label: Int {
      if part.keys.has(label) { result.at(label) == part.inner }
    }
  }

  claim every label: Int {
    if not covers(parts, label) {
      result.at(label) == if labels.has(label) { none } else { @at(label) }
    }
  }

  var members = @members.filter(member => keys.find_sorted(labels, member.label) is none)
  var inners = copy @inners
  for done, part in parts {
    invariant are_distinct(inners) and is_draft(members, inners)
    invariant every i in 0..done {
      every label: Int {
        if parts[i].keys.has(label) { lookup(members, inners, label) == parts[i].inner }
      }
    }

    invariant every label: Int {
      if every i in 0..done { not parts[i].keys.has(label) } {
        lookup(members, inners, label) == if labels.has(label) { none } else { @at(label) }
      }
    }

    if part.inner is some(inner) {
      add_part(edit members, edit inners, part.keys.as_set(), inner)
    }
  }

  spec unsorted = members
  members.sort_by(member => member.label)
  prove is_by_label(members) and is_draft(members, inners)
  prove every label: Int {
    lookup(members, inners, label) == lookup(unsorted, inners, label)
  }

  renumbered(members, inners)
}

fn Groups.group_of(self, label: Int) -> Size? {
  claim if result is some(group) {
    group < @inners.size and @at(label) == @inners[group]
  } else {
    @at(label) is none
  }

  member = try @members.get(@members.partition_point(member => member.label < label))
  if member.label == label { member.group } else { none }
}

// Adds labels to the group that holds this inner, which is a new one if there's none.
fn add_part<T: Owned + Copy + Equal>(
  edit members: List<Member>,
  edit inners: List<T>,
  labels: [Int],
  inner: T,
) {
  proved require are_distinct(inners) and is_draft(members, inners) and is_ascending(labels)
  proved require every label in labels { lookup(members, inners, label) is none }
  claim are_distinct(inners) and is_draft(members, inners)
  claim every label: Int {
    lookup(members, inners, label)
      == if labels.has(label) { some(inner) } else { lookup(old members, old inners, label) }
  }

  group = inners.find(inner) else inners.size
  if group == inners.size { inners.push(inner) }
  members.append(labels.map(label => Member { label, group }))
}

// Numbers the groups in the order of their first members, and drops those that have none. The
// numbers then say nothing about the order of past edits, so == can compare two Groups.
fn renumbered<T: Owned + Copy + Equal>(draft: [Member], draft_inners: [T]) -> Groups<T> {
  proved require is_by_label(draft) and is_draft(draft, draft_inners) and are_distinct(draft_inners)
  claim every label: Int { result.at(label) == lookup(draft, draft_inners, label) }

  var members = List<Member>(), inners = List<T>()
  var new_groups = List<Size?>.filled(draft_inners.size, none)
  for done, member in draft {
    invariant members.size == done and new_groups.size == draft_inners.size
    invariant is_numbered(members) and group_count(members) == inners.size and are_distinct(inners)
    invariant every i in 0..done {
      members[i].label == draft[i].label and new_groups[draft[i].group] == members[i].group
    }

    invariant every at, new_group in new_groups {
      if new_group is some(group) {
        group < inners.size and inners[group] == draft_inners[at]
      } else {
        not inners.has(draft_inners[at])
      }
    }

    group = new_groups[member.group] else inners.size
    if group == inners.size {
      new_groups[member.group] = group
      inners.push(draft_inners[member.group])
    }

    members.push(Member { label: member.label, group })
  }

  Groups { members, inners }
}

// Claims are written in terms of these definitions.

internal spec fn Groups.at(self, label: Int) -> T? { lookup(@members, @inners, label) }

internal spec fn Groups.inner_list(self) -> [T] { @inners }

spec fn lookup<T: Owned + Equal>(members: [Member], inners: [T], label: Int) -> T? {
  claim if is_draft(members, inners) {
    every member in members {
      if member.label == label { result == inners[member.group] }
    }
  }

  claim if result is not none {
    any member in members { member.label == label }
  }

  member = members.last() else return none
  if member.label == label {
    inners.get(member.group)
  } else {
    lookup(members[..members.size - 1], inners, label)
  }
}

// Each member has a label of its own, and a group that exists.
spec fn is_draft<T: Owned>(members: [Member], inners: [T]) -> Bool {
  every j in 0..members.size {
    members[j].group < inners.size and every i in 0..j { members[i].label != members[j].label }
  }
}

spec fn is_by_label(members: [Member]) -> Bool {
  every j in 0..members.size {
    every i in 0..j { members[i].label < members[j].label }
  }
}

spec fn are_distinct<T: Owned + Equal>(inners: [T]) -> Bool {
  every j in 0..inners.size {
    every i in 0..j { inners[i] != inners[j] }
  }
}

spec fn group_count(members: [Member]) -> Int {
  claim result >= 0 and every member in members { member.group < result }

  member = members.last() else return 0
  max(group_count(members[..members.size - 1]), member.group + 1)
}

// Each member is in the group of an earlier one, or else in the next group.
spec fn is_numbered(members: [Member]) -> Bool {
  every at, member in members { member.group <= group_count(members[..at]) }
}
