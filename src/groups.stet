// The slices of a categorical dimension: groups of labels, each of which holds a T.

import ./keys { Part }

// The group is an index into `inners`.
data Member { label: Int, group: Size }

// The members are in order of label, and leave out the labels that hold nothing. No two inners are
// equal, and they're in the order in which the members first use them.
pub type Groups<T: Owned> { members: List<Member>, inners: List<T> }

pub fn Groups.new() -> Groups<T> { Groups { members: [], inners: [] } }

pub fn Groups.get(self, label: Int) -> read T? { @inners[try @group_of(label)] }

// Returns the slices in order of their first labels.
pub fn Groups.slices<T: Owned + Copy>(self) -> List<Part<T>> {
  var sets = List.filled(@inners.size, List<Int>())
  for member in @members { sets[member.group].push(member.label) }
  List.filled_by(sets.size, group => Part { keys: :set(sets[group]), inner: @inners[group] })
}

pub fn Groups.sum(self, amount: fn(T) -> Int) -> Int { @inners.sum(amount) }

// Divides a set of labels by their slices. Those that aren't in a slice make a part that holds
// none.
pub fn Groups.parts<T: Owned + Copy>(self, labels: [Int]) -> List<Part<T?>> {
  labels.group_by(label => @group_of(label)).map((group, set) => {
    Part { keys: :set(set), inner: group.map(at => @inners[at]) }
  })
}

// Returns a copy in which a set of labels holds just these parts, which are inside it and disjoint.
pub fn Groups.replaced<T: Owned + Copy + Equal>(
  self,
  labels: [Int],
  parts: [Part<T?>],
) -> Groups<T> {
  var members = @members.filter(member => keys.find_sorted(labels, member.label) is none)
  var inners = copy @inners
  for part in parts {
    inner = part.inner else continue
    group = find_or_push(edit inners, inner)
    for label in part.keys.as_set() { members.push(Member { label, group }) }
  }

  members.sort_by(member => member.label)
  renumbered(members, inners)
}

fn Groups.group_of(self, label: Int) -> Size? {
  member = try @members.get(@members.partition_point(member => member.label < label))
  if member.label == label { member.group } else { none }
}

fn find_or_push<T: Owned + Copy + Equal>(edit inners: List<T>, inner: T) -> Size {
  if inners.find(inner) is some(at) { return at }
  inners.push(inner)
  inners.size - 1
}

// Numbers the groups in the order of their first members, and drops those that have none. The
// numbers then say nothing about the order of past edits, so == can compare two Groups.
fn renumbered<T: Owned + Copy>(draft: [Member], draft_inners: [T]) -> Groups<T> {
  var members = List<Member>(), inners = List<T>()
  var new_groups = List<Size?>.filled(draft_inners.size, none)
  for member in draft {
    group = new_groups[member.group] else inners.size
    if group == inners.size {
      new_groups[member.group] = group
      inners.push(draft_inners[member.group])
    }

    members.push(Member { label: member.label, group })
  }

  Groups { members, inners }
}
