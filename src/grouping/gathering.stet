// Makes a first grouping from fingerprints alone. Each piece starts as a group, and the closest
// partners' groups merge first, while they fit.
import sorted { SortedMap }
import ./partners { Pair }

// Returns groups of items, whose sizes add up to no more than `limit`. An item may be a piece or a
// whole block, and `item_of` says which one holds a piece.
pub fn gather(
  sizes: [Size],
  pairs: [Pair],
  limit: Size,
  item_of: fn(u32) -> u32,
) -> List<List<u32>> {
  require every size in sizes { size <= limit }

  var groups = List.filled_by(sizes.size, item => Group { members: [u32(item)], size: sizes[item] })
  var homes = List.filled_by(sizes.size, item => u32(item))
  for pair in pairs {
    (one, other) = (homes[item_of(pair.piece)], homes[item_of(pair.partner)])
    if one == other or groups[one].size + groups[other].size > limit { continue }
    is_larger = groups[one].members.size >= groups[other].members.size
    (stays, leaves) = if is_larger { (one, other) } else { (other, one) }
    for item in groups[leaves].members { homes[item] = stays }
    absorbed = replace(edit groups[leaves], Group {})
    groups[stays].absorb(absorbed)
  }

  groups.retain(group => not group.members.is_empty())
  fill(groups, limit)
}

type Group { members: List<u32> = [], size: Size = 0 }

// Members stay in the order in which they joined, which keeps the most alike close together.
fn Group.absorb(edit self, take other: Group) {
  @members.append(other.members)
  @size += other.size
}

// Even unrelated groups are cheaper in one block than in two. So whatever room the largest leaves
// goes to the largest that fit in it.
fn fill(take groups: List<Group>, limit: Size) -> List<List<u32>> {
  var waiting = SortedMap<(Size, Size), Group>(), filled = List<List<u32>>()
  for number, group in take groups { _ = waiting.put((group.size, number), group) }
  while not waiting.is_empty() {
    var joined = Group {}
    while take_largest(edit waiting, limit - joined.size) is some(group) { joined.absorb(group) }
    filled.push(joined.members)
  }

  filled
}

// Removes the largest group that fits. Each one's key is its size, and then a number of its own.
fn take_largest(edit waiting: SortedMap<(Size, Size), Group>, room: Size) -> Group? {
  var fitting = waiting.iter().at_most((room, Size.largest())).descending()
  key = (try fitting.next()).key
  waiting.remove(key)
}
