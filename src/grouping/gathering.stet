// Makes a first grouping from fingerprints alone. Each piece starts as a group, and the closest
// partners' groups merge first, while they fit.
import sorted { SortedMap }
import ./groupings { is_grouping, once_if, size_of }
import ./partners { Pair }

// Returns groups of items, whose sizes add up to no more than `limit`. An item may be a piece or a
// whole block, and `item_of` says which one holds a piece.
pub fn gather(
  sizes: [Size],
  pairs: [Pair],
  limit: Size,
  item_of: fn(u32) -> u32,
) -> List<List<u32>> {
  require every size in sizes { size <= limit }
  claim is_grouping(result, sizes, limit) and sizes.size <= 1 << 32

  var groups = List.filled_by(sizes.size, item => Group { members: [u32(item)], size: sizes[item] })
  var homes = List.filled_by(sizes.size, item => u32(item))
  prove every item: u32 { copies(groups, item) == once_if(item < sizes.size) } by {
    each_is_alone(groups, item)
  }

  for pair in pairs {
    invariant every item: u32 { copies(groups, item) == once_if(item < sizes.size) }
    invariant every group in groups { group.fits(sizes, limit) }

    (one, other) = (homes[item_of(pair.piece)], homes[item_of(pair.partner)])
    if one == other or groups[one].size + groups[other].size > limit { continue }
    is_larger = groups[one].members.size >= groups[other].members.size
    (stays, leaves) = if is_larger { (one, other) } else { (other, one) }
    for item in groups[leaves].members { homes[item] = stays }
    absorbed = replace(edit groups[leaves], Group {})
    groups[stays].absorb(absorbed)
  }

  groups.retain(group => not group.members.is_empty())
  fill(groups, sizes, limit)
}

type Group { members: List<u32> = [], size: Size = 0 }

spec fn Group.fits(self, sizes: [Size], limit: Int) -> Bool {
  size_of(@members, sizes) == @size and @size <= limit
}

spec fn copies(groups: [Group], item: u32) -> Int {
  groups.sum(group => group.members.count_of(item))
}

proof fn each_is_alone(groups: [Group], item: u32) {
  require every at, group in groups { group.members.size == 1 and group.members[0] == at }
  claim copies(groups, item) == once_if(item < groups.size)

  if groups.size > 0 { each_is_alone(groups[..groups.size - 1], item) }
}

// Members stay in the order in which they joined, which keeps the most alike close together.
fn Group.absorb(edit self, take other: Group) {
  @members.append(other.members)
  @size += other.size
}

// Even unrelated groups are cheaper in one block than in two. So whatever room the largest leaves
// goes to the largest that fit in it.
fn fill(take groups: List<Group>, sizes: [Size], limit: Size) -> List<List<u32>> {
  proved require every group in groups { group.fits(sizes, limit) }
  claim every item: u32 {
    result.sum(group => group.count_of(item)) == copies(old groups, item)
  }

  claim every group in result { size_of(group, sizes) <= limit }

  var waiting = Waiting(), filled = List<List<u32>>()
  for number, group in take groups {
    invariant is_sound(waiting, sizes)
    invariant every entry in waiting.entries() { entry.key.1 < number }
    invariant every item: u32 {
      copies_in(waiting, item) == copies((old groups)[..number], item)
    }

    _ = waiting.put((group.size, number), group)
  }

  while not waiting.is_empty() {
    var joined = Group {}
    while take_largest(edit waiting, limit - joined.size) is some(group) {
      invariant is_sound(waiting, sizes) and joined.fits(sizes, limit)
      invariant every item: u32 {
        filled.sum(done => done.count_of(item))
            + joined.members.count_of(item)
            + copies_in(waiting, item)
          == copies(old groups, item)
      }

      joined.absorb(group)
    }

    filled.push(joined.members)
  }

  filled
}

// Each group's key is its size, and then a number of its own.
type Waiting = SortedMap<(Size, Size), Group>

spec fn is_sound(waiting: Waiting, sizes: [Size]) -> Bool {
  waiting.is_valid() and every entry in waiting.entries() { entry.value.fits(sizes, entry.key.0) }
}

spec fn copies_in(waiting: Waiting, item: u32) -> Int {
  waiting.entries().sum(entry => entry.value.members.count_of(item))
}

// Removes the largest group that fits.
fn take_largest(edit waiting: Waiting, room: Size) -> Group? {
  var fitting = waiting.iter().at_most((room, Size.largest())).descending()
  key = (try fitting.next()).key
  waiting.remove(key)
}
