// What it means to divide items into groups. An item is a number, which is an index into `sizes`.

// Each item is in exactly one group, and no group is over the limit.
pub spec fn is_grouping(groups: [List<u32>], sizes: [Size], limit: Int) -> Bool {
  (every item: u32 {
    groups.sum(group => group.count_of(item)) == once_if(item < sizes.size)
  }) and every group in groups { size_of(group, sizes) <= limit }
}

pub spec fn once_if(condition: Bool) -> Int {
  if condition { 1 } else { 0 }
}

pub spec fn size_of(group: [u32], sizes: [Size]) -> Int {
  group.sum(item => Int(sizes.get(item) else 0))
}

// Fills each group with items in their given order, until the next one doesn't fit.
pub fn in_order(sizes: [Size], limit: Size) -> List<List<u32>> {
  proved require every size in sizes { size <= limit }
  claim is_grouping(result, sizes, limit) and sizes.size <= 1 << 32

  var groups = List<List<u32>>(), room = 0
  for next, size in sizes {
    invariant every item: u32 {
      groups.sum(group => group.count_of(item)) == once_if(item < next)
    }

    invariant groups.is_empty() or size_of(groups[groups.size - 1], sizes) + room == limit

    if size > room or groups.is_empty() {
      groups.push([])
      room = limit
    }

    groups[groups.size - 1].push(u32(next))
    room -= size
  }

  groups
}

pub spec fn total(group: [u32], values: [Int]) -> Int { group.sum(item => values.get(item) else 0) }

// If each item is in one group, adding up a value by groups gives its sum over all the items.
pub proof fn totals_add_up(groups: [List<u32>], values: [Int]) {
  require values.size <= 1 << 32
  require every item in 0..values.size { groups.sum(group => group.count_of(u32(item))) == 1 }
  claim groups.sum(group => total(group, values)) == values.sum()
  decreases values.size

  if values.size > 0 {
    totals_add_up(groups, values[..values.size - 1])
    last_value_in_groups(groups, values)
  }
}

proof fn last_value_in_groups(groups: [List<u32>], values: [Int]) {
  require 1 <= values.size <= 1 << 32

  spec last = values.size - 1
  claim groups.sum(group => total(group, values))
    == groups.sum(group => total(group, values[..last]))
      + groups.sum(group => group.count_of(u32(last))) * values[last]

  if groups.last() is some(group) {
    last_value_in_groups(groups[..groups.size - 1], values)
    last_value_in_group(group, values)
  }
}

proof fn last_value_in_group(group: [u32], values: [Int]) {
  require 1 <= values.size <= 1 << 32

  spec last = values.size - 1
  claim total(group, values)
    == total(group, values[..last]) + group.count_of(u32(last)) * values[last]

  if group.size > 0 { last_value_in_group(group[..group.size - 1], values) }
}
