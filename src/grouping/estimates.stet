// Guesses which change between two blocks would save the most, far faster than the coder could
// tell. A block pays once for each different passage in it, so a change's gain is the fall in the
// number of different fingerprints in each block, added up, times the bytes that each stands for.
import /src/changes { Change }
import /src/pieces { Piece, total_size }
import ./fingerprints { Prints, bytes_per_print }

// How many of each block's members are considered, starting with the keenest to leave.
const shortlist_size = 24

// A member, and the gain if it alone moved to the other block.
data Leaver { id: Size, size: Size, gain: Int }

// Returns the change with the largest gain, among those that fit, gain at least `least_gain`, and
// aren't in `refused`. `prints` has each piece's fingerprints, by its id.
pub fn best_change(
  first: [Piece],
  second: [Piece],
  prints: [Prints],
  limit: Size,
  refused: [Change],
  least_gain: Size = 1,
) -> Change? {
  tally = Tally.of([first, second], prints)
  shortlists = [tally.shortlist(first, 0, prints), tally.shortlist(second, 1, prints)]
  room = [limit - total_size(first), limit - total_size(second)]

  var best: Change? = none, best_gain = least_gain - 1
  for side, shortlist in shortlists {
    for leaver in shortlist {
      change = Change.move(leaver.id)
      if leaver.gain > best_gain and leaver.size <= room[1 - side] and not refused.has(change) {
        best = change
        best_gain = leaver.gain
      }
    }
  }

  for one in shortlists[0] {
    for other in shortlists[1] {
      if one.gain + other.gain <= best_gain { break }
      change = Change.swap(one.id, other.id)
      if not -room[0] <= one.size - other.size <= room[1] or refused.has(change) { continue }
      undone = tally.undone_by_swap(prints[one.id], prints[other.id])
      gain = one.gain + other.gain - undone * bytes_per_print(max(one.size, other.size))
      if gain > best_gain {
        best = change
        best_gain = gain
      }
    }
  }

  best
}

// How many members on each side have each fingerprint, as a hash table with linear probing.
type Tally { slots: List<Slot> }

// A slot is free if both of its counts are 0.
data Slot { print: u32 = 0, counts: [u32; 2] = [0, 0] }

fn Tally.of(sides: [[Piece]; 2], prints: [Prints]) -> Tally {
  held = sides.sum(members => members.sum(piece => prints[piece.id].size))
  var tally = Tally { slots: List.filled(2 * held + 1, Slot {}) }
  for side, members in sides {
    for piece in members {
      for print in prints[piece.id] {
        at = tally.find(print)
        tally.slots[at].print = print
        tally.slots[at].counts[side] += 1
      }
    }
  }

  tally
}

// Returns the fingerprint's slot, or the free one where it would go.
inline fn Tally.find(self, print: u32) -> Size {
  var at = Int((u64(print) *% 0x9e37_79b9_7f4a_7c15).mul_high(u64(@slots.size)))
  loop {
    slot = @slots[at]
    if (slot.print == print) | (slot.counts[0] | slot.counts[1] == 0) { return at }
    at = if at == 0 { @slots.size - 1 } else { at - 1 }
  }
}

fn Tally.shortlist(self, members: [Piece], side: Size, prints: [Prints]) -> List<Leaver> {
  var leavers = members.map(piece => {
    gain = prints[piece.id].sum(print => {
      counts = @slots[@find(print)].counts
      Int(counts[side] == 1) - Int(counts[1 - side] == 0)
    })

    Leaver { id: piece.id, size: piece.bytes.size, gain: gain * bytes_per_print(piece.bytes.size) }
  })

  leavers.sort_by(leaver => -leaver.gain)
  leavers.truncate(shortlist_size)
  leavers
}

// A swap gains less than its two moves, if one piece brings back what the other took away.
fn Tally.undone_by_swap(self, one: [u32], other: [u32]) -> Int {
  var undone = 0, i = 0, j = 0
  while i < one.size and j < other.size {
    (a, b) = (one[i], other[j])
    if a == b { undone += @slots[@find(a)].counts.count(count => count == 1) }
    i += Int(a <= b)
    j += Int(b <= a)
  }

  undone
}
