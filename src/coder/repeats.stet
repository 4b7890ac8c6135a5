// Finds the parts of a block that repeat something earlier in it. Packing spends most of its time
// here.
import masks
import ./far
import ./links { Links }

pub const max_size = links.max_size
pub const min_length = 5

// Each step through a block waits on memory, and the next can't start until it ends. So several
// stretches of the block take turns, a step at a time, and the processor overlaps them.
const stretches_at_once = 8
const stretch_size = 2048
const most_per_stretch = stretch_size / min_length + 2

// How many bytes one vector compares.
const compared = 32

// The `length` bytes at `start` are the same as those `distance` bytes before. The two may overlap.
pub data Repeat { start: u32 = 0, length: u32 = 0, distance: u32 = 0 }

pub fn Repeat.end(self) -> Size { Int(@start) + Int(@length) }

// How far a stretch has been looked through, and where its next candidate goes.
data Finder { at: u32 = 0, end: u32 = 0, next: u32 = 0 }

// Whether to look for far repeats too.
pub type Reach = near | far

// Links span a block of up to this size, so far repeats are never looked for in one.
const max_near_size = 1 << 16

// Returns repeats in order. None of them starts before the last has ended.
pub fn find(block: [u8], reach: Reach = :far) -> List<Repeat> {
  require block.size <= max_size

  var padded = List<u8>()
  padded.reserve(block.size + links.margin)
  padded.extend(block)
  padded.grow_by(links.margin, 0)
  near = find_near(padded)
  if reach is :near or block.size <= max_near_size { return near }
  merged(padded, near, far.find(padded))
}

fn merged(padded: [u8], near: [Repeat], long: [Repeat]) -> List<Repeat> {
  var found = List<Repeat>(), rest = near
  found.reserve(near.size + long.size)
  for repeat in long {
    count = rest.partition_point(other => other.start <= repeat.start)
    settle(padded, rest[..count], edit found)
    settle(padded, [repeat], edit found)
    rest = rest[count..]
  }

  settle(padded, rest, edit found)
  found
}

fn find_near(padded: [u8]) -> List<Repeat> {
  require links.margin <= padded.size <= max_size + links.margin

  size = padded.size - links.margin
  linked = Links.of(padded)
  var found = List<Repeat>()
  found.reserve(size / 8)
  stretch_count = min(size.ceil_div(stretch_size), stretches_at_once)
  var candidates = List.filled(stretch_count * most_per_stretch, Repeat {}), start = 0
  while start < size {
    ends = find_candidates(padded, linked.earlier, linked.marks, start, edit candidates)
    for stretch in 0..stretch_count {
      settle(padded, candidates[stretch * most_per_stretch..ends[stretch]], edit found)
    }

    start = max(start + stretches_at_once * stretch_size, found.last()?.end() else 0)
  }

  found
}

// Finds candidates in the stretches from `start` on. Each stretch has its own part of `candidates`,
// and this returns how far each part was filled.
simd fn find_candidates(
  padded: [u8],
  earlier: [u32],
  marks: [u8],
  start: Size,
  edit candidates: [Repeat],
) -> [u32; stretches_at_once] {
  require earlier.size + links.group_size == padded.size, padded.size <= max_size + links.margin

  size = padded.size - links.margin
  var finders = [Finder {}; stretches_at_once], ends = [u32(0); stretches_at_once]
  for stretch in 0..stretches_at_once {
    at = start + stretch * stretch_size
    end = min(at + stretch_size, size)
    finders[stretch] = Finder { at: u32(at), end: u32(end), next: u32(stretch * most_per_stretch) }
  }

  var active = stretches_at_once
  while active > 0 {
    for turn in reverse 0..active {
      from = Int(finders[turn].at)
      next = finders[turn].next
      if from >= finders[turn].end {
        ends[next / most_per_stretch] = next
        active -= 1
        finders[turn] = finders[active]
        continue
      }

      at = next_marked(marks, from)
      nearest = earlier[at]
      if nearest == 0 {
        finders[turn].at = u32(at)
        continue
      }

      second = earlier[nearest]
      here = max(
        max(score(padded, nearest, at), score(padded, second, at)),
        score(padded, earlier[second], at),
      )

      // Waiting a byte pays only if a longer repeat starts there.
      best = max(here + (1 << 30), score(padded, earlier[at + 1], at + 1))
      chosen = at + 1 - ((best >> 30) & 1)
      source = best & ((1 << 30) - 1)
      var length = best >> 31
      if length == compared or chosen + length > size {
        length = common_length(padded, source, chosen, length)
      }

      // One that's too short is overwritten by the next.
      candidates[next] = Repeat {
        start: u32(chosen),
        length: u32(length),
        distance: u32(chosen - source),
      }

      finders[turn].next = next + u32(length >= min_length)
      finders[turn].at = u32(chosen + max(length, 1))
    }
  }

  ends
}

// Returns the first position from `from` on that has a link, but looks no more than 56 ahead.
inline fn next_marked(marks: [u8], from: Size) -> Size {
  from + ((marks.load_le64(from / 8) >> (from % 8)) | (1 << 56)).trailing_zeros()
}

// Rates a repeat of `source`. The score is its length, then a spare bit, and then its source. So
// `max` chooses the longest and then the nearest, with no branch.
inline fn score(padded: [u8], source: u32, at: Size) -> Int {
  (same_bytes(padded, source, at) << 31) + Int(source)
}

// Counts the bytes that are the same from two positions on, up to `compared`.
inline fn same_bytes(padded: [u8], source: Size, at: Size) -> Size {
  require source + compared <= padded.size, at + compared <= padded.size

  masks.bitmask_x32(lane => padded[source + lane] != padded[at + lane]).trailing_zeros()
}

// Counts them as far as the block's end, given that the first `known` are the same.
pub inline fn common_length(padded: [u8], source: Size, at: Size, known: Size) -> Size {
  most = max(padded.size - links.margin - at, 0)
  var length = known
  while length < most {
    same = same_bytes(padded, source + length, at + length)
    if same < compared { return min(length + same, most) }
    length += compared
  }

  most
}

// Grows each candidate backward, over literals and over any repeats that it makes needless.
fn settle(padded: [u8], candidates: [Repeat], edit found: List<Repeat>) {
  var last = extent_of_last(found)
  for candidate in candidates {
    end = candidate.end()
    if end - last.end < min_length { continue }
    earliest = common_start(padded, candidate.start, candidate.distance)
    while earliest < last.start + min_length - 1 {
      found.pop()
      last = extent_of_last(found)
    }

    last = Extent { start: max(earliest, last.end), end }
    found.push(Repeat { ..candidate, start: u32(last.start), length: u32(end - last.start) })
  }
}

data Extent { start: Int, end: Int }

// If there's no repeat yet, this starts too early for any candidate to replace it.
fn extent_of_last(found: [Repeat]) -> Extent {
  last = found.last() else return Extent { start: -min_length, end: 0 }
  Extent { start: last.start, end: last.end() }
}

// Returns the first position from which the bytes up to `at` repeat those `distance` before.
inline fn common_start(padded: [u8], at: Size, distance: Size) -> Size {
  var source = at - distance
  while source >= 8 {
    difference = padded.load_le64(source - 8) ^ padded.load_le64(source + distance - 8)
    if difference != 0 { return source + distance - difference.leading_zeros() / 8 }
    source -= 8
  }

  while source > 0 and padded[source - 1] == padded[source + distance - 1] { source -= 1 }
  source + distance
}
