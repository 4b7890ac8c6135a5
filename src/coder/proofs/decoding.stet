// What a block's repeats stand for, as if it were built a byte at a time, with no limit on room.
part of decoding

// These two are optional so that a proof needn't show that they return.
fn Coded.literals(self) -> List<u8>? {
  var positions = @starts, literals = List.filled(@header.literal_count, u8(0))
  read_literals(@streams, @header.literals, edit positions, edit literals)
  literals
}

fn Coded.tables(self) -> Tables? { Tables.of(@header) }

// The whole block, given the part that's done and the literals that are left.
spec fn rebuilt(
  streams: [u8],
  tables: Tables,
  cursor: Cursor,
  done: [u8],
  literals: [u8],
  to_repeat: Int,
) -> [u8]? {
  opaque

  decreases max(to_repeat, 0)
  claim if result is some(whole) {
    done.is_prefix_of(whole) and whole.size == done.size + literals.size + max(to_repeat, 0)
  }

  if to_repeat <= 0 { return done + literals }
  if streams.size > Size.max_items() or max(cursor.token_at, cursor.distance_at) > 1 << 61 {
    return none
  }

  step = tables.step(streams, cursor)
  if not step.is_allowed(done, literals, to_repeat) { return none }
  next = repeated(done + literals[..step.run], step.after.distance, step.length)
  rebuilt(streams, tables, step.after, next, literals[step.run..], to_repeat - step.length)
}

spec fn Step.is_allowed(self, done: [u8], literals: [u8], to_repeat: Int) -> Bool {
  0 <= @run <= literals.size
    and 1 <= @length <= to_repeat
    and 1 <= @after.distance <= done.size + @run
}

proof fn take_step(
  streams: [u8],
  tables: Tables,
  cursor: Cursor,
  done: [u8],
  literals: [u8],
  to_repeat: Int,
) {
  require to_repeat > 0,
    streams.size <= Size.max_items(),
    max(cursor.token_at, cursor.distance_at) <= 1 << 61

  spec step = tables.step(streams, cursor)
  claim rebuilt(streams, tables, cursor, done, literals, to_repeat)
    == if step.is_allowed(done, literals, to_repeat) {
      next = repeated(done + literals[..step.run], step.after.distance, step.length)
      rebuilt(streams, tables, step.after, next, literals[step.run..], to_repeat - step.length)
    } else {
      none
    }
}

// These bytes and then `length` more, each the same as the one `distance` before it.
spec fn repeated(done: [u8], distance: Int, length: Int) -> [u8] {
  require 1 <= distance <= done.size, length >= 0
  decreases length
  claim result.size == done.size + length and done.is_prefix_of(result)

  if length == 0 { return done }
  shorter = repeated(done, distance, length - 1)
  shorter + [shorter[shorter.size - distance]]
}

// Any bytes that go on in that way are the start of those.
proof fn repeats_alike(done: [u8], distance: Int, length: Int, made: [u8]) {
  require 1 <= distance <= done.size, done.is_prefix_of(made), made.size <= done.size + length
  require every at in done.size..made.size { made[at] == made[at - distance] }
  claim made.is_prefix_of(repeated(done, distance, length))
  decreases length

  if length > 0 {
    repeats_alike(done, distance, length - 1, made[..min(made.size, done.size + length - 1)])
  }
}

// Whether a step stays clear of the literals, and its copies stay within the buffer.
spec fn has_room(
  buffer: [u8],
  literal_at: Int,
  at: Int,
  run: Int,
  distance: Int,
  length: Int,
) -> Bool {
  length >= 0
    and 1 <= distance <= at + run
    and at + run + length + slack <= literal_at
    and literal_at + run + slack <= buffer.size
}

// Whether a step has added its literals and its repeat, and has spoiled nothing that's still
// needed.
spec fn is_stepped(
  before: [u8],
  after: [u8],
  literal_at: Size,
  at: Size,
  run: Size,
  distance: Int,
  length: Int,
) -> Bool {
  has_room(before, literal_at, at, run, distance, length)
    and after.size == before.size
    and after[..at + run] == before[..at] + before[literal_at..literal_at + run]
    and after[literal_at..] == before[literal_at..]
    and every to in at + run..at + run + length { after[to] == after[to - distance] }
}
