import /src/samples { passage }

fn plain_links(padded: [u8]) -> List<u32> {
  size = (padded.size - margin).round_up(group_size)
  var latest = Map<u32, Size>(), earlier = List.filled(padded.size - group_size, u32(0))
  for at in 0..size {
    hash = hash_at(padded, at)
    slot = hash >> (32 - slot_bits)
    if latest.get(slot) is some(last) {
      difference = (hash ^ hash_at(padded, last)) <<% slot_bits
      if difference <= position_mask_for(size) { earlier[at] = u32(last) }
    }

    latest[slot] = at
  }

  earlier
}

test "links match a plain version" (parts: List<(Bool, u8)>) {
  block = parts.map(((topic, size)) => passage(Int(topic), size)).join("")
  padded = block.bytes + List.filled(margin, u8(0))
  linked = Links.of(padded)
  expect linked.earlier == plain_links(padded)
  for at, link in linked.earlier {
    expect (linked.marks[at / 8] >> (at % 8)) % 2 == u8(link != 0)
  }
}
