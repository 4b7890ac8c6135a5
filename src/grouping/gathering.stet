// Makes a first grouping from fingerprints alone. Each piece starts as a group, and groups pair up
// with their likeliest partners, over and over, while they fit in a block.
import /src/layouts { Layout }
import /src/pieces { Limit, Piece }
import ./fingerprints { Prints }
import ./partners

// A pass makes one merge for every so many groups. The rest wait for a later pass, where they can
// still join a first choice that was taken. Fewer merges give slightly better groups, more slowly.
const groups_per_merge = 8

type Group { members: List<Size> = [], size: Size = 0, prints: Prints = [] }

fn Group.absorb(edit self, take other: Group) {
  @members.append(other.members)
  @size += other.size
  @prints = fingerprints.union(@prints, other.prints)
}

pub fn gather(pieces: [Piece], prints: [Prints], limit: Limit) -> Layout {
  claim result.pieces == pieces and result.limit == limit

  var groups = pieces.map(piece => {
    Group { members: [piece.id], size: piece.bytes.size, prints: prints[piece.id] }
  })

  // A pass reads every fingerprint, so it isn't repeated for the sake of a few groups.
  loop {
    before = groups.size
    pair_up(edit groups, limit)
    if before - groups.size <= before / 100 { break }
  }

  Layout.of(pieces, homes_for(groups, pieces.size, limit), limit)
}

// Merges the closest pairs of groups. A group merges at most once, since its partners then change.
fn pair_up(edit groups: List<Group>, limit: Limit) {
  pairs = partners.closest_pairs(
    groups.map(group => group.prints[..]),
    (a, b) => groups[a].size + groups[b].size <= limit,
  )

  var merges_left = groups.size.ceil_div(groups_per_merge)
  var has_merged = List.filled(groups.size, false)
  for (a, b) in pairs {
    if merges_left == 0 { break }
    if has_merged[a] or has_merged[b] { continue }
    has_merged[a] = true
    has_merged[b] = true
    merges_left -= 1
    absorbed = replace(edit groups[b], Group {})
    groups[a].absorb(absorbed)
  }

  groups.retain(group => not group.members.is_empty())
}

// Gives each group a block. Even unrelated groups are cheaper in one block than in two, so the
// smallest go in whatever room the largest leave.
fn homes_for(take groups: List<Group>, piece_count: Size, limit: Limit) -> List<Size> {
  groups.sort_by(group => group.size)
  var homes = List<Size>.filled(piece_count, 0), smallest = 0
  for largest in reverse 0..groups.size {
    if largest < smallest { break }
    home = groups.size - 1 - largest
    var room = limit - groups[largest].size
    for id in groups[largest].members { homes[id] = home }
    while smallest < largest and groups[smallest].size <= room {
      for id in groups[smallest].members { homes[id] = home }
      room -= groups[smallest].size
      smallest += 1
    }
  }

  homes
}
