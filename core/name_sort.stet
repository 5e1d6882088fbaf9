// Sorts names by their bytes, and drops repeats, without comparing any two as strings.
//
// Each round packs a few bytes of each name into a number, along with its position, and sorts the
// numbers with vector instructions. Only the names that are still tied go on to the next round,
// where the number of their tie comes first, so that one sort settles all the ties at once.

import sorted/numbers

// Returns the positions of the distinct names, in ascending order of the names.
pub fn sorted_distinct(names: [Str]) -> List<u32> {
  // A key has to have room for a tie's number, a byte and a position.
  if names.size < 4 or names.size > 1 << 28 { return sorted_by_comparing(names) }

  position_bits = u64(names.size - 1).bit_width()
  position_mask = (u64(1) << position_bits) - 1
  var order = List<u32>.filled(names.size, 0), depth = 0, tie_bits = 0, has_repeats = false

  // For each name that's still tied, these have its place in `order`, and its tie and position.
  var places = List.filled_by(names.size, u32), keys = List.filled_by(names.size, u64)
  while not keys.is_empty() {
    width = (64 - tie_bits - position_bits) / 8
    for edit key in keys {
      position = key & position_mask
      bytes = word_at(names[position], depth) >> (64 - 8 * width)
      key = ((((key >> position_bits) <<% (8 * width)) | bytes) <<% position_bits) | position
    }

    numbers.sort_u64s(edit keys)
    var kept = 0, ties: u64 = 0, follows_tie = false
    for at in 0..keys.size {
      key = keys[at]
      place = places[at]
      is_tied = at + 1 < keys.size and (keys[at + 1] ^ key) <= position_mask
      has_ended = (key >> position_bits) & 0xff == 0
      is_repeat = follows_tie & has_ended
      has_repeats = has_repeats | is_repeat
      order[place] = if is_repeat { dropped } else { u32(key & position_mask) }

      // Storing every name, and counting only those that go on, avoids a branch.
      goes_on = (is_tied | follows_tie) & (not has_ended)
      keys[kept] = (ties <<% position_bits) | (key & position_mask)
      places[kept] = place
      kept += Int(goes_on)
      ties += u64(Int(goes_on & (not is_tied)))
      follows_tie = is_tied
    }

    keys.truncate(kept)
    tie_bits = ties.saturating_sub(1).bit_width()
    depth += width
  }

  if has_repeats { order.retain(position => position != dropped) }
  order
}

const dropped: u32 = 0xffff_ffff

// Returns the eight bytes from `depth` on, as a number that sorts as they do. Each byte has 1 added
// to it, which UTF-8 has room for, so that 0 only ever means that the name has ended.
pub inline fn word_at(name: Str, depth: Int) -> u64 {
  if name.size < 8 {
    var word: u64 = 0
    for at in depth..name.size { word |= (u64(name[at]) + 1) << (56 - 8 * (at - depth)) }
    return word
  }

  start = min(depth, name.size - 8)
  excess = min(depth - start, 8)
  ((name.bytes.load_be64(start) + 0x0101_0101_0101_0101) <<% (4 * excess)) <<% (4 * excess)
}

fn sorted_by_comparing(names: [Str]) -> List<u32> {
  var order = List.filled_by(names.size, u32)
  order.sort_with((a, b) => names[a] < names[b])
  order.dedup_by(position => names[position])
  order
}
