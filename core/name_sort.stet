// Sorts names by their bytes, and drops repeats, without comparing any two as strings.
//
// Each round packs a few bytes of each name into a number, along with its position, and sorts the
// numbers with vector instructions. Only the names that are still tied go on to the next round,
// where the number of their tie comes first, so that one sort settles all the ties at once.

part proofs/name_order, proofs/rounds

import sorted/numbers

// Whether these are the positions of all the names, with no name twice, in ascending order.
pub spec fn lists_in_order(names: [Str], order: [u32]) -> Bool {
  (every position in order { position < names.size })
    and (every j in 0..order.size {
      every i in 0..j { names[order[i]] < names[order[j]] }
    })
    and every name in names {
      any position in order { names[position] == name }
    }
}

// A key has to have room for a tie's number, a byte and a position.
const max_names = 1 << 28

type Bits = Int where 0 <= it <= 28

// Returns the positions of the distinct names, in ascending order of the names.
pub fn sorted_distinct(names: [Str]) -> List<u32> {
  claim lists_in_order(names, result)
  claim terminates

  if names.size < 4 or names.size > max_names { return sorted_by_comparing(names) }

  bits: Bits = u64(names.size - 1).bit_width()
  var order = List<u32>.filled(names.size, dropped), depth: Size = 0, tie_bits: Bits = 0

  // For each name that's still tied, these have its place in `order`, and its tie and position.
  var places = List.filled_by(names.size, u32), keys = List.filled_by(names.size, u64)
  proof all_start_tied(names, order, places, keys, bits)
  while not keys.is_empty() {
    // What the rounds so far have found out about the order is right.
    invariant is_on_track(names, order, places, keys, bits, depth)

    // A name stays tied only while it has bytes left, which is why the rounds end.
    invariant every key in keys {
      rank_of(key, bits) < 1 << tie_bits and names[position_of(key, bits)].size >= depth
    }

    decreases (1 << 57) - depth

    width = (64 - tie_bits - bits) / 8
    spec tied = keys
    add_bytes(edit keys, names, bits, depth, width)
    spec unsorted = keys
    numbers.sort_u64s(edit keys)
    proof sorting_refines(names, order, places, tied, unsorted, keys, bits, depth, width)
    depth += width
    ties =
      place_untied(edit order, edit places, edit keys, bits, proof_only(names), proof_only(depth))
    tie_bits = ties.saturating_sub(1).bit_width()
  }

  order.retain(position => position != dropped)
  order
}

// A key is a rank, and then a position that takes up `bits`.
inline fn key_of(rank: u64, position: u64, bits: Bits) -> u64 {
  proved require rank < 1 << (64 - bits), position < 1 << bits
  claim rank_of(result, bits) == rank and position_of(result, bits) == position

  (rank <<% bits) | position
}

inline fn split(key: u64, bits: Bits) -> (u64, u64) {
  claim result.0 == rank_of(key, bits) and result.1 == position_of(key, bits)

  (key >> bits, key & ((u64(1) << bits) - 1))
}

// Puts the next `width` bytes of each key's name after its rank.
inline fn add_bytes(edit keys: [u64], names: [Str], bits: Bits, depth: Size, width: Int) {
  proved require 1 <= width <= 8, bits + 8 * width <= 64
  proved require every key in keys {
    position_of(key, bits) < names.size and rank_of(key, bits) < 1 << (64 - bits - 8 * width)
  }

  claim keys.size == old keys.size
  claim every t in 0..keys.size {
    is_extended(names, (old keys)[t], keys[t], bits, depth, width)
  }

  for at in 0..keys.size {
    (tie, position) = split(keys[at], bits)
    rank = extend_rank(tie, names[position], depth, width, proof_only(64 - bits))
    keys[at] = key_of(rank, position, bits)
  }
}

inline fn extend_rank(tie: u64, name: Str, depth: Size, width: Int, room: ProofOnly<Int>) -> u64 {
  proved require 1 <= width <= 8, 8 * width <= room <= 64, tie < 1 << (room - 8 * width)
  claim result < 1 << room
  claim tie_in(result, width) == tie and word_in(result, width) == word_of(name, depth, width)

  bytes = word_at(name, depth) >> (64 - 8 * width)
  proof first_digits(name, depth, width)
  (tie <<% (8 * width)) | bytes
}

// Puts each name that has no tie in its place, and the first of each that has ended in a tie. The
// rest stay in `keys`, with the numbers of their ties for ranks. Returns how many ties there are.
inline fn place_untied(
  edit order: [u32],
  edit places: List<u32>,
  edit keys: List<u64>,
  bits: Bits,
  names: ProofOnly<List<Str>>,
  depth: ProofOnly<Int>,
) -> u64 {
  proved require is_on_track(names, order, places, keys, bits, depth)
  proved require shows_ends(names, keys, bits, depth)
  claim is_on_track(names, order, places, keys, bits, depth)
  claim result <= max_names
  claim every key in keys {
    rank_of(key, bits) < result and names[position_of(key, bits)].size >= depth
  }

  var kept = 0, ties: u64 = 0, follows_tie = false
  spec var origins = List<Int>()
  for at in 0..keys.size {
    invariant 0 <= kept <= at and ties <= kept and origins.size == kept
    invariant follows_tie == is_tied_at(old keys, at - 1, bits)
    invariant every t in at..keys.size { keys[t] == (old keys)[t] and places[t] == (old places)[t] }
    invariant has_kept(old places, old keys, places, keys, origins, bits, at)
    invariant every j in 0..kept {
      is_open =
        at < keys.size and rank_of((old keys)[origins[j]], bits) == rank_of((old keys)[at], bits)
      if is_open { rank_of(keys[j], bits) == ties } else { rank_of(keys[j], bits) < ties }
    }

    (rank, position) = split(keys[at], bits)
    place = places[at]
    is_tied = at + 1 < keys.size and split(keys[at + 1], bits).0 == rank
    has_ended = rank % 256 == 0
    is_final = (not follows_tie) & (has_ended | (not is_tied))
    order[place] = if is_final { u32(position) } else { dropped }

    // Storing every name, and counting only those that go on, avoids a branch.
    goes_on = (is_tied | follows_tie) & (not has_ended)
    keys[kept] = key_of(ties, position, bits)
    places[kept] = place
    spec origins = if goes_on { origins + [at] } else { origins }
    kept += Int(goes_on)
    ties += u64(Int(goes_on & (not is_tied)))
    follows_tie = is_tied
  }

  keys.truncate(kept)
  proof placing_keeps_track(
    names,
    old order,
    old places,
    old keys,
    order,
    places,
    keys,
    origins,
    bits,
    depth,
  )
  ties
}

const dropped: u32 = 0xffff_ffff

// Returns the eight bytes from `depth` on, as a number that sorts as they do. Each byte has 1 added
// to it, which UTF-8 has room for, so that 0 only ever means that the name has ended.
pub inline fn word_at(name: Str, depth: Size) -> u64 {
  claim result == word_of(name, depth, 8)
  claim never panics

  proof text_has_room(name)
  if name.size < 8 {
    var word: u64 = 0
    for at in depth..name.size { word |= (u64(name[at]) + 1) << (56 - 8 * (at - depth)) }
    return word
  }

  start = min(depth, name.size - 8)
  excess = min(depth - start, 8)
  ((name.bytes.load_be64(start) + 0x0101_0101_0101_0101) <<% (4 * excess)) <<% (4 * excess)
}

fn sorted_by_comparing(names: [Str]) -> List<u32> {
  claim lists_in_order(names, result)

  var order = List.filled_by(names.size, u32)
  order.sort_with((a, b) => names[a] < names[b])
  spec all = order
  order.dedup_by(position => names[position])
  proof dedup_keeps_names(names, all)
  order
}
