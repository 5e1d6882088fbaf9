// Why each round of the sort keeps the names on their way to the right places.

part of name_sort

spec fn rank_of(key: u64, bits: Bits) -> Int {
  opaque

  claim result >= 0

  Int(key >> bits)
}

spec fn position_of(key: u64, bits: Bits) -> Int {
  opaque

  claim 0 <= result < 1 << bits and result < max_names

  Int(key & ((u64(1) << bits) - 1))
}

// While keys are sorted, a rank is a tie's number and then `width` digits.
spec fn tie_in(rank: Int, width: Int) -> Int {
  opaque

  require 1 <= width <= 8

  rank / (1 << (8 * width))
}

spec fn word_in(rank: Int, width: Int) -> Int {
  opaque

  require 1 <= width <= 8

  rank % (1 << (8 * width))
}

spec fn name_at(names: [Str], position: Int) -> [u8] {
  if 0 <= position < names.size { names[position] } else { [] }
}

spec fn name_for(names: [Str], key: u64, bits: Bits) -> [u8] {
  name_at(names, position_of(key, bits))
}

spec fn is_extended(
  names: [Str],
  before: u64,
  after: u64,
  bits: Bits,
  depth: Int,
  width: Int,
) -> Bool {
  1 <= width <= 8
    and position_of(after, bits) == position_of(before, bits)
    and tie_in(rank_of(after, bits), width) == rank_of(before, bits)
    and word_in(rank_of(after, bits), width) == word_of(name_for(names, before, bits), depth, width)
}

// The keys' places are empty, and rise.
spec fn is_in_range(names: [Str], order: [u32], places: [u32], keys: [u64], bits: Bits) -> Bool {
  keys.size <= places.size <= max_names
    and (every position in order { position == dropped or position < names.size })
    and (every t in 0..keys.size {
      position_of(keys[t], bits) < names.size
        and places[t] < order.size
        and order[places[t]] == dropped
    })
    and every t in 0..keys.size {
      every s in 0..t {
        places[s] < places[t] and rank_of(keys[s], bits) <= rank_of(keys[t], bits)
      }
    }
}

spec fn ranks_agree(names: [Str], keys: [u64], bits: Bits, depth: Int) -> Bool {
  every s in 0..keys.size {
    every t in 0..keys.size {
      (a, b) = (name_for(names, keys[s], bits), name_for(names, keys[t], bits))
      (rank_of(keys[s], bits) != rank_of(keys[t], bits) or ties(a, b, depth))
        and (rank_of(keys[s], bits) >= rank_of(keys[t], bits) or a.less(b))
    }
  }
}

spec fn placed_rise(names: [Str], order: [u32]) -> Bool {
  every q in 0..order.size {
    every p in 0..q {
      order[p] == dropped
        or order[q] == dropped
        or name_at(names, order[p]).less(name_at(names, order[q]))
    }
  }
}

// Any name of a tie could take any of that tie's places.
spec fn ties_fit(names: [Str], order: [u32], places: [u32], keys: [u64], bits: Bits) -> Bool {
  keys.size <= places.size and every s in 0..keys.size {
    every t in 0..keys.size {
      every q in 0..order.size {
        if rank_of(keys[s], bits) == rank_of(keys[t], bits) and order[q] != dropped {
          (tied, placed) = (name_for(names, keys[s], bits), name_at(names, order[q]))
          if places[t] < q { tied.less(placed) } else { placed.less(tied) }
        }
      }
    }
  }
}

spec fn is_held(names: [Str], order: [u32], keys: [u64], bits: Bits, name: [u8]) -> Bool {
  (any q in 0..order.size { order[q] != dropped and name_at(names, order[q]) == name })
    or any t in 0..keys.size { name_for(names, keys[t], bits) == name }
}

spec fn is_on_track(
  names: [Str],
  order: [u32],
  places: [u32],
  keys: [u64],
  bits: Bits,
  depth: Int,
) -> Bool {
  is_in_range(names, order, places, keys, bits)
    and ranks_agree(names, keys, bits, depth)
    and placed_rise(names, order)
    and ties_fit(names, order, places, keys, bits)
    and every i in 0..names.size { is_held(names, order, keys, bits, names[i]) }
}

spec fn shows_ends(names: [Str], keys: [u64], bits: Bits, depth: Int) -> Bool {
  every key in keys {
    (rank_of(key, bits) % 256 == 0) == (name_for(names, key, bits).size < depth)
  }
}

proof fn all_start_tied(names: [Str], order: [u32], places: [u32], keys: [u64], bits: Bits) {
  require names.size <= 1 << bits, names.size <= max_names
  require order.size == names.size, places.size == names.size, keys.size == names.size
  require every t in 0..names.size { order[t] == dropped and places[t] == t and keys[t] == t }
  claim is_on_track(names, order, places, keys, bits, 0)
  claim every key in keys { rank_of(key, bits) == 0 }
}

proof fn first_digits(name: Str, depth: Int, width: Int) {
  require 1 <= width <= 8
  claim word_of(name, depth, 8) >> (64 - 8 * width) == word_of(name, depth, width) by {
    text_has_room(name)
  }
}

proof fn ranks_compare(a: Int, b: Int, width: Int) {
  require 0 <= a <= b, 1 <= width <= 8
  claim tie_in(a, width) < tie_in(b, width)
    or (tie_in(a, width) == tie_in(b, width) and word_in(b, width) - word_in(a, width) == b - a)

  claim word_in(a, width) % 256 == a % 256
}

// Sorting moves names only within their ties.
proof fn ties_stay(unsorted: [u64], keys: [u64], bits: Bits, width: Int) {
  require 1 <= width <= 8, is_permutation(keys, unsorted), keys.size == unsorted.size
  require every t in 1..keys.size { keys[t - 1] <= keys[t] }
  require every t in 1..keys.size {
    tie_in(rank_of(unsorted[t - 1], bits), width) <= tie_in(rank_of(unsorted[t], bits), width)
  }

  claim every t in 0..keys.size {
    tie_in(rank_of(keys[t], bits), width) == tie_in(rank_of(unsorted[t], bits), width)
  }

  after = keys.map(key => tie_in(rank_of(key, bits), width))
  before = unsorted.map(key => tie_in(rank_of(key, bits), width))
  prove every t in 1..keys.size { after[t - 1] <= after[t] } by {
    ranks_compare(rank_of(keys[t - 1], bits), rank_of(keys[t], bits), width)
  }

  permutation_sorted(after, before, (a, b) => a < b)
}

proof fn extended_keys_compare(
  names: [Str],
  x: u64,
  y: u64,
  a: u64,
  b: u64,
  bits: Bits,
  depth: Int,
  width: Int,
) {
  require depth >= 0,
    is_extended(names, x, a, bits, depth, width),
    is_extended(names, y, b, bits, depth, width)

  spec first = name_for(names, x, bits)
  spec second = name_for(names, y, bits)

  require rank_of(x, bits) != rank_of(y, bits) or ties(first, second, depth)
  require rank_of(x, bits) >= rank_of(y, bits) or first.less(second)

  claim rank_of(a, bits) != rank_of(b, bits) or ties(first, second, depth + width)
  claim rank_of(a, bits) >= rank_of(b, bits) or first.less(second)

  if rank_of(a, bits) <= rank_of(b, bits) {
    if position_of(x, bits) < names.size { text_has_room(names[position_of(x, bits)]) }
    if position_of(y, bits) < names.size { text_has_room(names[position_of(y, bits)]) }
    if rank_of(x, bits) == rank_of(y, bits) { words_decide(first, second, depth, width) }
  }
}

proof fn extended_key_shows_end(names: [Str], x: u64, a: u64, bits: Bits, depth: Int, width: Int) {
  require depth >= 0, is_extended(names, x, a, bits, depth, width)
  claim (rank_of(a, bits) % 256 == 0) == (name_for(names, a, bits).size < depth + width)

  if position_of(x, bits) < names.size { text_has_room(names[position_of(x, bits)]) }
}

proof fn sorting_refines(
  names: [Str],
  order: [u32],
  places: [u32],
  tied: [u64],
  unsorted: [u64],
  keys: [u64],
  bits: Bits,
  depth: Int,
  width: Int,
) {
  require depth >= 0, 1 <= width <= 8, is_on_track(names, order, places, tied, bits, depth)
  require unsorted.size == tied.size, keys.size == tied.size, is_permutation(keys, unsorted)
  require every t in 0..tied.size { is_extended(names, tied[t], unsorted[t], bits, depth, width) }
  require every t in 1..keys.size { keys[t - 1] <= keys[t] }
  claim is_on_track(names, order, places, keys, bits, depth + width)
  claim shows_ends(names, keys, bits, depth + width)

  ties_stay(unsorted, keys, bits, width)
  origins = origins_of(keys, unsorted)
  prove every t in 0..keys.size {
    is_extended(names, tied[origins[t]], keys[t], bits, depth, width)
      and rank_of(tied[origins[t]], bits) == rank_of(tied[t], bits)
  }

  prove every t in 0..keys.size {
    every s in 0..t { rank_of(keys[s], bits) <= rank_of(keys[t], bits) }
  }

  prove every s in 0..keys.size {
    every t in 0..keys.size {
      (a, b) = (name_for(names, keys[s], bits), name_for(names, keys[t], bits))
      (rank_of(keys[s], bits) != rank_of(keys[t], bits) or ties(a, b, depth + width))
        and (rank_of(keys[s], bits) >= rank_of(keys[t], bits) or a.less(b))
    }
  } by {
    extended_keys_compare(
      names,
      tied[origins[s]],
      tied[origins[t]],
      keys[s],
      keys[t],
      bits,
      depth,
      width,
    )
  }

  prove ties_fit(names, order, places, keys, bits)
  targets = origins_of(unsorted, keys)
  prove every t in 0..keys.size {
    name_for(names, keys[targets[t]], bits) == name_for(names, tied[t], bits)
  }

  prove every t in 0..keys.size {
    (rank_of(keys[t], bits) % 256 == 0) == (name_for(names, keys[t], bits).size < depth + width)
  } by {
    extended_key_shows_end(names, tied[origins[t]], keys[t], bits, depth, width)
  }
}

// Where each item is in another list.
spec fn origins_of(items: [u64], others: [u64]) -> [Int] {
  opaque

  require every item in items { others.has(item) }
  claim result.size == items.size
  claim every t in 0..items.size {
    0 <= result[t] < others.size and others[result[t]] == items[t]
  }

  items.map(item => others.find(item) else 0)
}

spec fn is_tied_at(keys: [u64], t: Int, bits: Bits) -> Bool {
  0 <= t and t + 1 < keys.size and rank_of(keys[t], bits) == rank_of(keys[t + 1], bits)
}

spec fn is_final_at(keys: [u64], t: Int, bits: Bits) -> Bool {
  0 <= t < keys.size
    and not is_tied_at(keys, t - 1, bits)
    and (rank_of(keys[t], bits) % 256 == 0 or not is_tied_at(keys, t, bits))
}

spec fn goes_on_at(keys: [u64], t: Int, bits: Bits) -> Bool {
  0 <= t < keys.size
    and rank_of(keys[t], bits) % 256 != 0
    and (is_tied_at(keys, t - 1, bits) or is_tied_at(keys, t, bits))
}

// The first `count` keys that are final have been put in their places, and nothing else has
// changed.
spec fn has_placed(
  before: [u32],
  places: [u32],
  keys: [u64],
  order: [u32],
  bits: Bits,
  count: Int,
) -> Bool {
  order.size == before.size
    and count <= keys.size <= places.size
    and (every t in 0..count {
      places[t] < order.size
        and order[places[t]]
          == if is_final_at(keys, t, bits) { position_of(keys[t], bits) } else { Int(dropped) }
    })
    and every q in 0..order.size {
      order[q] == before[q] or any t in 0..count { places[t] == q }
    }
}

// The first `count` keys that go on have been moved to the front, from `origins`.
spec fn has_kept(
  old_places: [u32],
  old_keys: [u64],
  places: [u32],
  keys: [u64],
  origins: [Int],
  bits: Bits,
  count: Int,
) -> Bool {
  count <= old_keys.size <= old_places.size
    and origins.size <= keys.size <= places.size
    and (every j in 0..origins.size {
      0 <= origins[j] < count
        and goes_on_at(old_keys, origins[j], bits)
        and places[j] == old_places[origins[j]]
        and position_of(keys[j], bits) == position_of(old_keys[origins[j]], bits)
    })
    and (every j in 0..origins.size {
      every i in 0..j {
        origins[i] < origins[j]
          and if rank_of(old_keys[origins[i]], bits) == rank_of(old_keys[origins[j]], bits) {
            rank_of(keys[i], bits) == rank_of(keys[j], bits)
          } else {
            rank_of(keys[i], bits) < rank_of(keys[j], bits)
          }
      }
    })
    and every t in 0..count { not goes_on_at(old_keys, t, bits) or origins.has(t) }
}

// A name that has ended in a tie is the same as the first of that tie, which is final.
proof fn repeat_has_a_first(names: [Str], keys: [u64], t: Int, bits: Bits, depth: Int) {
  require ranks_agree(names, keys, bits, depth), shows_ends(names, keys, bits, depth)
  require 0 <= t < keys.size, not goes_on_at(keys, t, bits)
  decreases t
  claim any s in 0..keys.size {
    is_final_at(keys, s, bits) and name_for(names, keys[s], bits) == name_for(names, keys[t], bits)
  }

  if not is_final_at(keys, t, bits) {
    repeat_has_a_first(names, keys, t - 1, bits, depth)
    ended_tie_is_a_repeat(name_for(names, keys[t], bits), name_for(names, keys[t - 1], bits), depth)
  }
}

proof fn placing_keeps_track(
  names: [Str],
  old_order: [u32],
  old_places: [u32],
  old_keys: [u64],
  order: [u32],
  places: [u32],
  keys: [u64],
  origins: [Int],
  bits: Bits,
  depth: Int,
) {
  require is_on_track(names, old_order, old_places, old_keys, bits, depth)
  require shows_ends(names, old_keys, bits, depth)
  require has_placed(old_order, old_places, old_keys, order, bits, old_keys.size)
  require has_kept(old_places, old_keys, places, keys, origins, bits, old_keys.size)
  require keys.size == origins.size, places.size == old_places.size
  claim is_on_track(names, order, places, keys, bits, depth)

  prove is_in_range(names, order, places, keys, bits)
  prove every t in 0..old_keys.size {
    every s in 0..t {
      if is_final_at(old_keys, t, bits) { rank_of(old_keys[s], bits) < rank_of(old_keys[t], bits) }
    }
  }

  prove every t in 0..old_keys.size {
    every s in 0..t {
      if is_final_at(old_keys, s, bits) and goes_on_at(old_keys, t, bits) {
        rank_of(old_keys[s], bits) < rank_of(old_keys[t], bits)
      }
    }
  }

  prove ties_fit(names, order, places, keys, bits)
  prove every t in 0..old_keys.size {
    is_held(names, order, keys, bits, name_for(names, old_keys[t], bits))
  } by {
    if not goes_on_at(old_keys, t, bits) { repeat_has_a_first(names, old_keys, t, bits, depth) }
  }
}

proof fn dedup_keeps_names(names: [Str], order: [u32]) {
  require every position in order { position < names.size }
  require every j in 0..order.size {
    every i in 0..j { not (names[order[j]] < names[order[i]]) }
  }

  decreases order.size

  spec kept = order.deduped_by(position => names[position])
  claim every position in kept { order.has(position) }
  claim order.size == 0 or names[kept[kept.size - 1]] == names[order[order.size - 1]]
  claim every j in 0..kept.size {
    every i in 0..j { names[kept[i]] < names[kept[j]] }
  }

  claim every position in order {
    any other in kept { names[other] == names[position] }
  }

  if order.size > 0 { dedup_keeps_names(names, order[..order.size - 1]) }
}
