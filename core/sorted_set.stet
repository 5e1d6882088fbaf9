// Sets of names that never change, so that any thread can read them with no lock.
//
// A set doesn't copy its names. It lists where they are, in ascending order, on pages of text that
// it shares with other sets. One that adds only a few names to a much larger set lists just those,
// as a run on top of that set.

part union

import ./name_sort { sorted_distinct, word_at }
import ./packing { add_string, hash_of, next_string, string_at }

// Packed strings.
pub type Page = Frozen<Text>

pub type NameSet = Frozen<Run>

// No name is in both a run and its base.
pub type Run {
  pub readonly id: Int,  // No other run has this, so a union can skip a run that it meets twice.
  pub readonly total: Size,  // The size of the whole set.
  base: NameSet?,
  tags: List<u16>,   // A hash of each name, so that a search reads few of the names themselves.
  places: List<u8>,  // Each name's page and offset, as one number of `place_size` bytes.
  place_size: u8,
  offset_bits: u8,
  pages: List<Page>,
}

data Place { page: u32, offset: Size }

inline fn tag_of(name: Str) -> u16 { u16.wrap(hash_of(name)) }

inline fn Run.place_at(self, position: Int) -> Place {
  word = @places.load_le64(position * @place_size)
  number = word & (u64.max_value() >> (64 - 8 * Int(@place_size)))
  Place { page: u32(number >> @offset_bits), offset: Int(number & ((u64(1) << @offset_bits) - 1)) }
}

inline fn Run.name_at(self, position: Int) -> Str {
  place = @place_at(position)
  string_at(@pages[place.page].value, place.offset)
}

// Reading this many tags in order takes about as long as one step of a binary search.
const max_tags_to_scan = 2048

pub fn Run.has(self, name: Str) -> Bool { @has_tagged(name, tag_of(name)) }

fn Run.has_tagged(self, name: Str, tag: u16) -> Bool {
  @pages.prefetch(0)
  var low = 0, high = @tags.size
  while high - low > max_tags_to_scan {
    middle = (low + high) / 2
    if name < @name_at(middle) { high = middle } else { low = middle }
  }

  while find_tag(@tags[low..high], tag) is some(found) {
    if @name_at(low + found) == name { return true }
    low += found + 1
  }

  @base is some(base) and base.has_tagged(name, tag)
}

simd fn find_tag(tags: [u16], wanted: u16) -> Int? {
  for at, tag in tags {
    if tag == wanted { return at }
  }

  none
}

// A name is asked for from memory this many names before it's read.
const prefetch_distance = 12

// Returns copies of the set's names, in ascending order.
pub fn Run.list(self) -> List<Text> {
  own = List.filled_by(@tags.size, position => {
    upcoming = @place_at(min(position + prefetch_distance, @tags.size - 1))
    text = @pages[upcoming.page].bytes
    text.prefetch(upcoming.offset)
    text.prefetch(upcoming.offset + 24)
    copy @name_at(position)
  })

  if @base is some(base) { interleave(base.list(), own) } else { own }
}

// Returns the items of two sorted lists in order. It's quick if the second is much the shorter.
fn interleave(take many: List<Text>, take few: List<Text>) -> List<Text> {
  var names = take many, unmoved = names.size, more = take few
  names.grow_by(more.size, "")
  while more.pop() is some(name) {
    at = names[..unmoved].partition_point(other => other < name)
    for from in reverse at..unmoved { names.swap(from, from + more.size + 1) }
    names[at + more.size] = name
    unmoved = at
  }

  names
}
