// Sets of names that never change, so that any thread can read them with no lock.
//
// A set doesn't copy its names. It lists where they are, in ascending order, on pages of text that
// it shares with other sets. One that adds only a few names to a much larger set lists just those,
// as a run on top of that set.

part union, proofs/runs

import ./name_sort { has_room, sorted_distinct, word_at, word_of }
import ./packing {
  add_string, after_string, after_strings, hash_of, is_among, next_string, string_at, string_in,
  all_strings_stay,
}

// Packed strings.
pub type Page = Frozen<Text>

pub type NameSet = Frozen<Run>

pub type Run {
  pub readonly id: Int,  // No other run has this, so a union can skip a run that it meets twice.
  pub readonly total: Size,  // The size of the whole set.
  base: NameSet?,
  tags: List<u16>,   // A hash of each name, so that a search reads few of the names themselves.
  places: List<u8>,  // Each name's page and offset, as one number of `place_size` bytes.
  place_size: PlaceSize,
  offset_bits: OffsetBits,
  pages: List<Page>,
}
  claim @places.size == @tags.size * @place_size + 8
  claim every at in 0..@tags.size {
    page_in(number_at(@places, @place_size, at), @offset_bits) < @pages.size
  }

  claim is_rising(@own())
  claim every name in names_in(@base) { is_text(name) }
  claim every at, name in @own() { is_text(name) and @tags[at] == tag_of(name) }

  // No name is in both a run and its base, so `total` counts each once.
  claim are_distinct(names_in(@base) + @own()) and names_in(@base).size + @tags.size == @total

// The whole set's names.
pub spec fn Run.names(self) -> [[u8]] {
  if @base is some(base) { base.names() + @own() } else { @own() }
}

// This run's names.
spec fn Run.own(self) -> [[u8]] {
  names_at(@pages, @places, @place_size, @offset_bits, @tags.size)
}

// A label for this run, and one for each below it.
pub spec fn Run.lineage(self) -> [Label] {
  (if @base is some(base) { base.lineage() } else { [] }) + [Label { id: @id, names: @names() }]
}

// A run's id, and the names of the set that it's the top of.
pub spec data Label { id: Int, names: List<List<u8>> }

pub spec fn labels_agree(labels: [Label]) -> Bool {
  every a in labels {
    every b in labels { a.id != b.id or a.names == b.names }
  }
}

type PlaceSize = u8 where 1 <= it <= 8
type OffsetBits = u8 where it <= 56

// Whether names are in ascending order, with no repeats.
pub spec fn is_rising(names: [[u8]]) -> Bool {
  every j in 0..names.size {
    every i in 0..j { names[i] < names[j] }
  }
}

data NamePlace { page: u32, offset: Size }

inline fn tag_of(name: Str) -> u16 { u16.wrap(hash_of(name)) }

inline fn Run.place_at(self, position: Int) -> NamePlace {
  proved require 0 <= position < @tags.size
  claim is_on_page(@pages, result.page, result.offset, @own()[position])

  word = @places.load_le64(position * @place_size)
  number = word & (u64.max_value() >> (64 - 8 * Int(@place_size)))
  NamePlace {
    page: u32(number >> @offset_bits),
    offset: Int(number & ((u64(1) << @offset_bits) - 1)),
  }
}

inline fn Run.name_at(self, position: Int) -> Str {
  proved require 0 <= position < @tags.size
  claim result == @own()[position]

  place = @place_at(position)
  string_at(@pages[place.page].value, place.offset)
}

// Reading this many tags in order takes about as long as one step of a binary search.
const max_tags_to_scan = 2048

pub fn Run.has(self, name: Str) -> Bool {
  claim result == @names().has(name)

  @has_tagged(name, tag_of(name))
}

fn Run.has_tagged(self, name: Str, tag: u16) -> Bool {
  proved require tag == tag_of(name)
  claim result == @names().has(name)
  claim terminates

  @pages.prefetch(0)
  var low = 0, high = @tags.size
  while high - low > max_tags_to_scan {
    invariant 0 <= low <= high <= @tags.size
    invariant every at in 0..@own().size { low <= at < high or @own()[at] != name }

    middle = (low + high) / 2
    if name < @name_at(middle) { high = middle } else { low = middle }
  }

  while find_tag(@tags[low..high], tag) is some(found) {
    invariant every at in 0..@own().size { low <= at < high or @own()[at] != name }
    decreases high - low

    if @name_at(low + found) == name { return true }
    low += found + 1
  }

  @base is some(base) and base.has_tagged(name, tag)
}

// Returns where a name is in this run, but not its base. It doesn't look if that would be slow.
pub fn Run.quick_position_of(self, name: Str) -> Size? {
  claim if result is some(position) { @own().get(position) == name }

  if @tags.size > max_tags_to_scan { return none }
  position = try find_tag(@tags, tag_of(name))
  if @name_at(position) == name { position } else { none }
}

pub fn Run.own_name(self, position: Int) -> Str {
  require 0 <= position < @tags.size
  claim result == @own()[position]

  @name_at(position)
}

simd fn find_tag(tags: [u16], wanted: u16) -> Int? {
  claim if result is some(found) { 0 <= found < tags.size }
  claim every at in 0..(result else tags.size) { tags[at] != wanted }

  for at, tag in tags {
    if tag == wanted { return at }
  }

  none
}

// A name is asked for from memory this many names before it's read.
const prefetch_distance = 12

// Returns copies of the set's names, in ascending order.
pub fn Run.list(self) -> List<Text> {
  claim is_rising(result) and result.size == @total
  claim every name: List<u8> { result.has(name) == @names().has(name) }

  own = List.filled_by(@tags.size, position => {
    upcoming = @place_at(min(position + prefetch_distance, @tags.size - 1))
    text = @pages[upcoming.page].bytes
    text.prefetch(upcoming.offset)
    text.prefetch(upcoming.offset + 24)
    copy @name_at(position)
  })

  prove own == @own()
  if @base is some(base) { interleave(base.list(), own) } else { own }
}

// Returns the items of two sorted lists in order. It's quick if the second is much the shorter.
fn interleave(take many: List<Text>, take few: List<Text>) -> List<Text> {
  proved require is_rising(many), is_rising(few), every name in few { not many.has(name) }
  claim is_rising(result) and result.size == many.size + few.size
  claim every name: List<u8> { result.has(name) == (many.has(name) or few.has(name)) }

  spec (all_many, all_few) = (many, few)
  var names = take many, unmoved = names.size, more = take few
  names.grow_by(more.size, "")
  spec var done = List<List<u8>>()
  while more.pop() is some(name) {
    invariant names.size == all_many.size + all_few.size
      and names.size == unmoved + more.size + done.size
    invariant names[..unmoved] == all_many[..unmoved] and names[unmoved + more.size..] == done
    invariant has_merged_ends(all_many, all_few, unmoved, more.size, done)

    at = names[..unmoved].partition_point(other => other < name)
    for from in reverse at..unmoved {
      invariant every k in 0..from { names[k] == all_many[k] }
      invariant every k in from..unmoved { names[k + more.size + 1] == all_many[k] }
      invariant names[unmoved + more.size + 1..] == done

      names.swap(from, from + more.size + 1)
    }

    names[at + more.size] = name
    proof one_more_end(all_many, all_few, unmoved, more.size + 1, done, at)
    spec done = [all_few[more.size]] + all_many[at..unmoved] + done
    unmoved = at
  }

  names
}
