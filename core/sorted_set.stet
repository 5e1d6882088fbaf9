// Sets of names that never change, so that any thread can read them with no lock.
//
// A set doesn't copy its names. It lists where they are, in ascending order, on pages of text that
// it shares with other sets. One that adds only a few names to a much larger set lists just those,
// as a run on top of that set.

import ./name_sort { sorted_distinct }
import ./packing { add_string, hash_of, next_string, string_at }

// Packed strings.
pub type Page = Frozen<Text>

pub type NameSet = Frozen<Run>

// No name is in both a run and its base.
pub type Run {
  pub readonly id: Int,  // No other run has this, so a union can skip a run that it meets twice.
  pub readonly total: Size,  // The size of the whole set.
  base: NameSet?,
  tags: List<u16>,   // A hash of each name, so that a search reads few of the names themselves.
  places: List<u8>,  // Each name's page and offset, as one number of `place_size` bytes.
  place_size: u8,
  offset_bits: u8,
  pages: List<Page>,
}

data Place { page: u32, offset: Size }

inline fn tag_of(name: Str) -> u16 { u16.wrap(hash_of(name)) }

inline fn Run.place_at(self, position: Int) -> Place {
  word = @places.load_le64(position * @place_size)
  number = word & (u64.max_value() >> (64 - 8 * Int(@place_size)))
  Place { page: u32(number >> @offset_bits), offset: Int(number & ((u64(1) << @offset_bits) - 1)) }
}

inline fn Run.name_at(self, position: Int) -> Str {
  place = @place_at(position)
  string_at(@pages[place.page].value, place.offset)
}

// Reading this many tags in order takes about as long as one step of a binary search.
const max_tags_to_scan = 2048

pub fn Run.has(self, name: Str) -> Bool { @has_tagged(name, tag_of(name)) }

fn Run.has_tagged(self, name: Str, tag: u16) -> Bool {
  @pages.prefetch(0)
  var low = 0, high = @tags.size
  while high - low > max_tags_to_scan {
    middle = (low + high) / 2
    if name < @name_at(middle) { high = middle } else { low = middle }
  }

  while @tags[low..high].find_unit(tag) is some(found) {
    if @name_at(low + found) == name { return true }
    low += found + 1
  }

  @base is some(base) and base.has_tagged(name, tag)
}

// Returns the set's names in ascending order.
pub fn Run.list(self) -> List<Str> {
  own = List.filled_by(@tags.size, position => @name_at(position))
  base = @base else return own
  inherited = base.list()
  var names = List<Str>(), start = 0
  names.reserve_exact(@total)
  for name in own {
    end = start + inherited[start..].partition_point(other => other < name)
    names.extend(inherited[start..end])
    names.push(name)
    start = end
  }

  names.extend(inherited[start..])
  names
}

// Builds the union of any number of names and sets. It borrows them until it's finished.
pub type Union {
  names: List<Str> = [],
  places: List<Place> = [],
  // Page 0 is a new one, for the names that aren't on a page yet. Page n is `pages[n - 1]`.
  pages: List<read Page> = [],
  last_page_key: Int? = none,
  distinct_count: Size = 0,  // How many names there were when repeats were last dropped.
}

pub fn Union.new(expected_names: Size) -> Union {
  var union = Union {}
  union.names.reserve(expected_names)
  union.places.reserve(expected_names)
  union
}

// Adds a name that the set will have to keep a copy of.
pub inline fn Union.add(edit self, name: Str) {
  from name

  @names.push(name)
  @places.push(Place { page: 0, offset: 0 })
}

// Adds `count` names that are on a page from `start` on. Pages with the same key must be the same.
pub fn Union.add_from_page(edit self, page: read Page, page_key: Int, start: Size, count: Size) {
  from page

  if @last_page_key != page_key {
    @pages.push(page)
    @last_page_key = page_key
  }

  var at: Int = start
  for _ in 0..count {
    @places.push(Place { page: u32(@pages.size), offset: at })
    @names.push(next_string(page.value, edit at))
  }

  @limit_repeats()
}

// A run stays apart from its base if the base's own run is this many times as large. So a set has
// few runs, and a name is listed again only a few times as a chain of sets grows.
const run_ratio = 8

// Returns the union with `sets`. It's one of them if the rest add nothing, and otherwise has `id`.
pub fn Union.finish(take self, sets: [read NameSet], id: Int) -> NameSet {
  var union = take self
  largest =
    sets.max_by(set => set.total) else return union.make_run(id, sorted_distinct(union.names), none)

  if sets.size > 1 { union.add_runs_outside(largest, sets) }

  var base: read NameSet? = largest
  while base is some(set) and set.tags.size <= run_ratio * union.names.size {
    union.add_run(set.value)
    base = base_of(set)
  }

  var order = sorted_distinct(union.names)
  if base is some(set) { order.retain(position => not set.has(union.names[position])) }
  if order.size + (base?.total else 0) == largest.total { return largest }
  union.make_run(id, order, base)
}

fn base_of(set: read NameSet) -> read NameSet? {
  if set.base is some(base) { base } else { none }
}

// Adds the names of each run that isn't part of `largest`.
fn Union.add_runs_outside(edit self, largest: read NameSet, sets: [read NameSet]) {
  from largest, sets

  var seen = Set<Int>()
  for at in 0..=sets.size {
    var next: read NameSet? = if at == 0 { largest } else { sets[at - 1] }
    while next is some(set) and seen.add(set.id) {
      if at > 0 { @add_run(set.value) }
      next = base_of(set)
    }
  }
}

fn Union.add_run(edit self, run: read Run) {
  from run

  first_page = u32(@pages.size + 1)
  for page in run.pages { @pages.push(page) }
  for position in 0..run.tags.size {
    place = run.place_at(position)
    @names.push(string_at(run.pages[place.page].value, place.offset))
    @places.push(Place { page: first_page + place.page, offset: place.offset })
  }

  @limit_repeats()
}

// Fewer names than this aren't worth sorting before the end.
const min_names_to_compact = 1 << 16

// Without this, many large sets that overlap would take the sum of their sizes.
fn Union.limit_repeats(edit self) {
  if @names.size <= max(4 * @distinct_count, min_names_to_compact) { return }
  order = sorted_distinct(@names)
  @names = order.map(position => @names[position])
  @places = order.map(position => @places[position])
  @distinct_count = order.size
}

fn Union.make_run(edit self, id: Int, order: [u32], base: read NameSet?) -> NameSet {
  var new_page = "", offsets = 0, uses = List.filled(@pages.size + 1, u32(0))
  for position in order {
    edit place = @places[position]
    if place.page == 0 {
      place.offset = new_page.size
      add_string(edit new_page, @names[position])
    }

    offsets |= place.offset
    uses[place.page] = 1
  }

  // The run keeps only the pages that it uses, and `uses` becomes their new numbers.
  var pages = List<Page>()
  pages.reserve_exact(uses.count(used => used != 0))
  if uses[0] != 0 { pages.push(Frozen.of(copy new_page)) }
  uses[0] = 0
  for at, page in @pages {
    if replace(edit uses[at + 1], u32(pages.size)) != 0 { pages.push(page) }
  }

  offset_bits = u64(offsets).bit_width()
  place_size = max(1, (offset_bits + u64(max(pages.size - 1, 0)).bit_width()).ceil_div(8))
  var places = List.filled(order.size * place_size + 8, u8(0))
  for at, position in order {
    place = @places[position]
    places.store_le64(at * place_size, (u64(uses[place.page]) << offset_bits) | u64(place.offset))
  }

  Frozen.of(Run {
    id,
    total: order.size + (base?.total else 0),
    base,
    tags: order.map(position => tag_of(@names[position])),
    places,
    place_size: u8(place_size),
    offset_bits: u8(offset_bits),
    pages,
  })
}
