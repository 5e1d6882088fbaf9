// Builds a set from names and other sets. The names are sorted, and the sets only have to be
// merged.

part of sorted_set

// A name on its way into a run. `high` and `low` are its first 16 bytes, which decide most merges.
data Item { high: u64 = 0, low: u64 = 0, page: u32, tag: u16, offset: Size }

// This borrows what's added to it, until it's finished.
pub type Union {
  names: List<Str> = [],
  // On page 0, which stands for none, the offset is a position in `names`.
  places: List<Place> = [],
  pages: List<read Page> = [],  // Page n is `pages[n - 1]`.
  last_page_key: Int? = none,
  // Lists of distinct names in ascending order. Each is over twice as long as the next, so sets
  // that overlap don't take the sum of their sizes.
  sorted: List<List<Item>> = [],
}

pub fn Union.new(expected_names: Size) -> Union {
  var union = Union {}
  union.names.reserve(expected_names)
  union.places.reserve(expected_names)
  union
}

// Adds a name that the set will have to keep a copy of.
pub inline fn Union.add(edit self, name: Str) {
  from name

  @places.push(Place { page: 0, offset: @names.size })
  @names.push(name)
}

// Adds `count` names that are on a page from `start` on. Pages with the same key must be the same.
pub inline fn Union.add_from_page(
  edit self,
  page: read Page,
  page_key: Int,
  start: Size,
  count: Size,
) {
  from page

  if @last_page_key != page_key {
    @pages.push(page)
    @last_page_key = page_key
  }

  var at: Int = start
  for _ in 0..count {
    @places.push(Place { page: u32(@pages.size), offset: at })
    @names.push(next_string(page.value, edit at))
  }
}

// A run stays apart from its base if the base's own run is this many times as large. So a set has
// few runs, and a name is listed again only a few times as a chain of sets grows.
const run_ratio = 8

// Returns the union with `sets`. It's one of them if the rest add nothing, and otherwise has `id`.
pub fn Union.finish(take self, sets: [read NameSet], id: Int) -> NameSet {
  var union = take self
  largest = sets.max_by(set => set.total) else return union.make_run(id, union.sort_names(), none)
  var own = union.sort_names()
  for edit item in own { item.set_key(union.name_of(item)) }
  union.add_sorted(own)
  if sets.size > 1 { union.add_runs_outside(largest, sets) }

  var base: read NameSet? = largest, to_merge = List<read NameSet>()
  var count = union.sorted.sum(items => items.size)
  while base is some(set) and set.tags.size <= run_ratio * count {
    to_merge.push(set)
    count += set.tags.size
    base = base_of(set)
  }

  if base is some(set) {
    var fresh = union.merge_all()
    fresh.retain(item => not set.has_tagged(union.name_of(item), item.tag))
    if fresh.is_empty() { return largest }
    union.add_sorted(fresh)
  }

  for set in to_merge { union.add_run(set.value) }
  items = union.merge_all()
  if items.size + (base?.total else 0) == largest.total { return largest }
  union.make_run(id, items, base)
}

fn base_of(set: read NameSet) -> read NameSet? {
  if set.base is some(base) { base } else { none }
}

inline fn Union.name_of(self, item: Item) -> Str {
  if item.page == 0 {
    @names[item.offset]
  } else {
    string_at(@pages[item.page - 1].value, item.offset)
  }
}

inline fn Item.set_key(edit self, name: Str) {
  (@high, @low) = (word_at(name, 0), word_at(name, 8))
}

fn Union.sort_names(self) -> List<Item> {
  sorted_distinct(@names).map(position => Item {
    page: @places[position].page,
    tag: tag_of(@names[position]),
    offset: @places[position].offset,
  })
}

// Adds the names of each run that isn't part of `largest`.
fn Union.add_runs_outside(edit self, largest: read NameSet, sets: [read NameSet]) {
  from largest, sets

  var seen = Set<Int>()
  for at in 0..=sets.size {
    var next: read NameSet? = if at == 0 { largest } else { sets[at - 1] }
    while next is some(set) and seen.add(set.id) {
      if at > 0 { @add_run(set.value) }
      next = base_of(set)
    }
  }
}

fn Union.add_run(edit self, run: read Run) {
  from run

  first_page = u32(@pages.size + 1)
  for page in run.pages { @pages.push(page) }
  @add_sorted(List.filled_by(run.tags.size, position => {
    place = run.place_at(position)
    var item = Item { page: first_page + place.page, tag: run.tags[position], offset: place.offset }
    item.set_key(string_at(run.pages[place.page].value, place.offset))
    item
  }))
}

fn Union.add_sorted(edit self, take more: List<Item>) {
  var items = take more
  while @sorted.last() is some(last) and last.size < 2 * items.size {
    items = @merge(last, items)
    @sorted.pop()
  }

  if not items.is_empty() { @sorted.push(items) }
}

fn Union.merge_all(edit self) -> List<Item> {
  var items = @sorted.pop() else []
  while @sorted.pop() is some(longer) { items = @merge(longer, items) }
  items
}

fn Union.merge(self, left: [Item], right: [Item]) -> List<Item> {
  var merged = List<Item>(), i = 0, j = 0
  merged.reserve_exact(left.size + right.size)
  while i < left.size and j < right.size {
    (a, b) = (left[i], right[j])
    var is_left = (a.high < b.high) | ((a.high == b.high) & (a.low < b.low))
    if (a.high ^ b.high) | (a.low ^ b.low) == 0 {
      (first, second) = (@name_of(a), @name_of(b))
      is_left = not (second < first)
      j += Int(first == second)
    }

    merged.push([b, a][Int(is_left)])  // An `if` would be a branch that can't be predicted.
    i += Int(is_left)
    j += Int(not is_left)
  }

  merged.extend(left[i..])
  merged.extend(right[j..])
  merged
}

fn Union.make_run(self, id: Int, take sorted: List<Item>, base: read NameSet?) -> NameSet {
  var items = take sorted
  var new_page = ""
  var offsets = 0
  var numbers = List.filled(@pages.size + 1, u32(0))
  for edit item in items {
    if item.page == 0 {
      name = @names[item.offset]
      item.offset = new_page.size
      add_string(edit new_page, name)
    }

    offsets |= item.offset
    numbers[item.page] = 1
  }

  // The run keeps only the pages that were just marked as used, and numbers them afresh.
  var pages = List<Page>()
  pages.reserve_exact(numbers.count(mark => mark != 0))
  if replace(edit numbers[0], 0) != 0 { pages.push(Frozen.of(copy new_page)) }
  for at, page in @pages {
    if replace(edit numbers[at + 1], u32(pages.size)) != 0 { pages.push(page) }
  }

  offset_bits = u64(offsets).bit_width()
  place_size = max(1, (offset_bits + u64(max(pages.size - 1, 0)).bit_width()).ceil_div(8))
  var places = List.filled(items.size * place_size + 8, u8(0))
  for at, item in items {
    places.store_le64(at * place_size, (u64(numbers[item.page]) << offset_bits) | u64(item.offset))
  }

  Frozen.of(Run {
    id,
    total: items.size + (base?.total else 0),
    base,
    tags: items.map(item => item.tag),
    places,
    place_size: u8(place_size),
    offset_bits: u8(offset_bits),
    pages,
  })
}
