// Builds a set from names and other sets. The names are sorted, and the sets only have to be
// merged.

part of sorted_set

// A name on its way into a run. `high` and `low` are its first 16 bytes, which decide most merges.
data Item {
  high: u64 = 0,
  low: u64 = 0,
  page: u32,
  tag: u16,
  offset: Size,
  name: ProofOnly<List<u8>>,
}

// This borrows what's added to it, until it's finished.
pub type Union {
  names: List<Str> = [],
  // On page 0, which stands for none, the offset is a position in `names`.
  places: List<NamePlace> = [],
  pages: List<read Page> = [],  // Page n is `pages[n - 1]`.
  last_page_key: Int? = none,
  // Lists of distinct names in ascending order. Each is over twice as long as the next, so sets
  // that overlap don't take the sum of their sizes.
  sorted: List<List<Item>> = [],
}
  claim @places.size == @names.size
  claim every at, place in @places { @finds(place.page, place.offset, @names[at]) }
  claim every items in @sorted { @can_list(items) and have_keys(items) }

// Whether a name has been added.
pub spec fn Union.has(self, name: [u8]) -> Bool {
  any added in @names { added == name }
}

// Whether the names that have been added from pages all came from these, by their positions.
pub spec fn Union.is_using(self, pages: [Page]) -> Bool {
  @sorted.is_empty()
    and if @last_page_key is some(key) {
      0 <= key < pages.size
        and @pages.size > 0
        and @pages[@pages.size - 1].value == pages[key].value
    } else {
      true
    }
}

pub fn Union.new(expected_names: Size) -> Union {
  claim result.is_new()

  var union = Union {}
  union.names.reserve(expected_names)
  union.places.reserve(expected_names)
  union
}

pub spec fn Union.is_new(self) -> Bool {
  @names.is_empty() and @sorted.is_empty() and @last_page_key is none
}

// Adds a name that the set will have to keep a copy of.
pub inline fn Union.add(edit self, name: Str) {
  from name
  claim every other: List<u8> { @has(other) == (other == name or (old self).has(other)) }
  claim identical(self, Union { ..old self, names: @names, places: @places })

  @places.push(NamePlace { page: 0, offset: @names.size })
  @names.push(name)
}

// Adds `count` names that are on one of the pages from `start` on.
pub inline fn Union.add_from_page(edit self, pages: [Page], page: Int, start: Size, count: Size) {
  from pages
  proved require @is_using(pages)
  claim @is_using(pages) and 0 <= page < pages.size
  claim every name: List<u8> {
    @has(name) == (is_among(pages[page].value, start, count, name) or (old self).has(name))
  }

  text = pages[page].value
  if @last_page_key != page {
    @pages.push(pages[page])
    @last_page_key = page
  }

  var at: Int = start
  for done in 0..count {
    invariant at == after_strings(text, start, done) and @places.size == @names.size

    @places.push(NamePlace { page: u32(@pages.size), offset: at })
    @names.push(next_string(text, edit at))
  }
}

// A run stays apart from its base if the base's own run is this many times as large. So a set has
// few runs, and a name is listed again only a few times as a chain of sets grows.
const run_ratio = 8

// Whether any two runs under these sets that have the same id have the same names.
pub spec fn ids_agree(sets: [read NameSet]) -> Bool {
  labels_agree(sets.flat_map(set => set.lineage()))
}

// Returns the union with `sets`. It's one of them if the rest add nothing, and otherwise has `id`.
pub fn Union.finish(take self, sets: [read NameSet], id: Int) -> NameSet {
  proved require @is_unfinished()
  claim every name: List<u8> {
    if result.names().has(name) {
      @has(name) or any set in sets { set.names().has(name) }
    }
  }

  claim every name: List<u8> {
    if @has(name) or (ids_agree(sets) and any set in sets { set.names().has(name) }) {
      result.names().has(name)
    }
  }

  claim every label in result.lineage() {
    (label.id == id and label.names == result.names())
      or any set in sets { set.lineage().has(label) }
  }

  claim terminates

  var union = take self
  largest = sets.max_by(set => set.total) else return union.make_run(id, union.sort_names(), none)
  union.add_sorted(union.with_keys(union.sort_names()))
  if sets.size > 1 { union.add_runs_outside(largest, sets) }
  union.add_to(largest, id)
}

pub spec fn Union.is_unfinished(self) -> Bool { @sorted.is_empty() }

// Returns a set with the names of `largest`, and those that have been sorted.
fn Union.add_to(take self, largest: read NameSet, id: Int) -> NameSet {
  claim every name: List<u8> {
    result.names().has(name) == (@has_sorted(name) or largest.names().has(name))
  }

  claim every label in result.lineage() {
    (label.id == id and label.names == result.names()) or largest.lineage().has(label)
  }

  spec start = self
  var union = take self
  var base: read NameSet? = largest, to_merge = List<read NameSet>()
  var count = union.sorted.sum(items => items.size)
  while base is some(set) and set.tags.size <= run_ratio * count {
    invariant every name: List<u8> {
      largest.names().has(name)
        == (names_below(base).has(name) or any run in to_merge { run.own().has(name) })
    }

    invariant every run in to_merge {
      every name in run.own() { not names_below(base).has(name) }
    }

    invariant if base is some(next) {
      every label in next.lineage() { largest.lineage().has(label) }
    }

    decreases if base is some(next) { next.lineage().size } else { 0 }

    to_merge.push(set)
    count += set.tags.size
    base = base_of(set)
  }

  if base is some(set) {
    fresh = union.lacking_from(set, union.merge_all())
    if fresh.is_empty() { return largest }
    union.add_sorted(fresh)
  }

  for at, set in to_merge {
    invariant every name: List<u8> {
      union.has_sorted(name)
        == ((start.has_sorted(name) and not names_below(base).has(name))
          or any k in 0..at { to_merge[k].own().has(name) })
    }

    union.add_run(set.value)
  }

  items = union.merge_all()
  prove every item in items { not names_below(base).has(item.name) } by {
    prove is_text(item.name) and lists(items, item.name)
  }

  if items.size + (base?.total else 0) == largest.total {
    proof same_size_is_same_set(largest.names(), names_below(base), items)
    return largest
  }

  union.make_run(id, items, base)
}

fn base_of(set: read NameSet) -> read NameSet? {
  if set.base is some(base) { base } else { none }
}

inline fn Union.name_of(self, item: Item) -> Str {
  proved require @finds(item.page, item.offset, item.name)
  claim result == item.name

  if item.page == 0 {
    @names[item.offset]
  } else {
    string_at(@pages[item.page - 1].value, item.offset)
  }
}

inline fn Item.set_key(edit self, name: Str) {
  proved require name == @name
  claim has_key(self) and identical(self, Item { ..old self, high: @high, low: @low })

  (@high, @low) = (word_at(name, 0), word_at(name, 8))
}

fn Union.sort_names(self) -> List<Item> {
  claim @can_list(result)
  claim every name: List<u8> { lists(result, name) == @has(name) }

  order = sorted_distinct(@names)
  items = order.map(position => @item_for(position))
  items
}

inline fn Union.item_for(self, position: u32) -> Item {
  (place, name) = (@places[position], @names[position])
  Item { page: place.page, tag: tag_of(name), offset: place.offset, name: proof_only(name) }
}

fn Union.with_keys(self, take plain: List<Item>) -> List<Item> {
  proved require @can_list(plain)
  claim @can_list(result) and have_keys(result)
  claim every name: List<u8> { lists(result, name) == lists(plain, name) }

  var items = take plain
  for edit item in items { item.set_key(@name_of(item)) }

  items
}

fn Union.lacking_from(self, set: NameSet, all: [Item]) -> List<Item> {
  proved require @can_list(all), have_keys(all)
  claim @can_list(result) and have_keys(result)
  claim every name: List<u8> {
    lists(result, name) == (lists(all, name) and not set.names().has(name))
  }

  var items = List<Item>()
  for at, item in all {
    invariant at == all.size or every kept in items { kept.name < all[at].name }

    if not set.has_tagged(@name_of(item), item.tag) { items.push(item) }
  }

  items
}

// Adds the names of each run that isn't part of `largest`.
fn Union.add_runs_outside(edit self, largest: read NameSet, sets: [read NameSet]) {
  from largest, sets
  proved require any set in sets { identical(set, largest) }
  claim every name: List<u8> {
    if (old self).has_sorted(name) { @has_sorted(name) }
  }

  claim every name: List<u8> {
    if @has_sorted(name) {
      (old self).has_sorted(name) or any set in sets { set.names().has(name) }
    }
  }

  claim if ids_agree(sets) {
    every set in sets { @covers(set.names(), largest.names()) }
  }

  spec labels = sets.flat_map(set => set.lineage())
  var seen = Set<Int>()
  mark_runs(largest, edit seen)
  for at, set in sets {
    invariant every name: List<u8> {
      if (old self).has_sorted(name) { @has_sorted(name) }
    }

    invariant every name: List<u8> {
      if @has_sorted(name) {
        (old self).has_sorted(name) or any other in sets { other.names().has(name) }
      }
    }

    invariant if labels_agree(labels) {
      @covers_seen(labels, seen, largest.names())
        and every k in 0..at { @covers(sets[k].names(), largest.names()) }
    }

    @add_unseen_runs(set, edit seen, proof_only(labels), proof_only(largest.names()))
  }
}

fn mark_runs(set: NameSet, edit seen: Set<Int>) {
  claim every id in seen {
    (old seen).has(id) or any label in set.lineage() {
      label.id == id and every name in label.names { set.names().has(name) }
    }
  }

  if set.base is some(base) { mark_runs(base, edit seen) }
  _ = seen.add(set.id)
}

fn Union.add_unseen_runs(
  edit self,
  set: read NameSet,
  edit seen: Set<Int>,
  labels: ProofOnly<List<Label>>,
  known: ProofOnly<List<List<u8>>>,
) {
  from set
  proved require every label in set.lineage() { labels.has(label) }
  claim every name: List<u8> {
    if (old self).has_sorted(name) { @has_sorted(name) }
  }

  claim every name: List<u8> {
    if @has_sorted(name) { (old self).has_sorted(name) or set.names().has(name) }
  }

  claim if labels_agree(labels) and (old self).covers_seen(labels, old seen, known) {
    @covers(set.names(), known) and @covers_seen(labels, seen, known)
  }

  if seen.has(set.id) { return }
  if set.base is some(base) { @add_unseen_runs(base, edit seen, labels, known) }
  @add_run(set.value)
  _ = seen.add(set.id)
}

fn Union.add_run(edit self, run: read Run) {
  from run
  claim every name: List<u8> {
    @has_sorted(name) == (run.own().has(name) or (old self).has_sorted(name))
  }

  first_page = u32(@pages.size + 1)
  for at, page in run.pages {
    invariant @pages.size == old @pages.size + at

    @pages.push(page)
  }

  items = List.filled_by(run.tags.size, position => item_in(run, position, first_page))

  @add_sorted(items)
}

inline fn item_in(run: Run, position: Int, first_page: u32) -> Item {
  proved require 0 <= position < run.tags.size
  claim result.name == run.own()[position] and result.tag == run.tags[position] and has_key(result)
  claim is_on_page(run.pages, result.page - first_page, result.offset, result.name)

  place = run.place_at(position)
  var item = Item {
    page: first_page + place.page,
    tag: run.tags[position],
    offset: place.offset,
    name: proof_only(run.own()[position]),
  }

  item.set_key(string_at(run.pages[place.page].value, place.offset))
  item
}

fn Union.add_sorted(edit self, take more: List<Item>) {
  proved require @can_list(more), have_keys(more)
  claim every name: List<u8> {
    @has_sorted(name) == (lists(more, name) or (old self).has_sorted(name))
  }

  claim identical(self, Union { ..old self, sorted: @sorted })

  spec added = more
  var items = take more
  while @sorted.last() is some(last) and last.size < 2 * items.size {
    invariant every name: List<u8> {
      (@has_sorted(name) or lists(items, name))
        == (lists(added, name) or (old self).has_sorted(name))
    }

    items = @merge(last, items)
    @sorted.pop()
  }

  if not items.is_empty() { @sorted.push(items) }
}

fn Union.merge_all(edit self) -> List<Item> {
  claim @can_list(result) and have_keys(result)
  claim every name: List<u8> { lists(result, name) == (old self).has_sorted(name) }
  claim identical(self, Union { ..old self, sorted: [] })

  var items = @sorted.pop() else []
  while @sorted.pop() is some(longer) {
    invariant @can_list(items) and have_keys(items) and @sorted.is_prefix_of(old @sorted)

    items = @merge(longer, items)
  }

  items
}

fn Union.merge(self, left: [Item], right: [Item]) -> List<Item> {
  proved require @can_list(left), have_keys(left), @can_list(right), have_keys(right)
  claim @can_list(result) and have_keys(result)
  claim every name: List<u8> {
    lists(result, name) == (lists(left, name) or lists(right, name))
  }

  var merged = List<Item>(), i = 0, j = 0
  merged.reserve_exact(left.size + right.size)
  while i < left.size and j < right.size {
    invariant @can_list(merged) and have_keys(merged)
    invariant every item in merged {
      (i == left.size or item.name < left[i].name)
        and (j == right.size or item.name < right[j].name)
    }

    // A name that's in both lists is passed in both at once, and so is kept once.
    invariant every name: List<u8> {
      lists(merged, name) == (lists(left[..i], name) or lists(right[..j], name))
    }

    (a, b) = (left[i], right[j])
    proof keys_decide(a, b)
    proof keys_decide(b, a)
    var is_left = (a.high < b.high) | ((a.high == b.high) & (a.low < b.low))
    if (a.high ^ b.high) | (a.low ^ b.low) == 0 {
      (first, second) = (@name_of(a), @name_of(b))
      is_left = not (second < first)
      j += Int(first == second)
    }

    merged.push([b, a][Int(is_left)])  // An `if` would be a branch that can't be predicted.
    i += Int(is_left)
    j += Int(not is_left)
  }

  merged.extend(left[i..])
  merged.extend(right[j..])
  merged
}

fn Union.make_run(self, id: Int, take sorted: List<Item>, base: read NameSet?) -> NameSet {
  proved require @can_list(sorted), every item in sorted { not names_below(base).has(item.name) }
  claim every name: List<u8> {
    result.names().has(name) == (lists(sorted, name) or names_below(base).has(name))
  }

  claim result.lineage()
    == (if base is some(set) { set.lineage() } else { [] }) + [Label { id, names: result.names() }]

  spec own = sorted.map(item => item.name)
  var items = take sorted
  var numbers = List.filled(@pages.size + 1, u32(0))
  (new_page, offsets) = @copy_loose_names(edit items, edit numbers)
  pages = @keep_pages(new_page, edit numbers)
  offset_bits: OffsetBits = u8(u64(offsets).bit_width())
  page_bits = u64(max(pages.size - 1, 0)).bit_width()
  place_size: PlaceSize = u8(max(1, (offset_bits + page_bits).ceil_div(8)))
  prove every item in items {
    is_on_page(pages, numbers[item.page], item.offset, item.name)
  }

  places = pack_places(items, numbers, place_size, offset_bits, proof_only(page_bits))
  prove names_at(pages, places, place_size, offset_bits, items.size) == own
  Frozen.of(Run {
    id,
    total: items.size + (base?.total else 0),
    base,
    tags: items.map(item => item.tag),
    places,
    place_size,
    offset_bits,
    pages,
  })
}

// Copies the names that are on no page to a new one, and marks each page that has an item. Also
// returns a number that's at least as large as every offset.
inline fn Union.copy_loose_names(self, edit items: [Item], edit marks: [u32]) -> (Text, Int) {
  proved require @can_list(items), marks.size == @pages.size + 1
  claim every at, item in items { is_copied((old items)[at], item, result.0) }
  claim every item in items { item.offset <= result.1 and marks[item.page] != 0 }

  var new_page = "", offsets = 0
  for at, edit item in items {
    invariant every k in 0..at { is_copied((old items)[k], items[k], new_page) }
    invariant every k in 0..at { items[k].offset <= offsets and marks[items[k].page] != 0 }
    invariant offsets >= 0

    if item.page == 0 {
      name = @names[item.offset]
      item.offset = new_page.size
      spec shorter = new_page
      add_string(edit new_page, name)
      proof all_strings_stay(shorter, new_page)
    }

    offsets |= item.offset
    marks[item.page] = 1
  }

  (new_page, offsets)
}

// Returns the pages that are marked, and replaces each mark with that page's new number.
inline fn Union.keep_pages(self, new_page: Str, edit numbers: [u32]) -> List<Page> {
  proved require numbers.size == @pages.size + 1
  claim every at in 0..numbers.size {
    if (old numbers)[at] != 0 {
      numbers[at] < result.size
        and result[numbers[at]].value == if at == 0 { new_page } else { @pages[at - 1].value }
    }
  }

  var pages = List<Page>()
  pages.reserve_exact(numbers.count(mark => mark != 0))
  if replace(edit numbers[0], 0) != 0 { pages.push(Frozen.of(copy new_page)) }
  for at, page in @pages {
    if replace(edit numbers[at + 1], u32(pages.size)) != 0 { pages.push(page) }
  }

  pages
}

inline fn pack_places(
  items: [Item],
  numbers: [u32],
  place_size: PlaceSize,
  offset_bits: OffsetBits,
  page_bits: ProofOnly<Int>,
) -> List<u8> {
  proved require 0 <= page_bits, offset_bits + page_bits <= 8 * place_size
  proved require every item in items {
    item.page < numbers.size
      and numbers[item.page] < 1 << page_bits
      and item.offset < 1 << offset_bits
  }

  claim result.size == items.size * place_size + 8
  claim every at, item in items {
    number = number_at(result, place_size, at)
    page_in(number, offset_bits) == numbers[item.page]
      and offset_in(number, offset_bits) == item.offset
  }

  var places = List.filled(items.size * place_size + 8, u8(0))
  for at, item in items {
    invariant places.size == items.size * place_size + 8
    invariant every k in 0..at {
      number = number_at(places, place_size, k)
      page_in(number, offset_bits) == numbers[items[k].page]
        and offset_in(number, offset_bits) == items[k].offset
    }

    number = (u64(numbers[item.page]) << offset_bits) | u64(item.offset)
    proof place_reads_back(
      number,
      numbers[item.page],
      item.offset,
      offset_bits,
      page_bits,
      place_size,
    )
    spec before = places
    places.store_le64(at * place_size, number)
    prove every k in 0..at {
      number_at(places, place_size, k) == number_at(before, place_size, k)
    } by {
      earlier_number_stays(before, places, place_size, k, at)
    }

    prove number_at(places, place_size, at) == number
  }

  places
}
