// The terms and lemmas for proving what runs and unions hold.

part of sorted_set

spec fn is_text(name: [u8]) -> Bool { is_utf8(name) and name.size <= 1 << 48 }

spec fn are_distinct(names: [[u8]]) -> Bool {
  every j in 0..names.size {
    every i in 0..j { names[i] != names[j] }
  }
}

spec fn names_in(set: NameSet?) -> [[u8]] {
  if set is some(run) { run.names() } else { [] }
}

spec fn names_below(set: read NameSet?) -> [[u8]] {
  if set is some(run) { run.names() } else { [] }
}

spec fn names_at(
  pages: [Page],
  places: [u8],
  size: PlaceSize,
  bits: OffsetBits,
  count: Size,
) -> [[u8]] {
  opaque

  claim result.size == count
  claim every at in 0..count {
    result[at] == name_for(pages, number_at(places, size, at), bits)
  }

  range_list(0, count).map(at => name_for(pages, number_at(places, size, at), bits))
}

spec fn name_for(pages: [Page], number: u64, bits: OffsetBits) -> [u8] {
  page = page_in(number, bits)
  if page < pages.size { string_in(pages[page].value, offset_in(number, bits)) } else { [] }
}

spec fn number_at(places: [u8], size: PlaceSize, at: Int) -> u64 {
  opaque

  if not (0 <= at * size <= places.size - 8 and places.size <= 1 << 48) { return 0 }
  places.load_le64(at * size) & (u64.max_value() >> (64 - 8 * Int(size)))
}

spec fn page_in(number: u64, bits: OffsetBits) -> Int {
  opaque

  claim result >= 0

  Int(number >> bits)
}

spec fn offset_in(number: u64, bits: OffsetBits) -> Int {
  opaque

  Int(number & ((u64(1) << bits) - 1))
}

spec fn is_on_page(pages: [Page], page: Int, offset: Int, name: [u8]) -> Bool {
  0 <= page < pages.size and string_in(pages[page].value, offset) == name
}

proof fn place_reads_back(
  number: u64,
  page: u32,
  offset: Size,
  offset_bits: OffsetBits,
  page_bits: Int,
  size: PlaceSize,
) {
  require 0 <= page_bits,
    offset_bits + page_bits <= 8 * size,
    page < 1 << page_bits,
    offset < 1 << offset_bits
  require number == (u64(page) << offset_bits) | u64(offset)
  claim page_in(number, offset_bits) == page and offset_in(number, offset_bits) == offset
  claim number & (u64.max_value() >> (64 - 8 * Int(size))) == number
}

proof fn earlier_number_stays(before: [u8], after: [u8], size: PlaceSize, k: Int, at: Int) {
  require 0 <= k < at, before.size == after.size, at * size + 8 <= after.size
  require every i in 0..at * size { after[i] == before[i] }
  claim number_at(after, size, k) == number_at(before, size, k) by { cases size }
}

spec fn Union.finds(self, page: Int, offset: Int, name: [u8]) -> Bool {
  if page == 0 {
    0 <= offset < @names.size and @names[offset] == name
  } else {
    0 < page <= @pages.size and string_in(@pages[page - 1].value, offset) == name
  }
}

spec fn has_key(item: Item) -> Bool {
  has_room(item.name)
    and item.high == word_of(item.name, 0, 8)
    and item.low == word_of(item.name, 8, 8)
}

spec fn have_keys(items: [Item]) -> Bool {
  every item in items { has_key(item) }
}

// Whether items are in ascending order, and each says where its name is.
spec fn Union.can_list(self, items: [Item]) -> Bool {
  (every item in items {
    @finds(item.page, item.offset, item.name)
      and is_text(item.name)
      and item.tag == tag_of(item.name)
  })
    and every j in 0..items.size {
      every i in 0..j { items[i].name < items[j].name }
    }
}

spec fn lists(items: [Item], name: [u8]) -> Bool {
  any item in items { item.name == name }
}

spec fn Union.has_sorted(self, name: [u8]) -> Bool {
  any items in @sorted { lists(items, name) }
}

spec fn Union.covers(self, names: [[u8]], known: [[u8]]) -> Bool {
  every name: List<u8> { not names.has(name) or known.has(name) or @has_sorted(name) }
}

spec fn Union.covers_seen(self, labels: [Label], seen: Set<Int>, known: [[u8]]) -> Bool {
  every label in labels { not seen.has(label.id) or @covers(label.names, known) }
}

spec fn is_copied(before: Item, after: Item, page: [u8]) -> Bool {
  after.page == before.page
    and after.tag == before.tag
    and after.name == before.name
    and if after.page == 0 {
      after_string(page, after.offset) <= page.size and string_in(page, after.offset) == after.name
    } else {
      after.offset == before.offset
    }
}

proof fn keys_decide(a: Item, b: Item) {
  require has_key(a), has_key(b)
  claim if a.high < b.high or (a.high == b.high and a.low < b.low) { a.name < b.name }
}

proof fn same_size_is_same_set(largest: [[u8]], below: [[u8]], items: [Item]) {
  require are_distinct(largest), largest.size == below.size + items.size
  require every name in largest { is_text(name) }
  require every name: List<u8> {
    not largest.has(name) or below.has(name) or lists(items, name)
  }

  claim every item in items { largest.has(item.name) }

  all = below + items.map(item => item.name)
  pigeonhole(largest, name => name, all)
}

// `done` has the last names of both lists in order, and they come after all the rest.
spec fn has_merged_ends(many: [[u8]], few: [[u8]], i: Int, j: Int, done: [[u8]]) -> Bool {
  0 <= i <= many.size
    and 0 <= j <= few.size
    and is_rising(done)
    and (every name in done {
      (i == 0 or many[i - 1] < name) and (j == 0 or few[j - 1] < name)
    })
    and every name: List<u8> {
      done.has(name) == (many[i..].has(name) or few[j..].has(name))
    }
}

proof fn one_more_end(many: [[u8]], few: [[u8]], i: Int, j: Int, done: [[u8]], at: Int) {
  require is_rising(many),
    is_rising(few),
    has_merged_ends(many, few, i, j, done),
    j > 0,
    0 <= at <= i
  require at == 0 or many[at - 1] < few[j - 1], at == i or few[j - 1] < many[at]
  claim has_merged_ends(many, few, at, j - 1, [few[j - 1]] + many[at..i] + done)
}
