// The short lists of names that one shard's modules export. They're only ever added to.
//
// A record is on a page of text: its module's path, a 1 or a 0 for `default`, a count, and that
// many other names. So most modules allocate nothing.

part proofs/records

import ./broken { too_many, unknown_page }
import ./packing {
  add_number, add_string, after_number, after_string, after_strings, find_string, holds_number,
  holds_string, is_among, next_number, next_string, number_in, number_stays, string_in,
  string_stays, strings_move, strings_stay,
}
import ./sorted_set { Page }
import ./source { NameList, is_default }

// Where a record is.
pub data Spot { page: u32, offset: u32 }

// Where a record's names are. `start` is their offset on the page.
pub data Found { has_default: Bool, count: Size, page: u32, start: Size }

// The open page is sealed once it's this long, so that it never has far to grow.
const page_size = 16 * 1024

// The two numbers above this are left for a table to mark its slots with.
pub const last_page: u32 = 0xffff_fffd

pub type Records {
  pages: List<Page> = [],
  open_page: Text = "",  // It comes after the others, and is sealed when a set has to share it.
}
  claim @pages.size <= last_page
  claim every pub method { @keeps_all_of(old self) }

// What the record at a spot says, or none if there isn't one.
pub spec fn Records.found_at(self, spot: Spot) -> Found? {
  opaque

  claim if result is some(found) { @can_read(found) and spot.page <= last_page }

  header = try @header_at(spot)
  found = Found {
    has_default: header.flag != 0,
    count: header.count,
    page: spot.page,
    start: header.end,
  }

  if @can_read(found) { found } else { none }
}

pub spec fn Records.path_at(self, spot: Spot) -> [u8] {
  opaque

  string_in(@text_at(spot.page), spot.offset)
}

pub spec fn Records.exports(self, found: Found, name: [u8]) -> Bool {
  opaque

  if name == "default" { return found.has_default }
  is_among(@text_at(found.page), found.start, found.count, name)
}

// Whether each earlier record is still there, with the same path and names.
pub spec fn Records.keeps_all_of(self, before: Records) -> Bool {
  (every spot: Spot {
    if before.found_at(spot) is some(found) {
      @found_at(spot) == found and @path_at(spot) == before.path_at(spot)
    }
  })
    and every found: Found {
      if before.can_read(found) {
        @can_read(found)
          and every name: List<u8> { @exports(found, name) == before.exports(found, name) }
      }
    }
}

pub fn Records.new() -> Records { Records {} }

inline fn Records.text_of(self, page: u32) -> Str {
  claim result == @text_at(page)

  if page < @pages.size { @pages[page].value } else { @open_page }
}

pub inline fn Records.prefetch(self, page: u32) {
  if page < @pages.size { @pages[page].bytes.prefetch(0) }
}

pub inline fn Records.path_in(self, spot: Spot) -> Str {
  proved require @found_at(spot) is not none
  claim result == @path_at(spot)
  claim never panics

  text = @text_of(spot.page)
  prove holds_string(text, spot.offset)

  // The names that follow are usually read next.
  var at = Int(spot.offset)
  for line in 1..4 { text.bytes.prefetch(at + 64 * line) }
  next_string(text, edit at)
}

pub inline fn Records.found_in(self, spot: Spot) -> Found {
  proved require @found_at(spot) is not none
  claim result == @found_at(spot)
  claim never panics

  text = @text_of(spot.page)
  var at = Int(spot.offset)
  path_size = next_number(text, edit at)
  at += path_size
  has_default = next_number(text, edit at) != 0
  count = next_number(text, edit at)
  Found { has_default, count, page: spot.page, start: at }
}

pub fn Records.has(self, found: Found, name: Str) -> Bool {
  claim result == @exports(found, name)

  if is_default(name) { return found.has_default }
  find_string(@text_of(found.page), found.start, found.count, name) is not none
}

// Returns a record's names other than `default`.
pub fn Records.names(self, found: Found) -> List<Text> {
  var at: Int = found.start
  List.filled_by(found.count, _ => copy next_string(@text_of(found.page), edit at))
}

pub fn Records.share_page(edit self, page: Int) -> Page {
  claim never panics except [too_many, unknown_page]

  if page == @pages.size { @seal_page() }
  @pages.get(page) else unknown_page()
}

fn Records.seal_page(edit self) {
  claim @has_grown_from(old self) and @open_page.is_empty()
  claim @pages.size == old @pages.size + 1

  if @pages.size == last_page { too_many() }
  @pages.push(Frozen.of(copy @open_page))
  @open_page.clear()
}

pub inline fn Records.add_list(
  edit self,
  path: Str,
  has_default: Bool,
  names: NameList,
) -> (Spot, Found) {
  claim @found_at(result.0) == result.1
    and @path_at(result.0) == path
    and result.1.has_default == has_default
  claim every name: List<u8> {
    name == "default" or @exports(result.1, name) == names.has(name)
  }

  claim never panics except [too_many]

  spot = @add_header(path, Int(has_default), names.count)
  found = Found { has_default, count: names.count, page: spot.page, start: @open_page.size }
  spec begun = self
  @open_page.add(names.text)
  proof {
    header_stays(begun.open_page, @open_page, spot.offset)
    strings_move(begun.open_page, names.text, names.count)
    growing_keeps_all(old self, self)
  }

  (spot, found)
}

// Writes all of a record but its names.
inline fn Records.add_header(edit self, path: Str, flag: Size, count: Size) -> Spot {
  claim @has_grown_from(old self) and result.page == @pages.size
  claim @header_at(result) is some(header)
    and header.path == path
    and header.count == count
    and header.flag == flag
    and header.end == @open_page.size
  claim never panics except [too_many]

  if @open_page.size >= page_size { @seal_page() }
  spot = Spot { page: u32(@pages.size), offset: u32(@open_page.size) }
  write_header(edit @open_page, path, flag, count)
  spot
}

inline fn write_header(edit text: Text, path: Str, flag: Size, count: Size) {
  claim (old text).bytes.is_prefix_of(text.bytes)
  claim header_in(text, old text.size) is some(header)
    and header.path == path
    and header.count == count
    and header.flag == flag
    and header.end == text.size
  claim never panics

  add_string(edit text, path)
  spec with_path = text
  add_number(edit text, flag)
  spec with_flag = text
  add_number(edit text, count)
  proof {
    string_stays(with_path, text, old text.size)
    number_stays(with_flag, text, with_path.size)
  }
}
