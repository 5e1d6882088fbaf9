// The answers of one shard's modules. They're only ever added to.
//
// A record is on a page of text: its module's path, its flags, the number of its cycle if it's on
// one, and then either a count and that many names, or the number of its set. So most modules
// allocate nothing.

part proofs/records

import ./broken { too_many, unknown_page }
import ./packing {
  add_number, add_string, after_number, after_string, after_strings, find_string, holds_number,
  holds_string, is_among, next_number, next_string, number_in, number_stays, string_in,
  string_stays, strings_move, strings_stay,
}
import ./sorted_set { NameSet, Page }
import ./source { NameList, is_default }

// Where a record is.
pub data Spot { page: u32, offset: u32 }

// Where a settled module's names are. `start` is their offset on the page, or the set's number.
pub data Found { has_default: Bool, count: Size, page: u32?, start: Size }

const has_default_flag = 1
const has_set_flag = 2
const has_cycle_flag = 4

// The open page is sealed once it's this long, so that it never has far to grow.
const page_size = 16 * 1024

// The two numbers above this are left for a table to mark its slots with.
pub const last_page: u32 = 0xffff_fffd

pub type Records {
  pages: List<Page> = [],
  open_page: Text = "",  // It comes after the others, and is sealed when a set has to share it.
  sets: List<NameSet> = [],
  cycles: List<Page> = [],  // Each has the paths of one cycle.
}
  claim @pages.size <= last_page
  claim every pub method { @keeps_all_of(old self) }

// What the record at a spot says, or none if there isn't one.
pub spec fn Records.found_at(self, spot: Spot) -> Found? {
  opaque

  claim if result is some(found) { @can_read(found) and spot.page <= last_page }

  header = try @header_at(spot)
  has_default = header.flags & has_default_flag != 0
  if header.flags & has_set_flag != 0 {
    return Found {
      has_default,
      count: (try @sets.get(header.number)).total,
      page: none,
      start: header.number,
    }
  }

  found = Found { has_default, count: header.number, page: spot.page, start: header.end }
  if @can_read(found) { found } else { none }
}

pub spec fn Records.path_at(self, spot: Spot) -> [u8] {
  opaque

  string_in(@text_at(spot.page), spot.offset)
}

pub spec fn Records.exports(self, found: Found, name: [u8]) -> Bool {
  opaque

  if name == "default" { return found.has_default }
  page = found.page else return @sets.get(found.start) is some(set) and set.names().has(name)
  is_among(@text_at(page), found.start, found.count, name)
}

// Whether each earlier record is still there, with the same path and names.
pub spec fn Records.keeps_all_of(self, before: Records) -> Bool {
  every spot: Spot {
    if before.found_at(spot) is some(found) {
      @found_at(spot) == found
        and @path_at(spot) == before.path_at(spot)
        and every name: List<u8> { @exports(found, name) == before.exports(found, name) }
    }
  }
}

pub fn Records.new() -> Records { Records {} }

inline fn Records.text_of(self, page: u32) -> Str {
  claim result == @text_at(page)

  if page < @pages.size { @pages[page].value } else { @open_page }
}

pub inline fn Records.prefetch(self, page: u32) {
  if page < @pages.size { @pages[page].bytes.prefetch(0) }
}

pub inline fn Records.path_in(self, spot: Spot) -> Str {
  proved require @found_at(spot) is not none
  claim result == @path_at(spot)
  claim never panics

  text = @text_of(spot.page)
  prove holds_string(text, spot.offset)

  // The names that follow are usually read next.
  var at = Int(spot.offset)
  for line in 1..4 { text.bytes.prefetch(at + 64 * line) }
  next_string(text, edit at)
}

// Returns the flags of a record, and where the rest of it begins.
inline fn flags_in(text: Str, offset: u32) -> (Int, Int) {
  proved require holds_string(text, offset), holds_number(text, after_string(text, offset))
  claim result.0 == number_in(text, after_string(text, offset))
    and result.1 == after_number(text, after_string(text, offset))
  claim never panics

  var at = Int(offset)
  path_size = next_number(text, edit at)
  at += path_size
  flags = next_number(text, edit at)
  (flags, at)
}

pub inline fn Records.found_in(self, spot: Spot) -> Found {
  proved require @found_at(spot) is not none
  claim result == @found_at(spot)
  claim never panics

  text = @text_of(spot.page)
  (flags, rest) = flags_in(text, spot.offset)
  var at = rest
  if flags & has_cycle_flag != 0 { _ = next_number(text, edit at) }
  number = next_number(text, edit at)
  has_default = flags & has_default_flag != 0
  if flags & has_set_flag == 0 {
    Found { has_default, count: number, page: spot.page, start: at }
  } else {
    Found { has_default, count: @sets[number].total, page: none, start: number }
  }
}

// Returns the packed paths of the modules that were solved together with a record's.
pub fn Records.cycle_in(self, spot: Spot) -> Page {
  proved require @found_at(spot) is not none
  claim never panics

  (flags, rest) = flags_in(@text_of(spot.page), spot.offset)
  var at = rest, alone = ""
  if flags & has_cycle_flag != 0 { return @cycles[next_number(@text_of(spot.page), edit at)] }
  add_string(edit alone, @path_in(spot))
  Frozen.of(alone)
}

pub inline fn Records.set_of(self, found: Found) -> NameSet { @sets[found.start] }

pub fn Records.has(self, found: Found, name: Str) -> Bool {
  claim result == @exports(found, name)

  if is_default(name) { return found.has_default }
  page = found.page else return @sets[found.start].has(name)
  find_string(@text_of(page), found.start, found.count, name) is not none
}

// A settled module's names other than `default`, in a form that can be read with no lock.
pub type Names = list(List<Text>) | set(NameSet)

pub fn Records.names(self, found: Found) -> Names {
  page = found.page else return :set(@sets[found.start])
  var at: Int = found.start
  :list(List.filled_by(found.count, _ => copy next_string(@text_of(page), edit at)))
}

pub fn Records.share_page(edit self, page: Int) -> Page {
  claim never panics except [too_many, unknown_page]

  if page == @pages.size { @seal_page() }
  @pages.get(page) else unknown_page()
}

fn Records.seal_page(edit self) {
  claim @has_grown_from(old self) and @open_page.is_empty()
  claim @pages.size == old @pages.size + 1

  if @pages.size == last_page { too_many() }
  @pages.push(Frozen.of(copy @open_page))
  @open_page.clear()
}

pub inline fn Records.add_list(
  edit self,
  path: Str,
  has_default: Bool,
  names: NameList,
  cycle: Page?,
) -> (Spot, Found) {
  claim @found_at(result.0) == result.1
    and @path_at(result.0) == path
    and result.1.has_default == has_default
  claim every name: List<u8> {
    name == "default" or @exports(result.1, name) == names.has(name)
  }

  claim never panics except [too_many]

  spot = @add_header(path, Int(has_default) * has_default_flag, cycle, names.count)
  found = Found { has_default, count: names.count, page: spot.page, start: @open_page.size }
  spec begun = self
  @open_page.add(names.text)
  proof {
    header_stays(begun.open_page, @open_page, spot.offset)
    strings_move(begun.open_page, names.text, names.count)
    growing_keeps_all(old self, self)
  }

  (spot, found)
}

pub fn Records.add_set(
  edit self,
  path: Str,
  has_default: Bool,
  set: NameSet,
  cycle: Page?,
) -> Spot {
  claim @path_at(result) == path
    and @found_at(result) is some(found)
    and found.has_default == has_default
    and every name: List<u8> {
      name == "default" or @exports(found, name) == set.names().has(name)
    }

  claim never panics except [too_many]

  spot = @add_header(path, (Int(has_default) * has_default_flag) | has_set_flag, cycle, @sets.size)
  @sets.push(set)
  proof growing_keeps_all(old self, self)
  spot
}

// Writes all of a record but its names.
inline fn Records.add_header(
  edit self,
  path: Str,
  flags: Size,
  cycle: Page?,
  number: Size,
) -> Spot {
  proved require flags < has_cycle_flag
  claim @has_grown_from(old self) and @sets.size == old @sets.size and result.page == @pages.size
  claim @header_at(result) is some(header)
    and header.path == path
    and header.number == number
    and header.flags % has_cycle_flag == flags
    and header.end == @open_page.size
  claim never panics except [too_many]

  if @open_page.size >= page_size { @seal_page() }
  spot = Spot { page: u32(@pages.size), offset: u32(@open_page.size) }
  write_header(
    edit @open_page,
    path,
    flags,
    if cycle is none { none } else { @cycles.size },
    number,
  )
  if cycle is some(paths) { @cycles.push(paths) }
  spot
}

inline fn write_header(edit text: Text, path: Str, flags: Size, cycle: Size?, number: Size) {
  proved require flags < has_cycle_flag
  claim (old text).bytes.is_prefix_of(text.bytes)
  claim header_in(text, old text.size) is some(header)
    and header.path == path
    and header.number == number
    and header.flags % has_cycle_flag == flags
    and header.cycle == cycle
    and header.end == text.size
  claim never panics

  add_string(edit text, path)
  spec with_path = text
  add_number(edit text, if cycle is none { flags } else { flags + has_cycle_flag })
  spec with_flags = text
  if cycle is some(position) { add_number(edit text, position) }
  spec with_cycle = text
  add_number(edit text, number)
  proof {
    string_stays(with_path, text, old text.size)
    number_stays(with_flags, text, with_path.size)
    if cycle is not none { number_stays(with_cycle, text, with_flags.size) }
  }
}
