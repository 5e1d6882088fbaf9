// The modules of one shard, found by their paths. This is plain state, which the evaluator keeps
// under that shard's lock.
//
// A settled module is one record on a page of text: its path, its flags, the number of its cycle if
// it's on one, and then either a count and that many names, or the number of its set. So most
// modules allocate nothing, and a lookup reads one slot and one record.
//
// A cycle can span shards, and a package can't hold two locks. So a cycle's records are all staged
// first, and then revealed one by one. The whole cycle settles at the moment that its first module
// is revealed, and whoever finds a staged record looks at that module to tell whether it counts.

import tasks { Notify }
import ./packing { add_number, add_string, find_string, next_number, next_string }
import ./path_key { Key, shard_count }
import ./solver { Input, StoredList }
import ./sorted_set { NameSet, Page }
import ./source { NameList, Source, is_default }

// A worker is one call in progress. It's known by the Notify that wakes it.
pub type WorkerId = Notify

// A place on a worker's stack.
pub data Seat { worker: WorkerId, position: u32 }

// Says who claimed a module, and where it went, or will go once it's loaded. If a handover moves
// the module, the claim stays as it is, and `serial` tells it from those that are made there later.
pub data Claim { seat: Seat, serial: Int }

// A module that hasn't settled. Its `entry` is used again once it has, but its `serial` isn't.
pub data Handle { shard: u8, entry: u32, serial: u32 }

pub fn Handle.id(self) -> Int { Int(@serial) * shard_count + @shard }

// What a worker finds when it tries to claim a module. It has succeeded in the last three cases.
pub type Visit =
  | settled(Input)
  | busy(Claim)
  | unloaded(Handle)
  | loaded(Handle, Frozen<Source>)
  | staged(Handle, Frozen<Source>, Page)  // The page has the paths of its cycle.

// Where a settled module's names are. `start` is their offset on the page, or the set's number.
pub data Found { has_default: Bool, count: Size, page: u32?, start: Size }

type Pending {
  path: Text = "",
  hash: u32 = 0,
  folder: u8 = 0,
  serial: u32 = 0,
  owner: Claim? = none,
  source: Frozen<Source>? = none,
  staged: Slot? = none,
  is_awaited: Bool = false,
}

// A slot keeps the hash, so that neither a miss nor growing the table has to read any text. For a
// module that hasn't settled, `offset` is its entry.
data Slot { hash: u32, page: u32, offset: u32 }

const no_page: u32 = 0xffff_ffff
const pending_page: u32 = 0xffff_fffe
const vacant = Slot { hash: 0, page: no_page, offset: 0 }

const has_default_flag = 1
const has_set_flag = 2
const has_cycle_flag = 4

// The open page is sealed once it's this long, so that it never has far to grow.
const page_size = 16 * 1024

// The slots are probed linearly. Their count is a power of two, and at least a quarter are vacant.
pub type ModuleTable {
  slots: List<Slot> = [],
  size: u32 = 0,
  pages: List<Page> = [],
  open_page: Text = "",  // It comes after the others, and is sealed when a set has to share it.
  likely_pages: List<u16> = [],  // For each Key's `folder`, a guess at the page of its records.
  sets: List<NameSet> = [],
  cycles: List<Page> = [],  // Each has the paths of one cycle.
  pending: List<Pending> = [],
  vacant_entries: List<u32> = [],
}

pub fn ModuleTable.new() -> ModuleTable { ModuleTable {} }

inline fn ModuleTable.text_of(self, page: u32) -> Str {
  if page < @pages.size { @pages[page].value } else { @open_page }
}

// Returns the position of the path's slot, or of the vacant one where it belongs.
inline fn ModuleTable.find_slot(self, hash: u32, path: Str) -> Int {
  var at = Int(hash) & (@slots.size - 1)
  loop {
    slot = @slots[at]
    if slot.page == no_page or (slot.hash == hash and @path_in(slot) == path) { return at }
    at = (at + 1) & (@slots.size - 1)
  }
}

inline fn ModuleTable.path_in(self, slot: Slot) -> Str {
  if slot.page == pending_page { return @pending[slot.offset].path }
  text = @text_of(slot.page)

  // The names that follow are usually read next.
  var at = Int(slot.offset)
  for line in 1..4 { text.bytes.prefetch(at + 64 * line) }
  next_string(text, edit at)
}

inline fn ModuleTable.slot_of(self, key: Key, path: Str) -> Slot {
  if @slots.is_empty() { vacant } else { @slots[@find_slot(key.hash, path)] }
}

// Returns the flags of a path's record, and where the rest of it begins.
inline fn ModuleTable.flags_in(self, slot: Slot) -> (Int, Int) {
  text = @text_of(slot.page)
  var at = Int(slot.offset)
  path_size = next_number(text, edit at)
  at += path_size
  flags = next_number(text, edit at)
  (flags, at)
}

inline fn ModuleTable.found_in(self, slot: Slot) -> Found {
  text = @text_of(slot.page)
  (flags, rest) = @flags_in(slot)
  var at = rest
  if flags & has_cycle_flag != 0 { _ = next_number(text, edit at) }
  number = next_number(text, edit at)
  has_default = flags & has_default_flag != 0
  if flags & has_set_flag == 0 {
    Found { has_default, count: number, page: slot.page, start: at }
  } else {
    Found { has_default, count: @sets[number].total, page: none, start: number }
  }
}

// Returns where a module's names are, if its record has been revealed.
pub fn ModuleTable.find(self, key: Key, path: Str) -> Found? {
  // Finding a page's text misses the cache, and so does the slot. A good guess overlaps the two.
  if @likely_pages.get(key.folder) is some(page) and page < @pages.size {
    @pages[page].bytes.prefetch(0)
  }

  slot = @slot_of(key, path)
  if slot.page >= pending_page { none } else { @found_in(slot) }
}

pub fn ModuleTable.has(self, found: Found, name: Str) -> Bool {
  if is_default(name) { return found.has_default }
  page = found.page else return @sets[found.start].has(name)
  find_string(@text_of(page), found.start, found.count, name) is not none
}

// A settled module's names other than `default`, in a form that can be read with no lock.
pub type Names = list(List<Text>) | set(NameSet)

pub fn ModuleTable.names(self, found: Found) -> Names {
  page = found.page else return :set(@sets[found.start])
  var at: Int = found.start
  :list(List.filled_by(found.count, _ => copy next_string(@text_of(page), edit at)))
}

// A module's answer, and the packed paths of the modules that were solved together with it.
pub data Solved { found: Found, cycle: Page, is_staged: Bool }

pub fn ModuleTable.find_solved(self, key: Key, path: Str) -> Solved? {
  slot = @slot_of(key, path)
  if slot.page == no_page { return none }
  is_staged = slot.page == pending_page
  record = if is_staged { try @pending[slot.offset].staged } else { slot }
  Solved { found: @found_in(record), cycle: @cycle_in(record), is_staged }
}

fn ModuleTable.cycle_in(self, slot: Slot) -> Page {
  (flags, rest) = @flags_in(slot)
  var at = rest, alone = ""
  if flags & has_cycle_flag != 0 { return @cycles[next_number(@text_of(slot.page), edit at)] }
  add_string(edit alone, @path_in(slot))
  Frozen.of(alone)
}

// Returns a page by the number in a StoredList, which also tells its shard.
pub fn ModuleTable.share_page(edit self, number: Int) -> Page {
  if number / shard_count == @pages.size { @seal_page() }
  @pages[number / shard_count]
}

fn ModuleTable.seal_page(edit self) {
  if @pages.size >= pending_page { panic("there are more pages than a u32 can number") }
  @pages.push(Frozen.of(copy @open_page))
  @open_page.clear()
}

inline fn ModuleTable.input_of(self, shard: u8, found: Found) -> Input {
  page = found.page else return :set(found.has_default, @sets[found.start])
  list = StoredList {
    page: Int(page) * shard_count + shard,
    start: found.start,
    count: found.count,
  }

  :list(found.has_default, list)
}

pub fn ModuleTable.prefetch(self, key: Key) { @slots.prefetch(Int(key.hash) & (@slots.size - 1)) }

// Claims a module, unless it has settled or has a claim other than `abandoned`.
pub fn ModuleTable.visit(edit self, key: Key, path: Str, claim: Claim, abandoned: Claim?) -> Visit {
  if 4 * Int(@size) >= 3 * @slots.size { @grow_slots() }
  at = @find_slot(key.hash, path)
  if @slots[at].page == no_page {
    @slots[at] = Slot { hash: key.hash, page: pending_page, offset: @add_pending(key, path) }
  }

  slot = @slots[at]
  if slot.page != pending_page { return :settled(@input_of(key.shard, @found_in(slot))) }
  edit pending = @pending[slot.offset]
  if pending.owner is some(owner) and owner != abandoned { return :busy(owner) }
  pending.owner = claim
  handle = Handle { shard: key.shard, entry: slot.offset, serial: pending.serial }
  source = copy pending.source else return :unloaded(handle)
  record = pending.staged else return :loaded(handle, source)
  :staged(handle, source, @cycle_in(record))
}

inline fn ModuleTable.add_pending(edit self, key: Key, path: Str) -> u32 {
  entry = @vacant_entries.pop() else u32(@pending.size)
  if entry == @pending.size { @pending.push(Pending {}) }
  edit pending = @pending[entry]
  pending.path.add(path)
  pending.hash = key.hash
  pending.folder = key.folder
  pending.serial = @size
  @size += 1
  entry
}

fn ModuleTable.grow_slots(edit self) {
  var slots = List.filled(max(2 * @slots.size, 16), vacant)
  for slot in @slots {
    if slot.page == no_page { continue }
    var at = Int(slot.hash) & (slots.size - 1)
    while slots[at].page != no_page { at = (at + 1) & (slots.size - 1) }
    slots[at] = slot
  }

  @slots = slots
}

// Returns the claim on a module if it has one, and notes that somebody waits for it.
pub fn ModuleTable.watch(edit self, key: Key, path: Str) -> Claim? {
  slot = @slot_of(key, path)
  if slot.page != pending_page { return none }
  @pending[slot.offset].is_awaited = true
  @pending[slot.offset].owner
}

pub fn ModuleTable.release(edit self, module: Handle) { @pending[module.entry].owner = none }

// Keeps what was loaded, so that it isn't lost if the module's owner gives up.
pub fn ModuleTable.keep_source(edit self, module: Handle, take source: Frozen<Source>) {
  @pending[module.entry].source = source
}

// A module's answer as an input for others, and whether anybody has waited for it.
pub data Published { input: Input, was_awaited: Bool }

// These two only stage the record of a module that's on a cycle.
pub fn ModuleTable.publish_list(
  edit self,
  module: Handle,
  has_default: Bool,
  names: NameList,
  cycle: Page?,
) -> Published {
  was_awaited = @begin_record(module, Int(has_default) * has_default_flag, cycle)
  add_number(edit @open_page, names.count)
  found = Found { has_default, count: names.count, page: u32(@pages.size), start: @open_page.size }
  @open_page.add(names.text)
  Published { input: @input_of(module.shard, found), was_awaited }
}

// Returns whether anybody has waited for the module.
pub fn ModuleTable.publish_set(
  edit self,
  module: Handle,
  has_default: Bool,
  set: NameSet,
  cycle: Page?,
) -> Bool {
  was_awaited = @begin_record(module, (Int(has_default) * has_default_flag) | has_set_flag, cycle)
  add_number(edit @open_page, @sets.size)
  @sets.push(set)
  was_awaited
}

// Writes all of a record but its names. Returns true if it was revealed, and had been awaited.
inline fn ModuleTable.begin_record(edit self, module: Handle, flags: Size, cycle: Page?) -> Bool {
  if @open_page.size >= page_size { @seal_page() }
  edit pending = @pending[module.entry]
  pending.staged = Slot { hash: pending.hash, page: u32(@pages.size), offset: u32(@open_page.size) }
  add_string(edit @open_page, pending.path)
  if cycle is some(paths) {
    add_number(edit @open_page, flags | has_cycle_flag)
    add_number(edit @open_page, @cycles.size)
    @cycles.push(paths)
    return false
  }

  add_number(edit @open_page, flags)
  if flags & has_set_flag == 0 {
    @likely_pages.grow_to(256, 0)
    @likely_pages[pending.folder] = u16.wrap(@pages.size)
  }

  @reveal_record(module)
}

// Points a module's slot at its staged record, and frees its entry. Returns whether it was awaited.
pub inline fn ModuleTable.reveal_record(edit self, module: Handle) -> Bool {
  edit pending = @pending[module.entry]
  var at = Int(pending.hash) & (@slots.size - 1)
  while @slots[at].page != pending_page or @slots[at].offset != module.entry {
    at = (at + 1) & (@slots.size - 1)
  }

  @slots[at] = pending.staged.take() else panic("a record is staged before it's revealed")
  pending.path.clear()
  pending.owner = none
  pending.source = none
  @vacant_entries.push(module.entry)
  replace(edit pending.is_awaited, false)
}
