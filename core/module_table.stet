// The modules of one shard, found by their paths. This is plain state, which the evaluator keeps
// under that shard's lock.
//
// A settled module is one slot and one record, so a lookup reads little else.
//
// A cycle can span shards, and a package can't hold two locks. So a cycle's records are all staged
// first, and then revealed one by one. The whole cycle settles at the moment that its first module
// is revealed, and whoever finds a staged record looks at that module to tell whether it counts.

part proofs/slots

import tasks { Notify }
import ./broken { stale_handle, too_many }
import ./path_key { Key, shard_count }
import ./records { Found, Names, Records, Spot }
import ./solver { Input, StoredList }
import ./sorted_set { NameSet, Page }
import ./source { NameList, Source }

// A worker is one call in progress. It's known by the Notify that wakes it.
pub type WorkerId = Notify

// A place on a worker's stack.
pub data Seat { worker: WorkerId, position: u32 }

// Says who claimed a module, and where it went, or will go once it's loaded. If a handover moves
// the module, the claim stays as it is, and `serial` tells it from those that are made there later.
pub data Claim { seat: Seat, serial: Int }

// A module that hasn't settled. Its `entry` is used again once it has, but its `serial` isn't.
pub data Handle { shard: u8, entry: u32, serial: u32 }

pub fn Handle.id(self) -> Int { Int(@serial) * shard_count + @shard }

// What a worker finds when it tries to claim a module. It has succeeded in the last three cases.
pub type Visit =
  | settled(Input)
  | busy(Claim)
  | unloaded(Handle)
  | loaded(Handle, Frozen<Source>)
  | staged(Handle, Frozen<Source>, Page)  // The page has the paths of its cycle.

type Pending {
  is_used: Bool = false,
  path: Text = "",
  hash: u32 = 0,
  folder: u8 = 0,
  serial: u32 = 0,
  owner: Claim? = none,
  source: Frozen<Source>? = none,
  staged: Spot? = none,
  is_awaited: Bool = false,
}

// A slot keeps the hash, so that neither a miss nor growing the table has to read any text. For a
// module that hasn't settled, the spot's `offset` is its entry.
data Slot { hash: u32, spot: Spot }

const no_page: u32 = 0xffff_ffff
const pending_page: u32 = 0xffff_fffe
const vacant = Slot { hash: 0, spot: Spot { page: no_page, offset: 0 } }

inline fn Slot.is_vacant(self) -> Bool { @spot.page == no_page }

inline fn Slot.is_pending(self) -> Bool { @spot.page == pending_page }

inline fn Slot.is_settled(self) -> Bool { @spot.page < pending_page }

// The slots are probed linearly. Their count is a power of two, and at least a quarter are vacant.
pub type ModuleTable {
  slots: List<Slot> = [],
  size: u32 = 0,
  records: Records = Records.new(),
  likely_pages: List<u16> = [],  // For each Key's `folder`, a guess at the page of its records.
  pending: List<Pending> = [],
  vacant_entries: List<u32> = [],
}
  claim @size == @slots.count(slot => not slot.is_vacant()) and @pending.size <= @size
  claim @slots.is_empty() or (@size < @slots.size and 16 <= @slots.size <= 1 << 34)
  claim can_be_probed(@slots) and has_no_repeats(@slots)
  claim @has_whole_slots() and @has_whole_entries() and @has_each_module_once()

  // A module that has settled keeps its answer, and one that has been loaded stays so.
  claim every pub method { @keeps_all_of(old self) }

  // Until a module settles, only a visit or a release changes its claim, and it stays awaited.
  claim every pub method except [visit, release] { @keeps_claims_of(old self, none) }

spec fn ModuleTable.keeps_claims_of(self, before: ModuleTable, changed: u32?) -> Bool {
  every entry, earlier in before.pending {
    not earlier.is_used
      or (@pending.get(entry) is some(now)
        and (not now.is_used
          or ((changed == u32(entry) or now.owner == earlier.owner)
            and (now.is_awaited or not earlier.is_awaited))))
  }
}

spec fn ModuleTable.keeps_all_of(self, before: ModuleTable) -> Bool {
  @records.keeps_all_of(before.records) and every slot in before.slots {
    (not slot.is_settled() or @slots.has(slot))
      and (not before.is_loaded(slot) or @has_loaded(slot.hash, before.path_at(slot)))
  }
}

spec fn ModuleTable.path_at(self, slot: Slot) -> [u8] {
  if slot.is_settled() { return @records.path_at(slot.spot) }
  if @pending.get(slot.spot.offset) is some(pending) { pending.path } else { [] }
}

spec fn ModuleTable.is_for(self, slot: Slot, hash: u32, path: [u8]) -> Bool {
  not slot.is_vacant() and slot.hash == hash and @path_at(slot) == path
}

spec fn ModuleTable.is_loaded(self, slot: Slot) -> Bool {
  slot.is_settled()
    or (slot.is_pending()
      and @pending.get(slot.spot.offset) is some(pending)
      and pending.source is not none)
}

spec fn ModuleTable.has_loaded(self, hash: u32, path: [u8]) -> Bool {
  any slot in @slots { @is_for(slot, hash, path) and @is_loaded(slot) }
}

spec fn ModuleTable.has_answer(self, hash: u32, path: [u8], found: Found) -> Bool {
  any slot in @slots {
    slot.is_settled() and @is_for(slot, hash, path) and @records.found_at(slot.spot) == found
  }
}

// Whatever has been done to a table since, it gives the answers that it gave before.
pub proof fn answers_never_change(
  before: ModuleTable,
  after: ModuleTable,
  key: Key,
  path: Str,
  name: Str,
) {
  require after.keeps_all_of(before)
  claim if before.find(key, path) is some(found) {
    after.find(key, path) == found
      and after.records.exports(found, name) == before.records.exports(found, name)
  }

  if before.find(key, path) is some(found) { prove after.has_answer(key.hash, path, found) }
}

pub fn ModuleTable.new() -> ModuleTable { ModuleTable {} }

inline fn home_of(hash: u32, slot_count: Size) -> Int {
  claim if slot_count > 0 { 0 <= result < slot_count }

  Int(hash) & (slot_count - 1)
}

inline fn next_after(at: Int, slot_count: Size) -> Int {
  if at + 1 == slot_count { 0 } else { at + 1 }
}

// Returns the position of the path's slot, or of the vacant one where it belongs.
inline fn ModuleTable.find_slot(self, hash: u32, path: Str) -> Int {
  proved require not @slots.is_empty()
  claim 0 <= result < @slots.size and is_reached(@slots, hash, result)
  claim @slots[result].is_vacant() or @is_for(@slots[result], hash, path)
  claim every slot in @slots { not @is_for(slot, hash, path) or slot == @slots[result] }
  claim never panics
  claim terminates

  spec end = vacancy_in(@slots)
  var at = home_of(hash, @slots.size)
  loop {
    invariant every k in 0..@slots.size {
      not is_before(hash, k, at, @slots.size) or not @is_for(@slots[k], hash, path)
    }

    decreases distance(at, end, @slots.size)

    slot = @slots[at]
    if slot.is_vacant() or (slot.hash == hash and @path_in(slot) == path) { return at }
    at = next_after(at, @slots.size)
  }
}

inline fn ModuleTable.path_in(self, slot: Slot) -> Str {
  proved require @slots.has(slot), not slot.is_vacant()
  claim result == @path_at(slot)
  claim never panics

  if slot.is_pending() { @pending[slot.spot.offset].path } else { @records.path_in(slot.spot) }
}

inline fn ModuleTable.slot_of(self, key: Key, path: Str) -> Slot {
  claim result.is_vacant() or (@slots.has(result) and @is_for(result, key.hash, path))
  claim every slot in @slots { not @is_for(slot, key.hash, path) or slot == result }

  if @slots.is_empty() { vacant } else { @slots[@find_slot(key.hash, path)] }
}

// Returns where a module's names are, if its record has been revealed.
pub fn ModuleTable.find(self, key: Key, path: Str) -> Found? {
  claim every found: Found { (result == found) == @has_answer(key.hash, path, found) }

  // Finding a page's text misses the cache, and so does the slot. A good guess overlaps the two.
  if @likely_pages.get(key.folder) is some(page) { @records.prefetch(page) }
  slot = @slot_of(key, path)
  if slot.is_settled() { @records.found_in(slot.spot) } else { none }
}

pub fn ModuleTable.has(self, found: Found, name: Str) -> Bool {
  claim result == @records.exports(found, name)

  @records.has(found, name)
}

pub fn ModuleTable.names(self, found: Found) -> Names { @records.names(found) }

// A module's answer, and the packed paths of the modules that were solved together with it.
pub data Solved { found: Found, cycle: Page, is_staged: Bool }

pub fn ModuleTable.find_solved(self, key: Key, path: Str) -> Solved? {
  claim if result is some(solved) and not solved.is_staged {
    @has_answer(key.hash, path, solved.found)
  }

  slot = @slot_of(key, path)
  if slot.is_vacant() { return none }
  spot = if slot.is_pending() { try @pending[slot.spot.offset].staged } else { slot.spot }
  Solved {
    found: @records.found_in(spot),
    cycle: @records.cycle_in(spot),
    is_staged: slot.is_pending(),
  }
}

// Returns a page by the number in a StoredList, which also tells its shard.
pub fn ModuleTable.share_page(edit self, number: Int) -> Page {
  @records.share_page(number / shard_count)
}

inline fn ModuleTable.input_of(self, shard: u8, found: Found) -> Input {
  page = found.page else return :set(found.has_default, @records.set_of(found))
  list = StoredList {
    page: Int(page) * shard_count + shard,
    start: found.start,
    count: found.count,
  }

  :list(found.has_default, list)
}

pub fn ModuleTable.prefetch(self, key: Key) { @slots.prefetch(home_of(key.hash, @slots.size)) }

// Claims a module, unless it has settled or has a claim other than `abandoned`.
pub fn ModuleTable.visit(edit self, key: Key, path: Str, claim: Claim, abandoned: Claim?) -> Visit {
  // Nobody is told to load a module again, or given one that's somebody else's.
  claim if result is :unloaded(_) { not (old self).has_loaded(key.hash, path) }
  claim every slot in old @slots {
    if (old self).is_for(slot, key.hash, path) {
      if slot.is_settled() {
        result is :settled(_)
      } else {
        owner = (old @pending)[slot.spot.offset].owner
        if owner is some(other) and other != abandoned {
          result is :busy(said) and said == other
        } else {
          result is not (:busy(_) | :settled(_))
        }
      }
    }
  }

  // Whoever is given a module has the claim on it from then on, and no other claim changes.
  claim if result is :unloaded(module) | :loaded(module, _) | :staged(module, _, _) {
    @pending.get(module.entry) is some(pending)
      and pending.is_used
      and pending.path == path
      and pending.owner == claim
      and @keeps_claims_of(old self, module.entry)
  } else {
    @keeps_claims_of(old self, none)
  }

  claim never panics except [too_many]
  claim terminates

  if 4 * Int(@size) >= 3 * @slots.size { @grow_slots() }
  at = @find_slot(key.hash, path)
  if @slots[at].is_vacant() { @add_pending(key, path, at) }
  slot = @slots[at]
  if slot.is_settled() {
    return :settled(@input_of(key.shard, @records.found_in(slot.spot)))
  }

  edit pending = @pending[slot.spot.offset]
  if pending.owner is some(owner) and owner != abandoned { return :busy(owner) }
  pending.owner = claim
  handle = Handle { shard: key.shard, entry: slot.spot.offset, serial: pending.serial }
  source = copy pending.source else return :unloaded(handle)
  spot = pending.staged else return :loaded(handle, source)
  :staged(handle, source, @records.cycle_in(spot))
}

inline fn ModuleTable.add_pending(edit self, key: Key, path: Str, at: Int) {
  proved require 0 <= at < @slots.size, @slots[at].is_vacant(), is_reached(@slots, key.hash, at)
  proved require @size + 1 < @slots.size, every slot in @slots { not @is_for(slot, key.hash, path) }
  claim @slots == (old @slots).with_item_at(at, @slots[at]) and identical(@records, old @records)
  claim @slots[at].is_pending()
    and @is_for(@slots[at], key.hash, path)
    and not @is_loaded(@slots[at])
  claim every entry, pending in old @pending {
    not pending.is_used or identical(@pending[entry], pending)
  }

  claim never panics except [too_many]

  if @size == u32.max_value() { too_many() }
  entry = @vacant_entries.pop() else u32(@pending.size)
  if entry == @pending.size { @pending.push(Pending {}) }
  edit pending = @pending[entry]
  pending.is_used = true
  pending.path.add(path)
  pending.hash = key.hash
  pending.folder = key.folder
  pending.serial = @size
  @size += 1
  @slots[at] = Slot { hash: key.hash, spot: Spot { page: pending_page, offset: entry } }
}

fn ModuleTable.grow_slots(edit self) {
  proved require 4 * @size >= 3 * @slots.size
  claim identical(self, ModuleTable { ..old self, slots: @slots }) and @size + 1 < @slots.size
  claim every slot: Slot {
    slot.is_vacant() or @slots.has(slot) == (old @slots).has(slot)
  }

  claim never panics
  claim terminates

  var slots = List.filled(max(2 * @slots.size, 16), vacant)
  for done, slot in @slots {
    invariant slots.size == max(2 * @slots.size, 16)
      and can_be_probed(slots)
      and has_no_repeats(slots)
    invariant slots.count(other => not other.is_vacant())
      == @slots[..done].count(other => not other.is_vacant())
    invariant every other: Slot {
      other.is_vacant() or slots.has(other) == @slots[..done].has(other)
    }

    if not slot.is_vacant() { slots[vacancy_for(slots, slot.hash)] = slot }
  }

  @slots = slots
}

inline fn vacancy_for(slots: [Slot], hash: u32) -> Int {
  proved require slots.count(slot => not slot.is_vacant()) < slots.size
  claim 0 <= result < slots.size and slots[result].is_vacant() and is_reached(slots, hash, result)
  claim never panics
  claim terminates

  spec end = vacancy_in(slots)
  var at = home_of(hash, slots.size)
  while not slots[at].is_vacant() {
    decreases distance(at, end, slots.size)

    at = next_after(at, slots.size)
  }

  at
}

// Returns the claim on a module if it has one, and notes that somebody waits for it.
pub fn ModuleTable.watch(edit self, key: Key, path: Str) -> Claim? {
  claim every slot in @slots {
    if slot.is_pending() and @is_for(slot, key.hash, path) {
      result == @pending[slot.spot.offset].owner and @pending[slot.spot.offset].is_awaited
    }
  }

  slot = @slot_of(key, path)
  if not slot.is_pending() { return none }
  @pending[slot.spot.offset].is_awaited = true
  @pending[slot.spot.offset].owner
}

// An entry is used again, so a handle that had gone stale would change some other module.
inline fn ModuleTable.entry_of(self, module: Handle) -> u32 {
  claim result == module.entry and result < @pending.size and @pending[result].is_used

  pending = @pending.get(module.entry) else stale_handle()
  if not pending.is_used or pending.serial != module.serial { stale_handle() }
  module.entry
}

pub fn ModuleTable.release(edit self, module: Handle) {
  claim @keeps_claims_of(old self, module.entry) and @pending[module.entry].owner is none

  @pending[@entry_of(module)].owner = none
}

// Keeps what was loaded, so that it isn't lost if the module's owner gives up.
pub fn ModuleTable.keep_source(edit self, module: Handle, take source: Frozen<Source>) {
  claim @has_loaded(@pending[module.entry].hash, @pending[module.entry].path)

  @pending[@entry_of(module)].source = source
}

// A module's answer as an input for others, and whether anybody has waited for it.
pub data Published { input: Input, was_awaited: Bool }

// These two only stage the record of a module that's on a cycle.
pub fn ModuleTable.publish_list(
  edit self,
  module: Handle,
  has_default: Bool,
  names: NameList,
  cycle: Page?,
) -> Published {
  // A cycle's record doesn't show until it's revealed, and any other shows at once.
  claim if cycle is none {
    @pending.get(module.entry)?.is_used == false
  } else {
    @slots == old @slots
  }

  claim any found: Found {
    @has_published(old self, module, found)
      and found.has_default == has_default
      and every name: List<u8> {
        name == "default" or @records.exports(found, name) == names.has(name)
      }
  }

  claim never panics except [stale_handle, too_many]

  entry = @entry_of(module)
  (spot, found) = @records.add_list(@pending[entry].path, has_default, names, cycle)
  @pending[entry].staged = spot
  input = @input_of(module.shard, found)
  if cycle is not none {
    prove @has_published(old self, module, found)
    return Published { input, was_awaited: false }
  }

  @likely_pages.grow_to(256, 0)
  @likely_pages[@pending[entry].folder] = u16.wrap(spot.page)
  was_awaited = @reveal_record(module)
  prove @has_published(old self, module, found)
  Published { input, was_awaited }
}

// Returns whether anybody has waited for the module.
pub fn ModuleTable.publish_set(
  edit self,
  module: Handle,
  has_default: Bool,
  set: NameSet,
  cycle: Page?,
) -> Bool {
  // A cycle's record doesn't show until it's revealed, and any other shows at once.
  claim if cycle is none {
    @pending.get(module.entry)?.is_used == false
  } else {
    @slots == old @slots
  }

  claim any found: Found {
    @has_published(old self, module, found)
      and found.has_default == has_default
      and every name: List<u8> {
        name == "default" or @records.exports(found, name) == set.names().has(name)
      }
  }

  claim never panics except [stale_handle, too_many]

  entry = @entry_of(module)
  spot = @records.add_set(@pending[entry].path, has_default, set, cycle)
  @pending[entry].staged = spot
  was_awaited = cycle is none and @reveal_record(module)
  prove @records.found_at(spot) is some(found) and @has_published(old self, module, found)
  was_awaited
}

// Whether a module has this answer, or has it staged.
spec fn ModuleTable.has_published(self, before: ModuleTable, module: Handle, found: Found) -> Bool {
  pending = before.pending.get(module.entry) else return false
  @has_answer(pending.hash, pending.path, found)
    or (@pending.get(module.entry)?.staged is some(spot) and @records.found_at(spot) == found)
}

// Points a module's slot at its staged record, and frees its entry. Returns whether it was awaited.
pub inline fn ModuleTable.reveal_record(edit self, module: Handle) -> Bool {
  claim identical(@records, old @records) and module.entry < old @pending.size
  claim result == (old @pending)[module.entry].is_awaited
  claim @pending.get(module.entry)?.is_used == false
  claim (old @pending)[module.entry].staged is some(spot)
    and @slots.has(Slot { hash: (old @pending)[module.entry].hash, spot })
  claim never panics except [stale_handle]
  claim terminates

  entry = @entry_of(module)
  at = @slot_of_entry(entry)
  edit pending = @pending[entry]
  @slots[at].spot = pending.staged.take() else stale_handle()
  pending.is_used = false
  pending.path.clear()
  pending.owner = none
  pending.source = none
  @vacant_entries.push(entry)
  replace(edit pending.is_awaited, false)
}

inline fn ModuleTable.slot_of_entry(self, entry: u32) -> Int {
  proved require entry < @pending.size, @pending[entry].is_used
  claim 0 <= result < @slots.size
    and @slots[result].spot == Spot { page: pending_page, offset: entry }
  claim never panics
  claim terminates

  wanted = Slot { hash: @pending[entry].hash, spot: Spot { page: pending_page, offset: entry } }
  spec end = @slots.find(wanted) else 0
  var at = home_of(wanted.hash, @slots.size)
  while @slots[at].spot != wanted.spot {
    decreases distance(at, end, @slots.size)

    at = next_after(at, @slots.size)
  }

  at
}
