// The modules of one shard, found by their paths. This is plain state, which the evaluator keeps
// under that shard's lock.
//
// A settled leaf, which is a module with few names and no dependencies, is one slot and one record,
// so a lookup reads little else. Any other module has an entry.
//
// A cycle can span shards, and a package can't hold two locks. So a cycle's answers are all staged
// first, and then revealed one by one. The whole cycle settles at the moment that its first module
// is revealed, and whoever finds a staged answer looks at that module to tell whether it counts.

part proofs/slots

import tasks { Notify }
import ./broken { not_staged, too_many }
import ./packed_source { PackedSource }
import ./path_key { Key, shard_count }
import ./records { Found, Records, Spot }
import ./solver { Input, StoredList }
import ./sorted_set { NameSet, Page }
import ./source { NameList, Source, is_default }

// A worker is one call in progress. It's known by the Notify that wakes it.
pub type WorkerId = Notify

// A place on a worker's stack.
pub data Seat { worker: WorkerId, position: u32 }

// Says who claimed a module, and where it went, or will go once it's loaded. If a handover moves
// the module, the claim stays as it is, and `serial` tells it from those that are made there later.
//
// Most claims are a worker's. A seizure is a save's, which only keeps workers off the module until
// that save has reported it. Nobody is loading a module that has been seized.
pub data Claim { seat: Seat, serial: Int, is_seizure: Bool = false }

// A save has no stack, so all that it seizes share one seat.
pub fn Claim.seizure_by(save: Notify) -> Claim {
  Claim { seat: Seat { worker: save, position: 0 }, serial: 0, is_seizure: true }
}

// A module, from when it's first visited until a report withdraws it. It then gets another
// `serial`, which makes this handle stale. A leaf's `entry` is used again once it has settled.
//
// Pages are never freed, so a module that `was_withdrawn` has to be published as a set.
pub data Handle { shard: u8, entry: u32, serial: Size, was_withdrawn: Bool = false }

pub fn Handle.id(self) -> Int { @serial * shard_count + @shard }

// Where a module with dependencies is. Unlike a handle, this outlasts reports.
pub data Place { shard: u8, entry: u32 }

pub fn Handle.place(self) -> Place { Place { shard: @shard, entry: @entry } }

// What a worker finds when it tries to claim a module.
pub type Visit = settled(Input) | busy(Claim) | claimed(Handle, Stage)

// How far earlier owners have got with a module. The page has the paths of its cycle.
pub type Stage = unloaded | loaded(Frozen<Source>) | staged(Frozen<Source>, Page)

// A module's names. The Bool says whether it has `default`.
pub type Exported = list(Found) | set(Bool, NameSet)

pub fn Exported.has_default(self) -> Bool {
  match self {
    :list(found) => found.has_default
    :set(has_default, _) => has_default
  }
}

// A module's answer, and the packed paths of the cycle that it was solved in, if it has others.
pub data Solved { exported: Exported, cycle: Page? }

type Entry {
  is_used: Bool = false,
  path: Text = "",
  hash: u32 = 0,
  folder: u8 = 0,
  serial: Size = 0,
  was_withdrawn: Bool = false,
  owner: Claim? = none,
  source: Frozen<Source>? = none,  // Once the module has settled, there's only `packed`.
  packed: PackedSource? = none,
  solved: Solved? = none,  // It's only staged until the module has settled.
  is_settled: Bool = false,
  is_awaited: Bool = false,
}

inline fn Entry.is_open(self) -> Bool { @is_used and not @is_settled }

inline fn Entry.handle(self, shard: u8, number: u32) -> Handle {
  Handle { shard, entry: number, serial: @serial, was_withdrawn: @was_withdrawn }
}

// A slot keeps the hash, so that neither a miss nor growing the table has to read any text. For a
// module with an entry, the spot's `offset` is that.
data Slot { hash: u32, spot: Spot }

const no_page: u32 = 0xffff_ffff
const entry_page: u32 = 0xffff_fffe
const vacant = Slot { hash: 0, spot: Spot { page: no_page, offset: 0 } }

inline fn Slot.is_vacant(self) -> Bool { @spot.page == no_page }

inline fn Slot.has_entry(self) -> Bool { @spot.page == entry_page }

inline fn Slot.is_leaf(self) -> Bool { @spot.page < entry_page }

// The slots are probed linearly. Their count is a power of two, and at least a quarter are vacant.
pub type ModuleTable {
  slots: List<Slot> = [],
  size: u32 = 0,
  records: Records = Records.new(),
  likely_pages: List<u16> = [],  // For each Key's `folder`, a guess at the page of its records.
  entries: List<Entry> = [],
  vacant_entries: List<u32> = [],
  last_serial: Size = 0,
}
  claim @size == @slots.count(slot => not slot.is_vacant()) and @entries.size <= u32.max_value()
  claim @slots.is_empty() or (@size < @slots.size and 16 <= @slots.size <= 1 << 34)
  claim can_be_probed(@slots) and has_no_repeats(@slots)
  claim @has_whole_slots() and @has_whole_entries() and @has_each_module_once()
  claim every entry in @entries { entry.serial <= @last_serial }

  // Only a report takes a module's answer away, or has it loaded again.
  claim every pub method except [withdraw, unload, reload] { @keeps_all_of(old self) }

  // Not even that changes the names in an answer that has been handed out.
  claim every pub method { @records.keeps_all_of(old @records) }

  // Until a module settles, only a visit, a release or a report changes its claim, and it stays
  // awaited.
  claim every pub method except [visit, release, withdraw, unload, reload] {
    @keeps_claims_of(old self, none)
  }

spec fn ModuleTable.keeps_claims_of(self, before: ModuleTable, changed: u32?) -> Bool {
  every at, earlier in before.entries {
    not earlier.is_open()
      or (@entries.get(at) is some(now)
        and (not now.is_open()
          or ((changed == u32(at) or now.owner == earlier.owner)
            and (now.is_awaited or not earlier.is_awaited))))
  }
}

spec fn ModuleTable.keeps_all_of(self, before: ModuleTable) -> Bool {
  @records.keeps_all_of(before.records) and every slot in before.slots { @keeps(before, slot) }
}

spec fn ModuleTable.keeps(self, before: ModuleTable, slot: Slot) -> Bool {
  (before.answer_at(slot) is none
      or (@slots.has(slot)
        and @path_at(slot) == before.path_at(slot)
        and identical(@answer_at(slot), before.answer_at(slot))))
    and (not before.is_loaded(slot) or @has_loaded(slot.hash, before.path_at(slot)))
}

spec fn ModuleTable.path_at(self, slot: Slot) -> [u8] {
  if slot.is_leaf() { return @records.path_at(slot.spot) }
  if @entries.get(slot.spot.offset) is some(entry) { entry.path } else { [] }
}

// The answer that has been revealed for a slot's module.
spec fn ModuleTable.answer_at(self, slot: Slot) -> Exported? {
  if slot.is_leaf() { return :list(try @records.found_at(slot.spot)) }
  entry = try @entries.get(slot.spot.offset)
  if slot.has_entry() and entry.is_settled { (try entry.solved).exported } else { none }
}

spec fn ModuleTable.is_for(self, slot: Slot, hash: u32, path: [u8]) -> Bool {
  not slot.is_vacant() and slot.hash == hash and @path_at(slot) == path
}

spec fn ModuleTable.is_loaded(self, slot: Slot) -> Bool {
  slot.is_leaf()
    or (slot.has_entry()
      and @entries.get(slot.spot.offset) is some(entry)
      and (entry.is_settled or entry.source is not none))
}

spec fn ModuleTable.has_loaded(self, hash: u32, path: [u8]) -> Bool {
  any slot in @slots { @is_for(slot, hash, path) and @is_loaded(slot) }
}

spec fn ModuleTable.has_answer(self, hash: u32, path: [u8], exported: Exported) -> Bool {
  any slot in @slots {
    @is_for(slot, hash, path) and identical(@answer_at(slot), exported)
  }
}

spec fn ModuleTable.exports(self, exported: Exported, name: [u8]) -> Bool {
  match exported {
    :list(found) => @records.exports(found, name)
    :set(has_default, set) => if name == "default" { has_default } else { set.names().has(name) }
  }
}

// Whatever has been done to a table since, short of a report, it gives the answers that it gave
// before.
pub proof fn answers_never_change(
  before: ModuleTable,
  after: ModuleTable,
  key: Key,
  path: Str,
  name: Str,
) {
  require after.keeps_all_of(before)
  claim if before.find(key, path) is some(exported) {
    identical(after.find(key, path), exported)
      and after.exports(exported, name) == before.exports(exported, name)
  }

  if before.find(key, path) is some(exported) { prove after.has_answer(key.hash, path, exported) }
}

pub fn ModuleTable.new() -> ModuleTable { ModuleTable {} }

inline fn home_of(hash: u32, slot_count: Size) -> Int {
  claim if slot_count > 0 { 0 <= result < slot_count }

  Int(hash) & (slot_count - 1)
}

inline fn next_after(at: Int, slot_count: Size) -> Int {
  if at + 1 == slot_count { 0 } else { at + 1 }
}

// Returns the position of the path's slot, or of the vacant one where it belongs.
inline fn ModuleTable.find_slot(self, hash: u32, path: Str) -> Int {
  proved require not @slots.is_empty()
  claim 0 <= result < @slots.size and is_reached(@slots, hash, result)
  claim @slots[result].is_vacant() or @is_for(@slots[result], hash, path)
  claim every slot in @slots { not @is_for(slot, hash, path) or slot == @slots[result] }
  claim never panics
  claim terminates

  spec end = vacancy_in(@slots)
  var at = home_of(hash, @slots.size)
  loop {
    invariant every k in 0..@slots.size {
      not is_before(hash, k, at, @slots.size) or not @is_for(@slots[k], hash, path)
    }

    decreases distance(at, end, @slots.size)

    slot = @slots[at]
    if slot.is_vacant() or (slot.hash == hash and @path_in(slot) == path) { return at }
    at = next_after(at, @slots.size)
  }
}

inline fn ModuleTable.path_in(self, slot: Slot) -> Str {
  proved require @slots.has(slot), not slot.is_vacant()
  claim result == @path_at(slot)
  claim never panics

  if slot.has_entry() { @entries[slot.spot.offset].path } else { @records.path_in(slot.spot) }
}

inline fn ModuleTable.slot_of(self, key: Key, path: Str) -> Slot {
  claim result.is_vacant() or (@slots.has(result) and @is_for(result, key.hash, path))
  claim every slot in @slots { not @is_for(slot, key.hash, path) or slot == result }

  if @slots.is_empty() { vacant } else { @slots[@find_slot(key.hash, path)] }
}

// Returns a module's answer, if that has been revealed.
pub fn ModuleTable.find(self, key: Key, path: Str) -> Exported? {
  claim every exported: Exported {
    identical(result, exported) == @has_answer(key.hash, path, exported)
  }

  // Finding a page's text misses the cache, and so does the slot. A good guess overlaps the two.
  if @likely_pages.get(key.folder) is some(page) { @records.prefetch(page) }
  slot = @slot_of(key, path)
  if slot.is_leaf() { return :list(@records.found_in(slot.spot)) }
  if slot.is_vacant() { return none }
  entry = @entries[slot.spot.offset]
  if entry.is_settled { (try entry.solved).exported } else { none }
}

pub fn ModuleTable.has(self, exported: Exported, name: Str) -> Bool {
  claim result == @exports(exported, name)

  match exported {
    :list(found) => @records.has(found, name)
    :set(has_default, set) => if is_default(name) { has_default } else { set.has(name) }
  }
}

// A settled module's names other than `default`, in a form that can be read with no lock.
pub type Names = list(List<Text>) | set(NameSet)

pub fn Names.into_list(take self) -> List<Text> {
  match take self {
    :list(list) => list
    :set(set) => set.list()
  }
}

pub fn ModuleTable.names(self, exported: Exported) -> Names {
  match exported {
    :list(found) => :list(@records.names(found))
    :set(_, set) => :set(set)
  }
}

// Also returns the module's handle, if its answer is only staged.
pub fn ModuleTable.find_solved(self, key: Key, path: Str) -> (Solved, Handle?)? {
  claim if result is some((solved, none)) { @has_answer(key.hash, path, solved.exported) }

  slot = @slot_of(key, path)
  if slot.is_vacant() { return none }
  if slot.is_leaf() {
    return (Solved { exported: :list(@records.found_in(slot.spot)), cycle: none }, none)
  }

  entry = @entries[slot.spot.offset]
  handle = entry.handle(key.shard, slot.spot.offset)
  (try entry.solved, if entry.is_settled { none } else { handle })
}

// Returns a page by the number in a StoredList, which also tells its shard.
pub fn ModuleTable.share_page(edit self, number: Int) -> Page {
  @records.share_page(number / shard_count)
}

inline fn input_of(shard: u8, exported: Exported) -> Input {
  match exported {
    :list(found) => :list(found.has_default, StoredList {
      page: Int(found.page) * shard_count + shard,
      start: found.start,
      count: found.count,
    })
    :set(has_default, set) => :set(has_default, set)
  }
}

pub fn ModuleTable.prefetch(self, key: Key) { @slots.prefetch(home_of(key.hash, @slots.size)) }

// Claims a module, unless it has settled or has a claim other than `abandoned`.
pub fn ModuleTable.visit(edit self, key: Key, path: Str, claim: Claim, abandoned: Claim?) -> Visit {
  // Nobody is told to load a module again, or given one that's somebody else's.
  claim if result is :claimed(_, :unloaded) { not (old self).has_loaded(key.hash, path) }
  claim every slot in old @slots {
    if (old self).is_for(slot, key.hash, path) {
      if (old self).answer_at(slot) is not none {
        result is :settled(_)
      } else {
        owner = (old @entries)[slot.spot.offset].owner
        if owner is some(other) and other != abandoned {
          result is :busy(said) and said == other
        } else {
          result is :claimed(_, _)
        }
      }
    }
  }

  // Whoever is given a module has the claim on it from then on, and no other claim changes.
  claim if result is :claimed(module, _) {
    @entries.get(module.entry) is some(entry)
      and entry.is_open()
      and entry.path == path
      and entry.owner == claim
      and @keeps_claims_of(old self, module.entry)
  } else {
    @keeps_claims_of(old self, none)
  }

  claim never panics except [too_many]
  claim terminates

  if 4 * Int(@size) >= 3 * @slots.size { @grow_slots() }
  at = @find_slot(key.hash, path)
  if @slots[at].is_vacant() { @add_entry(key, path, at) }
  slot = @slots[at]
  if slot.is_leaf() {
    return :settled(input_of(key.shard, :list(@records.found_in(slot.spot))))
  }

  edit entry = @entries[slot.spot.offset]
  if entry.is_settled and entry.solved is some(solved) {
    return :settled(input_of(key.shard, solved.exported))
  }

  if entry.owner is some(owner) and owner != abandoned { return :busy(owner) }
  entry.owner = claim
  handle = entry.handle(key.shard, slot.spot.offset)
  source = copy entry.source else return :claimed(handle, :unloaded)
  cycle = copy entry.solved?.cycle else return :claimed(handle, :loaded(source))
  :claimed(handle, :staged(source, cycle))
}

inline fn ModuleTable.add_entry(edit self, key: Key, path: Str, at: Int) {
  proved require 0 <= at < @slots.size, @slots[at].is_vacant(), is_reached(@slots, key.hash, at)
  proved require @size + 1 < @slots.size, every slot in @slots { not @is_for(slot, key.hash, path) }
  claim @slots == (old @slots).with_item_at(at, @slots[at]) and identical(@records, old @records)
  claim @slots[at].has_entry()
    and @is_for(@slots[at], key.hash, path)
    and not @is_loaded(@slots[at])
  claim every number, entry in old @entries {
    not entry.is_used or identical(@entries[number], entry)
  }

  claim never panics except [too_many]

  if @size == u32.max_value() { too_many() }
  serial = next_serial(edit @last_serial)
  number = open_entry(edit @entries, edit @vacant_entries, key, path, serial)
  @size += 1
  @slots[at] = Slot { hash: key.hash, spot: Spot { page: entry_page, offset: number } }
}

inline fn next_serial(edit last: Size) -> Size {
  last = Size.of(last + 1) else too_many()
  last
}

// Returns the number of an entry that's now in use. The caller has to point a slot at it.
inline fn open_entry(
  edit entries: List<Entry>,
  edit vacant_entries: List<u32>,
  key: Key,
  path: Str,
  serial: Size,
) -> u32 {
  if entries.size >= u32.max_value() { too_many() }
  number = vacant_entries.pop() else u32(entries.size)
  if number == entries.size { entries.push(Entry {}) }
  edit entry = entries[number]
  entry.is_used = true
  entry.path.add(path)
  entry.hash = key.hash
  entry.folder = key.folder
  entry.serial = serial
  number
}

fn ModuleTable.grow_slots(edit self) {
  proved require 4 * @size >= 3 * @slots.size
  claim identical(self, ModuleTable { ..old self, slots: @slots }) and @size + 1 < @slots.size
  claim every slot: Slot {
    slot.is_vacant() or @slots.has(slot) == (old @slots).has(slot)
  }

  claim never panics
  claim terminates

  var slots = List.filled(max(2 * @slots.size, 16), vacant)
  for done, slot in @slots {
    invariant slots.size == max(2 * @slots.size, 16)
      and can_be_probed(slots)
      and has_no_repeats(slots)
    invariant slots.count(other => not other.is_vacant())
      == @slots[..done].count(other => not other.is_vacant())
    invariant every other: Slot {
      other.is_vacant() or slots.has(other) == @slots[..done].has(other)
    }

    if not slot.is_vacant() { slots[vacancy_for(slots, slot.hash)] = slot }
  }

  @slots = slots
}

inline fn vacancy_for(slots: [Slot], hash: u32) -> Int {
  proved require slots.count(slot => not slot.is_vacant()) < slots.size
  claim 0 <= result < slots.size and slots[result].is_vacant() and is_reached(slots, hash, result)
  claim never panics
  claim terminates

  spec end = vacancy_in(slots)
  var at = home_of(hash, slots.size)
  while not slots[at].is_vacant() {
    decreases distance(at, end, slots.size)

    at = next_after(at, slots.size)
  }

  at
}

// Returns the claim on a module if it has one, and notes that somebody waits for it.
pub fn ModuleTable.watch(edit self, key: Key, path: Str) -> Claim? {
  claim every slot in @slots {
    if @is_for(slot, key.hash, path) and @answer_at(slot) is none {
      result == @entries[slot.spot.offset].owner and @entries[slot.spot.offset].is_awaited
    }
  }

  slot = @slot_of(key, path)
  if not slot.has_entry() or @entries[slot.spot.offset].is_settled { return none }
  @entries[slot.spot.offset].is_awaited = true
  @entries[slot.spot.offset].owner
}

// A report may have withdrawn a module since it was claimed. So each call that takes a handle
// checks this first, and if it's false, changes nothing and returns none or false.
inline fn ModuleTable.is_open(self, module: Handle) -> Bool {
  @entries.get(module.entry) is some(entry) and entry.is_open() and entry.serial == module.serial
}

pub fn ModuleTable.release(edit self, module: Handle) {
  claim if (old self).is_open(module) {
    @keeps_claims_of(old self, module.entry) and @entries[module.entry].owner is none
  } else {
    identical(self, old self)
  }

  if @is_open(module) { @entries[module.entry].owner = none }
}

// Keeps what was loaded, so that it isn't lost if the module's owner gives up.
pub fn ModuleTable.keep_source(edit self, module: Handle, take source: Frozen<Source>) -> Bool {
  claim result == (old self).is_open(module)
  claim if result {
    @has_loaded(@entries[module.entry].hash, @entries[module.entry].path)
  } else {
    identical(self, old self)
  }

  if not @is_open(module) { return false }
  @entries[module.entry].source = source
  true
}

// A module's answer as an input for others, and whether anybody has waited for it.
pub data Published { input: Input, was_awaited: Bool }

// Settles a module that has no dependencies, and frees its entry.
pub fn ModuleTable.publish_leaf(
  edit self,
  module: Handle,
  has_default: Bool,
  names: NameList,
) -> Published? {
  claim (result is not none) == (old self).is_open(module)
  claim if result is none {
    identical(self, old self)
  } else {
    (old @entries).get(module.entry) is some(entry) and any found: Found {
      @has_answer(entry.hash, entry.path, :list(found)) and @lists(found, has_default, names)
    }
  }

  claim never panics except [too_many]

  if not @is_open(module) { return none }
  number = module.entry
  at = @slot_of_entry(number)
  (spot, found) = @records.add_list(@entries[number].path, has_default, names)
  @slots[at].spot = spot
  edit entry = @entries[number]
  @likely_pages.grow_to(256, 0)
  @likely_pages[entry.folder] = u16.wrap(spot.page)
  entry.is_used = false
  entry.was_withdrawn = false
  entry.path.clear()
  entry.owner = none
  entry.source = none
  entry.solved = none
  @vacant_entries.push(number)
  was_awaited = replace(edit entry.is_awaited, false)
  Published { input: input_of(module.shard, :list(found)), was_awaited }
}

spec fn ModuleTable.lists(self, found: Found, has_default: Bool, names: NameList) -> Bool {
  found.has_default == has_default and every name: List<u8> {
    name == "default" or @records.exports(found, name) == names.has(name)
  }
}

// These two only stage the answer of a module that's on a cycle. They return whether anybody has
// waited for a module that has now settled. `packed` is none for one with no dependencies, since
// that's never solved again from the same statements.
pub fn ModuleTable.publish_list(
  edit self,
  module: Handle,
  has_default: Bool,
  names: NameList,
  cycle: Page?,
  take packed: PackedSource?,
) -> Bool? {
  claim (result is not none) == (old self).is_open(module)
  claim if result is none {
    identical(self, old self)
  } else {
    @entries.get(module.entry)?.solved?.exported is some(:list(found))
      and @lists(found, has_default, names)
      and @has_published(module, :list(found), cycle)
  }

  claim never panics except [too_many]

  if not @is_open(module) { return none }
  (_, found) = @records.add_list("", has_default, names)  // The entry has the path.
  @publish(module, Solved { exported: :list(found), cycle }, packed)
}

pub fn ModuleTable.publish_set(
  edit self,
  module: Handle,
  has_default: Bool,
  set: NameSet,
  cycle: Page?,
  take packed: PackedSource?,
) -> Bool? {
  claim (result is not none) == (old self).is_open(module)
  claim if result is none {
    identical(self, old self)
  } else {
    @has_published(module, :set(has_default, set), cycle)
  }

  claim never panics

  if not @is_open(module) { return none }
  @publish(module, Solved { exported: :set(has_default, set), cycle }, packed)
}

inline fn ModuleTable.publish(
  edit self,
  module: Handle,
  take solved: Solved,
  take packed: PackedSource?,
) -> Bool {
  proved require @is_open(module), @can_read(solved.exported)

  is_alone = solved.cycle is none
  edit entry = @entries[module.entry]
  entry.solved = solved
  entry.packed = packed
  is_alone and entry.settle()
}

// Returns whether the module was awaited.
inline fn Entry.settle(edit self) -> Bool {
  @is_settled = true
  @owner = none
  @source = none
  replace(edit @is_awaited, false)
}

// A cycle's answer doesn't show until it's revealed, and any other shows at once.
spec fn ModuleTable.has_published(self, module: Handle, exported: Exported, cycle: Page?) -> Bool {
  @entries.get(module.entry) is some(entry)
    and identical(entry.solved, Solved { exported, cycle })
    and entry.is_settled == (cycle is none)
}

// Shows a module's staged answer. Returns whether it was awaited.
pub fn ModuleTable.reveal_answer(edit self, module: Handle) -> Bool? {
  claim (result is not none) == (old self).is_open(module)
  claim if result is some(was_awaited) {
    was_awaited == (old @entries)[module.entry].is_awaited
      and @entries[module.entry].is_settled
      and identical(@entries[module.entry].solved, (old @entries)[module.entry].solved)
  } else {
    identical(self, old self)
  }

  claim never panics except [not_staged]

  if not @is_open(module) { return none }
  edit entry = @entries[module.entry]
  if entry.solved is none { not_staged() }
  entry.settle()
}

pub fn ModuleTable.path_of(self, place: Place) -> Text { @entries[place.entry].path }

// A module with no statements is `loading` while a worker has a claim on it, and `seized` while a
// save has. That's so even if the claim has been abandoned.
pub type LoadState = unloaded | loading(Claim) | seized | loaded

pub fn ModuleTable.load_state(self, key: Key, path: Str) -> LoadState {
  claim (result is :loaded) == @has_loaded(key.hash, path)
  claim every slot in @slots {
    if @is_for(slot, key.hash, path) and not @is_loaded(slot) {
      owner = @entries[slot.spot.offset].owner
      result == match owner {
        none => LoadState.unloaded
        some(other) if other.is_seizure => :seized
        some(loader) => :loading(loader)
      }
    }
  }

  slot = @slot_of(key, path)
  if slot.is_vacant() { return :unloaded }
  if slot.is_leaf() { return :loaded }
  entry = @entries[slot.spot.offset]
  if entry.is_settled or entry.source is not none { return :loaded }
  owner = entry.owner else return :unloaded
  if owner.is_seizure { :seized } else { :loading(owner) }
}

pub type Statements = whole(Frozen<Source>) | packed(PackedSource)

pub fn Statements.unpack(self, path: Str) -> Frozen<Source> {
  match self {
    :whole(source) => source
    :packed(packed) => Frozen.of(packed.unpack(path))
  }
}

// Returns a module's statements, if it has been loaded and they've been kept.
pub fn ModuleTable.statements_of(self, key: Key, path: Str) -> (Handle, Statements)? {
  slot = @slot_of(key, path)
  if not slot.has_entry() { return none }
  entry = @entries[slot.spot.offset]
  handle = entry.handle(key.shard, slot.spot.offset)
  (handle, if entry.source is some(source) { :whole(source) } else { :packed(try entry.packed) })
}

// What a report took from a module: somebody's claim, or an answer that had been revealed.
pub data Withdrawn { owner: Claim? = none, solved: Solved? = none }

// Has a module solved again from these statements, unless it has been withdrawn already.
pub fn ModuleTable.withdraw(edit self, module: Handle, take source: Frozen<Source>) -> Withdrawn {
  // It's left with no answer, and stays loaded. No other module loses anything.
  claim if (old @entries).get(module.entry) is some(entry)
      and entry.is_used
      and entry.serial == module.serial {
    @entries[module.entry].is_clear()
      and identical(@entries[module.entry].source, source)
      and @has_loaded(entry.hash, entry.path)
  } else {
    identical(self, old self)
  }

  claim every slot in old @slots {
    (slot.has_entry() and slot.spot.offset == module.entry) or @keeps(old self, slot)
  }

  claim @keeps_claims_of(old self, module.entry)
  claim never panics except [too_many]

  edit entry = @entries.get(module.entry) else return Withdrawn {}
  if not entry.is_used or entry.serial != module.serial { return Withdrawn {} }
  entry.source = source
  entry.clear(next_serial(edit @last_serial))
}

// Has a module loaded again, whatever state it's in.
pub fn ModuleTable.unload(edit self, key: Key, path: Str) -> Withdrawn {
  // Nothing of it is left, and no load that's under way can put it back.
  claim not @has_loaded(key.hash, path)
  claim every module: Handle {
    if (old self).is_open(module) and (old @entries)[module.entry].is_for(key, path) {
      not @is_open(module)
    }
  }

  // No other module loses anything.
  claim every slot in old @slots {
    (old self).is_for(slot, key.hash, path) or @keeps(old self, slot)
  }

  claim every number, entry in old @entries {
    not entry.is_used or entry.is_for(key, path) or identical(@entries[number], entry)
  }

  claim never panics except [too_many]

  if @slots.is_empty() { return Withdrawn {} }
  at = @find_slot(key.hash, path)
  slot = @slots[at]
  if slot.is_vacant() { return Withdrawn {} }
  serial = next_serial(edit @last_serial)
  if slot.has_entry() {
    edit entry = @entries[slot.spot.offset]
    entry.source = none
    return entry.clear(serial)
  }

  solved = Solved { exported: :list(@records.found_in(slot.spot)), cycle: none }
  number = open_entry(edit @entries, edit @vacant_entries, key, path, serial)
  @entries[number].was_withdrawn = true
  @slots[at].spot = Spot { page: entry_page, offset: number }
  Withdrawn { solved }
}

// Has a module solved again from new statements, which a save has loaded.
pub fn ModuleTable.reload(
  edit self,
  key: Key,
  path: Str,
  take source: Frozen<Source>,
) -> Withdrawn {
  // It's left with those and no answer, and no load that's under way can replace them.
  claim if (old self).has_loaded(key.hash, path) { @has_loaded(key.hash, path) }
  claim every slot in @slots { not @is_for(slot, key.hash, path) or slot.has_entry() }
  claim every entry in @entries {
    if entry.is_used and entry.is_for(key, path) {
      entry.is_clear() and identical(entry.source, source)
    }
  }

  claim every module: Handle {
    if (old self).is_open(module) and (old @entries)[module.entry].is_for(key, path) {
      not @is_open(module)
    }
  }

  // No other module loses anything.
  claim every slot in old @slots {
    (old self).is_for(slot, key.hash, path) or @keeps(old self, slot)
  }

  claim every number, entry in old @entries {
    not entry.is_used or entry.is_for(key, path) or identical(@entries[number], entry)
  }

  claim never panics except [too_many]

  withdrawn = @unload(key, path)
  slot = @slot_of(key, path)
  if slot.has_entry() { @entries[slot.spot.offset].source = source }
  withdrawn
}

inline fn Entry.clear(edit self, serial: Size) -> Withdrawn {
  @serial = serial
  @was_withdrawn = true
  @packed = none
  solved = @solved.take()
  was_settled = replace(edit @is_settled, false)
  Withdrawn { owner: @owner.take(), solved: if was_settled { solved } else { none } }
}

spec fn Entry.is_clear(self) -> Bool { @is_open() and @solved is none and @owner is none }

spec fn Entry.is_for(self, key: Key, path: [u8]) -> Bool { @hash == key.hash and @path == path }

inline fn ModuleTable.slot_of_entry(self, entry: u32) -> Int {
  proved require entry < @entries.size, @entries[entry].is_used
  claim 0 <= result < @slots.size
    and @slots[result].spot == Spot { page: entry_page, offset: entry }
  claim never panics
  claim terminates

  wanted = Slot { hash: @entries[entry].hash, spot: Spot { page: entry_page, offset: entry } }
  spec end = @slots.find(wanted) else 0
  var at = home_of(wanted.hash, @slots.size)
  while @slots[at].spot != wanted.spot {
    decreases distance(at, end, @slots.size)

    at = next_after(at, @slots.size)
  }

  at
}
