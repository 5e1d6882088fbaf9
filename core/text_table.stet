// Gives each distinct text a number, counting from 0.
//
// This is most of what runs under the evaluator's lock. Unlike a Set, it lets a thread hash its
// texts before it takes the lock, overlaps the cache misses of a batch, and allocates nothing for
// each text. Its hash has no secret key, so texts that were made to collide would be slow.

import xxh

// Texts that are stored end to end.
type Texts { joined: Text = "", ends: List<Size> = [] }

fn Texts.push(edit self, text: Str) {
  @joined.add(text)
  @ends.push(@joined.size)
}

fn Texts.at(self, position: Int) -> Str {
  @joined[(if position == 0 { 0 } else { @ends[position - 1] })..@ends[position]]
}

fn hash_of(text: Str) -> u32 { u32.wrap(xxh.xxh64(text)) }

// Texts that have been hashed, and are ready to be numbered.
pub type Batch { texts: Texts = Texts {}, hashes: List<u32> = [] }

pub fn Batch.new() -> Batch { Batch {} }

// Returns the text's position in the batch. A text that repeats the last one isn't added again.
pub fn Batch.add(edit self, text: Str) -> ignorable u32 {
  if @hashes.is_empty() or @texts.at(@hashes.size - 1) != text {
    @texts.push(text)
    @hashes.push(hash_of(text))
  }

  u32(@hashes.size - 1)
}

// Empties the batch, and keeps its memory for the next one.
pub fn Batch.clear(edit self) {
  @texts.joined.clear()
  @texts.ends.clear()
  @hashes.clear()
}

// A slot keeps the hash, so that neither a miss nor growing the table has to read any text.
data Slot { hash: u32, number: u32 }

const no_number: u32 = 0xffff_ffff
const vacant = Slot { hash: 0, number: no_number }

// The slots are probed linearly. Their count is a power of two, and at least half are vacant.
pub type TextTable { texts: Texts = Texts {}, slots: List<Slot> = List.filled(16, vacant) }

pub fn TextTable.new() -> TextTable { TextTable {} }

pub fn TextTable.size(self) -> Size { @texts.ends.size }

pub fn TextTable.text_of(self, number: u32) -> Str { @texts.at(number) }

pub fn TextTable.number_of(self, text: Str) -> u32? {
  number = @slots[@find_slot(text, hash_of(text))].number
  if number == no_number { none } else { number }
}

// Returns the number of each text in the batch. Those that are new get the next numbers, in order.
pub fn TextTable.add_all(edit self, batch: Batch) -> List<u32> {
  while 2 * (@size() + batch.hashes.size) > @slots.size { @double_slots() }
  for hash in batch.hashes { @slots.prefetch(first_slot(hash, @slots.size)) }

  List.filled_by(batch.hashes.size, position => {
    text = batch.texts.at(position)
    hash = batch.hashes[position]
    at = @find_slot(text, hash)
    if @slots[at].number == no_number {
      if @size() >= no_number { panic("there are more texts than a u32 can number") }
      @slots[at] = Slot { hash, number: u32(@size()) }
      @texts.push(text)
    }

    @slots[at].number
  })
}

fn first_slot(hash: u32, slot_count: Size) -> Int { Int(hash) & (slot_count - 1) }

fn next_slot(at: Int, slot_count: Size) -> Int { (at + 1) & (slot_count - 1) }

// Returns the position of the text's slot, or of the vacant one where it belongs.
fn TextTable.find_slot(self, text: Str, hash: u32) -> Int {
  var at = first_slot(hash, @slots.size)
  loop {
    slot = @slots[at]
    if slot.number == no_number or (slot.hash == hash and @texts.at(slot.number) == text) {
      return at
    }

    at = next_slot(at, @slots.size)
  }
}

fn TextTable.double_slots(edit self) {
  var slots = List.filled(2 * @slots.size, vacant)
  for slot in @slots {
    if slot.number == no_number { continue }
    var at = first_slot(slot.hash, slots.size)
    while slots[at].number != no_number { at = next_slot(at, slots.size) }
    slots[at] = slot
  }

  @slots = slots
}
