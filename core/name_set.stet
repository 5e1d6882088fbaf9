// Sets of names, stored as sparse bit sets that are shared and not copied.
//
// Names are numbered in the order that they're first seen, so a module's own names are usually
// neighbors, and a set takes far less than a word for each.

// A name's number in the evaluator's table of names.
pub type Name = u32

// A block's high half is an index, and bit n of its low half stands for the name 32 * index + n.
// So sorting blocks as plain numbers brings those with the same index together.
type Block = u64

const names_per_block = 32

fn block_of(name: Name) -> Block {
  (u64(name / names_per_block) << 32) | (u64(1) << (name % names_per_block))
}

fn index_of(block: Block) -> u32 { u32(block >> 32) }

fn bits_of(block: Block) -> u32 { u32.wrap(block) }

// The blocks' indexes rise, and no block is empty.
pub type NameSet { blocks: Frozen<List<Block>>, pub readonly size: Size }

pub fn NameSet.has(self, name: Name) -> Bool {
  wanted = block_of(name)
  at = @blocks.partition_point(block => index_of(block) < index_of(wanted))
  @blocks.get(at) is some(block)
    and index_of(block) == index_of(wanted)
    and bits_of(block & wanted) != 0
}

// Returns the names in ascending order.
pub fn NameSet.list(self) -> List<Name> {
  var names = List<Name>()
  names.reserve(@size)
  for block in @blocks.value {
    var bits = bits_of(block)
    while bits != 0 {
      names.push(index_of(block) * names_per_block + u32(bits.trailing_zeros()))
      bits &= bits - 1
    }
  }

  names
}

// Builds the union of any number of names and sets. The largest set is kept aside, so that it's
// read only once, and is shared if the rest add nothing to it.
pub type Union { largest: NameSet? = none, loose: List<Block> = [], compacted_size: Size = 0 }

// Fewer loose blocks than this aren't worth compacting before the end.
const min_blocks_to_compact = 4096

pub fn Union.new() -> Union { Union {} }

pub fn Union.add(edit self, name: Name) {
  block = block_of(name)
  if edit @loose.last() is some(last) and index_of(last) == index_of(block) {
    last |= block
  } else {
    @loose.push(block)
  }
}

pub fn Union.add_all(edit self, set: NameSet) {
  if @largest is some(largest) and largest.size >= set.size {
    @loose.extend(set.blocks.value)
  } else if replace(edit @largest, some(set)) is some(smaller) {
    @loose.extend(smaller.blocks.value)
  }

  // Without this, many large sets that overlap would take the sum of their sizes.
  if @loose.size > max(2 * @compacted_size, min_blocks_to_compact) {
    compact(edit @loose)
    @compacted_size = @loose.size
  }
}

pub fn Union.finish(take self) -> NameSet {
  var loose = take @loose
  compact(edit loose)
  largest = take @largest else return set_of(loose)
  if loose.is_empty() { return largest }

  merged = set_of(merge(largest.blocks.value, loose))
  if merged.size == largest.size { largest } else { merged }
}

fn set_of(take blocks: List<Block>) -> NameSet {
  size = blocks.sum(block => Int(bits_of(block).count_ones()))
  NameSet { blocks: Frozen.of(blocks), size }
}

// Puts blocks in order, and combines those that have the same index.
fn compact(edit blocks: List<Block>) {
  if blocks.size < 2 { return }

  var lowest = blocks[0], highest = blocks[0]
  for block in blocks {
    (lowest, highest) = (min(lowest, block), max(highest, block))
  }

  span = Int(index_of(highest) - index_of(lowest)) + 1
  if span <= 4 * blocks.size {
    compact_dense(edit blocks, index_of(lowest), span)
  } else {
    compact_sparse(edit blocks)
  }
}

// Blocks that are close together don't need a sort, since each index can have a slot of its own.
fn compact_dense(edit blocks: List<Block>, first_index: u32, span: Size) {
  var slots = List<Block>.filled(span, 0)
  for block in blocks { slots[index_of(block) - first_index] |= block }
  slots.retain(block => block != 0)
  blocks = slots
}

fn compact_sparse(edit blocks: List<Block>) {
  blocks.sort()
  var last = 0
  for at in 1..blocks.size {
    if index_of(blocks[at]) == index_of(blocks[last]) {
      blocks[last] |= blocks[at]
    } else {
      last += 1
      blocks[last] = blocks[at]
    }
  }

  blocks.truncate(last + 1)
}

// Returns the union of two compacted lists of blocks.
fn merge(left: [Block], right: [Block]) -> List<Block> {
  var merged = List<Block>(), at = 0
  merged.reserve_exact(left.size + right.size)
  for block in right {
    start = at
    while at < left.size and index_of(left[at]) < index_of(block) { at += 1 }
    merged.extend(left[start..at])
    if at < left.size and index_of(left[at]) == index_of(block) {
      merged.push(left[at] | block)
      at += 1
    } else {
      merged.push(block)
    }
  }

  merged.extend(left[at..])
  merged
}
