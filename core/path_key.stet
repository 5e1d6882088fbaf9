// Says which of an evaluator's shards has a path, and where.

import ./packing { hash_of }

// The runtime has at most this many locks for a list of providers.
pub const shard_count = 128

// Shard 0 has no modules, which leaves its lock to the hub. `folder` is a hash of the folder.
pub data Key { shard: u8, folder: u8, hash: u32 }

// A folder's modules are usually loaded one after another by one thread, so they share a shard.
// That keeps its lock in that thread's cache, and puts their names on the same page.
pub inline fn key_of(path: Str) -> Key {
  end = path.find_last('/') else 0
  folder = hash_of(path.bytes[..end])
  Key {
    shard: u8(1 + folder.mul_high(shard_count - 1)),
    folder: u8.wrap(folder),
    hash: u32.wrap(hash_of(path.bytes[end..], folder)),
  }
}
