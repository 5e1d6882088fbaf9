// Which modules depend on those of one shard. This is plain state, which the evaluator keeps under
// that shard's lock.
//
// A module is linked to all of its dependencies before it visits any, and unlinked when a report
// has withdrawn it. So a report only goes through modules that have something to lose.
//
// A dependency is known here only by its path's hash, since the path would take four times the
// memory. Whoever asks for a path's dependents has to check their statements.

import ./module_table { Place }

data Link { hash: u32, dependent: Place }

// Most hashes have only one dependent. That one is in a bucket, which takes a third of the memory
// that a Map would.
pub type Links {
  buckets: List<List<Link>> = [[]],
  adds_until_check: Size = 0,  // Of whether there are enough buckets.
  others: Map<u32, Set<Place>> = Map(),
}
  claim @buckets.size > 0 and are_in_place(@buckets)

const links_per_bucket = 12

spec fn are_in_place(buckets: [List<Link>]) -> Bool {
  every at, bucket in buckets {
    every link in bucket { Int(link.hash) % buckets.size == at }
  }
}

spec fn is_in(buckets: [List<Link>], link: Link) -> Bool {
  buckets.size > 0 and buckets[Int(link.hash) % buckets.size].has(link)
}

pub spec fn Links.has(self, hash: u32, dependent: Place) -> Bool {
  is_in(@buckets, Link { hash, dependent })
    or (@others.get(hash) is some(others) and others.has(dependent))
}

pub fn Links.new() -> Links { Links {} }

pub fn Links.dependents_of(self, hash: u32) -> List<Place> {
  claim every dependent: Place { result.has(dependent) == @has(hash, dependent) }
  claim never panics

  var dependents = if @others.get(hash) is some(others) { others.keys() } else { [] }
  for link in @buckets[Int(hash) % @buckets.size] {
    if link.hash == hash { dependents.push(link.dependent) }
  }

  dependents
}

pub inline fn Links.prefetch(self, hash: u32) {
  bucket = @buckets[Int(hash) % @buckets.size]
  bucket.prefetch(0)
  bucket.prefetch(bucket.size - 1)
}

pub fn Links.add(edit self, hash: u32, dependent: Place) {
  claim every any_hash: u32 {
    every other: Place {
      @has(any_hash, other)
        == ((old self).has(any_hash, other) or (any_hash == hash and other == dependent))
    }
  }

  claim never panics

  if @adds_until_check == 0 {
    is_crowded = 2 * @buckets.count(bucket => bucket.size > links_per_bucket) > @buckets.size
    if is_crowded { @buckets = doubled(@buckets) }
    @adds_until_check = @buckets.size
  }

  @adds_until_check -= 1
  edit bucket = @buckets[Int(hash) % @buckets.size]
  if bucket.first_where(link => link.hash == hash) is some(first) {
    if first.dependent != dependent { @others.get_or_insert(hash, Set()).add(dependent) }
    return
  }

  bucket.push(Link { hash, dependent })
}

fn doubled(buckets: [List<Link>]) -> List<List<Link>> {
  proved require buckets.size > 0, are_in_place(buckets)
  claim result.size == 2 * buckets.size and are_in_place(result)
  claim every link: Link { is_in(result, link) == is_in(buckets, link) }
  claim never panics

  size = 2 * buckets.size
  List.filled_by(size, at => buckets[at % buckets.size].filter(link => Int(link.hash) % size == at))
}

pub fn Links.remove(edit self, hash: u32, dependent: Place) {
  claim every any_hash: u32 {
    every other: Place {
      @has(any_hash, other)
        == ((old self).has(any_hash, other) and not (any_hash == hash and other == dependent))
    }
  }

  claim never panics

  @buckets[Int(hash) % @buckets.size].retain(link => link != Link { hash, dependent })
  edit others = @others.get(hash) else return
  others.swap_remove(dependent)
  if others.is_empty() { @others.swap_remove(hash) }
}
