// What holds of a table's slots and entries between calls.

part of module_table

// How many probes it takes to get from one position to another.
spec fn distance(from: Int, to: Int, size: Int) -> Int {
  if to >= from { to - from } else { to + size - from }
}

// Whether a probe for a hash comes to one position before another.
spec fn is_before(hash: u32, first: Int, second: Int, size: Size) -> Bool {
  distance(home_of(hash, size), first, size) < distance(home_of(hash, size), second, size)
}

spec fn is_reached(slots: [Slot], hash: u32, at: Int) -> Bool {
  every k in 0..slots.size {
    not is_before(hash, k, at, slots.size) or not slots[k].is_vacant()
  }
}

spec fn can_be_probed(slots: [Slot]) -> Bool {
  every at, slot in slots { slot.is_vacant() or is_reached(slots, slot.hash, at) }
}

spec fn has_no_repeats(slots: [Slot]) -> Bool {
  every j in 0..slots.size {
    every i in 0..j { slots[j].is_vacant() or slots[i] != slots[j] }
  }
}

spec fn vacancy_in(slots: [Slot]) -> Int {
  opaque

  require slots.count(slot => not slot.is_vacant()) < slots.size
  claim 0 <= result < slots.size and slots[result].is_vacant()

  slots.find_where(slot => slot.is_vacant()) else 0
}

spec fn ModuleTable.can_read(self, exported: Exported) -> Bool {
  if exported is :list(found) { @records.can_read(found) } else { true }
}

spec fn ModuleTable.has_whole_slots(self) -> Bool {
  every slot in @slots {
    if slot.has_entry() {
      @entries.get(slot.spot.offset) is some(entry) and entry.is_used and entry.hash == slot.hash
    } else {
      slot.is_vacant() or @records.found_at(slot.spot) is not none
    }
  }
}

spec fn ModuleTable.has_whole_entries(self) -> Bool {
  (every number, entry in @entries {
    if entry.is_used {
      @slots.has(Slot {
        hash: entry.hash,
        spot: Spot { page: entry_page, offset: u32.wrap(number) },
      })
        and if entry.solved is some(solved) {
          @can_read(solved.exported)
        } else {
          not entry.is_settled
        }
    } else {
      entry.path.is_empty()
        and entry.owner is none
        and entry.source is none
        and entry.solved is none
        and not entry.is_settled
    }
  })
    and every j, number in @vacant_entries {
      number < @entries.size
        and not @entries[number].is_used
        and every i in 0..j { @vacant_entries[i] != number }
    }
}

spec fn ModuleTable.has_each_module_once(self) -> Bool {
  every a in @slots {
    every b in @slots {
      a.is_vacant() or not @is_for(b, a.hash, @path_at(a)) or a == b
    }
  }
}
