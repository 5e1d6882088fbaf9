// Why workers never come to sleep in a circle.

part of board

type Desks = Map<WorkerId, Desk>

spec fn adds_no_sleeper(before: Desks, after: Desks) -> Bool {
  every worker, _ in after {
    awaited_by(after, worker) is none or awaited_by(after, worker) == awaited_by(before, worker)
  }
}

// The same workers are here, and none has started to wait or to sleep.
spec fn only_wakes(before: Desks, after: Desks) -> Bool {
  (every worker, _ in before { after.has(worker) }) and every worker, desk in after {
    before.get(worker) is some(earlier)
      and (earlier.is_asleep or not desk.is_asleep)
      and (desk.wait is none or desk.wait == earlier.wait)
  }
}

spec fn only_takes_leads(before: Desks, after: Desks) -> Bool {
  (every worker, _ in before { after.has(worker) }) and every worker, desk in after {
    before.get(worker) is some(earlier) and identical(desk, Desk { ..earlier, offers: desk.offers })
  }
}

spec fn only_ends_waits(before: Desks, after: Desks, owner: WorkerId) -> Bool {
  (every worker, _ in before { after.has(worker) }) and every worker, desk in after {
    before.get(worker) is some(earlier)
      and desk.waiters == earlier.waiters
      and ((desk.wait == earlier.wait and desk.is_asleep == earlier.is_asleep)
        or (desk.wait is none and not desk.is_asleep and earlier.wait?.seat.worker == owner))
  }
}

spec fn keeps_requests(before: Desks, after: Desks) -> Bool {
  (every worker, _ in before { after.has(worker) }) and every worker, desk in after {
    before.get(worker) is some(earlier)
      and desk.wanted == earlier.wanted
      and desk.stack_size == earlier.stack_size
      and desk.is_in_handover() == earlier.is_in_handover()
  }
}

spec fn are_awake_and_distinct(desks: Desks, workers: [WorkerId]) -> Bool {
  every j, worker in workers {
    desks.get(worker)?.is_asleep != true and every i in 0..j { workers[i] != worker }
  }
}

spec fn has_sleepers_for(workers: Set<WorkerId>, desks: Desks, owner: WorkerId) -> Bool {
  every worker, _ in desks { awaited_by(desks, worker) != owner or workers.has(worker) }
}

spec fn are_asleep(desks: Desks, seats: [Seat]) -> Bool {
  every seat in seats { desks.get(seat.worker)?.is_asleep == true }
}

// Whether these are the waits that lead on from a worker, without passing it again.
spec fn is_trail(desks: Desks, from: WorkerId, seats: [Seat]) -> Bool {
  every hops, seat in seats {
    follow(desks, from, hops) is some(waiter)
      and desks.get(waiter)?.wait?.seat == seat
      and (hops == 0 or waiter != from)
  }
}

proof fn chain_stays_ended(desks: Desks, from: WorkerId, hops: Int, limit: Int) {
  decreases max(limit, 0)
  claim if follow(desks, from, hops) is none {
    every more in hops..limit + 1 { follow(desks, from, more) is none }
  }

  if limit > 0 { chain_stays_ended(desks, from, hops, limit - 1) }
}

// No waits lead into a group that has all who sleep for its members.
proof fn chain_stays_outside(desks: Desks, group: Set<WorkerId>, from: WorkerId, hops: Int) {
  require every member in group { has_sleepers_for(group, desks, member) }
  decreases max(hops, 0)
  claim if follow(desks, from, hops) is some(end) and group.has(end) { group.has(from) }

  if hops > 0 { chain_stays_outside(desks, group, from, hops - 1) }
}

proof fn hops_add(desks: Desks, from: WorkerId, first: Int, second: Int) {
  require first >= 0, second >= 0
  decreases second
  claim follow(desks, from, first + second)
    == if follow(desks, from, first) is some(middle) { follow(desks, middle, second) } else { none }

  if second > 0 { hops_add(desks, from, first, second - 1) }
}

proof fn chain_is_old(before: Desks, after: Desks, from: WorkerId, hops: Int, sleeper: WorkerId?) {
  require every worker, _ in after {
    sleeper == worker
      or awaited_by(after, worker) is none
      or awaited_by(after, worker) == awaited_by(before, worker)
  }

  decreases max(hops, 0)
  claim follow(after, from, hops) is none
    or follow(after, from, hops) == follow(before, from, hops)
    or (sleeper is not none and any earlier in 0..hops { follow(after, from, earlier) == sleeper })

  if hops > 0 { chain_is_old(before, after, from, hops - 1, sleeper) }
}

proof fn circle_is_deadlock(desks: Desks, worker: WorkerId, hops: Hops) {
  require hops.count > 0
  claim if follow(desks, worker, hops.count) == worker { has_deadlock(desks) }

  hops_add(desks, worker, 1, hops.count - 1)
}

proof fn waking_is_safe(before: Desks, after: Desks) {
  require adds_no_sleeper(before, after)
  claim has_deadlock(before) or not has_deadlock(after)

  prove every worker, _ in after {
    every hops: Hops {
      if hops.count > 0 and follow(after, worker, hops.count) == worker { has_deadlock(before) }
    }
  } by {
    chain_is_old(before, after, worker, hops.count, none)
    circle_is_deadlock(before, worker, hops)
  }
}

// A circle that's longer than the number of workers has a shorter one inside it.
proof fn circle_is_short(desks: Desks, worker: WorkerId, hops: Int) {
  require hops > 0, every short in 1..desks.size + 1 { follow(desks, worker, short) != worker }
  decreases hops
  claim follow(desks, worker, hops) != worker

  if hops > desks.size and follow(desks, worker, hops) == worker {
    prove every j in 0..hops {
      every i in 0..j { follow(desks, worker, i) != follow(desks, worker, j) }
    } by {
      hops_add(desks, worker, i, hops - j)
      hops_add(desks, worker, j, hops - j)
      circle_is_short(desks, worker, i + hops - j)
    }

    prove every i in 0..hops { follow(desks, worker, i) is some(other) and desks.has(other) } by {
      hops_add(desks, worker, i + 1, hops - i - 1)
    }

    pigeonhole(range_list(0, hops), i => follow(desks, worker, i) else worker, desks.keys())
  }
}

// Once one of a trail's workers is awake, the trail can't lead back to where it began.
proof fn circle_is_broken(before: Desks, after: Desks, from: WorkerId, seats: [Seat]) {
  require adds_no_sleeper(before, after), is_trail(before, from, seats)
  require are_asleep(before, seats), not are_asleep(after, seats)
  require seats.last()?.worker == from
  require only_wakes(before, after)
  claim every hops in 1..after.size + 1 { follow(after, from, hops) != from }

  woken = seats.find_where(seat => after.get(seat.worker)?.is_asleep != true) else 0
  last = if woken + 1 == seats.size { 0 } else { woken + 1 }
  chain_is_old(before, after, from, last, none)
  chain_stays_ended(after, from, last + 1, after.size)
  prove every hops in 1..last + 1 { follow(after, from, hops) != from } by {
    chain_is_old(before, after, from, hops, none)
  }
}

proof fn sleeping_is_safe(before: Desks, after: Desks, sleeper: WorkerId) {
  require every worker, _ in after {
    worker == sleeper
      or awaited_by(after, worker) is none
      or awaited_by(after, worker) == awaited_by(before, worker)
  }

  require every hops in 1..after.size + 1 { follow(after, sleeper, hops) != sleeper }
  claim has_deadlock(before) or not has_deadlock(after)

  prove every worker, _ in after {
    every hops: Hops {
      if hops.count > 0 and follow(after, worker, hops.count) == worker { has_deadlock(before) }
    }
  } by {
    // If the circle had the sleeper on it, it could be followed from there.
    prove every earlier in 0..hops.count { follow(after, worker, earlier) != sleeper } by {
      hops_add(after, worker, earlier, hops.count)
      hops_add(after, worker, hops.count, earlier)
      circle_is_short(after, sleeper, hops.count)
    }

    chain_is_old(before, after, worker, hops.count, sleeper)
    circle_is_deadlock(before, worker, hops)
  }
}
