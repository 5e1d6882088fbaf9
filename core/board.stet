// Keeps track of who waits for whom, and hands a cycle of waits to one worker. This is plain state,
// which the evaluator keeps under one lock. A worker that meets nobody only comes here to offer the
// dependencies of a module that has several.
//
// A worker that's blocked helps before it sleeps, by taking a lead: a module that the one it waits
// for depends on. All of its jobs need that anyway, so helping never holds up unrelated work.

part proofs/waits

import ./broken { not_entered, stale_wait, too_many }
import ./module_table { Claim, Seat, WorkerId }
import ./source { Source }
import ./stack { Stack }

// The dependencies of the module at a position. Its owner starts on the first, and helpers on the
// last, so that they seldom meet. Offers are only hints, and no answer depends on them.
type Offer { position: u32, source: Frozen<Source>, untaken: Size }
  claim 0 < @untaken < @source.dependencies.size

// The module that a worker was last blocked on, and the size of its own stack at the time. A claim
// may be out of date when it's brought here, so a wait leads nowhere until it has been confirmed.
data Wait { claim: Claim, seat: Seat, stack_size: u32 = 0, is_confirmed: Bool = false }

data Waiter { worker: WorkerId, position: u32 }

type Desk {
  offers: List<Offer> = [],  // Their positions rise, and so do the waiters'.
  waiters: List<Waiter> = [],
  helpers: List<WorkerId> = [],  // Sleepers who'd like a lead.
  wait: Wait? = none,  // This stays while the worker helps, so that others can help through it.
  parked: Stack? = none,
  is_asleep: Bool = false,
}
  claim every j in 0..@offers.size {
    every i in 0..j { @offers[i].position < @offers[j].position }
  }
  claim every j in 0..@waiters.size {
    every i in 0..j { @waiters[i].position <= @waiters[j].position }
  }

pub type Board {
  desks: Map<WorkerId, Desk> = Map(),
  moved: Map<Claim, Seat> = Map(),  // Where the modules are that handovers have moved.
  // The path that a worker failed to load, which all the modules that it left behind depend on.
  failures: Map<WorkerId, Text> = Map(),
  // How many times waits have formed a cycle, which one worker then took over.
  pub readonly handovers: Int = 0,
}
  // Whoever sleeps is listed with a worker that's still here, which is how it will be woken.
  claim are_listed(@desks)

  // Workers never sleep in a circle, each waiting for the next.
  claim every pub method {
    if not has_deadlock(old @desks) { not has_deadlock(@desks) }
  }

spec fn are_listed(desks: Map<WorkerId, Desk>) -> Bool {
  every worker, desk in desks {
    if desk.wait is some(wait) {
      (not desk.is_asleep or (wait.is_confirmed and desk.parked is not none))
        and desks.get(wait.seat.worker) is some(owner)
        and owner.waiters.has(Waiter { worker, position: wait.seat.position })
    } else {
      not desk.is_asleep
    }
  }
}

spec fn has_deadlock(desks: Map<WorkerId, Desk>) -> Bool {
  opaque

  any worker, _ in desks {
    any hops: Hops {
      hops.count > 0 and follow(desks, worker, hops.count) == worker
    }
  }
}

spec data Hops { count: Int }

// Where some number of hops lead, each from a sleeper to the worker that it waits for.
spec fn follow(desks: Map<WorkerId, Desk>, from: WorkerId, hops: Int) -> WorkerId? {
  decreases max(hops, 0)

  if hops <= 0 { from } else { awaited_by(desks, try follow(desks, from, hops - 1)) }
}

spec fn awaited_by(desks: Map<WorkerId, Desk>, worker: WorkerId) -> WorkerId? {
  if desks.get(worker) is some(desk) and desk.is_asleep and desk.wait is some(wait) {
    wait.seat.worker
  } else {
    none
  }
}

// What a worker that's blocked has to do next.
pub type Advice =
  | own(u32)  // A handover has given it the module, which is at this position.
  | take_over(Text?)  // The owner has left, and this is the path that it failed to load.
  | confirm  // Have the module's shard note the wait, and come back if the claim is still there.
  | help(Text)  // Visit this lead.
  | sleep  // Its stack is parked, until it's woken and calls `resume`.

pub fn Board.new() -> Board {
  claim not has_deadlock(result.desks)

  Board {}
}

pub fn Board.enter(edit self, worker: WorkerId) {
  if not @desks.has(worker) { @desks[worker] = Desk {} }
  proof waking_is_safe(old @desks, @desks)
}

inline fn Board.expect_at_work(self, worker: WorkerId) {
  if @desks.get(worker)?.is_asleep != false { not_entered() }
}

// Removes a worker, whatever it was doing. Its claims stay, and whoever meets one takes it over.
pub fn Board.leave(edit self, worker: WorkerId) {
  claim not @desks.has(worker) and every other, _ in @desks { awaited_by(@desks, other) != worker }
  claim never panics except [not_entered]

  if not @desks.has(worker) { return }
  @wake_waiters(worker, 0)
  @desks.swap_remove(worker)
  proof waking_is_safe(old @desks, @desks)
}

// Lets the next worker try that module first, and so fail without going through all the others.
pub fn Board.note_failure(edit self, worker: WorkerId, path: Str) { @failures[worker] = path }

pub fn Board.offer(edit self, owner: Seat, take source: Frozen<Source>) {
  claim never panics except [not_entered]

  @expect_at_work(owner.worker)
  edit desk = @desks[owner.worker]
  desk.drop_offers(owner.position)
  if source.dependencies.size > 1 {
    desk.offers.push(Offer {
      position: owner.position,
      untaken: source.dependencies.size - 1,
      source,
    })
  }

  @wake_helper(owner.worker)
  proof waking_is_safe(old @desks, @desks)
}

fn Desk.drop_offers(edit self, position: u32) {
  claim identical(self, Desk { ..old self, offers: @offers })
  claim every offer in @offers { offer.position < position }

  while @offers.last() is some(offer) and offer.position >= position { @offers.pop() }
}

// Ends the waits for an owner's modules from a position up. The owner has to call this before it
// offers anything else there, or a helper could take a lead that it doesn't need.
pub fn Board.wake_waiters(edit self, owner: WorkerId, position: u32) {
  claim has_no_waits(@desks, owner, position) and only_wakes(old @desks, @desks)
  claim never panics except [not_entered]

  for sleeper in @end_waits(owner, position) { sleeper.wake_all() }
  proof waking_is_safe(old @desks, @desks)
}

spec fn has_no_waits(desks: Map<WorkerId, Desk>, owner: WorkerId, position: u32) -> Bool {
  every _, desk in desks {
    if desk.wait is some(wait) { wait.seat.worker != owner or wait.seat.position < position }
  }
}

// Returns the workers that were asleep, and now have to be woken.
fn Board.end_waits(edit self, owner: WorkerId, position: u32) -> List<WorkerId> {
  claim has_no_waits(@desks, owner, position) and only_wakes(old @desks, @desks)
  claim every worker, desk in @desks {
    desk.is_asleep == (old @desks)[worker].is_asleep or result.has(worker)
  }

  claim never panics except [not_entered]
  claim terminates

  if not @desks.has(owner) { not_entered() }
  var sleepers = List<WorkerId>()
  while @desks[owner].waiters.last() is some(waiter) and waiter.position >= position {
    invariant only_wakes(old @desks, @desks) and @desks.has(owner) and are_listed(@desks)
    decreases @desks[owner].waiters.size

    worker = waiter.worker
    @desks[owner].waiters.pop()

    // It may be waiting for something else by now. If so, it'll just come back and say that again.
    if edit @desks.get(worker) is some(desk) {
      desk.wait = none
      if replace(edit desk.is_asleep, false) { sleepers.push(worker) }
    }
  }

  sleepers
}

fn Board.wake_helper(edit self, owner: WorkerId) {
  proved require @desks.has(owner)
  claim only_wakes(old @desks, @desks)
  claim never panics

  if @call_up_helper(owner) is some(helper) { helper.wake_all() }
}

// Returns a helper that was asleep, and now has to be woken.
fn Board.call_up_helper(edit self, owner: WorkerId) -> WorkerId? {
  proved require @desks.has(owner)
  claim only_wakes(old @desks, @desks)
  claim never panics
  claim terminates

  while @desks[owner].helpers.pop() is some(helper) {
    invariant only_wakes(old @desks, @desks) and @desks.has(owner) and are_listed(@desks)
    decreases @desks[owner].helpers.size

    edit desk = @desks.get(helper) else continue
    if replace(edit desk.is_asleep, false) { return helper }
  }

  none
}

// Notes that a worker can't go on until a module that somebody has claimed has settled.
//
// The worker is listed as a waiter first, and confirms the claim afterward. If the module settles
// or moves after that, its waiters are woken, which ends the wait. So a wait that's still here when
// the worker comes back is true, and no wake has been missed.
pub fn Board.block(
  edit self,
  worker: WorkerId,
  claim: Claim,
  is_confirmed: Bool,
  edit stack: Stack,
) -> Advice {
  claim if result is :sleep { (old @desks).get(worker)?.wait?.claim == claim }
  claim never panics except [not_entered, stale_wait, too_many]

  @expect_at_work(worker)
  seat = copy (@moved.get(claim) else claim.seat)
  if seat.worker == worker { return :own(seat.position) }
  if not @desks.has(seat.worker) { return :take_over(@failures.get(seat.worker)) }
  if @desks[worker].wait?.claim != claim or @desks[worker].wait?.seat != seat {
    @list_waiter(worker, Wait { claim, seat })
    return :confirm
  }

  if not is_confirmed and @desks[worker].confirmed_wait() is none { return :confirm }
  @desks[worker].wait = Wait { claim, seat, stack_size: stack.size(), is_confirmed: true }
  if @find_lead(seat) is some(path) {
    // There may be more where this came from, so each helper brings others.
    @wake_helper(worker)
    @wake_helper(seat.worker)
    proof waking_is_safe(old @desks, @desks)
    return :help(path)
  }

  @desks[seat.worker].helpers.push(worker)
  @desks[worker].parked = replace(edit stack, Stack.new())
  @desks[worker].is_asleep = true
  if @find_cycle(worker) is some(cycle) {
    @hand_over(cycle)
    prove awaited_by(@desks, worker) is none
    proof waking_is_safe(old @desks, @desks)
  } else {
    proof sleeping_is_safe(old @desks, @desks, worker)
  }

  :sleep
}

inline fn Board.list_waiter(edit self, worker: WorkerId, wait: Wait) {
  proved require @desks.get(worker)?.is_asleep == false, @desks.has(wait.seat.worker)
  claim adds_no_sleeper(old @desks, @desks)
  claim never panics

  @desks[worker].wait = wait
  edit waiters = @desks[wait.seat.worker].waiters
  at = waiters.partition_point(waiter => waiter.position <= wait.seat.position)
  waiters.insert(at, Waiter { worker, position: wait.seat.position })
}

fn Desk.confirmed_wait(self) -> Wait? {
  if @wait?.is_confirmed == true { @wait } else { none }
}

pub fn Board.is_asleep(self, worker: WorkerId) -> Bool {
  desk = @desks.get(worker) else not_entered()
  desk.is_asleep
}

// Returns a worker's stack, which a handover may have changed, or none if it has to sleep on.
pub fn Board.resume(edit self, worker: WorkerId) -> Stack? {
  if @is_asleep(worker) { return none }
  stack = @desks[worker].parked.take()
  stack
}

// Leads are only hints, so a long line of waits isn't searched to its end by each who joins it.
const max_owners_to_ask = 64

// Returns a lead from the modules that one depends on, following waits from owner to owner.
fn Board.find_lead(edit self, first: Seat) -> Text? {
  proved require @desks.has(first.worker)
  claim only_takes_leads(old @desks, @desks)
  claim never panics

  var seat = first
  for _ in 0..min(@desks.size, max_owners_to_ask) {
    invariant only_takes_leads(old @desks, @desks)
      and @desks.has(seat.worker)
      and are_listed(@desks)

    edit desk = @desks[seat.worker]
    if desk.take_lead(seat.position) is some(path) { return path }
    wait = try desk.confirmed_wait()
    if seat.position >= wait.stack_size or wait.seat == first { return none }
    seat = wait.seat
  }

  none
}

// An older offer usually has more work behind each lead, but removing it moves the newer ones.
const offers_to_choose_from = 16

fn Desk.take_lead(edit self, position: u32) -> Text? {
  // A lead is never from below the module that's waited for, which needn't depend on it.
  claim if result is some(path) {
    any offer in old @offers {
      offer.position >= position
        and offer.source.spelling(offer.source.dependencies[offer.untaken].path) == path
    }
  }

  claim identical(self, Desk { ..old self, offers: @offers })
  claim never panics

  first_needed = @offers.partition_point(offer => offer.position < position)
  at = max(first_needed, @offers.size - offers_to_choose_from)
  edit offer = try @offers.get(at)
  path = copy offer.source.path_of(offer.untaken)
  if offer.untaken == 1 { @offers.remove(at) } else { offer.untaken -= 1 }
  path
}

// Returns the seats that lead from a worker's wait back to it, if all of their owners are parked.
fn Board.find_cycle(self, worker: WorkerId) -> List<Seat>? {
  proved require @desks.has(worker)
  claim if result is some(seats) {
    seats.size > 0 and @desks[worker].wait?.seat == seats[0] and are_parked(@desks, seats)
  } else {
    every hops in 1..@desks.size + 1 { follow(@desks, worker, hops) != worker }
  }

  claim never panics

  // This saves a walk along the whole line, for each worker who joins the back of one.
  if @desks[worker].waiters.is_empty() { return none }
  var seats = List<Seat>(), waiter = worker
  for hops in 0..@desks.size {
    invariant @desks.has(waiter) and seats.size == hops
    invariant follow(@desks, worker, hops) is none or follow(@desks, worker, hops) == waiter
    invariant every earlier in 1..hops + 1 { follow(@desks, worker, earlier) != worker }
    invariant if hops == 0 {
      waiter == worker
    } else {
      @desks[worker].parked is not none
        and @desks[worker].wait?.seat == seats[0]
        and seats[hops - 1].worker == waiter
        and are_parked(@desks, seats[..hops - 1])
    }

    desk = @desks[waiter]
    proof chain_stays_ended(@desks, worker, hops + 1, @desks.size)
    if desk.parked is none { return none }
    seat = try desk.confirmed_wait()?.seat
    seats.push(seat)
    if seat.worker == worker { return seats }
    waiter = seat.worker
  }

  none
}

// Makes one job of a cycle of waits, and wakes its workers.
//
// Each worker gives up the job that's waited for and those above it. Its lower jobs only depend on
// the cycle, so it keeps them. The one with the most to give takes over, so that building up a
// cycle of n modules takes n log n moves at most.
fn Board.hand_over(edit self, cycle: [Seat]) {
  proved require cycle.size > 0, are_parked(@desks, cycle)
  claim only_wakes(old @desks, @desks) and every seat in cycle { is_unawaited(@desks, seat) }
  claim never panics except [not_entered, stale_wait, too_many]

  shares = cycle.map(seat => @share_of(seat))
  heir = shares.max_by(share => share.size) else never
  var stack = Stack.new()
  @swap_parked(heir.worker, edit stack)
  stack.merge_from(heir.start)
  first_moved = stack.size()
  for at, share in shares {
    invariant only_wakes(old @desks, @desks) and are_listed(@desks)
    invariant every k in 0..at { is_unawaited(@desks, cycle[k]) }

    @wake_waiters(share.worker, share.start)
    edit desk = @desks[share.worker]
    if share.worker != heir.worker and edit desk.parked is some(other) {
      stack.take_over(edit other, share.start)
      desk.drop_offers(share.start)
    }
  }

  for position in first_moved..stack.size() {
    @moved[stack.modules[position].claim] = Seat { worker: heir.worker, position }
  }

  @swap_parked(heir.worker, edit stack)
  @handovers = @handovers.checked_add(1) else too_many()
}

inline fn Board.swap_parked(edit self, worker: WorkerId, edit stack: Stack) {
  proved require @desks.get(worker) is some(desk) and desk.parked is not none

  edit parked = @desks[worker].parked else never
  swap(edit parked, edit stack)
}

// The part of a worker's stack that's on a cycle.
data Share { worker: WorkerId, start: u32, size: u32 }

inline fn Board.share_of(self, seat: Seat) -> Share {
  proved require @desks.get(seat.worker) is some(desk) and desk.parked is not none
  claim result.worker == seat.worker and result.start <= seat.position

  stack = @desks[seat.worker].parked else never
  start = stack.job_start(seat.position)
  Share { worker: seat.worker, start, size: stack.size() - start }
}
