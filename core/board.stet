// Keeps track of who waits for whom, and hands a cycle of waits to one worker. This is plain state,
// which the evaluator keeps under one lock. A worker that meets nobody only comes here to offer the
// dependencies of a module that has several.
//
// A worker that's blocked helps before it sleeps, by taking a lead: a module that the one it waits
// for depends on. All of its jobs need that anyway, so helping never holds up unrelated work.

import ./module_table { Claim, Seat, WorkerId }
import ./source { Source }
import ./stack { Stack }

// The dependencies of the module at a position. Its owner starts on the first, and helpers on the
// last, so that they seldom meet. Offers are only hints, and no answer depends on them.
data Offer { position: u32, source: Frozen<Source>, untaken: Size }

// The module that a worker was last blocked on, and the size of its own stack at the time. A claim
// may be out of date when it's brought here, so a wait leads nowhere until it has been confirmed.
data Wait { claim: Claim, seat: Seat, stack_size: u32 = 0, is_confirmed: Bool = false }

data Waiter { worker: WorkerId, position: u32 }

type Desk {
  offers: List<Offer> = [],  // Their positions rise, and so do the waiters'.
  waiters: List<Waiter> = [],
  helpers: List<WorkerId> = [],  // Sleepers who'd like a lead.
  wait: Wait? = none,  // This stays while the worker helps, so that others can help through it.
  parked: Stack? = none,
  is_asleep: Bool = false,
}

pub type Board {
  desks: Map<WorkerId, Desk> = Map(),
  moved: Map<Claim, Seat> = Map(),  // Where the modules are that handovers have moved.
  // The path that a worker failed to load, which all the modules that it left behind depend on.
  failures: Map<WorkerId, Text> = Map(),
  // How many times waits have formed a cycle, which one worker then took over.
  pub readonly handovers: Int = 0,
}

// What a worker that's blocked has to do next.
pub type Advice =
  | own(u32)  // A handover has given it the module, which is at this position.
  | take_over(Text?)  // The owner has left, and this is the path that it failed to load.
  | confirm  // Have the module's shard note the wait, and come back if the claim is still there.
  | help(Text)  // Visit this lead.
  | sleep  // Its stack is parked, until it's woken and calls `resume`.

pub fn Board.new() -> Board { Board {} }

pub fn Board.enter(edit self, worker: WorkerId) { @desks[worker] = Desk {} }

// Removes a worker, whatever it was doing. Its claims stay, and whoever meets one takes it over.
pub fn Board.leave(edit self, worker: WorkerId) {
  if not @desks.has(worker) { return }
  @wake_waiters(worker, 0)
  @desks.swap_remove(worker)
}

// Lets the next worker try that module first, and so fail without going through all the others.
pub fn Board.note_failure(edit self, worker: WorkerId, path: Str) { @failures[worker] = path }

pub fn Board.offer(edit self, owner: Seat, take source: Frozen<Source>) {
  edit desk = @desks[owner.worker]
  desk.drop_offers(owner.position)
  desk.offers.push(Offer {
    position: owner.position,
    untaken: source.dependencies.size - 1,
    source,
  })

  if not desk.helpers.is_empty() { @wake_helper(owner.worker) }
}

fn Desk.drop_offers(edit self, position: u32) {
  while @offers.last() is some(offer) and offer.position >= position { @offers.pop() }
}

// Ends the waits for an owner's modules from a position up. The owner has to call this before it
// offers anything else there, or a helper could take a lead that it doesn't need.
pub fn Board.wake_waiters(edit self, owner: WorkerId, position: u32) {
  while @desks[owner].waiters.last() is some(waiter) and waiter.position >= position {
    worker = waiter.worker
    @desks[owner].waiters.pop()

    // It may be waiting for something else by now. If so, it'll just come back and say that again.
    if edit @desks.get(worker) is some(desk) { desk.wait = none }
    _ = @wake(worker)
  }
}

// Returns whether the worker was asleep.
fn Board.wake(edit self, worker: WorkerId) -> Bool {
  edit desk = @desks.get(worker) else return false
  was_asleep = replace(edit desk.is_asleep, false)
  if was_asleep { worker.wake_all() }
  was_asleep
}

fn Board.wake_helper(edit self, owner: WorkerId) {
  while @desks[owner].helpers.pop() is some(helper) {
    if @wake(helper) { return }
  }
}

// Notes that a worker can't go on until a module that somebody has claimed has settled.
//
// The worker is listed as a waiter first, and confirms the claim afterward. If the module settles
// or moves after that, its waiters are woken, which ends the wait. So a wait that's still here when
// the worker comes back is true, and no wake has been missed.
pub fn Board.block(
  edit self,
  worker: WorkerId,
  claim: Claim,
  is_confirmed: Bool,
  edit stack: Stack,
) -> Advice {
  seat = copy (@moved.get(claim) else claim.seat)
  if seat.worker == worker { return :own(seat.position) }
  if not @desks.has(seat.worker) { return :take_over(@failures.get(seat.worker)) }
  if @desks[worker].wait?.claim != claim {
    @desks[worker].wait = Wait { claim, seat }
    edit waiters = @desks[seat.worker].waiters
    at = waiters.partition_point(waiter => waiter.position <= seat.position)
    waiters.insert(at, Waiter { worker, position: seat.position })
    return :confirm
  }

  if not is_confirmed and @desks[worker].confirmed_wait() is none { return :confirm }
  @desks[worker].wait = Wait { claim, seat, stack_size: stack.size(), is_confirmed: true }
  if @find_lead(seat) is some(path) {
    // There may be more where this came from, so each helper brings others.
    @wake_helper(worker)
    @wake_helper(seat.worker)
    return :help(path)
  }

  @desks[seat.worker].helpers.push(worker)
  @desks[worker].parked = replace(edit stack, Stack.new())
  @desks[worker].is_asleep = true
  if @find_cycle(worker) is some(cycle) { @hand_over(cycle) }
  :sleep
}

fn Desk.confirmed_wait(self) -> Wait? {
  if @wait?.is_confirmed == true { @wait } else { none }
}

pub fn Board.is_asleep(self, worker: WorkerId) -> Bool { @desks[worker].is_asleep }

// Returns a worker's stack, which a handover may have changed, or none if it has to sleep on.
pub fn Board.resume(edit self, worker: WorkerId) -> Stack? {
  if @is_asleep(worker) { none } else { @desks[worker].parked.take() }
}

// Returns a lead from the modules that one depends on, following waits from owner to owner.
fn Board.find_lead(edit self, first: Seat) -> Text? {
  var seat = first
  for _ in 0..@desks.size {
    edit desk = @desks[seat.worker]
    if desk.take_lead(seat.position) is some(path) { return path }
    wait = try desk.confirmed_wait()
    if seat.position >= wait.stack_size or wait.seat == first { return none }
    seat = wait.seat
  }

  none
}

// An older offer usually has more work behind each lead, but removing it moves the newer ones.
const offers_to_choose_from = 16

fn Desk.take_lead(edit self, position: u32) -> Text? {
  first_needed = @offers.partition_point(offer => offer.position < position)
  at = max(first_needed, @offers.size - offers_to_choose_from)
  edit offer = try @offers.get(at)
  path = copy offer.source.path_of(offer.untaken)
  offer.untaken -= 1
  if offer.untaken == 0 { @offers.remove(at) }
  path
}

// Returns the seats that lead from a worker's wait back to it, if all of their owners are parked.
fn Board.find_cycle(self, worker: WorkerId) -> List<Seat>? {
  var seats = List<Seat>(), waiter = worker
  for _ in 0..@desks.size {
    desk = @desks[waiter]
    if desk.parked is none { return none }
    seat = try desk.confirmed_wait()?.seat
    seats.push(seat)
    if seat.worker == worker { return seats }
    waiter = seat.worker
  }

  none
}

// Makes one job of a cycle of waits, and wakes its workers.
//
// Each worker gives up the job that's waited for and those above it. Its lower jobs only depend on
// the cycle, so it keeps them. The one with the most to give takes over, so that building up a
// cycle of n modules takes n log n moves at most.
fn Board.hand_over(edit self, cycle: [Seat]) {
  shares = cycle.map(seat => @share_of(seat))
  heir = shares.max_by(share => share.size) else panic("a cycle has a worker")
  var stack = @desks[heir.worker].parked.take() else panic("a worker on a cycle is parked")
  stack.merge_from(heir.start)
  first_moved = stack.size()
  for share in shares {
    @wake_waiters(share.worker, share.start)
    edit desk = @desks[share.worker]
    if edit desk.parked is some(other) {
      stack.take_over(edit other, share.start)
      desk.drop_offers(share.start)
    }
  }

  for position in first_moved..stack.size() {
    @moved[stack.modules[position].claim] = Seat { worker: heir.worker, position }
  }

  @desks[heir.worker].parked = stack
  @handovers += 1
}

// The part of a worker's stack that's on a cycle.
data Share { worker: WorkerId, start: u32, size: u32 }

fn Board.share_of(self, seat: Seat) -> Share {
  stack = @desks[seat.worker].parked else panic("a worker on a cycle is parked")
  start = stack.job_start(seat.position)
  Share { worker: seat.worker, start, size: stack.size() - start }
}
