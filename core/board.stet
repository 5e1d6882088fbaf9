// Keeps track of who waits for whom, and hands a cycle of waits to one worker. This is plain state,
// which the evaluator keeps under one lock. A worker that meets nobody only comes here to offer the
// dependencies of a module that has several, and to drop that offer.
//
// A worker that's blocked helps before it sleeps, by taking a lead: a module that the one it waits
// for depends on. All of its jobs need that anyway, so helping never holds up unrelated work.
//
// When a worker leaves, only one of those who wait for a module can take it over. So the rest are
// put in a queue, where each sleeps until the one in front has got past that module or has left.
// Whoever has been left waiting most often goes first, so workers that keep starting again can't
// take a module away from one that stays.
//
// A save that has seized modules is entered too, so that workers can wait for it. It never blocks.
//
// A worker keeps its stack even while it sleeps, since a caller in a unit of work has to copy
// whatever it passes here. So in a handover, each of the others is woken to bring its share.

part proofs/waits

import ./broken { not_entered, too_many }
import ./module_table { Claim, Place, Seat, WorkerId }
import ./path_index { PathIndex }
import ./source { Source }
import ./stack { Stack }

// The dependencies of the module at a position. Its owner starts on the first, and helpers on the
// last, so that they seldom meet. Offers are only hints, and no answer depends on them.
type Offer { position: u32, source: Frozen<Source>, untaken: Size }
  claim 0 < @untaken < @source.dependencies.size

// The module that a worker was last blocked on. A claim may be out of date when it's brought here,
// so a wait leads nowhere until it has been confirmed. A wait in a queue has no claim, and its seat
// is where the worker in front would put the module.
data Wait { claim: Claim?, seat: Seat, is_confirmed: Bool = false }

inline fn Wait.is_for(self, claim: Claim, seat: Seat) -> Bool {
  @seat == seat and (@claim is none or @claim == claim)
}

// Tells a worker to give the heir its jobs, from the one that has a position up.
pub data Errand { position: u32, heir: WorkerId, handover: Int }

// What an heir has been given since it went to sleep. `size` is its stack's, with those on top.
type Estate { handover: Int, position: u32, size: u32, shares: List<Stack> = [] }

type Desk {
  offers: List<Offer> = [],  // Their positions rise.
  waiters: List<List<WorkerId>> = [],  // Those who wait for each position.
  helpers: List<WorkerId> = [],  // Sleepers who'd like a lead.
  wait: Wait? = none,  // This stays while the worker helps, so that others can help through it.
  stack_size: u32 = 0,  // As it was when its wait was confirmed.
  wanted: Text = "",  // The path that it last went to sleep for.
  errand: Errand? = none,
  estate: Estate? = none,
  is_asleep: Bool = false,
  setbacks: u32 = 0,  // How many owners have left while it slept. This is only used as a rank.
}
  claim every j in 0..@offers.size {
    every i in 0..j { @offers[i].position < @offers[j].position }
  }

// What has become of claims. Only each module's latest is kept, so this doesn't grow with edits.
type History {
  latest: Map<Place, Claim> = Map(),
  moved: Map<Claim, Seat> = Map(),  // Where the modules are that handovers have moved.
  // For a module that was left behind, the path that its owner failed to load. It depends on that.
  failures: Map<Claim, Frozen<Text>> = Map(),
}

inline fn History.forget_earlier(edit self, module: Place, claim: Claim) {
  if @latest.put(module, claim) is some(earlier) and earlier != claim {
    @moved.swap_remove(earlier)
    @failures.swap_remove(earlier)
  }
}

pub type Board {
  desks: Map<WorkerId, Desk> = Map(),
  history: History = History {},
  outdated: Set<WorkerId> = Set(),     // Those who have to start over, because of a report.
  turns: Map<Text, WorkerId> = Map(),  // Who has been woken to take a path over, until it resumes.
  // What helpers and their queues want, without having a claim on it or on anything that needs it.
  // A report finds all other workers by the claims that they have or wait for.
  goals: PathIndex = PathIndex.new(),
  // How many times waits have formed a cycle, which one worker then took over.
  pub readonly handovers: Int = 0,
}
  // Whoever sleeps is listed with a worker that's still here, which is how it will be woken.
  claim are_listed(@desks)

  // Workers never sleep in a circle, each waiting for the next.
  claim every pub method {
    if not has_deadlock(old @desks) { not has_deadlock(@desks) }
  }

spec fn are_listed(desks: Map<WorkerId, Desk>) -> Bool {
  every worker, desk in desks {
    if desk.wait is some(wait) {
      (not desk.is_asleep or wait.is_confirmed)
        and desks.get(wait.seat.worker) is some(owner)
        and owner.waiters.get(wait.seat.position) is some(waiters)
        and waiters.has(worker)
    } else {
      not desk.is_asleep
    }
  }
}

spec fn has_deadlock(desks: Map<WorkerId, Desk>) -> Bool {
  opaque

  any worker, _ in desks {
    any hops: Hops {
      hops.count > 0 and follow(desks, worker, hops.count) == worker
    }
  }
}

spec data Hops { count: Int }

// Where some number of hops lead, each from a sleeper to the worker that it waits for.
spec fn follow(desks: Map<WorkerId, Desk>, from: WorkerId, hops: Int) -> WorkerId? {
  decreases max(hops, 0)

  if hops <= 0 { from } else { awaited_by(desks, try follow(desks, from, hops - 1)) }
}

spec fn awaited_by(desks: Map<WorkerId, Desk>, worker: WorkerId) -> WorkerId? {
  if desks.get(worker) is some(desk) and desk.is_asleep and desk.wait is some(wait) {
    wait.seat.worker
  } else {
    none
  }
}

// What a worker that's blocked has to do next.
pub type Advice =
  | own(u32)  // A handover has given it the module, which is at this position.
  | take_over(Text?)  // The owner has left, and this is the path that it failed to load.
  | confirm  // Have the module's shard note the wait, and come back if the claim is still there.
  | help(Text)  // Visit this lead.
  | sleep  // Leave the stack as it is, until `resume` says what to do.
  | start_over

// What a worker that has been woken has to do next.
pub type Waking =
  | go_on
  | go_first  // Others are queued behind it, for the module that it slept for.
  | give(Errand)
  | inherit(u32, List<Stack>)  // Make one job of these, and of its own from that position up.
  | start_over

pub fn Board.new() -> Board {
  claim not has_deadlock(result.desks)

  Board {}
}

pub fn Board.enter(edit self, worker: WorkerId) {
  if not @desks.has(worker) { @desks[worker] = Desk {} }
  proof waking_is_safe(old @desks, @desks)
}

inline fn Board.expect_at_work(self, worker: WorkerId) {
  if @desks.get(worker)?.is_asleep != false { not_entered() }
}

// Removes a worker, whatever it was doing. Its claims stay, and whoever meets one takes it over.
pub fn Board.leave(edit self, worker: WorkerId) {
  claim not @desks.has(worker) and every other, _ in @desks { awaited_by(@desks, other) != worker }
  claim never panics except [not_entered]

  if not @desks.has(worker) { return }
  @goals.remove(worker)
  @end_turn(worker)
  sleepers = @end_waits(worker, 0)
  @desks.swap_remove(worker)
  @outdated.swap_remove(worker)
  proof waking_is_safe(old @desks, @desks)
  if sleepers.is_empty() { return }
  ranked = @set_back(sleepers)
  proof waking_is_safe(old @desks, @desks)
  @give_turns(@form_queues(ranked))
}

// Counts a setback for each of these workers, and returns them with the highest counts first.
fn Board.set_back(edit self, workers: [WorkerId]) -> List<WorkerId> {
  proved require are_awake_and_distinct(@desks, workers)
  claim only_wakes(old @desks, @desks) and are_awake_and_distinct(@desks, result)
  claim every worker in workers { result.has(worker) }
  claim never panics

  for worker in workers {
    if edit @desks.get(worker) is some(desk) { desk.setbacks = desk.setbacks.saturating_add(1) }
  }

  workers.sorted_by(worker => -Int(@setbacks_of(worker)))
}

inline fn Board.setbacks_of(self, worker: WorkerId) -> u32 { @desks.get(worker)?.setbacks else 0 }

fn Board.give_turns(edit self, workers: [WorkerId]) {
  claim identical(self, Board { ..old self, turns: @turns })
  claim never panics

  for worker in workers {
    worker.wake_all()
    desk = @desks.get(worker) else continue
    if not desk.is_in_handover() and @turn_before(worker, desk.wanted) is none {
      @turns[desk.wanted] = worker
    }
  }
}

// Returns the worker that has been woken to take a path over, if it comes before this one.
fn Board.turn_before(self, worker: WorkerId, path: Str) -> WorkerId? {
  claim if result is some(first) { first != worker and @desks.get(first)?.is_asleep == false }

  first = try @turns.get(path)
  desk = try @desks.get(first)
  if desk.is_asleep or desk.setbacks <= @setbacks_of(worker) { none } else { first }
}

inline fn Board.end_turn(edit self, worker: WorkerId) {
  if @turns.is_empty() { return }
  wanted = @desks[worker].wanted
  if @turns.get(wanted) == worker { @turns.swap_remove(wanted) }
}

// Puts workers whose waits have ended back to sleep, in one queue for each path that they want.
// Returns the first of each queue, and any that a handover is counting on.
fn Board.form_queues(edit self, workers: [WorkerId]) -> List<WorkerId> {
  proved require are_awake_and_distinct(@desks, workers)
  claim keeps_requests(old @desks, @desks) and only_queues(old @desks, @desks)
  claim has_deadlock(old @desks) or not has_deadlock(@desks)

  // All who aren't queued get woken, and that's only one for each path, apart from handovers.
  claim every worker in workers { @desks.get(worker)?.is_asleep != false or result.has(worker) }
  claim every one in result {
    @desks.get(one) is some(desk) and every other in result {
      one == other
        or desk.is_in_handover()
        or @desks.get(other) is some(rival)
          and (rival.is_in_handover() or rival.wanted != desk.wanted)
    }
  }

  claim never panics

  var fronts = Map<Text, WorkerId>(), in_handovers = List<WorkerId>()
  for at, worker in reverse workers {
    invariant are_listed(@desks) and keeps_requests(old @desks, @desks)
    invariant only_queues(old @desks, @desks)
    invariant has_deadlock(old @desks) or not has_deadlock(@desks)
    invariant every k in 0..at { @desks.get(workers[k])?.is_asleep != true }
    invariant every other in in_handovers {
      @desks.get(other) is some(desk) and desk.is_in_handover()
    }

    invariant every path, front in fronts {
      workers[at..].has(front)
        and @desks.get(front) is some(desk)
        and desk.wanted == path
        and not desk.is_asleep
        and not desk.is_in_handover()
    }

    invariant every k in at..workers.size {
      if @desks.get(workers[k]) is some(desk) {
        desk.is_asleep or in_handovers.has(workers[k]) or fronts.get(desk.wanted) == workers[k]
      }
    }

    desk = @desks.get(worker) else continue
    if desk.is_in_handover() {
      in_handovers.push(worker)
      continue
    }

    if fronts.put(desk.wanted, worker) is some(next) { @queue_behind(next, worker) }
  }

  in_handovers + fronts.values()
}

// Whoever has been put to sleep is in no handover, and is behind a worker that wants the same path.
spec fn only_queues(before: Map<WorkerId, Desk>, after: Map<WorkerId, Desk>) -> Bool {
  every worker, desk in after {
    before.get(worker) is some(earlier)
      and ((desk.is_asleep == earlier.is_asleep and desk.wait == earlier.wait)
        or (desk.is_asleep
          and not earlier.is_in_handover()
          and desk.wait is some(wait)
          and before.get(wait.seat.worker) is some(front)
          and front.wanted == earlier.wanted
          and front.stack_size == wait.seat.position))
  }
}

inline fn Desk.is_in_handover(self) -> Bool { @errand is not none or @estate is not none }

fn Board.queue_behind(edit self, worker: WorkerId, front: WorkerId) {
  proved require worker != front
  proved require @desks.get(worker)?.is_asleep == false, @desks.get(front)?.is_asleep == false
  claim has_deadlock(old @desks) or not has_deadlock(@desks)
  claim keeps_requests(old @desks, @desks) and @desks[worker].is_asleep
  claim @desks[worker].wait?.seat == Seat { worker: front, position: @desks[front].stack_size }
  claim every other, desk in @desks {
    other == worker
      or (desk.is_asleep == (old @desks)[other].is_asleep and desk.wait == (old @desks)[other].wait)
  }

  claim never panics

  seat = Seat { worker: front, position: @desks[front].stack_size }
  @list_waiter(worker, Wait { claim: none, seat, is_confirmed: true })
  @put_to_sleep(worker, front)
  proof chain_stays_ended(@desks, worker, 2, @desks.size)
  proof sleeping_is_safe(old @desks, @desks, worker)
}

inline fn Board.put_to_sleep(edit self, worker: WorkerId, owner: WorkerId) {
  proved require @desks.has(owner), @desks.get(worker)?.wait?.is_confirmed == true
  claim every other, _ in @desks {
    other == worker or awaited_by(@desks, other) == awaited_by(old @desks, other)
  }

  @desks[owner].helpers.push(worker)
  @desks[worker].is_asleep = true
}

// Returns where a module is that was given this claim.
pub inline fn Board.seat_of(self, claim: Claim) -> Seat {
  @history.moved.get(claim) else claim.seat
}

// Returns those who wait for the module that was given this claim, or are queued for its seat.
pub fn Board.waiters_for(self, claim: Claim) -> List<WorkerId> {
  spec there = @seat_of(claim)

  claim every worker: WorkerId {
    result.has(worker) == (@desks.get(worker)?.wait is some(wait) and wait.is_for(claim, there))
  }

  claim never panics

  seat = @seat_of(claim)
  owner = @desks.get(seat.worker) else return []
  listed = owner.waiters.get(seat.position) else return []
  listed.filter(worker => @desks.get(worker)?.wait is some(wait) and wait.is_for(claim, seat))
}

// Returns those with no stack of their own who are next in a queue behind a seat's worker.
fn Board.queued_at(self, seat: Seat) -> List<WorkerId> {
  claim never panics

  front = @desks.get(seat.worker) else return []
  listed = front.waiters.get(seat.position) else return []
  listed.filter(worker => @sleeps_for(worker, seat.worker) and @desks[worker].stack_size == 0)
}

pub inline fn Board.is_outdated(self, worker: WorkerId) -> Bool { @outdated.has(worker) }

// Has a worker start over as soon as it next comes here. Those who wait for it keep their places.
pub fn Board.outdate(edit self, worker: WorkerId) {
  claim not @desks.has(worker) or @is_outdated(worker)
  claim only_wakes(old @desks, @desks) and @desks.get(worker)?.is_asleep != true
  claim never panics

  if not @desks.has(worker) { return }
  @outdated.add(worker)
  if @desks[worker].is_asleep { @wake(worker) }
  proof waking_is_safe(old @desks, @desks)
}

// Has a claim's owner start over, and all who wait for it, since a report has taken it away.
pub fn Board.revoke(edit self, claim: Claim) {
  claim never panics

  @outdate_all(@waiters_for(claim))
  @outdate(@seat_of(claim).worker)
}

// Has those start over who are helping with a module that a report has withdrawn.
pub fn Board.outdate_helpers(edit self, goal: Str) {
  claim never panics

  @outdate_all(@goals.all_under(goal))
}

fn Board.outdate_all(edit self, workers: [WorkerId]) {
  claim has_deadlock(old @desks) or not has_deadlock(@desks)
  claim never panics

  for worker in workers { @outdate(worker) }
}

// Lets the next worker try that module first, and so fail without going through all the others.
pub fn Board.note_failure(edit self, worker: WorkerId, left_behind: [(Place, Claim)], path: Str) {
  claim identical(self, Board { ..old self, history: @history })
  claim never panics

  // An outdated worker's claims may be older than those that have been noted.
  if @is_outdated(worker) { return }
  failed = Frozen.of(copy path)
  for (module, claim) in left_behind {
    @history.forget_earlier(module, claim)
    @history.failures[claim] = failed
  }
}

pub fn Board.offer(edit self, owner: Seat, take source: Frozen<Source>) {
  claim never panics except [not_entered]

  @expect_at_work(owner.worker)
  edit desk = @desks[owner.worker]
  desk.drop_offers(owner.position)
  if source.dependencies.size > 1 {
    desk.offers.push(Offer {
      position: owner.position,
      untaken: source.dependencies.size - 1,
      source,
    })
  }

  @wake_helper(owner.worker)
  proof waking_is_safe(old @desks, @desks)
}

// A settled module's leads could be withdrawn by a report, and a helper would then load them.
pub fn Board.drop_offers(edit self, owner: Seat) {
  claim if @desks.get(owner.worker) is some(desk) {
    every offer in desk.offers { offer.position < owner.position }
  }

  claim never panics

  if edit @desks.get(owner.worker) is some(desk) { desk.drop_offers(owner.position) }
}

fn Desk.drop_offers(edit self, position: u32) {
  claim identical(self, Desk { ..old self, offers: @offers })
  claim every offer in @offers { offer.position < position }

  while @offers.last() is some(offer) and offer.position >= position { @offers.pop() }
}

// Ends the waits for an owner's modules from a position up. The owner has to call this before it
// offers anything else there, or a helper could take a lead that it doesn't need.
pub fn Board.wake_waiters(edit self, owner: WorkerId, position: u32) {
  claim has_no_waits(@desks, owner, position) and only_wakes(old @desks, @desks)
  claim never panics except [not_entered]

  for sleeper in @end_waits(owner, position) { sleeper.wake_all() }
  proof waking_is_safe(old @desks, @desks)
}

spec fn has_no_waits(desks: Map<WorkerId, Desk>, owner: WorkerId, position: u32) -> Bool {
  every _, desk in desks {
    if desk.wait is some(wait) { wait.seat.worker != owner or wait.seat.position < position }
  }
}

// An owner's lists still have workers who have gone on to wait for others. Waking one of those in
// the middle of a long line would have it search the line again.
spec fn wakes_only_waiters_of(
  before: Map<WorkerId, Desk>,
  after: Map<WorkerId, Desk>,
  owner: WorkerId,
) -> Bool {
  every worker, desk in after {
    desk.is_asleep or awaited_by(before, worker) is none or awaited_by(before, worker) == owner
  }
}

// Returns the workers that were asleep, and now have to be woken.
fn Board.end_waits(edit self, owner: WorkerId, position: u32) -> List<WorkerId> {
  claim has_no_waits(@desks, owner, position) and only_wakes(old @desks, @desks)
  claim wakes_only_waiters_of(old @desks, @desks, owner)
  claim every worker, desk in @desks {
    desk.is_asleep == (old @desks)[worker].is_asleep or result.has(worker)
  }

  claim are_awake_and_distinct(@desks, result)
  claim never panics except [not_entered]
  claim terminates

  if not @desks.has(owner) { not_entered() }
  var sleepers = List<WorkerId>()
  ended = @desks[owner].remove_waiters(position)
  spec removed = @desks
  for at, worker in ended {
    invariant only_ends_waits(removed, @desks, owner) and are_awake_and_distinct(@desks, sleepers)
    invariant every other in ended[..at] { @desks.get(other)?.wait?.seat.worker != owner }
    invariant every other, desk in @desks {
      desk.is_asleep == removed[other].is_asleep or sleepers.has(other)
    }

    if edit @desks.get(worker) is some(desk) and desk.wait?.seat.worker == owner {
      desk.wait = none
      if replace(edit desk.is_asleep, false) { sleepers.push(worker) }
    }
  }

  sleepers
}

fn Desk.remove_waiters(edit self, position: u32) -> List<WorkerId> {
  claim identical(self, Desk { ..old self, waiters: @waiters })
  claim @waiters == (old @waiters).first_items(position)
  claim every at, waiters in old @waiters {
    at < position or every waiter in waiters { result.has(waiter) }
  }

  claim never panics

  @waiters.split_off(min(Int(position), @waiters.size)).flat_map(waiters => waiters)
}

fn Board.wake_helper(edit self, owner: WorkerId) {
  proved require @desks.has(owner)
  claim only_wakes(old @desks, @desks)
  claim never panics

  if @call_up_helper(owner) is some(helper) { helper.wake_all() }
}

// Returns a helper that was asleep, and now has to be woken.
fn Board.call_up_helper(edit self, owner: WorkerId) -> WorkerId? {
  proved require @desks.has(owner)
  claim only_wakes(old @desks, @desks) and wakes_only_waiters_of(old @desks, @desks, owner)
  claim never panics
  claim terminates

  while @desks[owner].helpers.pop() is some(helper) {
    invariant only_wakes(old @desks, @desks) and @desks.has(owner) and are_listed(@desks)
    decreases @desks[owner].helpers.size

    if @sleeps_for(helper, owner) {
      @desks[helper].is_asleep = false
      return helper
    }
  }

  none
}

// Notes that a worker can't go on until a module that somebody has claimed has settled.
//
// The worker is listed as a waiter first, and confirms the claim afterward. If the module settles
// or moves after that, its waiters are woken, which ends the wait. So a wait that's still here when
// the worker comes back is true, and no wake has been missed.
pub fn Board.block(
  edit self,
  worker: WorkerId,
  claim: Claim,
  is_confirmed: Bool,
  stack_size: u32,
  path: Str,
) -> Advice {
  spec is_abandoned = not (old @desks).has((old self).seat_of(claim).worker)
  spec first = (old self).turn_before(worker, path)

  claim if result is :sleep {
    (old @desks).get(worker)?.wait?.claim == claim
      or (is_abandoned and first is not none and awaited_by(@desks, worker) == first)
  }

  // Nobody takes a module over ahead of one who has been left waiting for it more often.
  claim if is_abandoned and first is not none { result is :sleep | :start_over }
  claim never panics except [not_entered, too_many]

  @expect_at_work(worker)
  if @is_outdated(worker) { return :start_over }
  seat = @seat_of(claim)
  if seat.worker == worker {
    // If the move has been forgotten, the module has had a later claim since it was visited.
    return if @history.moved.has(claim) { :own(seat.position) } else { :take_over(none) }
  }

  if not @desks.has(seat.worker) { return @take_over_in_turn(worker, claim, stack_size, path) }
  if @desks[worker].wait?.claim != claim or @desks[worker].wait?.seat != seat {
    @list_waiter(worker, Wait { claim, seat })
    return :confirm
  }

  if not is_confirmed and @desks[worker].confirmed_wait() is none { return :confirm }
  @desks[worker].wait = Wait { claim, seat, is_confirmed: true }
  @desks[worker].stack_size = stack_size
  if @find_lead(seat) is some(lead) {
    // There may be more where this came from, so each helper brings others.
    @wake_helper(worker)
    @wake_helper(seat.worker)
    proof waking_is_safe(old @desks, @desks)
    @note_goal(worker, stack_size, path)
    return :help(lead)
  }

  @desks[worker].wanted = path
  @put_to_sleep(worker, seat.worker)
  if @find_cycle(worker) is some(cycle) {
    spec closed = @desks
    @break_cycle(cycle)
    proof circle_is_broken(closed, @desks, worker, cycle)
  }

  proof sleeping_is_safe(old @desks, @desks, worker)
  :sleep
}

fn Board.take_over_in_turn(
  edit self,
  worker: WorkerId,
  claim: Claim,
  stack_size: u32,
  path: Str,
) -> Advice {
  proved require @desks.get(worker)?.is_asleep == false
  claim has_deadlock(old @desks) or not has_deadlock(@desks)
  claim if (old self).turn_before(worker, path) is some(first) {
    result is :sleep and awaited_by(@desks, worker) == first
  } else {
    result is :take_over(_)
  }

  claim never panics

  first = @turn_before(worker, path) else {
    failed = copy @history.failures.get(claim)?.value else return :take_over(none)
    @note_goal(worker, stack_size, path)
    return :take_over(failed)
  }

  @desks[worker].stack_size = stack_size
  @desks[worker].wanted = path
  proof waking_is_safe(old @desks, @desks)
  @queue_behind(worker, first)
  :sleep
}

// Notes what a worker and its queue really want, as it's sent to another module for that one's
// sake.
fn Board.note_goal(edit self, worker: WorkerId, stack_size: u32, path: Str) {
  claim never panics

  if stack_size == 0 { @goals.add(worker, path) }
  for queued in @queued_at(Seat { worker, position: stack_size }) { @goals.add(queued, path) }
}

inline fn Board.list_waiter(edit self, worker: WorkerId, wait: Wait) {
  proved require @desks.get(worker)?.is_asleep == false, @desks.has(wait.seat.worker)
  claim adds_no_sleeper(old @desks, @desks)
  claim never panics

  @desks[worker].wait = wait
  edit waiters = @desks[wait.seat.worker].waiters
  waiters.grow_to(Int(wait.seat.position) + 1, [])
  waiters[wait.seat.position].push(worker)
}

fn Desk.confirmed_wait(self) -> Wait? {
  if @wait?.is_confirmed == true { @wait } else { none }
}

pub fn Board.is_asleep(self, worker: WorkerId) -> Bool {
  claim @desks.get(worker)?.is_asleep == result

  desk = @desks.get(worker) else not_entered()
  desk.is_asleep
}

// Returns none if the worker has to sleep on. An heir gets no more shares after this.
pub fn Board.resume(edit self, worker: WorkerId) -> Waking? {
  claim (result is none) == (old @desks)[worker].is_asleep
  claim never panics except [not_entered]

  if @is_asleep(worker) { return none }
  @end_turn(worker)
  if @is_outdated(worker) { return :start_over }
  (errand, estate) = (@desks[worker].errand.take(), @desks[worker].estate.take())
  proof waking_is_safe(old @desks, @desks)
  if take estate is some(mine) { return :inherit(mine.position, mine.shares) }
  if errand is some(due) and @is_expected(due) { return :give(due) }
  if @desks[worker].waiters.size > @desks[worker].stack_size { :go_first } else { :go_on }
}

inline fn Board.is_expected(self, errand: Errand) -> Bool {
  @desks.get(errand.heir)?.estate?.handover == errand.handover
}

// Leads are only hints, so a long line of waits isn't searched to its end by each who joins it.
const max_owners_to_ask = 64

// Returns a lead from the modules that one depends on, following waits from owner to owner.
fn Board.find_lead(edit self, first: Seat) -> Text? {
  proved require @desks.has(first.worker)
  claim only_takes_leads(old @desks, @desks)
  claim never panics

  var seat = first
  for _ in 0..min(@desks.size, max_owners_to_ask) {
    invariant only_takes_leads(old @desks, @desks)
      and @desks.has(seat.worker)
      and are_listed(@desks)

    edit desk = @desks[seat.worker]
    if desk.take_lead(seat.position) is some(path) { return path }
    wait = try desk.confirmed_wait()
    if seat.position >= desk.stack_size or wait.seat == first { return none }
    seat = wait.seat
  }

  none
}

// An older offer usually has more work behind each lead, but removing it moves the newer ones.
const offers_to_choose_from = 16

fn Desk.take_lead(edit self, position: u32) -> Text? {
  // A lead is never from below the module that's waited for, which needn't depend on it.
  claim if result is some(path) {
    any offer in old @offers {
      offer.position >= position
        and offer.source.spelling(offer.source.dependencies[offer.untaken].path) == path
    }
  }

  claim identical(self, Desk { ..old self, offers: @offers })
  claim never panics

  first_needed = @offers.partition_point(offer => offer.position < position)
  at = max(first_needed, @offers.size - offers_to_choose_from)
  edit offer = try @offers.get(at)
  path = copy offer.source.path_of(offer.untaken)
  if offer.untaken == 1 { @offers.remove(at) } else { offer.untaken -= 1 }
  path
}

// Returns the seats that lead from a worker's wait back to it, if all of their owners are asleep.
//
// A cycle is both ahead of the worker and behind it, so the search stops when either side runs out.
// Joining two lines of waits then costs about as much as the shorter one.
fn Board.find_cycle(self, worker: WorkerId) -> List<Seat>? {
  proved require @desks.has(worker)
  claim if result is some(seats) {
    seats.last()?.worker == worker and is_trail(@desks, worker, seats) and are_asleep(@desks, seats)
  } else {
    every hops in 1..@desks.size + 1 { follow(@desks, worker, hops) != worker }
  }

  claim never panics

  var seats = List<Seat>(), waiter = worker
  for hops in 0..@desks.size {
    invariant @desks.has(waiter) and seats.size == hops and follow(@desks, worker, hops) == waiter
    invariant every earlier in 1..hops + 1 { follow(@desks, worker, earlier) != worker }
    invariant is_trail(@desks, worker, seats)
    invariant hops == 0
      or (@desks[worker].is_asleep
        and seats[hops - 1].worker == waiter
        and are_asleep(@desks, seats[..hops - 1]))

    desk = @desks[waiter]
    proof chain_stays_ended(@desks, worker, hops + 1, @desks.size)
    if not desk.is_asleep { return none }
    if hops.is_power_of_two() and @is_surely_not_behind(waiter, worker, hops) {
      prove every more in hops..@desks.size + 1 { follow(@desks, worker, more) != worker } by {
        hops_add(@desks, worker, hops, more - hops)
      }

      return none
    }

    wait = desk.wait else never
    seats.push(wait.seat)
    if wait.seat.worker == worker { return seats }
    waiter = wait.seat.worker
  }

  none
}

// Gathers all whose waits lead to a worker, and returns true if `other` isn't among them. It gives
// up and returns false if that would take more than a number of steps.
fn Board.is_surely_not_behind(self, other: WorkerId, worker: WorkerId, max_steps: Size) -> Bool {
  proved require @desks.has(worker)
  claim if result {
    every hops in 0..@desks.size + 1 { follow(@desks, other, hops) != worker }
  }

  claim never panics

  var behind = Set.of([worker]), steps = 0
  for searched in 0..max_steps {
    invariant searched < behind.size and behind.has(worker) and 0 <= steps <= max_steps
    invariant every member in behind { @desks.has(member) }
    invariant every k in 0..searched { has_sleepers_for(behind, @desks, behind.key_at(k)) }

    owner = copy behind.key_at(searched)
    spec before = behind
    for position, waiters in @desks[owner].waiters {
      invariant before.keys().is_prefix_of(behind.keys()) and 0 <= steps <= max_steps
      invariant every member in behind { @desks.has(member) }
      invariant every earlier in @desks[owner].waiters[..position] {
        every waiter in earlier { awaited_by(@desks, waiter) != owner or behind.has(waiter) }
      }

      steps += 1 + waiters.size
      if steps > max_steps { return false }
      behind.extend(waiters.filter(waiter => @sleeps_for(waiter, owner)))
    }

    if searched + 1 == behind.size {
      prove every hops in 0..@desks.size + 1 {
        behind.has(other) or follow(@desks, other, hops) != worker
      } by {
        chain_stays_outside(@desks, behind, other, hops)
      }

      return not behind.has(other)
    }
  }

  false
}

inline fn Board.sleeps_for(self, worker: WorkerId, owner: WorkerId) -> Bool {
  @desks.get(worker) is some(desk) and desk.is_asleep and desk.wait?.seat.worker == owner
}

// A worker needn't depend on the one in front of it in a queue, so a cycle through a queue can't be
// merged. Those workers are woken to wait for their modules' owners, and so find the real cycle.
fn Board.break_cycle(edit self, cycle: [Seat]) {
  proved require cycle.size > 0, are_asleep(@desks, cycle)
  claim only_wakes(old @desks, @desks) and not are_asleep(@desks, cycle)
  claim never panics except [too_many]

  queued = cycle.filter(seat => @desks[seat.worker].wait?.claim is none)
  if queued.is_empty() { return @hand_over(cycle) }
  for at, seat in queued {
    invariant only_wakes(old @desks, @desks) and are_listed(@desks)
    invariant at == 0 or not @desks[queued[0].worker].is_asleep

    @wake(seat.worker)
  }
}

inline fn Board.wake(edit self, sleeper: WorkerId) {
  @desks[sleeper].is_asleep = false
  sleeper.wake_all()
}

// Starts to make one job of a cycle of waits. The heir is the worker with the most setbacks, so
// that one which keeps leaving can't keep taking the job with it. Among equals, it's the one with
// the largest stack, so that a large job seldom moves.
//
// Each of the others gives up the job that's waited for and those above it. Its lower jobs only
// depend on the cycle, so it keeps them. The one that waits for the heir goes first, and each wakes
// the one that waits for it, by giving or by leaving. So the heir is woken last. Its other waiters
// sleep on, since what they wait for stays where it is.
fn Board.hand_over(edit self, cycle: [Seat]) {
  proved require cycle.size > 0, are_asleep(@desks, cycle)
  claim only_wakes(old @desks, @desks) and not are_asleep(@desks, cycle)
  claim never panics except [too_many]

  handover = @handovers.checked_add(1) else too_many()
  @handovers = handover
  ranks = cycle.map(seat => (@desks[seat.worker].setbacks, @desks[seat.worker].stack_size))
  highest = ranks.find_max_by(rank => rank) else never
  heir = cycle[highest]
  @desks[heir.worker].estate = Estate { handover, position: heir.position, size: ranks[highest].1 }
  for seat in cycle {
    invariant only_wakes(old @desks, @desks) and are_listed(@desks)

    if seat.worker != heir.worker {
      @desks[seat.worker].errand = Errand { position: seat.position, heir: heir.worker, handover }
    }
  }

  @wake(cycle[if highest == 0 { cycle.size - 1 } else { highest - 1 }].worker)
}

// Leaves an heir the jobs that a worker had from a seat up. Returns them if the heir has left, or
// was woken early and has gone on, or if the giver is outdated. What's left of the cycle is then
// found again.
pub fn Board.give(edit self, giver: Seat, errand: Errand, take share: Stack) -> Stack? {
  // A share only joins those of the handover that asked for it, and nobody is then left waiting for
  // the giver to solve it. Any other share is given back as it is.
  claim if (old @desks).get(errand.heir)?.estate is some(before)
      and before.handover == errand.handover
      and not (old self).is_outdated(giver.worker) {
    result is none
      and @desks.get(errand.heir)?.estate is some(after)
      and identical(after.shares, before.shares + [share])
      and has_no_waits(@desks, giver.worker, giver.position)
  } else {
    identical(result, share) and identical(self, old self)
  }

  // Whatever the giver starts there next needn't depend on the cycle, so no lead may come from
  // that.
  claim if result is none {
    @desks.get(giver.worker) is some(desk)
      and desk.wait is none
      and every offer in desk.offers { offer.position < giver.position }
  }

  claim never panics except [not_entered, too_many]

  @expect_at_work(giver.worker)
  if not @is_expected(errand) or @is_outdated(giver.worker) { return share }
  edit estate = @desks[errand.heir].estate else never
  first = estate.size
  estate.size = u32.of(Int(first) + share.modules.size) else too_many()
  for at, module in share.modules {
    @history.forget_earlier(module.handle.place(), module.claim)
    @history.moved[module.claim] = Seat { worker: errand.heir, position: u32(Int(first) + at) }
  }

  estate.shares.push(share)
  edit desk = @desks[giver.worker]
  desk.wait = none
  desk.drop_offers(giver.position)
  @wake_waiters(giver.worker, giver.position)
  proof waking_is_safe(old @desks, @desks)
  none
}
