import random
import tasks { Notify }
import ./module_table { Handle }
import ./stack { Claimed }

fn source_of(paths: [Text]) -> Frozen<Source> {
  var source = Source.new()
  for path in paths { source.add_star(path) }
  Frozen.of(source)
}

fn claim_at(worker: WorkerId, position: u32) -> Claim {
  Claim { seat: Seat { worker, position }, serial: 0 }
}

// Returns a stack with a job for each of these modules, which are known by their serial numbers.
fn stack_of(worker: WorkerId, serials: [u32]) -> Stack {
  var stack = Stack.new()
  for serial in serials {
    handle = Handle { shard: 1, entry: serial, serial }
    stack.push(Claimed { handle, claim: claim_at(worker, stack.size()), path: "" }, source_of([]))
  }

  stack
}

fn serials_in(stack: Stack) -> List<u32> { stack.modules.map(module => u32(module.handle.serial)) }

fn Board.add_worker(edit self) -> WorkerId {
  worker = Notify.new()
  @enter(worker)
  worker
}

fn Board.block_on(edit self, worker: WorkerId, size: u32, owner: WorkerId, at: u32) -> Advice {
  advice = @block(worker, claim_at(owner, at), false, size, "{at}")
  if advice is :confirm { @block(worker, claim_at(owner, at), true, size, "{at}") } else { advice }
}

// Has a worker with these modules do the errand that it's woken for. Returns those that it keeps.
fn Board.run_errand(edit self, worker: WorkerId, serials: [u32]) -> List<u32> {
  :give(errand) = @resume(worker) else panic("the worker has been woken for an errand")
  var stack = stack_of(worker, serials), share = Stack.new()
  share.take_over(edit stack, errand.position)
  expect @give(Seat { worker, position: stack.size() }, errand, share) is none
  serials_in(stack)
}

// Returns where an heir's job begins, and the modules that it has been given.
fn Board.inherit(edit self, heir: WorkerId) -> (u32, List<u32>) {
  :inherit(position, shares) = @resume(heir) else panic("the worker has been woken as an heir")
  (position, shares.flat_map(serials_in))
}

test "a helper takes only the leads of what it waits for, and then sleeps until that settles" {
  var board = Board.new()
  (owner, helper) = (board.add_worker(), board.add_worker())
  board.offer(Seat { worker: owner, position: 0 }, source_of(["a", "unrelated"]))
  board.offer(Seat { worker: owner, position: 1 }, source_of(["b", "c", "d"]))
  expect board.block_on(helper, 1, owner, 1) == :help("d")
  expect board.block_on(helper, 1, owner, 1) == :help("c")
  expect board.block_on(helper, 1, owner, 1) == :sleep
  board.wake_waiters(owner, 2)
  expect board.resume(helper) is none
  board.wake_waiters(owner, 1)
  expect board.resume(helper) is :go_on
}

test "a cycle goes to the worker with the largest stack, and lower jobs stay where they are" {
  var board = Board.new()
  (large, small) = (board.add_worker(), board.add_worker())
  expect board.block_on(large, 3, small, 1) == :sleep
  expect board.block_on(small, 2, large, 1) == :sleep
  expect board.resume(large) is none
  expect board.run_errand(small, [4, 5]) == [4]
  expect board.inherit(large) == (1, [5]) and board.handovers == 1
  expect board.block_on(large, 4, small, 1) == :own(3)
}

fn Board.add_worker_with_setback(edit self) -> WorkerId {
  (gone, worker) = (@add_worker(), @add_worker())
  expect @block_on(worker, 0, gone, 1) == :sleep
  @leave(gone)
  expect @resume(worker) is :go_on
  worker
}

test "a worker that has been left waiting inherits, even from one with a larger stack" {
  var board = Board.new()
  (small, large) = (board.add_worker_with_setback(), board.add_worker())
  expect board.block_on(small, 1, large, 1) == :sleep
  expect board.block_on(large, 3, small, 0) == :sleep
  expect board.run_errand(large, [4, 5, 6]) == [4] and board.inherit(small) == (0, [5, 6])
}

// Returns an heir with two modules, who waits for the second worker, who waits for the third.
fn Board.add_ring(edit self) -> (WorkerId, WorkerId, WorkerId) {
  (heir, second, third) = (@add_worker(), @add_worker(), @add_worker())
  expect @block_on(heir, 2, second, 0) == :sleep and @block_on(second, 1, third, 0) == :sleep
  expect @block_on(third, 1, heir, 0) == :sleep
  (heir, second, third)
}

test "each giver wakes the next, even by leaving, and the last wakes the heir" {
  var board = Board.new()
  (heir, second, third) = board.add_ring()
  expect board.resume(second) is none
  leaves = each(false, true)
  if leaves { board.leave(third) } else { expect board.run_errand(third, [3]) == [] }
  expect board.resume(heir) is none
  expect board.run_errand(second, [2]) == []
  expect board.inherit(heir) == (0, if leaves { [2] } else { [3, 2] })
}

test "a share that comes after the heir has gone on is given back" {
  var board = Board.new()
  (heir, second, third) = board.add_ring()
  :give(errand) = board.resume(third) else panic("the third worker goes first")
  board.leave(second)
  expect board.inherit(heir) == (0, [])
  refused = board.give(Seat { worker: third, position: 0 }, errand, stack_of(third, [3]))
  expect serials_in(try refused) == [3]
  expect board.block_on(heir, 2, third, 0) == :sleep
}

// What a plain account says of a worker that has one module, and of the last cycle that it was on.
data Party {
  id: WorkerId,
  awaits: Int? = none,  // The party that it's asleep for.
  cycle: u32 = 0,
  errand: Errand? = none,
  owed: List<u32> = [],
}

// Returns the parties on the circle of waits that passes through one, if there is such a circle.
fn circle_through(parties: [Party], first: Int) -> List<Int>? {
  var circle: List<Int> = [first], at = first
  for _ in parties {
    at = try parties[at].awaits
    if at == first { return circle }
    circle.push(at)
  }

  none
}

// Workers wait for each other at random, and bring their shares late, or leave. Each share is
// marked with the cycle that it's from.
test "an heir gets each share that's accepted, and only from its own cycle" (seed: u32) {
  var rng = random.new(Int(seed)), board = Board.new()
  var parties = List.filled_by(4, _ => Party { id: board.add_worker() })
  for step in 1..3000 {
    at = rng.below(parties.size)
    id = copy parties[at].id
    if rng.chance(0.1) {
      board.leave(id)
      parties[at] = Party { id: board.add_worker() }
    } else if parties[at].errand is some(errand) {
      if rng.chance(0.7) { continue }
      share = stack_of(id, [parties[at].cycle])
      heir = parties.find_where(party => party.id == errand.heir)
      if board.give(Seat { worker: id, position: 0 }, errand, share) is none {
        parties[heir else panic("the heir is here")].owed.push(parties[at].cycle)
      }

      parties[at].errand = none
    } else if board.resume(id) is some(waking) {
      shares = if waking is :inherit(_, stacks) { stacks.flat_map(serials_in) } else { [] }
      expect shares == replace(edit parties[at].owed, [])
      expect shares.all(cycle => cycle == parties[at].cycle)
      if waking is :give(errand) {
        parties[at].errand = errand
        continue
      }

      // A new serial keeps the board from taking this for a module that has moved.
      other = (at + 1 + rng.below(parties.size - 1)) % parties.size
      module = Claim { seat: Seat { worker: parties[other].id, position: 0 }, serial: step }
      expect board.block(id, module, false, 1, "{step}") == :confirm
      handovers = board.handovers
      expect board.block(id, module, true, 1, "{step}") == :sleep
      parties[at].awaits = other
      circle = circle_through(parties, at)
      expect board.handovers == handovers + Int(circle is not none)
      for member in circle else [] { parties[member].cycle = u32(step) }
    }

    for edit party in parties {
      if not board.is_asleep(party.id) { party.awaits = none }
    }
  }
}

test "a wake that comes while a claim is being confirmed isn't missed" {
  var board = Board.new()
  (owner, waiter) = (board.add_worker(), board.add_worker())
  expect board.block(waiter, claim_at(owner, 0), false, 0, "") == :confirm
  board.wake_waiters(owner, 0)
  expect board.block(waiter, claim_at(owner, 0), true, 0, "") == :confirm
}

// Returns three workers with a module each, who were waiting for one that has left.
fn Board.add_queue(edit self) -> (WorkerId, WorkerId, WorkerId) {
  (owner, first, second, third) = (@add_worker(), @add_worker(), @add_worker(), @add_worker())
  for waiter in [first, second, third] { expect @block_on(waiter, 1, owner, 0) == :sleep }
  @leave(owner)
  (first, second, third)
}

test "those who wait for one module take turns when its owner leaves" {
  var board = Board.new()
  (first, second, third) = board.add_queue()
  expect board.resume(first) is :go_first and board.resume(second) is none
  if each(false, true) { board.leave(first) } else { board.wake_waiters(first, 1) }
  expect board.resume(second) is :go_first and board.resume(third) is none
  board.leave(second)
  expect board.resume(third) is :go_on
}

test "a newcomer queues behind a worker that has been woken for the module, until that resumes" {
  var board = Board.new()
  (owner, waiter) = (board.add_worker(), board.add_worker())
  expect board.block_on(waiter, 1, owner, 0) == :sleep
  board.leave(owner)
  newcomer = board.add_worker()
  expect board.block_on(newcomer, 0, owner, 1) == :take_over(none)
  expect board.block_on(newcomer, 1, owner, 0) == :sleep and board.resume(waiter) is :go_first
  expect board.block_on(waiter, 1, owner, 0) == :take_over(none) and board.turns.is_empty()
  board.leave(waiter)
  board.leave(newcomer)
  expect board.turns.is_empty()
}

test "nobody is queued behind a worker who wants another module" {
  var board = Board.new()
  (owner, first, second) = (board.add_worker(), board.add_worker(), board.add_worker())
  expect board.block_on(first, 0, owner, 0) == :sleep
    and board.block_on(second, 0, owner, 1) == :sleep
  board.leave(owner)
  expect board.resume(first) is :go_on and board.resume(second) is :go_on
}

test "neither a giver nor an heir is queued, since each has more to do than visit its module" {
  var board = Board.new()
  (heir, second, third) = (board.add_worker(), board.add_worker(), board.add_worker())
  for owner in [second, third] {
    expect board.block_on(board.add_worker(), 0, owner, 0) == :sleep
  }

  expect board.block_on(heir, 2, second, 0) == :sleep
  expect board.block_on(second, 1, third, 0) == :sleep
  expect board.block_on(third, 1, heir, 0) == :sleep
  board.leave(third)
  expect board.resume(second) is :give(_)
  board.leave(second)
  expect board.inherit(heir) == (0, [])
}

test "a queue is woken to help" {
  var board = Board.new()
  (first, second, third) = board.add_queue()
  expect board.resume(first) is :go_first
  board.offer(Seat { worker: first, position: 1 }, source_of(["a", "b", "c"]))
  expect board.resume(second) is :go_first and board.block_on(second, 1, first, 1) == :help("c")
  expect board.resume(third) is :go_on
}

test "a cycle that passes through a queue is merged without those who are only in front" {
  var board = Board.new()
  (first, second, third) = board.add_queue()
  owner = board.add_worker_with_setback()  // Those in the queue have had one too.
  expect board.resume(first) is :go_first and board.block_on(first, 1, owner, 0) == :sleep
  expect board.block_on(owner, 2, third, 0) == :sleep and board.handovers == 0
  expect board.resume(third) is :go_on and board.block_on(third, 1, owner, 0) == :sleep
  expect board.run_errand(third, [3]) == [] and board.inherit(owner) == (0, [3])
  expect board.resume(first) is none and board.resume(second) is not none
}

test "a worker who leaves wakes its waiters, who are told what it failed to load" {
  var board = Board.new()
  (owner, waiter) = (board.add_worker(), board.add_worker())
  expect board.block_on(waiter, 0, owner, 0) == :sleep
  board.note_failure(owner, [(Place { shard: 1, entry: 0 }, claim_at(owner, 0))], "broken")
  board.leave(owner)
  expect board.resume(waiter) is not none
  expect board.block_on(waiter, 0, owner, 0) == :take_over("broken")
}

test "only a module's latest claim is remembered" {
  var board = Board.new()
  waiter = board.add_worker()
  owners = List.filled_by(3, _ => board.add_worker())
  for owner in owners {
    board.note_failure(owner, [(Place { shard: 1, entry: 0 }, claim_at(owner, 0))], "broken")
    board.leave(owner)
  }

  advice = owners.map(owner => board.block_on(waiter, 0, owner, 0))
  expect advice == [:take_over(none), :take_over(none), :take_over("broken")]
}

test "a worker isn't told that it owns a module whose move has been forgotten" {
  var board = Board.new()
  (large, small, later) = (board.add_worker(), board.add_worker(), board.add_worker())
  expect board.block_on(large, 3, small, 0) == :sleep
    and board.block_on(small, 1, large, 1) == :sleep
  expect board.run_errand(small, [5]) == []
  board.note_failure(later, [(Place { shard: 1, entry: 5 }, claim_at(later, 0))], "broken")
  expect board.block_on(small, 0, small, 0) == :take_over(none)
}

test "an outdated worker is woken to start over, and its waiters sleep until it has left" {
  var board = Board.new()
  (owner, outdated, waiter) = (board.add_worker(), board.add_worker(), board.add_worker())
  expect board.block_on(outdated, 2, owner, 0) == :sleep
  expect board.block_on(waiter, 0, outdated, 1) == :sleep
  board.outdate(outdated)
  expect board.resume(outdated) is :start_over and board.resume(waiter) is none
  expect board.block_on(outdated, 2, owner, 0) == :start_over
  board.leave(outdated)
  expect board.resume(waiter) is :go_on
  board.outdate(outdated)
  expect board.outdated.is_empty()
}

test "revoking a claim outdates its owner and its waiters, but not those for another module" {
  var board = Board.new()
  (owner, waiter, other) = (board.add_worker(), board.add_worker(), board.add_worker())
  expect board.block_on(waiter, 0, owner, 0) == :sleep
  expect board.block_on(other, 0, owner, 1) == :sleep
  board.revoke(claim_at(owner, 0))
  expect board.outdated == Set.of([owner, waiter])
  expect board.resume(waiter) is :start_over and board.resume(other) is none
}

test "a helper with no stack is outdated by the path that it came for, until it leaves" {
  var board = Board.new()
  (owner, helper, stack_size) = (board.add_worker(), board.add_worker(), each<u32>(0, 1))
  board.offer(Seat { worker: owner, position: 0 }, source_of(["a", "b"]))
  expect board.block_on(helper, stack_size, owner, 0) == :help("b")
  board.outdate_helpers("b")
  expect not board.is_outdated(helper)
  board.outdate_helpers("0")
  expect board.is_outdated(helper) == (stack_size == 0)
  board.leave(helper)
  expect board.goals == PathIndex.new()
}

test "an outdated giver keeps its share" {
  var board = Board.new()
  (_, _, third) = board.add_ring()
  :give(errand) = board.resume(third) else panic("the third worker goes first")
  board.outdate(third)
  refused = board.give(Seat { worker: third, position: 0 }, errand, stack_of(third, [3]))
  expect serials_in(try refused) == [3] and board.history.moved.is_empty()
}
