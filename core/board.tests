import tasks { Notify }
import ./module_table { Handle }
import ./stack { Claimed }

fn source_of(paths: [Text]) -> Frozen<Source> {
  var source = Source.new()
  for path in paths { source.add_star(path) }
  Frozen.of(source)
}

fn claim_at(worker: WorkerId, position: u32) -> Claim {
  Claim { seat: Seat { worker, position }, serial: 0 }
}

// Returns a stack with a job for each of these modules, which are known by their serial numbers.
fn stack_of(worker: WorkerId, serials: [u32]) -> Stack {
  var stack = Stack.new()
  for serial in serials {
    handle = Handle { shard: 1, entry: 0, serial }
    stack.push(Claimed { handle, claim: claim_at(worker, stack.size()), path: "" }, source_of([]))
  }

  stack
}

fn serials_in(stack: Stack) -> List<u32> { stack.modules.map(module => module.handle.serial) }

fn Board.add_worker(edit self) -> WorkerId {
  worker = Notify.new()
  @enter(worker)
  worker
}

fn Board.block_on(edit self, worker: WorkerId, serials: [u32], owner: WorkerId, at: u32) -> Advice {
  var stack = stack_of(worker, serials)
  advice = @block(worker, claim_at(owner, at), false, edit stack)
  if advice is :confirm { @block(worker, claim_at(owner, at), true, edit stack) } else { advice }
}

test "a helper takes only the leads of what it waits for, and then sleeps until that settles" {
  var board = Board.new()
  (owner, helper) = (board.add_worker(), board.add_worker())
  board.offer(Seat { worker: owner, position: 0 }, source_of(["a", "unrelated"]))
  board.offer(Seat { worker: owner, position: 1 }, source_of(["b", "c", "d"]))
  expect board.block_on(helper, [7], owner, 1) == :help("d")
  expect board.block_on(helper, [7], owner, 1) == :help("c")
  expect board.block_on(helper, [7], owner, 1) == :sleep
  board.wake_waiters(owner, 2)
  expect board.resume(helper) is none
  board.wake_waiters(owner, 1)
  expect serials_in(try board.resume(helper)) == [7]
}

test "a cycle goes to the worker with the most of it, and lower jobs stay where they are" {
  var board = Board.new()
  (large, small) = (board.add_worker(), board.add_worker())
  expect board.block_on(large, [1, 2, 3], small, 1) == :sleep
  expect board.block_on(small, [4, 5], large, 1) == :sleep
  merged = try board.resume(large)
  expect serials_in(merged) == [1, 2, 3, 5] and merged.job_starts == [0, 1]
  expect serials_in(try board.resume(small)) == [4] and board.handovers == 1
  expect board.block_on(large, [], small, 1) == :own(3)
}

test "a wake that comes while a claim is being confirmed isn't missed" {
  var board = Board.new(), stack = Stack.new()
  (owner, waiter) = (board.add_worker(), board.add_worker())
  expect board.block(waiter, claim_at(owner, 0), false, edit stack) == :confirm
  board.wake_waiters(owner, 0)
  expect board.block(waiter, claim_at(owner, 0), true, edit stack) == :confirm
}

test "a worker who leaves wakes its waiters, who are told what it failed to load" {
  var board = Board.new()
  (owner, waiter) = (board.add_worker(), board.add_worker())
  expect board.block_on(waiter, [], owner, 0) == :sleep
  board.note_failure(owner, "broken")
  board.leave(owner)
  expect board.resume(waiter) is not none
  expect board.block_on(waiter, [], owner, 0) == :take_over("broken")
}
