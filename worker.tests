// These tests drive workers as threads would, one step at a time, and judge each step against the
// plain graph.

import random
import ./core/board { Board, forget_goals, forget_last_sleep, owner_slept_for }
import ./core/module_table { ModuleTable }

fn Graph.cycle_of(self, module: ModuleId) -> List<ModuleId> {
  List.filled_by(@imports.size, u32)
    .filter(other => @reaches[module][other] and @reaches[other][module])
}

data Thread { goals: List<ModuleId>, worker: Worker, step: Step = :choose }

fn Thread.needs(self, graph: Graph, module: ModuleId) -> Bool {
  @goals.any(goal => graph.reaches[goal][module])
}

fn Thread.target(self) -> ModuleId { module_at(@worker.path(@goals.map(path_of))) }

fn Thread.claimed(self) -> List<ModuleId> {
  @worker.stack.modules.map(module => module_at(module.path))
}

fn Thread.top_job(self) -> List<ModuleId> {
  copy @claimed()[(@worker.stack.job_starts.last() else 0)..]
}

// A wrong merge shows here at once, even if the job is never solved.
fn Thread.expect_jobs_are_cycles(self, graph: Graph) {
  claimed = @claimed()
  for at, module in claimed {
    first = claimed[@worker.stack.job_start(u32(at))]
    expect graph.reaches[first][module] and graph.reaches[module][first]
  }
}

// Clears what no later step reads, so that worlds which will behave alike are equal.
fn Thread.forget_what_is_spent(edit self) {
  @worker.scratch.clear()
  if @step is :done { @worker = Worker { id: @worker.id, stack: Stack.new() } }
  if @step is not (:load(_)
      | :block(_, _)
      | :confirm(_)
      | :follow_lead
      | :retry
      | :give_way
      | :sleep) {
    @worker.target = :goal(0)
  }
}

// Shard numbers wrap around, so the fewer tables a world has, the more modules share each one.
data World {
  tables: List<ModuleTable>,
  board: Board,
  threads: List<Thread>,
  loaded: List<Bool>,
  solved: List<Bool>,
}

fn World.new(graph: Graph, requests: [List<ModuleId>], shards: Size) -> World {
  var board = Board.new()
  threads = requests.map(goals => Thread { goals, worker: Worker.new() })
  for thread in threads { board.enter(thread.worker.id) }

  // Adding the modules in one order keeps worlds that differ only in their numbering from arising.
  var tables = List.filled(shards, ModuleTable.new())
  for path in paths[..graph.imports.size] {
    key = key_of(path)
    edit table = tables[key.shard % shards]
    visit = table.visit(key, path, threads[0].worker.next_claim(), none)
    if visit is :claimed(module, :unloaded) { table.release(module) }
  }

  nothing = List.filled(graph.imports.size, false)
  World { tables, board, threads, loaded: nothing, solved: nothing }
}

fn World.can_move(self, thread: Thread) -> Bool {
  thread.step is not :done and not (thread.step is :sleep and @board.is_asleep(thread.worker.id))
}

// Has one thread take its next step. If `gives_up`, it leaves instead, as it does when it panics or
// is canceled. If `load_fails`, it does so only in a load, and says which module failed.
fn World.advance(
  edit self,
  graph: Graph,
  at: Int,
  gives_up: Bool = false,
  load_fails: Bool = false,
) {
  if @threads[at].step is :done { return }
  @expect_step_is_right(graph, copy @threads[at], is_taken: not gives_up and not load_fails)
  edit thread = @threads[at]
  goals = thread.goals.map(path_of)
  var shards = List<Shard>()
  for modules in take replace(edit @tables, []) {
    shards.push(Shard {
      identity: Identity { key: thread.worker.id },
      catalog: Catalog { modules },
    })
  }

  swap(edit @board, edit shards[hub_shard].hub.board)
  with Evaluator = edit shards {
    thread.step = match copy thread.step {
      :load(module) if load_fails => thread.worker.step_in(graph, :load(module), goals, load_fails)
      _ if gives_up or load_fails => :done
      :sleep => thread.worker.resume()
      step => thread.worker.step_in(graph, step, goals)
    }

    if thread.step is :done { Evaluator.leave(hub_shard, thread.worker.id) }
    if thread.step is :done and not gives_up and not load_fails {
      expect goals.all(goal => settled_exports_of(goal) is not none)
    }

    expect_only_final_answers(graph, @solved)
  }

  thread.expect_jobs_are_cycles(graph)
  thread.forget_what_is_spent()
  swap(edit @board, edit shards[hub_shard].hub.board)
  forget_goals(edit @board)
  if thread.step is not :sleep { forget_last_sleep(edit @board, thread.worker.id) }
  for edit shard in shards {
    @tables.push(replace(edit shard.catalog.modules, ModuleTable.new()))
  }

  @expect_nobody_is_held_up(graph)
  @expect_waits_are_needed(graph)
}

fn World.expect_step_is_right(edit self, graph: Graph, thread: Thread, is_taken: Bool) {
  if thread.step is :load(_) {
    module = thread.target()
    expect thread.needs(graph, module) and not @loaded[module]
    expect thread.claimed().all(other => graph.reaches[other][module])
    @loaded[module] = is_taken
    @solved[module] = is_taken and graph.imports[module].is_empty()
  } else if thread.step is :solve {
    job = thread.top_job()
    expect job.sorted() == graph.cycle_of(job[0]) and thread.needs(graph, job[0])
    for module in job {
      expect graph.imports[module].all(other => job.has(other) or @solved[other])
      expect not @solved[module]
    }
  } else if thread.step is :reveal_next and is_taken {
    for module in graph.cycle_of(thread.worker.staged[thread.worker.staged.size - 1].shard - 1) {
      @solved[module] = true
    }
  }

  if thread.step is :solve and thread.top_job() is [only] { @solved[only] = is_taken }
}

fn expect_only_final_answers(graph: Graph, solved: [Bool]) {
  for module, is_solved in solved {
    count = settled_exports_of(paths[module])?.count()
    expect if is_solved { count == graph.reaches[module].count(it => it) } else { count is none }
  }
}

// A thread may only be left asleep for work that its goals depend on. This also finds a deadlock.
fn World.expect_nobody_is_held_up(self, graph: Graph) {
  if @threads.any(thread => @can_move(thread) and thread.step is not (:load(_) | :solve)) { return }
  for sleeper in @threads {
    if sleeper.step is not :sleep { continue }
    expect @threads.any(thread => match thread.step {
      :load(_) => sleeper.needs(graph, thread.target())
      :solve => sleeper.needs(graph, thread.top_job()[0])
      else => false
    })
  }
}

// Whatever a thread loads, solves or sleeps for, so does everybody who's asleep for that thread.
fn World.expect_waits_are_needed(self, graph: Graph) {
  for sleeper in @threads {
    id = owner_slept_for(@board, sleeper.worker.id) else continue
    owner =
      @threads.first_where(thread => thread.worker.id == id) else panic("an owner is a thread")
    reached = graph.reaches[sleeper.target()]
    if owner.step is :load(_) or @board.is_asleep(id) { expect reached[owner.target()] }
    if owner.step is :solve { expect reached[owner.top_job()[0]] }
  }
}

// Returns all the leads that a new worker would be given, if it came to wait at a seat.
fn World.leads_at(self, seat: Seat) -> List<ModuleId> {
  var board = copy @board, leads = List<ModuleId>()
  helper = Notify.new()
  board.enter(helper)
  loop {
    match board.block(helper, Claim { seat, serial: -1 }, true, 0, "") {
      :confirm => {}
      :help(lead) => leads.push(module_at(lead))
      else => return leads
    }
  }
}

// A wrong lead only does harm if somebody waits for it at the right moment, so this tries every
// seat. The one above the stack may be used for any module, and so can't have any.
fn World.expect_only_needed_leads(self, graph: Graph, thread: Thread) {
  claimed = thread.claimed()
  for position in 0..=claimed.size {
    for lead in @leads_at(Seat { worker: thread.worker.id, position: u32(position) }) {
      expect claimed.get(position) is some(module) and graph.reaches[module][lead]
    }
  }
}

// A Board can't be a key, since it holds Maps.
data Seen { boards: Map<(List<ModuleTable>, List<Thread>), List<Board>> = Map() }

// Returns whether the world is new.
fn Seen.add(edit self, world: World) -> Bool {
  edit boards = @boards.get_or_insert((world.tables, world.threads), [])
  if boards.has(world.board) { return false }
  boards.push(world.board)
  true
}

// Tries every order of the threads' steps, with the first thread giving up at any point or never.
// Returns whether any order had a handover.
fn explore(imports: Imports, requests: [List<ModuleId>], shards: Size = 3) -> Bool {
  graph = Graph.new(imports)
  var seen = Seen {}
  var todo: List<World> = [World.new(graph, requests, shards)]
  var has_handover = false
  while todo.pop() is some(world) {
    has_handover = has_handover or world.board.handovers > 0
    for at, thread in world.threads {
      if not world.can_move(thread) { continue }
      var next = copy world
      next.advance(graph, at)
      if seen.add(next) { todo.push(next) }
    }

    var deserted = copy world
    deserted.advance(graph, 0, gives_up: true)
    if seen.add(deserted) { todo.push(deserted) }
    if world.threads[0].step is :load(_) {
      var failed = copy world
      failed.advance(graph, 0, load_fails: true)
      if seen.add(failed) { todo.push(failed) }
    }
  }

  has_handover
}

test "two threads finish every graph of three modules, in every order" {
  set_time_limit(120s)
  edges = each(0..512)
  imports = List.filled_by(3, from => {
    [u32(0), 1, 2].filter(to => (edges >> (3 * from + Int(to))) % 2 == 1)
  })

  shards = 2  // The first and last modules share a lock, and the other has its own.
  _ = explore(imports, [[0], [0]], shards)
  _ = explore(imports, [[0], [1]], shards)
  _ = explore(imports, [[0, 1, 2], [0, 1, 2]], shards)
}

test "three threads that wait in a ring hand it to one" {
  set_time_limit(120s)
  expect explore([[1], [2], [0]], [[0], [1], [2]])
}

test "modules that only lead into a cycle stay out of it" {
  set_time_limit(120s)
  expect explore([[2], [3], [3], [2, 4], []], [[0], [1]])
}

test "two cycles that share a module become one job" {
  set_time_limit(120s)
  expect explore([[1], [0, 2], [1]], [[0], [1], [2]])
}

test "a wait that isn't on a cycle merges nothing" {
  set_time_limit(120s)
  expect not explore([[1, 2], [3], [3], []], [[0], [1], [2]])
}

test "a helper can be on a cycle" {
  set_time_limit(480s)
  expect explore([[1, 2, 3], [0, 4], [], [1], []], [[0], [1], [1]])
}

// Has some threads take steps in turn, until each is asleep, done or at a point where it has to
// stop.
fn World.run(edit self, graph: Graph, threads: [Int], stops: fn(Thread) -> Bool) {
  while threads.first_where(at => @can_move(@threads[at]) and not stops(@threads[at])) is some(at) {
    @advance(graph, at)
  }
}

fn Thread.is_giving(self) -> Bool { @step is :give(_) }

test "a share that comes late isn't taken for part of the heir's next cycle" {
  [p, q, r, a, b, c, d, e, u, v] = List.filled_by(10, u32) else panic("there are ten modules")
  graph = Graph.new([[q], [r], [a], [b], [e, d], [a], [b, u], [c], [v], [u]])
  var world = World.new(graph, [[p], [d], [c], [v]], 10)
  (for_p, for_d, for_c, for_v) = (0, 1, 2, 3)
  world.run(graph, [for_v], thread => thread.step is :load(_))
  world.run(graph, [for_p], thread => thread.claimed() == [p, q, r, a])
  world.run(graph, [for_d], thread => thread.claimed() == [d, b, e])
  world.run(graph, [for_c], thread => thread.claimed() == [c])
  world.run(graph, [for_p, for_d, for_c], Thread.is_giving)
  expect world.threads[for_c].step is :give(first) and first.heir == world.threads[for_p].worker.id

  world.advance(graph, for_d, gives_up: true)
  world.run(graph, [for_p, for_v], Thread.is_giving)
  expect world.threads[for_v].step is :give(second)
    and second.heir == world.threads[for_p].worker.id

  // Each solve is checked against these cycles, and each answer against what its module reaches.
  expect graph.cycle_of(v) == [u, v] and graph.cycle_of(c) == [a, b, c, d, e]
  world.run(graph, [for_c, for_v, for_p], _ => false)
  expect world.threads.all(thread => thread.step is :done) and world.solved.all(it => it)
}

const module_count = 9

// Runs five threads on a random graph, in a random order. A thread may give up, and a sleeper may
// be woken for no reason.
test "any order of five threads follows the rules" (seed: u32) {
  var rng = random.new(Int(seed))
  for _ in 0..10 {
    graph = Graph.new(List.filled_by(module_count, _ => random_modules(edit rng, 3)))
    requests = List.filled_by(5, _ => random_modules(edit rng, 3))
    var world = World.new(graph, requests, 1 + rng.below(module_count + 1))
    for _ in 0..2000 {
      at = rng.below(5)
      if world.threads[at].step is :done { continue }
      if rng.below(40) == 0 { world.board.wake_waiters(world.threads[at].worker.id, 0) }
      world.advance(graph, at, gives_up: rng.below(150) == 0, load_fails: rng.below(150) == 0)
    }

    expect world.threads.all(thread => thread.step is :done)
  }
}

// One failure leads to another here, and a thread can meet the claims of several that have left.
test "eight threads whose loads often fail follow the rules" (seed: u32) {
  var rng = random.new(Int(seed))
  graph = Graph.new(List.filled_by(module_count, _ => random_modules(edit rng, 3)))
  requests = List.filled_by(8, _ => random_modules(edit rng, 2))
  var world = World.new(graph, requests, 1 + rng.below(module_count + 1))
  for step in 0..4000 {
    at = rng.below(min(2 + step / 20, 8))  // The threads start one after another.
    is_loading = world.threads[at].step is :load(_)
    world.advance(graph, at, load_fails: is_loading and rng.chance(0.3))
  }

  expect world.threads.all(thread => thread.step is :done)
}

test "whoever came to wait for any module would be led only to what that depends on" (seed: u32) {
  var rng = random.new(Int(seed))
  for _ in 0..40 {
    graph = Graph.new(List.filled_by(module_count, _ => random_modules(edit rng, 4)))
    var world = World.new(graph, List.filled_by(4, _ => random_modules(edit rng, 2)), 1)
    while world.threads.any(thread => thread.step is not :done) {
      at = rng.below(4)
      for _ in 0..rng.below(10) {
        if not world.can_move(world.threads[at]) { break }
        world.advance(graph, at, gives_up: rng.below(300) == 0, load_fails: rng.below(300) == 0)
        world.expect_only_needed_leads(graph, world.threads[at])
      }
    }
  }
}

// The threads crowd on a few modules, so that those who leave have several waiters to queue. Loads
// are slow, and so are shares. A few threads come late, and may get ahead of a queue.
test "a crowd whose owners keep leaving follows the rules" (seed: u32) {
  var rng = random.new(Int(seed))
  for _ in 0..10 {
    graph = Graph.new(List.filled_by(module_count, _ => {
      random_modules(edit rng, 2).map(module => module % 6)
    }))

    var world = World.new(graph, List.filled_by(12, _ => [u32(rng.below(module_count))]), 1)
    var step = 0
    while world.threads.any(thread => thread.step is not :done) {
      step += 1
      at = rng.below(min(8 + step / 200, 12))
      if world.threads[at].step is :load(_) | :give(_) and rng.chance(0.9) { continue }
      load_fails = world.threads[at].step is :load(_) and rng.chance(0.3)
      odds = if world.threads[at].step is :load(_) | :give(_) { 0.1 } else { 0.003 }
      world.advance(graph, at, gives_up: rng.chance(odds), load_fails: load_fails)
    }
  }
}

fn random_modules(edit rng: random.Rng, max_count: Int) -> List<ModuleId> {
  List.filled_by(rng.below(max_count + 1), _ => u32(rng.below(module_count)))
}
