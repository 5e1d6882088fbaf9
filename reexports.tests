// These tests drive workers as threads would, one step at a time, and judge each step against the
// plain graph.

import cores
import random
import sim
import ./core/board { Board, forget_goals, forget_last_sleep, owner_slept_for }
import ./core/module_table { ModuleTable }
import ./test/support/files { Files, Folder, names_of, save_all, saving }
import ./test/support/projects { Missing, Project, Statement }

type ModuleId = u32

// Each module's dependencies.
type Imports = List<List<ModuleId>>

// A project whose modules are numbered. Each declares one name, and has `export *` for each of its
// dependencies. `reaches` says, for each pair, whether the first is the second or depends on it.
data Graph { imports: Imports, project: Project, reaches: List<List<Bool>> }

fn Graph.new(imports: Imports) -> Graph {
  project = Project.of(List.filled_by(imports.size, module => {
    stars = imports[module].map(other => Statement.star(paths[other]))
    (paths[module], stars + [:declare("name{module}")])
  }))

  reaches = paths[..imports.size].map(from => {
    reached = project.reached_from(from)
    paths[..imports.size].map(to => reached.has(to))
  })

  Graph { imports, project, reaches }
}

fn Graph.cycle_of(self, module: ModuleId) -> List<ModuleId> {
  List.filled_by(@imports.size, u32)
    .filter(other => @reaches[module][other] and @reaches[other][module])
}

// Module n is in a folder that belongs to shard n + 1.
const paths: List<Text> = List.filled_by(20, module => {
  List
      .filled_by(2000, folder => "{module}/{folder}/m")
      .first_where(path => key_of(path).shard == module + 1)
    else panic("every shard gets a folder")
})

fn path_of(module: ModuleId) -> Text { paths[module] }

fn module_at(path: Str) -> ModuleId { u32(path.cut('/').0.to_int() else panic("it has a number")) }

// Has a worker take a step that doesn't wait. If that's a load that fails, the worker is done.
fn Worker.step_in(
  edit self,
  graph: Graph,
  step: Step,
  goals: [Text],
  load_fails: Bool = false,
) -> Step {
  var caller = Caller {}
  @take_step(step, goals, edit caller, (path, edit module) => {
    if load_fails { fail Missing { path } }
    graph.project.load(path, edit module)
  }) catch failure {
    expect load_fails and failure is Missing(_)
    :done
  }
}

data Thread { goals: List<ModuleId>, worker: Worker, step: Step = :choose }

fn Thread.needs(self, graph: Graph, module: ModuleId) -> Bool {
  @goals.any(goal => graph.reaches[goal][module])
}

fn Thread.target(self) -> ModuleId { module_at(@worker.path(@goals.map(path_of))) }

fn Thread.claimed(self) -> List<ModuleId> {
  @worker.stack.modules.map(module => module_at(module.path))
}

fn Thread.top_job(self) -> List<ModuleId> {
  copy @claimed()[(@worker.stack.job_starts.last() else 0)..]
}

// A wrong merge shows here at once, even if the job is never solved.
fn Thread.expect_jobs_are_cycles(self, graph: Graph) {
  claimed = @claimed()
  for at, module in claimed {
    first = claimed[@worker.stack.job_start(u32(at))]
    expect graph.reaches[first][module] and graph.reaches[module][first]
  }
}

// Clears what no later step reads, so that worlds which will behave alike are equal.
fn Thread.forget_what_is_spent(edit self) {
  @worker.scratch.clear()
  if @step is :done { @worker = Worker { id: @worker.id, stack: Stack.new() } }
  if @step is not (:load(_)
      | :block(_, _)
      | :confirm(_)
      | :follow_lead
      | :retry
      | :give_way
      | :sleep) {
    @worker.target = :goal(0)
  }
}

// Shard numbers wrap around, so the fewer tables a world has, the more modules share each one.
data World {
  tables: List<ModuleTable>,
  board: Board,
  threads: List<Thread>,
  loaded: List<Bool>,
  solved: List<Bool>,
}

fn World.new(graph: Graph, requests: [List<ModuleId>], shards: Size) -> World {
  var board = Board.new()
  threads = requests.map(goals => Thread { goals, worker: Worker.new() })
  for thread in threads { board.enter(thread.worker.id) }

  // Adding the modules in one order keeps worlds that differ only in their numbering from arising.
  var tables = List.filled(shards, ModuleTable.new())
  for path in paths[..graph.imports.size] {
    key = key_of(path)
    edit table = tables[key.shard % shards]
    visit = table.visit(key, path, threads[0].worker.next_claim(), none)
    if visit is :claimed(module, :unloaded) { table.release(module) }
  }

  nothing = List.filled(graph.imports.size, false)
  World { tables, board, threads, loaded: nothing, solved: nothing }
}

fn World.can_move(self, thread: Thread) -> Bool {
  thread.step is not :done and not (thread.step is :sleep and @board.is_asleep(thread.worker.id))
}

// Has one thread take its next step. If `gives_up`, it leaves instead, as it does when it panics or
// is canceled. If `load_fails`, it does so only in a load, and says which module failed.
fn World.advance(
  edit self,
  graph: Graph,
  at: Int,
  gives_up: Bool = false,
  load_fails: Bool = false,
) {
  if @threads[at].step is :done { return }
  @expect_step_is_right(graph, copy @threads[at], is_taken: not gives_up and not load_fails)
  edit thread = @threads[at]
  goals = thread.goals.map(path_of)
  var shards = List<Shard>()
  for modules in take replace(edit @tables, []) {
    shards.push(Shard {
      identity: Identity { key: thread.worker.id },
      catalog: Catalog { modules },
    })
  }

  swap(edit @board, edit shards[hub_shard].hub.board)
  with Evaluator = edit shards {
    thread.step = match copy thread.step {
      :load(module) if load_fails => thread.worker.step_in(graph, :load(module), goals, load_fails)
      _ if gives_up or load_fails => :done
      :sleep => thread.worker.resume()
      step => thread.worker.step_in(graph, step, goals)
    }

    if thread.step is :done { Evaluator.leave(hub_shard, thread.worker.id) }
    if thread.step is :done and not gives_up and not load_fails {
      expect goals.all(goal => settled_exports_of(goal) is not none)
    }

    expect_only_final_answers(graph, @solved)
  }

  thread.expect_jobs_are_cycles(graph)
  thread.forget_what_is_spent()
  swap(edit @board, edit shards[hub_shard].hub.board)
  forget_goals(edit @board)
  if thread.step is not :sleep { forget_last_sleep(edit @board, thread.worker.id) }
  for edit shard in shards {
    @tables.push(replace(edit shard.catalog.modules, ModuleTable.new()))
  }

  @expect_nobody_is_held_up(graph)
  @expect_waits_are_needed(graph)
}

fn World.expect_step_is_right(edit self, graph: Graph, thread: Thread, is_taken: Bool) {
  if thread.step is :load(_) {
    module = thread.target()
    expect thread.needs(graph, module) and not @loaded[module]
    expect thread.claimed().all(other => graph.reaches[other][module])
    @loaded[module] = is_taken
    @solved[module] = is_taken and graph.imports[module].is_empty()
  } else if thread.step is :solve {
    job = thread.top_job()
    expect job.sorted() == graph.cycle_of(job[0]) and thread.needs(graph, job[0])
    for module in job {
      expect graph.imports[module].all(other => job.has(other) or @solved[other])
      expect not @solved[module]
    }
  } else if thread.step is :reveal_next and is_taken {
    for module in graph.cycle_of(thread.worker.staged[thread.worker.staged.size - 1].shard - 1) {
      @solved[module] = true
    }
  }

  if thread.step is :solve and thread.top_job() is [only] { @solved[only] = is_taken }
}

fn expect_only_final_answers(graph: Graph, solved: [Bool]) {
  for module, is_solved in solved {
    count = settled_exports_of(paths[module])?.count()
    expect if is_solved { count == graph.reaches[module].count(it => it) } else { count is none }
  }
}

// A thread may only be left asleep for work that its goals depend on. This also finds a deadlock.
fn World.expect_nobody_is_held_up(self, graph: Graph) {
  if @threads.any(thread => @can_move(thread) and thread.step is not (:load(_) | :solve)) { return }
  for sleeper in @threads {
    if sleeper.step is not :sleep { continue }
    expect @threads.any(thread => match thread.step {
      :load(_) => sleeper.needs(graph, thread.target())
      :solve => sleeper.needs(graph, thread.top_job()[0])
      else => false
    })
  }
}

// Whatever a thread loads, solves or sleeps for, so does everybody who's asleep for that thread.
fn World.expect_waits_are_needed(self, graph: Graph) {
  for sleeper in @threads {
    id = owner_slept_for(@board, sleeper.worker.id) else continue
    owner =
      @threads.first_where(thread => thread.worker.id == id) else panic("an owner is a thread")
    reached = graph.reaches[sleeper.target()]
    if owner.step is :load(_) or @board.is_asleep(id) { expect reached[owner.target()] }
    if owner.step is :solve { expect reached[owner.top_job()[0]] }
  }
}

// Returns all the leads that a new worker would be given, if it came to wait at a seat.
fn World.leads_at(self, seat: Seat) -> List<ModuleId> {
  var board = copy @board, leads = List<ModuleId>()
  helper = Notify.new()
  board.enter(helper)
  loop {
    match board.block(helper, Claim { seat, serial: -1 }, true, 0, "") {
      :confirm => {}
      :help(lead) => leads.push(module_at(lead))
      else => return leads
    }
  }
}

// A wrong lead only does harm if somebody waits for it at the right moment, so this tries every
// seat. The one above the stack may be used for any module, and so can't have any.
fn World.expect_only_needed_leads(self, graph: Graph, thread: Thread) {
  claimed = thread.claimed()
  for position in 0..=claimed.size {
    for lead in @leads_at(Seat { worker: thread.worker.id, position: u32(position) }) {
      expect claimed.get(position) is some(module) and graph.reaches[module][lead]
    }
  }
}

// A Board can't be a key, since it holds Maps.
data Seen { boards: Map<(List<ModuleTable>, List<Thread>), List<Board>> = Map() }

// Returns whether the world is new.
fn Seen.add(edit self, world: World) -> Bool {
  edit boards = @boards.get_or_insert((world.tables, world.threads), [])
  if boards.has(world.board) { return false }
  boards.push(world.board)
  true
}

// Tries every order of the threads' steps, with the first thread giving up at any point or never.
// Returns whether any order had a handover.
fn explore(imports: Imports, requests: [List<ModuleId>], shards: Size = 3) -> Bool {
  graph = Graph.new(imports)
  var seen = Seen {}
  var todo: List<World> = [World.new(graph, requests, shards)]
  var has_handover = false
  while todo.pop() is some(world) {
    has_handover = has_handover or world.board.handovers > 0
    for at, thread in world.threads {
      if not world.can_move(thread) { continue }
      var next = copy world
      next.advance(graph, at)
      if seen.add(next) { todo.push(next) }
    }

    var deserted = copy world
    deserted.advance(graph, 0, gives_up: true)
    if seen.add(deserted) { todo.push(deserted) }
    if world.threads[0].step is :load(_) {
      var failed = copy world
      failed.advance(graph, 0, load_fails: true)
      if seen.add(failed) { todo.push(failed) }
    }
  }

  has_handover
}

test "two threads finish every graph of three modules, in every order" {
  set_time_limit(120s)
  edges = each(0..512)
  imports = List.filled_by(3, from => {
    [u32(0), 1, 2].filter(to => (edges >> (3 * from + Int(to))) % 2 == 1)
  })

  shards = 2  // The first and last modules share a lock, and the other has its own.
  _ = explore(imports, [[0], [0]], shards)
  _ = explore(imports, [[0], [1]], shards)
  _ = explore(imports, [[0, 1, 2], [0, 1, 2]], shards)
}

test "three threads that wait in a ring hand it to one" {
  set_time_limit(120s)
  expect explore([[1], [2], [0]], [[0], [1], [2]])
}

test "modules that only lead into a cycle stay out of it" {
  set_time_limit(120s)
  expect explore([[2], [3], [3], [2, 4], []], [[0], [1]])
}

test "two cycles that share a module become one job" {
  set_time_limit(120s)
  expect explore([[1], [0, 2], [1]], [[0], [1], [2]])
}

test "a wait that isn't on a cycle merges nothing" {
  set_time_limit(120s)
  expect not explore([[1, 2], [3], [3], []], [[0], [1], [2]])
}

test "a helper can be on a cycle" {
  set_time_limit(480s)
  expect explore([[1, 2, 3], [0, 4], [], [1], []], [[0], [1], [1]])
}

// Has some threads take steps in turn, until each is asleep, done or at a point where it has to
// stop.
fn World.run(edit self, graph: Graph, threads: [Int], stops: fn(Thread) -> Bool) {
  while threads.first_where(at => @can_move(@threads[at]) and not stops(@threads[at])) is some(at) {
    @advance(graph, at)
  }
}

fn Thread.is_giving(self) -> Bool { @step is :give(_) }

test "a share that comes late isn't taken for part of the heir's next cycle" {
  [p, q, r, a, b, c, d, e, u, v] = List.filled_by(10, u32) else panic("there are ten modules")
  graph = Graph.new([[q], [r], [a], [b], [e, d], [a], [b, u], [c], [v], [u]])
  var world = World.new(graph, [[p], [d], [c], [v]], 10)
  (for_p, for_d, for_c, for_v) = (0, 1, 2, 3)
  world.run(graph, [for_v], thread => thread.step is :load(_))
  world.run(graph, [for_p], thread => thread.claimed() == [p, q, r, a])
  world.run(graph, [for_d], thread => thread.claimed() == [d, b, e])
  world.run(graph, [for_c], thread => thread.claimed() == [c])
  world.run(graph, [for_p, for_d, for_c], Thread.is_giving)
  expect world.threads[for_c].step is :give(first) and first.heir == world.threads[for_p].worker.id

  world.advance(graph, for_d, gives_up: true)
  world.run(graph, [for_p, for_v], Thread.is_giving)
  expect world.threads[for_v].step is :give(second)
    and second.heir == world.threads[for_p].worker.id

  // Each solve is checked against these cycles, and each answer against what its module reaches.
  expect graph.cycle_of(v) == [u, v] and graph.cycle_of(c) == [a, b, c, d, e]
  world.run(graph, [for_c, for_v, for_p], _ => false)
  expect world.threads.all(thread => thread.step is :done) and world.solved.all(it => it)
}

const module_count = 9

// Runs five threads on a random graph, in a random order. A thread may give up, and a sleeper may
// be woken for no reason.
test "any order of five threads follows the rules" (seed: u32) {
  var rng = random.new(Int(seed))
  for _ in 0..10 {
    graph = Graph.new(List.filled_by(module_count, _ => random_modules(edit rng, 3)))
    requests = List.filled_by(5, _ => random_modules(edit rng, 3))
    var world = World.new(graph, requests, 1 + rng.below(module_count + 1))
    for _ in 0..2000 {
      at = rng.below(5)
      if world.threads[at].step is :done { continue }
      if rng.below(40) == 0 { world.board.wake_waiters(world.threads[at].worker.id, 0) }
      world.advance(graph, at, gives_up: rng.below(150) == 0, load_fails: rng.below(150) == 0)
    }

    expect world.threads.all(thread => thread.step is :done)
  }
}

// One failure leads to another here, and a thread can meet the claims of several that have left.
test "eight threads whose loads often fail follow the rules" (seed: u32) {
  var rng = random.new(Int(seed))
  graph = Graph.new(List.filled_by(module_count, _ => random_modules(edit rng, 3)))
  requests = List.filled_by(8, _ => random_modules(edit rng, 2))
  var world = World.new(graph, requests, 1 + rng.below(module_count + 1))
  for step in 0..4000 {
    at = rng.below(min(2 + step / 20, 8))  // The threads start one after another.
    is_loading = world.threads[at].step is :load(_)
    world.advance(graph, at, load_fails: is_loading and rng.chance(0.3))
  }

  expect world.threads.all(thread => thread.step is :done)
}

test "whoever came to wait for any module would be led only to what that depends on" (seed: u32) {
  var rng = random.new(Int(seed))
  for _ in 0..40 {
    graph = Graph.new(List.filled_by(module_count, _ => random_modules(edit rng, 4)))
    var world = World.new(graph, List.filled_by(4, _ => random_modules(edit rng, 2)), 1)
    while world.threads.any(thread => thread.step is not :done) {
      at = rng.below(4)
      for _ in 0..rng.below(10) {
        if not world.can_move(world.threads[at]) { break }
        world.advance(graph, at, gives_up: rng.below(300) == 0, load_fails: rng.below(300) == 0)
        world.expect_only_needed_leads(graph, world.threads[at])
      }
    }
  }
}

// The threads crowd on a few modules, so that those who leave have several waiters to queue. Loads
// are slow, and so are shares. A few threads come late, and may get ahead of a queue.
test "a crowd whose owners keep leaving follows the rules" (seed: u32) {
  var rng = random.new(Int(seed))
  for _ in 0..10 {
    graph = Graph.new(List.filled_by(module_count, _ => {
      random_modules(edit rng, 2).map(module => module % 6)
    }))

    var world = World.new(graph, List.filled_by(12, _ => [u32(rng.below(module_count))]), 1)
    var step = 0
    while world.threads.any(thread => thread.step is not :done) {
      step += 1
      at = rng.below(min(8 + step / 200, 12))
      if world.threads[at].step is :load(_) | :give(_) and rng.chance(0.9) { continue }
      load_fails = world.threads[at].step is :load(_) and rng.chance(0.3)
      odds = if world.threads[at].step is :load(_) | :give(_) { 0.1 } else { 0.003 }
      world.advance(graph, at, gives_up: rng.chance(odds), load_fails: load_fails)
    }
  }
}

fn random_modules(edit rng: random.Rng, max_count: Int) -> List<ModuleId> {
  List.filled_by(rng.below(max_count + 1), _ => u32(rng.below(module_count)))
}

// The points at which a test can step in, as another thread or a limit could.
type Point =
  | before_find(Text)
  | before_publish_set
  | before_vouch(Text)
  | before_seize(Text)
  | between_changes_of_report

port Interference {
  at(point: Point)
}

// Passes every call on, and tells `Interference` of each point. Provide that first, so that its own
// calls go straight to the real evaluator.
type Watched {}

Watched is Evaluator {
  forward find_solved, has, names, visit, watch, release, keep_source, share_page, publish_leaf
  forward publish_list, reveal_answer, link, dependents_of, holder_of, path_of, statements_of
  forward begin_load, kept
  forward enter, leave, note_failure, offer, drop_offers, wake_waiters, block, resume, give
  forward handovers, revoke, is_outdated, find_merged, keep_merged
  forward note_half_withdrawn, note_stopped, stopped_paths, cross_off, forget_stopped

  fn find(self, shard: Int, key: Key, path: Str) -> (Exported, Notify)? {
    Interference.at(:before_find(path))
    Evaluator.find(shard, key, path)
  }

  fn publish_set(
    self,
    shard: Int,
    module: Handle,
    has_default: Bool,
    set: NameSet,
    cycle: Page?,
    take packed: PackedSource?,
  ) -> Bool? {
    Interference.at(:before_publish_set)
    Evaluator.publish_set(shard, module, has_default, set, cycle, packed)
  }

  fn vouch(self, shard: Int, path: Str, began: Time, seen: Time) -> Bool {
    Interference.at(:before_vouch(path))
    Evaluator.vouch(shard, path, began, seen)
  }

  fn seize(self, shard: Int, key: Key, path: Str, claim: Claim) -> LoadState {
    Interference.at(:before_seize(path))
    Evaluator.seize(shard, key, path, claim)
  }

  fn hold(self, shard: Int, report: ReportId, path: Str) {
    Evaluator.hold(shard, report, path)
    Interference.at(:between_changes_of_report)
  }

  // These three have no point after them, since a limit lets a report act on a claim that it has
  // just taken.
  fn withdraw(self, shard: Int, module: Handle, take source: Frozen<Source>) -> Withdrawn {
    Interference.at(:between_changes_of_report)
    Evaluator.withdraw(shard, module, source)
  }

  fn unload(self, shard: Int, key: Key, path: Str) -> Withdrawn {
    Interference.at(:between_changes_of_report)
    Evaluator.unload(shard, key, path)
  }

  fn reload(self, shard: Int, key: Key, path: Str, take reading: Reading) -> Withdrawn {
    Interference.at(:between_changes_of_report)
    Evaluator.reload(shard, key, path, reading)
  }

  fn announce_withdrawals(self, shard: Int, affected: [Text]) {
    Interference.at(:between_changes_of_report)
    Evaluator.announce_withdrawals(shard, affected)
  }

  fn unlink(self, shard: Int, hash: u32, dependent: Place) {
    Evaluator.unlink(shard, hash, dependent)
    Interference.at(:between_changes_of_report)
  }

  fn end_holds(self, shard: Int, report: ReportId) {
    Evaluator.end_holds(shard, report)
    Interference.at(:between_changes_of_report)
  }
}

// Keeps the core busy for a second whenever a solve ends, so that a deadline can fall between two.
type SlowSolves {}

SlowSolves is Interference {
  fn at(self, point: Point) {
    if point is :before_publish_set { sim.block_core(1s) }
  }
}

const chain_size: ModuleId = 20

// Asks for the head of a chain, where every load and every solve takes a second and never waits.
// All of the loads come first, and the last module needs no solve.
fn settle_slow_chain() fails Canceled {
  with Interference = SlowSolves {}, Evaluator = Watched {} {
    _ = exports_of(path_of(0), (path, edit module) => {
      sim.block_core(1s)
      if module_at(path) + 1 < chain_size { module.reexport_all(path_of(module_at(path) + 1)) }
    })
  }
}

test "a caller that never waits lets other tasks run before every eighth load or solve"
    with Evaluator = new() {
  sim.set_max_delay(0ms)
  start = Clock.monotonic()
  var turns = List<Int>()
  tasks.cancel_when(
    () => while tasks.sleep(0s) is :woke {
      turns.push_unique((Clock.monotonic() - start).seconds())
    },
    () => {
      settle_slow_chain() catch Canceled {} {}
    },
  )

  // The last turn comes when all 39 steps are over.
  expect turns.filter(second => second > 0) == [8, 16, 24, 32, 39]
}

test "a caller that never waits starts no load or solve after its deadline" with Evaluator = new() {
  sim.set_max_delay(0ms)
  steps = each(1..2 * Int(chain_size) - 1)
  start = Clock.monotonic()
  expect tasks.limit_waits(1s * steps - 500ms, settle_slow_chain) fails Canceled {}
  expect (Clock.monotonic() - start).seconds() == steps
}

type Countdown { left: Int }

fn Countdown.tick(edit self) -> Bool {
  @left -= 1
  @left == 0
}

shared port Fuse = Countdown { tick }

// Stops the unit of work that it's in, as a limit would, between two of a report's changes.
type StoppedReports {}

StoppedReports is Interference {
  fn at(self, point: Point) {
    if point is :between_changes_of_report and Fuse.tick() {
      panic("this report is meant to be stopped")
    }
  }
}

type Call = report(List<Text>) | save(List<Text>) | request(Text) | finish(ReportId, List<Text>)

fn Call.make(self) {
  match self {
    :report(changed) => _ = report_changes(changed)
    :save(changed) => _ = saving(changed)
    :request(path) => _ = names_of(path)
    :finish(stopped, changed) => finish_stopped_report(stopped, changed)
  }
}

// Returns false if the call ended first.
fn Call.stop_after(self, changes: Int) -> Bool {
  with Fuse = Countdown { left: changes },
      Interference = StoppedReports {},
      Evaluator = Watched {} {
    tasks.isolated(() => @make()) catch tasks.StopReport(_) { return true }
    false
  }
}

// Module 0 takes 1 and 3, and 1 takes 2. Module 3 takes an hour to load, and after the edit, 0 no
// longer takes it.
fn names_in_version(version: Int) -> List<Text> {
  exports_of(path_of(0), (path, edit module) => match module_at(path) {
    0 => for other in if version == 0 { [u32(1), 3].list() } else { [u32(1)].list() } {
      module.reexport_all(path_of(other))
    }
    1 => module.reexport_all(path_of(2))
    2 => module.declare("v{version}")
    else => _ = tasks.sleep(1h)
  }).names()
}

test "a report that's stopped partway holds nobody up" with Evaluator = new() {
  sim.set_max_delay(0ms)
  sim.allow_panics(1)
  start = Clock.monotonic()
  (changed, changes) = ([path_of(0), path_of(2)], each(1..=14))
  _ = tasks.all(
    () => names_in_version(0),
    () => {
      _ = tasks.sleep(1s)
      expect Call.report(changed).stop_after(changes)
      _ = report_changes(changed)
      expect names_in_version(1) == ["v1"] and Clock.monotonic() - start == 1s
    },
  )

  expect report_changes([path_of(2)]) == [path_of(0), path_of(1), path_of(2)]
}

fn report_or_save(edit rng: random.Rng, changed: [Text]) -> Call {
  if rng.chance(0.5) { :report(changed) } else { :save(changed) }
}

// A report or a save is stopped, and so may be a second try, or a request that's finishing it. Its
// files are then reported or saved, together or one by one.
test "once a stopped call has been made again, no request withdraws an answer" (seed: u32)
    with Evaluator = new(), Files = Folder.new() {
  sim.allow_panics(30)
  var rng = random.new(Int(seed))
  all = Project.random(0, 6).files.keys()
  for round in 0..10 {
    changed = all.filter(_ => round == 0 or rng.chance(0.4))
    edits = Project.random(rng.below(1000), 6)
    for path in changed {
      if round == 0 or rng.chance(0.8) { Files.save(path, edits.files[path]) }
    }

    _ = report_or_save(edit rng, changed).stop_after(1 + rng.below(30))
    for _ in 0..rng.below(3) {
      request = Call.request(all[rng.below(all.size)])
      call = if rng.chance(0.5) { request } else { report_or_save(edit rng, changed) }
      _ = call.stop_after(1 + rng.below([20, 200][rng.below(2)]))
    }

    for part in changed.chunks(1 + rng.below(4)) { report_or_save(edit rng, part).make() }
    expect_requests_withdraw_nothing(edit rng)
  }
}

fn expect_requests_withdraw_nothing(edit rng: random.Rng) {
  project = Files.snapshot()
  var unasked = project.plain_exports().entry_list()
  rng.shuffle(edit unasked)
  for MapEntry { key: path, value: names } in unasked {
    settled = project.files.keys().filter(other => settled_exports_of(other) is not none)
    expect names_of(path) == names and settled_cycle_of(path) == project.plain_cycle_of(path)
    expect settled.filter(other => settled_exports_of(other) is none) == []
  }
}

test "that holds if requests on other threads were under way, and had to finish stopped calls"
    with Evaluator = new(), Files = Folder.new() {
  set_time_limit(120s)
  sim.allow_panics(3)
  seed = each(0..24)
  first = Project.random(seed, 5)
  all = first.files.keys()
  for path, statements in first.files { Files.save(path, statements) }
  simulate(only: [], () => cores.each(4, thread => {
    var rng = random.stream(seed, thread)
    for _ in 0..if thread == 0 { 3 } else { 6 } {
      path = all[rng.below(all.size)]
      if thread > 0 {
        _ = names_of(path)
        continue
      }

      Files.save(path, Project.random(rng.below(1000), 5).files[path])
      call = report_or_save(edit rng, [path, all[rng.below(all.size)]])
      _ = call.stop_after(1 + rng.below(15))
      call.make()
    }
  }))

  var rng = random.new(seed)
  expect_requests_withdraw_nothing(edit rng)
}

fn settle_ring_and_leaf() {
  save_all([("a", [:star("b")]), ("b", [:star("a")]), ("leaf", [])])
  expect names_of("a") == [] and names_of("leaf") == []
}

test "a save that changes nothing lets go of a stopped report, and withdraws nothing more"
    with Evaluator = new(), Files = Folder.new() {
  sim.allow_panics(1)
  settle_ring_and_leaf()
  expect Call.report(["a", "leaf"]).stop_after(each(1..=3))
  expect saving(["a", "leaf"]) == []
  Files.save("app", [:star("a")])
  _ = Files.take_loads()
  expect names_of("app") == [] and Files.take_loads() == ["app"]
}

// The report has twelve steps, so the last choice stops nothing.
test "a save that changes nothing leaves no cycle half withdrawn by a stopped report"
    with Evaluator = new(), Files = Folder.new() {
  sim.allow_panics(1)
  ring: List<Text> = ["a", "b", "c"]
  save_all([("a", [:star("b"), :declare("x")]), ("b", [:star("c")]), ("c", [:star("a")])])
  _ = names_of("a")
  changes = each(1..=13)
  expect Call.report(["a"]).stop_after(changes) == (changes <= 12)

  listed = saving(["a"])
  settled = ring.filter(path => settled_exports_of(path) is not none)
  expect settled == [] or (settled == ring and listed == [])
  for path in ring {
    expect names_of(path) == ["x"] and settled_cycle_of(path) == ring
  }
}

test "a request that was finishing a report leaves no file to report, once that's been made again"
    with Evaluator = new(), Files = Folder.new() {
  sim.allow_panics(2)
  settle_ring_and_leaf()
  expect Call.report(["a", "leaf"]).stop_after(1)
  stopped = Evaluator.holder_of(key_of("a").shard, "a") else panic("the report holds its file")
  _ = report_changes(["a", "leaf"])
  expect Call.finish(stopped, ["a", "leaf"]).stop_after(each(1..=5))
  expect names_of("leaf") == [] and names_of("a") == [] and settled_exports_of("leaf") is not none
}

test "a request doesn't start over for a file that it doesn't need, even if the report is stopped"
    with Evaluator = new(), Files = Folder.new() {
  sim.allow_panics(1)
  settle_ring_and_leaf()
  (workers, changes) = (Evaluator.enter.calls.size, each(1..=12))
  _ = exports_of("app", (path, edit module) => {
    if path != "app" { return }
    _ = Call.report(["a"]).stop_after(changes)
    module.reexport_all("leaf")
  })

  expect Evaluator.enter.calls.size == workers + 1
}

test "nobody waits for a load that a stopped call has thrown away, once it's been made again"
    with Evaluator = new(), Files = Folder.new() {
  sim.set_max_delay(0ms)
  sim.allow_panics(1)
  save_all([("app", [:star("a")]), ("other", [:star("a")]), ("a", [:declare("old")])])
  (call, changes) = (each(Call.report(["a"]), Call.save(["a"])), each(1..=12))

  // A second save finds "a" unloaded and reports nothing, so "app" may stay with its first caller.
  waiting: List<Text> = if call is :save(_) { ["other", "a"] } else { ["app", "other", "a"] }
  start = Clock.monotonic()
  _ = tasks.all(
    () => exports_of("app", (path, edit module) => {
      files.load(path, edit module)
      if path == "a" { _ = tasks.sleep(1h) }
    }),
    () => tasks.map(waiting, wanted => {
      _ = tasks.sleep(1s)
      expect names_of(wanted) == ["new"] and Clock.monotonic() - start == 2s
    }),
    () => {
      _ = tasks.sleep(2s)
      Files.save("a", [:declare("new")])
      _ = call.stop_after(changes)
      call.make()
    },
  )
}

// Takes a new worker's steps by hand, up to the first that passes a test. It never has to wait.
fn work_until(graph: Graph, goal: ModuleId, stops: fn(Step) -> Bool) -> Step {
  var worker = Worker.new(), step = Step.choose
  goals = [path_of(goal)]
  Evaluator.enter(hub_shard, worker.id)
  while not stops(step) { step = worker.step_in(graph, step, goals) }
  Evaluator.leave(hub_shard, worker.id)
  step
}

test "nothing is linked to or from a module that a report holds" with Evaluator = new() {
  (report, held) = (Notify.new(), path_of(each(0, 1)))
  Evaluator.hold(key_of(held).shard, report, held)
  expect work_until(Graph.new([[1], []]), 0, step => step is :pause(_) | :done) == :pause(report)
  expect Evaluator.dependents_of(key_of(path_of(1)).shard, key_of(path_of(1)).hash) == []
}

// Just before a reader asks for module 0, that's edited to have no dependencies, and settles.
type EditedMeanwhile {}

EditedMeanwhile is Interference {
  fn at(self, point: Point) {
    if point != :before_find(path_of(0)) { return }
    expect report_changes([path_of(0)]) == []

    // This can't wait, as `take_step` might, so it calls the steps themselves.
    var worker = Worker.new()
    goals = [path_of(0)]
    :load(module) = worker.choose(goals) else panic("the module has been unloaded")
    expect worker.finish_load(module, declaring("name0"), goals) is :choose
    expect worker.choose(goals) is :solve and worker.solve() is :choose
  }
}

test "a staged answer doesn't show because its cycle's first module has a later one"
    with Evaluator = new() {
  _ = work_until(Graph.new([[1], [0]]), 0, step => step is :reveal_next)
  with Interference = EditedMeanwhile {}, Evaluator = Watched {} {
    expect settled_exports_of(path_of(1)) is none
  }

  expect settled_exports_of(path_of(0))?.names() == ["name0"]
}

test "a link from statements that have gone withdraws nothing, and is removed"
    with Evaluator = new() {
  _ = work_until(Graph.new([[1], []]), 0, step => step is :done)
  (real, gone) = (key_of(path_of(1)), key_of(path_of(2)))
  [place] = Evaluator.dependents_of(real.shard, real.hash) else panic("there's one dependent")
  var earlier = Source.new()
  earlier.add_star(path_of(2))
  _ = Evaluator.link(gone.shard, place, Frozen.of(earlier), 0)
  expect report_changes([path_of(2)]) == [] and Evaluator.dependents_of(gone.shard, gone.hash) == []
  expect report_changes([path_of(1)]) == [path_of(0), path_of(1)]
}

fn declaring(name: Str) -> Source {
  var source = Source.new()
  source.declare(name)
  source
}

// Just before a save vouches for a file's statements, one that began earlier replaces them.
type EarlierSave { began: Time }

EarlierSave is Interference {
  fn at(self, point: Point) {
    :before_vouch(path) = point else return
    reading = Reading { source: Frozen.of(declaring("undone")), began: @began }
    key = key_of(path)
    _ = make_report(Attempt.new([path]), _ => Evaluator.reload(key.shard, key, path, reading))
  }
}

test "a save compares again if an earlier one replaces the statements that it found the same"
    with Evaluator = new() {
  path = path_of(0)
  _ = work_until(Graph.new([[]]), 0, step => step is :done)
  key = key_of(path)
  :began(earlier) = Evaluator.begin_load(key.shard, key, path) else panic("it's loaded")
  with Interference = EarlierSave { began: earlier }, Evaluator = Watched {} {
    _ = report_saves([path], (_, edit module) => module.declare("name0"))
  }

  expect exports_of(path, (_, edit _module) => panic("nothing is loaded")).names() == ["name0"]
}

// Just before a save seizes module 0, that module's load ends.
type EndingLoad { module: Handle }

EndingLoad is Interference {
  fn at(self, point: Point) {
    if point != :before_seize(path_of(0)) { return }
    _ = Evaluator.publish_leaf(@module.shard, @module, false, declaring("old").declared)
  }
}

test "a load that ends just before it would be thrown away is compared instead"
    with Evaluator = new() {
  (name, saved) = (each("old", "new"), [path_of(0), path_of(1)])
  graph = Graph.new([[], []])
  :load(loading) = work_until(graph, 0, step => step is :load(_)) else panic("it stops there")
  :load(other) = work_until(graph, 1, step => step is :load(_)) else panic("it stops there")
  var loads = List<Text>()
  with Interference = EndingLoad { module: loading }, Evaluator = Watched {} {
    withdrawn = report_saves(saved, (path, edit module) => {
      loads.push(path)
      module.declare(name)

      // The other load has been thrown away, and one that begins now is left alone.
      expect Evaluator.publish_leaf(other.shard, other, false, NameList.new()) is none
      _ = work_until(graph, 1, step => step is :done)
    })

    expect withdrawn == if name == "new" { [path_of(0)] } else { [] }
  }

  expect loads == [path_of(0)] and settled_exports_of(path_of(1)) is not none
}
