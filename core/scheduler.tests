// These tests drive the scheduler as threads would, one call at a time, and judge each step that
// it gives against the plain graph.

import random

// Each module's dependencies.
type Imports = List<List<ModuleId>>

// Returns, for each pair of modules, whether the first is the second or depends on it.
fn reachability(imports: Imports) -> List<List<Bool>> {
  var reaches = List.filled_by(imports.size, from => {
    List.filled_by(imports.size, to => from == to or imports[from].has(u32(to)))
  })

  for via in 0..imports.size {
    for from in 0..imports.size {
      for to in 0..imports.size {
        if reaches[from][via] and reaches[via][to] { reaches[from][to] = true }
      }
    }
  }

  reaches
}

data Project { imports: Imports, reaches: List<List<Bool>> }

fn Project.new(imports: Imports) -> Project { Project { imports, reaches: reachability(imports) } }

fn Project.cycle_of(self, module: ModuleId) -> List<ModuleId> {
  List.filled_by(@imports.size, u32)
    .filter(other => @reaches[module][other] and @reaches[other][module])
}

type Activity = unstarted | ready | loading(ModuleId) | solving(List<ModuleId>) | asleep | finished

data Thread { goals: List<ModuleId>, worker: WorkerId = 0, activity: Activity = :unstarted }

fn Thread.needs(self, project: Project, module: ModuleId) -> Bool {
  @goals.any(goal => project.reaches[goal][module])
}

fn Thread.can_move(self) -> Bool { @activity is not (:asleep | :finished) }

data World { scheduler: Scheduler, threads: List<Thread>, loaded: List<Bool>, solved: List<Bool> }

fn World.new(project: Project, requests: [List<ModuleId>]) -> World {
  var scheduler = Scheduler.new()
  for _ in project.imports { scheduler.add_module() }
  nothing = List.filled(project.imports.size, false)
  World {
    scheduler,
    threads: requests.map(goals => Thread { goals }),
    loaded: nothing,
    solved: nothing,
  }
}

// Has one thread end what it's doing, and ask for its next step.
fn World.advance(edit self, project: Project, at: Int) {
  match @threads[at].activity {
    :unstarted => @threads[at].worker = @scheduler.enter(@threads[at].goals)
    :loading(module) => {
      expect not replace(edit @loaded[module], true)
      expect @scheduler.finish_load(@threads[at].worker, project.imports[module]) == module
    }
    :solving(job) => {
      expect @scheduler.job_to_solve(@threads[at].worker) == job
      for module in job { expect not replace(edit @solved[module], true) }
      @scheduler.finish_solve(@threads[at].worker)
    }
    :ready | :asleep => {}
    :finished => return
  }

  @threads[at].activity = @next_activity(project, copy @threads[at])
  @wake_threads()
  @expect_nobody_is_held_up(project)
}

// Has a thread give up, as it does when its load fails, or it panics or is canceled.
fn World.abandon(edit self, project: Project, at: Int) {
  if @threads[at].activity is :unstarted | :finished { return }
  @scheduler.leave(@threads[at].worker)
  @threads[at].activity = :finished
  @wake_threads()
  @expect_nobody_is_held_up(project)
}

fn World.next_activity(edit self, project: Project, thread: Thread) -> Activity {
  match @scheduler.next(thread.worker) {
    :load(module) => {
      expect thread.needs(project, module)
      for frame in @scheduler.workers[thread.worker].stack {
        expect project.reaches[frame.leader][module]
      }

      :loading(module)
    }
    :solve => {
      job = @scheduler.job_to_solve(thread.worker)
      expect job.sorted() == project.cycle_of(job[0])
      for module in job {
        expect project.imports[module].all(other => job.has(other) or @solved[other])
      }

      :solving(job)
    }
    :wait => :asleep
    :done => {
      expect thread.goals.all(goal => project.cycle_of(goal).all(module => @solved[module]))
      @scheduler.leave(thread.worker)
      :finished
    }
  }
}

fn World.wake_threads(edit self) {
  while @scheduler.next_to_wake() is some(worker) {
    for edit thread in @threads {
      if thread.worker == worker and thread.activity is :asleep { thread.activity = :ready }
    }
  }
}

// A thread may only be left asleep for work that its goals depend on. This also finds a deadlock.
fn World.expect_nobody_is_held_up(self, project: Project) {
  if @threads.any(thread => thread.activity is :ready) { return }
  for sleeper in @threads {
    if sleeper.activity is not :asleep { continue }
    expect @threads.any(thread => match thread.activity {
      :loading(module) => sleeper.needs(project, module)
      :solving(job) => sleeper.needs(project, job[0])
      else => false
    })
  }
}

// Tries every order of the threads' steps, with the first thread giving up at any point or never.
// Returns whether any order had a handover.
fn explore(imports: Imports, requests: [List<ModuleId>]) -> Bool {
  project = Project.new(imports)
  var seen = Set<World>(), todo: List<World> = [World.new(project, requests)], has_handover = false
  while todo.pop() is some(world) {
    has_handover = has_handover or world.scheduler.handovers > 0
    for at, thread in world.threads {
      if not thread.can_move() { continue }
      var next = copy world
      next.advance(project, at)
      if seen.add(next) { todo.push(next) }
    }

    var deserted = copy world
    deserted.abandon(project, 0)
    if seen.add(deserted) { todo.push(deserted) }
  }

  has_handover
}

test "two threads finish every graph of three modules, in every order" {
  edges = each(0..512)
  imports = List.filled_by(3, from => {
    [u32(0), 1, 2].filter(to => (edges >> (3 * from + Int(to))) % 2 == 1)
  })

  _ = explore(imports, [[0], [0]])
  _ = explore(imports, [[0], [1]])
  _ = explore(imports, [[0, 1, 2], [0, 1, 2]])
}

test "three threads that wait in a ring hand it to one" {
  expect explore([[1], [2], [0]], [[0], [1], [2]])
}

test "modules that only lead into a cycle stay out of it" {
  expect explore([[2], [3], [3], [2, 4], []], [[0], [1]])
}

test "two cycles that share a module become one job" {
  expect explore([[1], [0, 2], [1]], [[0], [1], [2]])
}

test "a wait that isn't on a cycle merges nothing" {
  expect not explore([[1, 2], [3], [3], []], [[0], [1], [2]])
}

test "a helper can be on a cycle, and have its jobs taken while it loads" {
  expect explore([[1, 2, 3], [0, 4], [], [1], []], [[0], [1], [1]])
}

const module_count = 9

// Runs five threads on a random graph, in a random order. A thread may give up, and a sleeper may
// be woken for no reason.
test "any order of five threads follows the rules" (seed: u32) {
  var rng = random.new(Int(seed))
  for _ in 0..10 {
    project = Project.new(List.filled_by(module_count, _ => random_modules(edit rng, 3)))
    var world = World.new(project, List.filled_by(5, _ => random_modules(edit rng, 3)))
    for _ in 0..2000 {
      at = rng.below(5)
      if rng.below(40) == 0 { world.abandon(project, at) } else { world.advance(project, at) }
    }

    expect world.threads.all(thread => thread.activity is :finished)
  }
}

fn random_modules(edit rng: random.Rng, max_count: Int) -> List<ModuleId> {
  List.filled_by(rng.below(max_count + 1), _ => u32(rng.below(module_count)))
}
