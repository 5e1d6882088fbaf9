// The helpers that the parts' tests share, and a test of reading an answer. All of those reach
// inside the evaluator, while the tests in tests/ go through its public calls.

import ./test/support/projects { Missing, Project, Statement }

type ModuleId = u32

// Each module's dependencies.
type Imports = List<List<ModuleId>>

// A project whose modules are numbered. Each declares one name, and has `export *` for each of its
// dependencies. `reaches` says, for each pair, whether the first is the second or depends on it.
data Graph { imports: Imports, project: Project, reaches: List<List<Bool>> }

fn Graph.new(imports: Imports) -> Graph {
  project = Project.of(List.filled_by(imports.size, module => {
    stars = imports[module].map(other => Statement.star(paths[other]))
    (paths[module], stars + [:declare("name{module}")])
  }))

  reaches = paths[..imports.size].map(from => {
    reached = project.reached_from(from)
    paths[..imports.size].map(to => reached.has(to))
  })

  Graph { imports, project, reaches }
}

// Module n is in a folder that belongs to shard n + 1.
const paths: List<Text> = List.filled_by(20, module => {
  List
      .filled_by(2000, folder => "{module}/{folder}/m")
      .first_where(path => key_of(path).shard == module + 1)
    else panic("every shard gets a folder")
})

fn path_of(module: ModuleId) -> Text { paths[module] }

fn module_at(path: Str) -> ModuleId { u32(path.cut('/').0.to_int() else panic("it has a number")) }

// Has a worker take a step that doesn't wait. If that's a load that fails, the worker is done.
fn Worker.step_in(
  edit self,
  graph: Graph,
  step: Step,
  goals: [Text],
  load_fails: Bool = false,
) -> Step {
  var caller = Caller {}
  @take_step(step, goals, edit caller, (path, edit module) => {
    if load_fails { fail Missing { path } }
    graph.project.load(path, edit module)
  }) catch failure {
    expect load_fails and failure is Missing(_)
    :done
  }
}

// Takes a new worker's steps by hand, up to the first that passes a test. It never has to wait.
fn work_until(graph: Graph, goal: ModuleId, stops: fn(Step) -> Bool) -> Step {
  var worker = Worker.new(), step = Step.choose
  goals = [path_of(goal)]
  Evaluator.enter(hub_shard, worker.id)
  while not stops(step) { step = worker.step_in(graph, step, goals) }
  Evaluator.leave(hub_shard, worker.id)
  step
}

fn declaring(name: Str) -> Source {
  var source = Source.new()
  source.declare(name)
  source
}

// The points at which a test can step in, as another thread or a limit could.
type Point =
  | before_find(Text)
  | before_publish_set
  | before_vouch(Text)
  | before_seize(Text)
  | between_changes_of_report

port Interference {
  at(point: Point)
}

// Passes every call on, and tells `Interference` of each point. Provide that first, so that its own
// calls go straight to the real evaluator.
type Watched {}

Watched is Evaluator {
  forward find_solved, has, names, visit, watch, release, keep_source, share_page, publish_leaf
  forward publish_list, reveal_answer, link, dependents_of, holder_of, path_of, statements_of
  forward begin_load, kept
  forward enter, leave, note_failure, offer, drop_offers, wake_waiters, block, resume, give
  forward handovers, revoke, is_outdated, find_merged, keep_merged
  forward note_half_withdrawn, note_stopped, stopped_paths, cross_off, forget_stopped

  fn find(self, shard: Int, key: Key, path: Str) -> (Exported, Notify)? {
    Interference.at(:before_find(path))
    Evaluator.find(shard, key, path)
  }

  fn publish_set(
    self,
    shard: Int,
    module: Handle,
    has_default: Bool,
    set: NameSet,
    cycle: Page?,
    take packed: PackedSource?,
  ) -> Bool? {
    Interference.at(:before_publish_set)
    Evaluator.publish_set(shard, module, has_default, set, cycle, packed)
  }

  fn vouch(self, shard: Int, path: Str, began: Time, seen: Time) -> Bool {
    Interference.at(:before_vouch(path))
    Evaluator.vouch(shard, path, began, seen)
  }

  fn seize(self, shard: Int, key: Key, path: Str, claim: Claim) -> LoadState {
    Interference.at(:before_seize(path))
    Evaluator.seize(shard, key, path, claim)
  }

  fn hold(self, shard: Int, report: ReportId, path: Str) {
    Evaluator.hold(shard, report, path)
    Interference.at(:between_changes_of_report)
  }

  // These three have no point after them, since a limit lets a report act on a claim that it has
  // just taken.
  fn withdraw(self, shard: Int, module: Handle, take source: Frozen<Source>) -> Withdrawn {
    Interference.at(:between_changes_of_report)
    Evaluator.withdraw(shard, module, source)
  }

  fn unload(self, shard: Int, key: Key, path: Str) -> Withdrawn {
    Interference.at(:between_changes_of_report)
    Evaluator.unload(shard, key, path)
  }

  fn reload(self, shard: Int, key: Key, path: Str, take reading: Reading) -> Withdrawn {
    Interference.at(:between_changes_of_report)
    Evaluator.reload(shard, key, path, reading)
  }

  fn announce_withdrawals(self, shard: Int, affected: [Text]) {
    Interference.at(:between_changes_of_report)
    Evaluator.announce_withdrawals(shard, affected)
  }

  fn unlink(self, shard: Int, hash: u32, dependent: Place) {
    Evaluator.unlink(shard, hash, dependent)
    Interference.at(:between_changes_of_report)
  }

  fn end_holds(self, shard: Int, report: ReportId) {
    Evaluator.end_holds(shard, report)
    Interference.at(:between_changes_of_report)
  }
}

// Just before a reader asks for module 0, that's edited to have no dependencies, and settles.
type EditedMeanwhile {}

EditedMeanwhile is Interference {
  fn at(self, point: Point) {
    if point != :before_find(path_of(0)) { return }
    expect report_changes([path_of(0)]) == []

    // This can't wait, as `take_step` might, so it calls the steps themselves.
    var worker = Worker.new()
    goals = [path_of(0)]
    :load(module) = worker.choose(goals) else panic("the module has been unloaded")
    expect worker.finish_load(module, declaring("name0"), goals) is :choose
    expect worker.choose(goals) is :solve and worker.solve() is :choose
  }
}

test "a staged answer doesn't show because its cycle's first module has a later one"
    with Evaluator = new() {
  _ = work_until(Graph.new([[1], [0]]), 0, step => step is :reveal_next)
  with Interference = EditedMeanwhile {}, Evaluator = Watched {} {
    expect settled_exports_of(path_of(1)) is none
  }

  expect settled_exports_of(path_of(0))?.names() == ["name0"]
}
