// All that an evaluator's threads share. Each method runs under one lock, so it only keeps the
// books. Loading and solving are handed out as work, which a thread does with the lock released.

part of reexports

type Work = load(Text) | solve(List<Member>) | done

// A module's source is dropped once it has an answer. `position` is its place in the job that's
// being handed out.
data Loaded { source: Frozen<Source>, dependencies: List<ModuleId>, position: u32 = 0 }
type Entry = unloaded | loaded(Loaded) | settled(Answer)

pub locked type State {
  identity: Notify,  // Nothing waits on this. It only differs from every other evaluator's.
  scheduler: Scheduler,
  paths: TextTable,  // A path's number is its ModuleId.
  names: TextTable,  // A name's number is its Name.
  entries: List<Entry> = [],
  wakers: List<Notify> = [],  // One for each WorkerId.
}

fn State.new() -> State {
  var names = TextTable.new(), first = Batch.new()
  first.add("default")  // It comes first, to be solver.default_name.
  _ = names.add_all(first)
  State { identity: Notify.new(), scheduler: Scheduler.new(), paths: TextTable.new(), names }
}

// Other packages can provide this port, but can't call it.
port Evaluator {
  // Returns a module's answer if it has settled, and which evaluator its numbers belong to.
  find(path: Str) -> (Answer, Notify)?

  // These return none if this isn't the evaluator with that identity, and so can't read the names.
  has_name(identity: Notify, answer: Answer, name: Str) -> Bool?
  spell(identity: Notify, names: [Name]) -> List<Text>?

  // Returns the paths of the modules that are in one job with a module that has been requested.
  job_paths(path: Str) -> List<Text>
  handovers() -> Int

  // Adds a worker for some modules. Whenever it's given no work, it has to wait on the Notify.
  enter(paths: Batch) -> (WorkerId, Notify)
  leave(worker: WorkerId)

  // These return a worker's next piece of work, or none if it has to wait. A whole job's answers
  // are published in one call, so nobody can see some of them without the rest.
  next(worker: WorkerId) -> Work?
  finish_load(worker: WorkerId, edit module: Module) -> Work?
  finish_solve(worker: WorkerId, take answers: List<Answer>) -> Work?
}

pub State is Evaluator {
  fn find(self, path: Str) -> (Answer, Notify)? {
    :settled(answer) = @entries[try @paths.number_of(path)] else return none
    (answer, @identity)
  }

  fn has_name(self, identity: Notify, answer: Answer, name: Str) -> Bool? {
    if identity != @identity { return none }
    @names.number_of(name) is some(number) and answer.has(number)
  }

  fn spell(self, identity: Notify, names: [Name]) -> List<Text>? {
    if identity != @identity { return none }
    names.map(name => copy @names.text_of(name))
  }

  fn job_paths(self, path: Str) -> List<Text> {
    module = @paths.number_of(path) else panic("the module has been requested")
    @scheduler.members(module).map(member => copy @paths.text_of(member))
  }

  fn handovers(self) -> Int { @scheduler.handovers }

  fn enter(edit self, paths: Batch) -> (WorkerId, Notify) uses tasks {
    worker = @scheduler.enter(@add_modules(paths))
    if worker == @wakers.size { @wakers.push(Notify.new()) }
    (worker, @wakers[worker])
  }

  fn leave(edit self, worker: WorkerId) uses tasks {
    @scheduler.leave(worker)
    @wake_workers()
  }

  fn next(edit self, worker: WorkerId) -> Work? uses tasks { @next_work(worker) }

  fn finish_load(edit self, worker: WorkerId, edit module: Module) -> Work? uses tasks {
    dependencies = @add_modules(module.paths)
    var source = replace(edit module.source, Source {})
    source.renumber(@names.add_all(module.names))
    loaded = @scheduler.finish_load(worker, dependencies)
    @entries[loaded] = :loaded(Loaded { source: Frozen.of(source), dependencies })
    @next_work(worker)
  }

  fn finish_solve(edit self, worker: WorkerId, take answers: List<Answer>) -> Work? uses tasks {
    job = @scheduler.job_to_solve(worker)
    for at, answer in take answers { @entries[job[at]] = :settled(answer) }
    @scheduler.finish_solve(worker)
    @next_work(worker)
  }
}

fn State.next_work(edit self, worker: WorkerId) -> Work? {
  step = @scheduler.next(worker)
  @wake_workers()
  match step {
    :load(module) => :load(copy @paths.text_of(module))
    :solve => :solve(@gather_job(worker))
    :done => :done
    :wait => none
  }
}

fn State.add_modules(edit self, paths: Batch) -> List<ModuleId> {
  modules = @paths.add_all(paths)
  while @entries.size < @paths.size() {
    @entries.push(:unloaded)
    @scheduler.add_module()
  }

  modules
}

fn State.wake_workers(edit self) {
  while @scheduler.next_to_wake() is some(worker) { @wakers[worker].wake_all() }
}

// The sources stay here too, so nothing is lost if the worker is stopped while it solves.
fn State.gather_job(edit self, worker: WorkerId) -> List<Member> {
  job = @scheduler.job_to_solve(worker)
  for position, module in job {
    if edit @entries[module] is :loaded(loaded) { loaded.position = u32(position) }
  }

  job.map(module => {
    :loaded(loaded) = @entries[module] else panic("a job's modules are loaded")
    Member { source: loaded.source, inputs: loaded.dependencies.map(other => @input_from(other)) }
  })
}

fn State.input_from(self, dependency: ModuleId) -> Input {
  match @entries[dependency] {
    :settled(answer) => :settled(answer)
    :loaded(loaded) => :member(loaded.position)
    :unloaded => panic("a job's dependencies have settled or are in it")
  }
}
