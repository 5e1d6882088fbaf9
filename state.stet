// All that an evaluator's threads share. Each method runs under one lock, so it only keeps the
// books. Loading and solving are handed out as work, which a thread does with the lock released.

part of reexports

type Work = load(Text) | solve(List<Member>, List<Page>) | done

// A module's source is dropped once it has an answer. `position` is its place in the job that's
// being handed out.
data Loaded { source: Frozen<Source>, dependencies: List<ModuleId>, position: u32 = 0 }
type Entry = unloaded | loaded(Loaded) | settled(Settled)
type Settled = list(Bool, Page, Size) | set(Bool, NameSet)

fn to_settled(answer: Answer) -> Settled {
  match answer.others {
    :list(list) => :list(answer.has_default, Frozen.of(list.text), list.count)
    :set(set) => :set(answer.has_default, set)
  }
}

pub locked type State {
  identity: Notify,  // Nothing waits on this. It only differs from every other evaluator's.
  scheduler: Scheduler,
  paths: TextTable,  // A path's number is its ModuleId.
  entries: List<Entry> = [],
  wakers: List<Notify> = [],  // One for each WorkerId.
}

fn State.new() -> State {
  State { identity: Notify.new(), scheduler: Scheduler.new(), paths: TextTable.new() }
}

// Other packages can provide this port, but can't call it.
port Evaluator {
  // Returns a module's answer if it has settled, and which evaluator its numbers belong to.
  find(path: Str) -> (Settled, Notify)?

  has_identity(identity: Notify) -> Bool

  // Returns the paths of the modules that are in one job with a module that has been requested.
  job_paths(path: Str) -> List<Text>
  handovers() -> Int

  // Adds a worker for some modules. Whenever it's given no work, it has to wait on the Notify.
  enter(paths: Batch) -> (WorkerId, Notify)
  leave(worker: WorkerId)

  // These return a worker's next piece of work, or none if it has to wait. A whole job's answers
  // are published in one call, so nobody can see some of them without the rest.
  next(worker: WorkerId) -> Work?
  finish_load(worker: WorkerId, take source: Frozen<Source>, paths: Batch) -> Work?
  finish_solve(worker: WorkerId, take answers: List<Settled>) -> Work?
}

pub State is Evaluator {
  fn find(self, path: Str) -> (Settled, Notify)? {
    :settled(answer) = @entries[try @paths.number_of(path)] else return none
    (answer, @identity)
  }

  fn has_identity(self, identity: Notify) -> Bool { identity == @identity }

  fn job_paths(self, path: Str) -> List<Text> {
    module = @paths.number_of(path) else panic("the module has been requested")
    @scheduler.members(module).map(member => copy @paths.text_of(member))
  }

  fn handovers(self) -> Int { @scheduler.handovers }

  fn enter(edit self, paths: Batch) -> (WorkerId, Notify) uses tasks {
    worker = @scheduler.enter(@add_modules(paths))
    if worker == @wakers.size { @wakers.push(Notify.new()) }
    (worker, @wakers[worker])
  }

  fn leave(edit self, worker: WorkerId) uses tasks {
    @scheduler.leave(worker)
    @wake_workers()
  }

  fn next(edit self, worker: WorkerId) -> Work? uses tasks { @next_work(worker) }

  fn finish_load(edit self, worker: WorkerId, take source: Frozen<Source>, paths: Batch) -> Work?
      uses tasks {
    dependencies = @add_modules(paths)
    loaded = @scheduler.finish_load(worker, dependencies)
    @entries[loaded] = :loaded(Loaded { source, dependencies })
    @next_work(worker)
  }

  fn finish_solve(edit self, worker: WorkerId, take answers: List<Settled>) -> Work? uses tasks {
    job = @scheduler.job_to_solve(worker)
    for at, answer in take answers { @entries[job[at]] = :settled(answer) }
    @scheduler.finish_solve(worker)
    @next_work(worker)
  }
}

fn State.next_work(edit self, worker: WorkerId) -> Work? {
  step = @scheduler.next(worker)
  @wake_workers()
  match step {
    :load(module) => :load(copy @paths.text_of(module))
    :solve => @gather_job(worker)
    :done => :done
    :wait => none
  }
}

fn State.add_modules(edit self, paths: Batch) -> List<ModuleId> {
  modules = @paths.add_all(paths)
  while @entries.size < @paths.size() {
    @entries.push(:unloaded)
    @scheduler.add_module()
  }

  modules
}

fn State.wake_workers(edit self) {
  while @scheduler.next_to_wake() is some(worker) { @wakers[worker].wake_all() }
}

// The sources stay here too, so nothing is lost if the worker is stopped while it solves.
fn State.gather_job(edit self, worker: WorkerId) -> Work {
  job = @scheduler.job_to_solve(worker)
  for position, module in job {
    if edit @entries[module] is :loaded(loaded) { loaded.position = u32(position) }
  }

  var pages = List<Page>()
  members = job.map(module => {
    :loaded(loaded) = @entries[module] else panic("a job's modules are loaded")
    inputs = loaded.dependencies.map(other => @input_from(other, edit pages))
    Member { id: module, source: loaded.source, inputs }
  })

  :solve(members, pages)
}

fn State.input_from(self, dependency: ModuleId, edit pages: List<Page>) -> Input {
  match @entries[dependency] {
    :settled(:list(has_default, page, count)) => {
      pages.push(page)
      :list(has_default, StoredList { page: pages.size - 1, start: 0, count })
    }
    :settled(:set(has_default, set)) => :set(has_default, set)
    :loaded(loaded) => :member(loaded.position)
    :unloaded => panic("a job's dependencies have settled or are in it")
  }
}
