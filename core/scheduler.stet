// Decides which worker loads and solves which modules, and who waits for whom. A worker is one
// call in progress, on any thread. This is plain state, which the evaluator keeps under its lock,
// and it knows nothing about names.
//
// Every loaded module is in a job, at first by itself. A worker claims a job by pushing it on its
// stack, and each job there depends on the one above it. So a job that needs one lower in the same
// stack has found a cycle, and so has a worker whose wait would lead back to its own stack. Either
// way, the jobs on the cycle become one. A job is solved when all that it needs from outside has
// settled, which makes it exactly a strongly connected component.

pub type ModuleId = u32
pub type WorkerId = u32

// What a worker has to do next. After `wait`, it asks again once it's woken.
pub type Step = load(ModuleId) | solve | wait | done

type Stage = unloaded | loading | loaded | settled

data Claim { worker: WorkerId, depth: u32 }

// One module of each job is its leader, and holds the fields after `leader` for the whole job.
type Node {
  stage: Stage = :unloaded,
  leader: ModuleId,
  owner: Claim? = none,
  followers: List<ModuleId> = [],
  needs: List<ModuleId> = [],  // Dependencies not yet seen to be settled or in this job.
  waiters: List<WorkerId> = [],
}

type Worker {
  goal: ModuleId,
  stack: List<ModuleId> = [],  // The leaders of the jobs that it has claimed.
  loading: ModuleId? = none,
  // The module that it's blocked on. Following these from owner to owner never goes in a circle.
  awaited: ModuleId? = none,
  is_asleep: Bool = false,
}

pub type Scheduler {
  nodes: List<Node> = [],
  workers: List<Worker> = [],
  vacant_workers: List<WorkerId> = [],
  to_wake: List<WorkerId> = [],
  // How many times waits have formed a cycle, which one worker then took over.
  pub readonly handovers: Int = 0,
}

pub fn Scheduler.new() -> Scheduler { Scheduler {} }

// Adds a module, which has the next id.
pub fn Scheduler.add_module(edit self) { @nodes.push(Node { leader: u32(@nodes.size) }) }

// Returns the modules that are in a job with this one, and this one too.
pub fn Scheduler.members(self, module: ModuleId) -> List<ModuleId> {
  leader = @nodes[module].leader
  [leader] + @nodes[leader].followers
}

// Returns a sleeping worker that has to be woken. Call it until there are none, after each change.
pub fn Scheduler.next_to_wake(edit self) -> WorkerId? { @to_wake.pop() }

// Adds a worker that's done when `goal` has settled. It may get the id of one that has left.
pub fn Scheduler.enter(edit self, goal: ModuleId) -> WorkerId {
  if @vacant_workers.pop() is some(worker) {
    @workers[worker] = Worker { goal }
    return worker
  }

  @workers.push(Worker { goal })
  u32(@workers.size - 1)
}

// Removes a worker, whatever it was doing. Its jobs keep what they've loaded and merged, and
// whoever needs one next claims it and goes on from there.
pub fn Scheduler.leave(edit self, worker: WorkerId) {
  if @workers[worker].loading.take() is some(module) {
    @nodes[module].stage = :unloaded
    @wake_waiters(module)
  }

  while @workers[worker].stack.pop() is some(leader) {
    @nodes[leader].owner = none
    @wake_waiters(leader)
  }

  @vacant_workers.push(worker)
}

// Returns a worker's next step. It has to finish a load or a solve before it asks again.
pub fn Scheduler.next(edit self, worker: WorkerId) -> Step {
  @workers[worker].awaited = none
  @workers[worker].is_asleep = false
  loop {
    target = @next_target(worker) else {
      return if @workers[worker].stack.is_empty() { :done } else { :solve }
    }

    if @nodes[target].stage is :unloaded { return @start_load(worker, target) }
    if @nodes[target].stage is :loaded and @owner_of(target) is none {
      @claim_job(worker, @nodes[target].leader)
    } else if @leads_back_to(worker, target) {
      @merge_cycle(worker, target)
    } else {
      return @wait_for(worker, target)
    }
  }
}

// Ends a `load` step, and returns its module. That's then free, for this worker's next step to
// claim.
pub fn Scheduler.finish_load(edit self, worker: WorkerId, dependencies: [ModuleId]) -> ModuleId {
  module = @workers[worker].loading.take() else panic("only a worker that's loading can finish")
  @nodes[module].stage = :loaded
  @nodes[module].needs = dependencies.reversed()
  @wake_waiters(module)
  module
}

// Returns the modules of a worker's `solve` step.
pub fn Scheduler.job_to_solve(self, worker: WorkerId) -> List<ModuleId> {
  @members(@workers[worker].stack.last() else panic("a worker that's solving has a job"))
}

// Ends a `solve` step. All of the job's modules settle at once.
pub fn Scheduler.finish_solve(edit self, worker: WorkerId) {
  leader = @workers[worker].stack.pop() else panic("a worker that's solving has a job")
  for at in 0..@nodes[leader].followers.size {
    @nodes[@nodes[leader].followers[at]].stage = :settled
  }

  @nodes[leader].stage = :settled
  @nodes[leader].owner = none
  @nodes[leader].needs = []
  @wake_waiters(leader)
}

fn Scheduler.owner_of(self, module: ModuleId) -> Claim? { @nodes[@nodes[module].leader].owner }

// Returns an unsettled module that the worker's top job needs, or with no job, its goal.
fn Scheduler.next_target(edit self, worker: WorkerId) -> ModuleId? {
  top = @workers[worker].stack.last() else {
    goal = @workers[worker].goal
    return if @nodes[goal].stage is :settled { none } else { goal }
  }

  while @nodes[top].needs.last() is some(need) {
    if @nodes[need].stage is not :settled and @nodes[need].leader != top { return need }
    @nodes[top].needs.pop()
  }

  none
}

fn Scheduler.start_load(edit self, worker: WorkerId, module: ModuleId) -> Step {
  @nodes[module].stage = :loading
  @workers[worker].loading = module
  :load(module)
}

fn Scheduler.claim_job(edit self, worker: WorkerId, leader: ModuleId) {
  @nodes[leader].owner = Claim { worker, depth: u32(@workers[worker].stack.size) }
  @workers[worker].stack.push(leader)
}

// Returns whether `target` is this worker's, or its owner waits for this worker through any others.
fn Scheduler.leads_back_to(self, worker: WorkerId, target: ModuleId) -> Bool {
  var module = target
  loop {
    owner = @owner_of(module) else return false
    if owner.worker == worker { return true }
    module = @workers[owner.worker].awaited else return false
  }
}

// Makes one job, on this worker's stack, of the cycle that leads from `target` back to it. Each
// worker gives up the job that's waited for and those above it. Its lower jobs only depend on the
// cycle, so it keeps them, and what it's waiting for settles when the merged job does.
fn Scheduler.merge_cycle(edit self, worker: WorkerId, target: ModuleId) {
  var module = target, merged: ModuleId? = none
  loop {
    owner = @owner_of(module) else panic("each job on a cycle has an owner")
    while @workers[owner.worker].stack.size > owner.depth {
      job = @workers[owner.worker].stack.pop() else panic("the stack isn't empty")
      @nodes[job].owner = none
      merged = if merged is some(other) { @join(other, job) } else { job }
    }

    if owner.worker == worker { break }
    module = @workers[owner.worker].awaited else panic("each other worker on a cycle is waiting")
  }

  if module != target { @handovers += 1 }
  @claim_job(worker, merged else panic("a cycle has a job"))
}

// Makes two jobs one, and returns its leader. The smaller moves into the larger, so that building
// up a cycle of n modules takes n log n steps at most.
fn Scheduler.join(edit self, a: ModuleId, b: ModuleId) -> ModuleId {
  is_a_larger = @nodes[a].followers.size >= @nodes[b].followers.size
  (leader, follower) = if is_a_larger { (a, b) } else { (b, a) }
  Node { followers, needs, waiters, .. } =
    replace(edit @nodes[follower], Node { stage: :loaded, leader })

  for module in followers { @nodes[module].leader = leader }
  edit job = @nodes[leader]
  job.followers.push(follower)
  job.followers.append(followers)
  pour(needs, edit job.needs)
  pour(waiters, edit job.waiters)
  leader
}

// Adds one list's items to another, in any order, by moving whichever has fewer.
fn pour(take from: List<u32>, edit into: List<u32>) {
  if from.size > into.size { swap(edit from, edit into) }
  into.append(from)
}

fn Scheduler.wait_for(edit self, worker: WorkerId, target: ModuleId) -> Step {
  @workers[worker].awaited = target
  @workers[worker].is_asleep = true
  @nodes[@nodes[target].leader].waiters.push(worker)
  :wait
}

fn Scheduler.wake_waiters(edit self, leader: ModuleId) {
  for worker in @nodes[leader].waiters.take() {
    if replace(edit @workers[worker].is_asleep, false) { @to_wake.push(worker) }
  }
}
