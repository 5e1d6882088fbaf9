// Decides which worker loads and solves which modules, and who waits for whom. A worker is one
// call in progress, on any thread. This is plain state, which the evaluator keeps under its lock,
// and it knows nothing about names.
//
// Every loaded module is in a job, at first by itself. A worker claims a job by pushing it on its
// stack, and each job there depends on the one above it. So a job that needs one lower in the same
// stack has found a cycle, and so has a worker whose wait would lead back to its own stack. Either
// way, the jobs on the cycle become one. A job is solved when all that it needs from outside has
// settled, which makes it exactly a strongly connected component.
//
// A worker that's blocked helps before it sleeps, by loading a module that it will need anyway.
// It only takes one that all of its jobs depend on, so helping never holds up unrelated work.

pub type ModuleId = u32
pub type WorkerId = u32

// What a worker has to do next. After `wait`, it asks again once it's woken.
pub type Step = load(ModuleId) | solve | wait | done

type Stage = unloaded | loading | loaded | settled

data Claim { worker: WorkerId, depth: u32 }

// One module of each job is its leader, and holds the fields after `leader` for the whole job.
type Node {
  stage: Stage = :unloaded,
  leader: ModuleId,
  owner: Claim? = none,
  followers: List<ModuleId> = [],
  needs: List<ModuleId> = [],  // Dependencies not yet seen to be settled or in this job.
  waiters: List<WorkerId> = [],
}

// A job on a worker's stack. It depends on each of that worker's leads from `first_lead` on.
data Frame { leader: ModuleId, first_lead: Size }

type Worker {
  goals: List<ModuleId>,
  goals_tried: Size = 0,  // The goals before this have settled, or were busy when it came to them.
  goals_settled: Size = 0,
  stack: List<Frame> = [],
  // Dependencies that were unloaded when it found them, and sleepers who'd like to load some. Both
  // are only hints, and no answer depends on them.
  leads: List<ModuleId> = [],
  helpers: List<WorkerId> = [],
  loading: ModuleId? = none,
  // The module that it's blocked on. Following these from owner to owner never goes in a circle.
  awaited: ModuleId? = none,
  is_asleep: Bool = false,
}

pub type Scheduler {
  nodes: List<Node> = [],
  workers: List<Worker> = [],
  vacant_workers: List<WorkerId> = [],
  to_wake: List<WorkerId> = [],
  // How many times waits have formed a cycle, which one worker then took over.
  pub readonly handovers: Int = 0,
}

pub fn Scheduler.new() -> Scheduler { Scheduler {} }

// Adds a module, which has the next id.
pub fn Scheduler.add_module(edit self) { @nodes.push(Node { leader: u32(@nodes.size) }) }

// Returns the modules that are in a job with this one, and this one too.
pub fn Scheduler.members(self, module: ModuleId) -> List<ModuleId> {
  leader = @nodes[module].leader
  [leader] + @nodes[leader].followers
}

// Returns a sleeping worker that has to be woken. Call it until there are none, after each change.
pub fn Scheduler.next_to_wake(edit self) -> WorkerId? { @to_wake.pop() }

// Adds a worker that's done when its goals have settled. It may get the id of one that has left.
pub fn Scheduler.enter(edit self, take goals: List<ModuleId>) -> WorkerId {
  if @vacant_workers.pop() is some(worker) {
    @workers[worker] = Worker { goals }
    return worker
  }

  @workers.push(Worker { goals })
  u32(@workers.size - 1)
}

// Removes a worker, whatever it was doing. Its jobs keep what they've loaded and merged, and
// whoever needs one next claims it and goes on from there.
pub fn Scheduler.leave(edit self, worker: WorkerId) {
  if @workers[worker].loading.take() is some(module) {
    @nodes[module].stage = :unloaded
    @wake_waiters(module)
  }

  while @workers[worker].stack.pop() is some(frame) {
    @nodes[frame.leader].owner = none
    @wake_waiters(frame.leader)
  }

  @workers[worker] = Worker { goals: [] }
  @vacant_workers.push(worker)
}

// Returns a worker's next step. It has to finish a load or a solve before it asks again.
pub fn Scheduler.next(edit self, worker: WorkerId) -> Step {
  @workers[worker].awaited = none
  @workers[worker].is_asleep = false
  loop {
    target = @next_target(worker) else {
      return if @workers[worker].stack.is_empty() { :done } else { :solve }
    }

    if @nodes[target].stage is :unloaded { return @start_load(worker, target) }
    if @is_claimable(target) {
      @claim_job(worker, @nodes[target].leader)
    } else if @leads_back_to(worker, target) {
      @merge_cycle(worker, target)
    } else {
      return @help_or_wait(worker, target)
    }
  }
}

// Ends a `load` step, and returns its module. That's then free, for this worker's next step to
// claim.
pub fn Scheduler.finish_load(edit self, worker: WorkerId, dependencies: [ModuleId]) -> ModuleId {
  module = @workers[worker].loading.take() else panic("only a worker that's loading can finish")
  @nodes[module].stage = :loaded
  @nodes[module].needs = dependencies.reversed()
  @wake_waiters(module)

  // A helper won't claim this module, so its dependencies wouldn't become leads in that way.
  if @workers[worker].awaited is not none { @add_leads(worker, module) }
  module
}

// Returns the modules of a worker's `solve` step.
pub fn Scheduler.job_to_solve(self, worker: WorkerId) -> List<ModuleId> {
  @members(@workers[worker].stack.last()?.leader else panic("a worker that's solving has a job"))
}

// Ends a `solve` step. All of the job's modules settle at once.
pub fn Scheduler.finish_solve(edit self, worker: WorkerId) {
  frame = @workers[worker].stack.pop() else panic("a worker that's solving has a job")
  @workers[worker].leads.truncate(frame.first_lead)
  leader = frame.leader
  for at in 0..@nodes[leader].followers.size {
    @nodes[@nodes[leader].followers[at]].stage = :settled
  }

  @nodes[leader].stage = :settled
  @nodes[leader].owner = none
  @nodes[leader].needs = []
  @wake_waiters(leader)
}

fn Scheduler.owner_of(self, module: ModuleId) -> Claim? { @nodes[@nodes[module].leader].owner }

// Returns an unsettled module that the worker's top job needs, or with no job, a goal.
fn Scheduler.next_target(edit self, worker: WorkerId) -> ModuleId? {
  top = @workers[worker].stack.last()?.leader else return @next_goal(worker)
  while @nodes[top].needs.last() is some(need) {
    if @nodes[need].stage is not :settled and @nodes[need].leader != top { return need }
    @nodes[top].needs.pop()
  }

  none
}

// Workers with the same goals share them out, since each waits for one only when none is free.
fn Scheduler.next_goal(edit self, worker: WorkerId) -> ModuleId? {
  while @workers[worker].goals.get(@workers[worker].goals_tried) is some(goal) {
    if @nodes[goal].stage is :unloaded or @is_claimable(goal) { return goal }
    @workers[worker].goals_tried += 1
  }

  while @workers[worker].goals.get(@workers[worker].goals_settled) is some(goal) {
    if @nodes[goal].stage is not :settled { return goal }
    @workers[worker].goals_settled += 1
  }

  none
}

fn Scheduler.is_claimable(self, module: ModuleId) -> Bool {
  @nodes[module].stage is :loaded and @owner_of(module) is none
}

fn Scheduler.start_load(edit self, worker: WorkerId, module: ModuleId) -> Step {
  @nodes[module].stage = :loading
  @workers[worker].loading = module
  :load(module)
}

fn Scheduler.claim_job(edit self, worker: WorkerId, leader: ModuleId) {
  @push_frame(worker, Frame { leader, first_lead: @workers[worker].leads.size })
  @add_leads(worker, leader)
}

fn Scheduler.push_frame(edit self, worker: WorkerId, frame: Frame) {
  @nodes[frame.leader].owner = Claim { worker, depth: u32(@workers[worker].stack.size) }
  @workers[worker].stack.push(frame)
}

// Returns whether `target` is this worker's, or its owner waits for this worker through any others.
fn Scheduler.leads_back_to(self, worker: WorkerId, target: ModuleId) -> Bool {
  var module = target
  loop {
    owner = @owner_of(module) else return false
    if owner.worker == worker { return true }
    module = @workers[owner.worker].awaited else return false
  }
}

// Makes one job, on this worker's stack, of the cycle that leads from `target` back to it. Each
// worker gives up the job that's waited for and those above it. Its lower jobs only depend on the
// cycle, so it keeps them, and what it's waiting for settles when the merged job does.
fn Scheduler.merge_cycle(edit self, worker: WorkerId, target: ModuleId) {
  var module = target, merged: Frame? = none
  loop {
    owner = @owner_of(module) else panic("each job on a cycle has an owner")
    while @workers[owner.worker].stack.size > owner.depth {
      var frame = @workers[owner.worker].stack.pop() else panic("the stack isn't empty")
      @nodes[frame.leader].owner = none
      if merged is some(other) { frame.leader = @join(other.leader, frame.leader) }
      merged = frame
    }

    if owner.worker == worker { break }
    module = @workers[owner.worker].awaited else panic("each other worker on a cycle is waiting")
  }

  if module != target { @handovers += 1 }

  // The last frame to come off was this worker's own, so its `first_lead` still applies.
  @push_frame(worker, merged else panic("a cycle has a job"))
}

// Makes two jobs one, and returns its leader. The smaller moves into the larger, so that building
// up a cycle of n modules takes n log n steps at most.
fn Scheduler.join(edit self, a: ModuleId, b: ModuleId) -> ModuleId {
  is_a_larger = @nodes[a].followers.size >= @nodes[b].followers.size
  (leader, follower) = if is_a_larger { (a, b) } else { (b, a) }
  Node { followers, needs, waiters, .. } =
    replace(edit @nodes[follower], Node { stage: :loaded, leader })

  for module in followers { @nodes[module].leader = leader }
  edit job = @nodes[leader]
  job.followers.push(follower)
  job.followers.append(followers)
  pour(needs, edit job.needs)
  pour(waiters, edit job.waiters)
  leader
}

// Adds one list's items to another, in any order, by moving whichever has fewer.
fn pour(take from: List<u32>, edit into: List<u32>) {
  if from.size > into.size { swap(edit from, edit into) }
  into.append(from)
}

// A helper still counts as waiting, so a cycle through it can be found and taken over meanwhile.
fn Scheduler.help_or_wait(edit self, worker: WorkerId, target: ModuleId) -> Step {
  @workers[worker].awaited = target
  owner = @owner_of(target)?.worker
  if @find_lead(worker, target) is some(module) {
    // There may be more where this came from, so each helper brings others.
    @wake_helper(worker)
    if owner is some(other) { @wake_helper(other) }
    return @start_load(worker, module)
  }

  @workers[worker].is_asleep = true
  @nodes[@nodes[target].leader].waiters.push(worker)
  if owner is some(other) { @workers[other].helpers.push(worker) }
  :wait
}

// Offers the unloaded modules that a job needs. A worker starts on the first, and helpers on the
// last, so that they seldom meet.
fn Scheduler.add_leads(edit self, worker: WorkerId, leader: ModuleId) {
  edit finder = @workers[worker]
  size_before = finder.leads.size

  // Helpers may have taken older leads from under the top frame, and the new ones count for it.
  if edit finder.stack.last() is some(top) { top.first_lead = min(top.first_lead, size_before) }
  for need in reverse @nodes[leader].needs {
    if @nodes[need].stage is :unloaded { finder.leads.push(need) }
  }

  if finder.leads.size > size_before + 1 { @wake_helper(worker) }
}

// Returns an unloaded module that a blocked worker's top job depends on. It's either one of its own
// leads, or a lead of a job that it's waiting for, directly or through other workers.
fn Scheduler.find_lead(edit self, worker: WorkerId, target: ModuleId) -> ModuleId? {
  first_own_lead = @workers[worker].stack.last()?.first_lead else 0
  if @take_lead(worker, first_own_lead) is some(lead) { return lead }

  var module = target
  loop {
    owner = try @owner_of(module)
    first_lead = @workers[owner.worker].stack[owner.depth].first_lead
    if @take_lead(owner.worker, first_lead) is some(lead) { return lead }
    module = try @workers[owner.worker].awaited
  }
}

fn Scheduler.take_lead(edit self, finder: WorkerId, first_lead: Size) -> ModuleId? {
  while @workers[finder].leads.size > first_lead {
    if @workers[finder].leads.pop() is some(lead) and @nodes[lead].stage is :unloaded {
      return lead
    }
  }

  none
}

fn Scheduler.wake_helper(edit self, owner: WorkerId) {
  while @workers[owner].helpers.pop() is some(helper) {
    if @wake(helper) { return }
  }
}

fn Scheduler.wake_waiters(edit self, leader: ModuleId) {
  for worker in @nodes[leader].waiters.take() { _ = @wake(worker) }
}

// Returns whether the worker was asleep. The lists of waiters and helpers can be out of date, but a
// worker that's woken for no reason just goes back to sleep.
fn Scheduler.wake(edit self, worker: WorkerId) -> Bool {
  was_asleep = replace(edit @workers[worker].is_asleep, false)
  if was_asleep { @to_wake.push(worker) }
  was_asleep
}
