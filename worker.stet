// One request in progress, on any thread. A worker claims each module that it needs, loads it, and
// goes on to its dependencies. It's only blocked if it meets another worker's claim.
//
// It moves in steps, which `take_step` takes. Each makes one change to what the threads share, so
// that the tests can try them in every order.

part of reexports

type Step =
  | choose  // Visit what the top job needs next, or with no job, a goal.
  | follow_lead
  | give_way  // Let the core's other tasks run, before a `retry`.
  | retry     // Visit the target again, or a module that failed to load.
  | load(Handle)
  | link             // Record the top module's dependencies, and let others help with them.
  | pause(ReportId)  // Wait for a report that holds one of those.
  | solve
  | stage_next(Page)    // Stage the next of a cycle's answers. The page has the cycle's paths.
  | reveal_next         // Reveal the next of a cycle's staged answers.
  | announce            // Wake those who wait for what has settled, or are queued for it.
  | block(Claim, Bool)  // The Bool says that the claim has just been confirmed.
  | confirm(Claim)
  | sleep
  | give(Errand)
  | start_over  // A report has withdrawn its work. It leaves, and a new worker takes its goals.
  | done

// The module that's being visited. A failure has the claim that its last owner left behind.
type Target = need(Need) | goal(Size) | lead(Text) | failure(Text, Claim)

// What a module that has been solved leaves with its shard.
data Outcome { module: Handle, answer: Answer, packed: PackedSource? }

// The goals before `tried` have settled, or were busy when a worker came to them.
data Agenda { tried: Size = 0, busy: List<Size> = [] }

type Worker {
  id: WorkerId,
  agenda: Agenda = Agenda {},
  stack: Stack,
  target: Target = :goal(0),
  jobs_started: Int = 0,
  abandoned: Claim? = none,      // A claim whose owner is known to have left.
  is_newcomer: Bool = true,      // It has yet to wait for anybody, or to give way.
  queues: List<u32> = [],        // The positions that others are queued for, behind this worker.
  unstaged: List<Outcome> = [],  // A cycle's answers. The last is the next to be staged.
  staged: List<Handle> = [],     // The last of these is the next to be revealed.
  has_waiters: Bool = false,     // Whether any of those that have been revealed was awaited.
  scratch: Text = "",
}

// Works until the goals have settled, with a new worker each time that one has to start over.
fn make_request<E>(goals: [Text], load: fn(Str, edit Module) fails E) fails E | Canceled {
  var agenda = Agenda {}
  loop {
    var worker = Worker.new(agenda)
    if worker.run(goals, load) is :done { return }
    agenda = worker.agenda

    // The next worker goes through those modules again without a pause. If that took all the time
    // between reports, this core's other requests would get none.
    for _ in 0..worker.stack.size() / modules_per_turn { give_way() }
  }
}

// About as many as a worker takes over in a millisecond.
const modules_per_turn = 2000

fn Worker.new(take agenda: Agenda = Agenda {}) -> Worker {
  Worker { id: Notify.new(), agenda, stack: Stack.new() }
}

// A worker leaves however its call ends, even by a panic, so that nobody is left waiting for it.
unique type Presence { id: WorkerId } cleanup Evaluator.leave(hub_shard, id)

// Enters the board, and takes steps until it comes to `start_over` or `done`, which it returns.
fn Worker.run<E>(edit self, goals: [Text], load: fn(Str, edit Module) fails E) -> Step
    fails E | Canceled {
  var step = Step.choose, caller = Caller {}
  _presence = Presence { id: @id }
  Evaluator.enter(hub_shard, @id)
  while step is not (:start_over | :done) { step = @take_step(step, goals, edit caller, load) }
  step
}

// Returns the next step. After a failure, the worker can only leave.
inline fn Worker.take_step<E>(
  edit self,
  step: Step,
  goals: [Text],
  edit caller: Caller,
  load: fn(Str, edit Module) fails E,
) -> Step fails E | Canceled {
  match step {
    :choose => @choose(goals)
    :follow_lead => @follow_lead(goals)
    :give_way => {
      give_way()
      :retry
    }
    :retry => @retry(goals)
    :load(module) => @load(module, goals, edit caller, load)
    :link => @link()
    :pause(report) => @wait_for_report(report)
    :solve => if caller.may_go_on() { @solve() } else { fail Canceled {} }
    :stage_next(cycle) => @stage_next(cycle)
    :reveal_next => @reveal_next()
    :announce => @announce()
    :block(claim, is_confirmed) => @block(claim, is_confirmed, goals)
    :confirm(claim) => if @confirm(claim, goals) { :block(claim, true) } else { :retry }
    :sleep => @sleep()
    :give(errand) => @give(errand)
    :start_over | :done => panic("a worker that has ended takes no more steps")
  }
}

fn Worker.next_claim(self) -> Claim {
  Claim { seat: Seat { worker: @id, position: @stack.size() }, serial: @jobs_started }
}

inline fn Worker.path(self, goals: [Text]) -> Str {
  match @target {
    :need(need) => @stack.path_of(need)
    :goal(goal) => goals[goal]
    :lead(path) | :failure(path, _) => path
  }
}

// Those who are queued behind this worker depend on its target, but maybe not on what comes next.
// So `choose` wakes them first, and the way back to the target that leaves them asleep is `retry`.
inline fn Worker.has_queue(self) -> Bool {
  @queues.last() is some(position) and position >= @stack.size()
}

fn Worker.announce(edit self) -> Step {
  while @has_queue() { @queues.pop() }
  Evaluator.wake_waiters(hub_shard, @next_claim().seat)
  :choose
}

fn Worker.choose(edit self, goals: [Text]) -> Step {
  if @has_queue() { return :announce }
  if @stack.size() == 0 { return @choose_goal(goals) }
  (need, is_last_resort) = @stack.next_need() else return :solve
  @target = :need(need)
  key = @stack.key_of(need)
  path = @stack.path_of(need)
  match take Evaluator.visit(
    key.shard,
    key,
    path,
    @next_claim(),
    @abandoned,
    @stack.key_after(need),
  ) {
    :settled(input) => @stack.meet(need, input)
    :busy(claim) if @stack.holds(claim) => @stack.close_cycle(need, claim.seat.position)
    :busy(claim) => if is_last_resort { return :block(claim, false) } else { @stack.defer(need) }
    :claimed(module, stage) => return @take_up(module, stage, goals)
  }

  :choose
}

// Workers with the same goals share them out, since each waits for one only when none is free.
fn Worker.choose_goal(edit self, goals: [Text]) -> Step {
  is_last_resort = @agenda.tried == goals.size
  goal = if is_last_resort { @agenda.busy.last() else return :done } else { @agenda.tried }
  @target = :goal(goal)
  match take @visit_path(goals[goal]) {
    :settled(_) => if is_last_resort { @agenda.busy.pop() } else { @agenda.tried += 1 }
    :busy(claim) => {
      if is_last_resort { return :block(claim, false) }
      @agenda.busy.push(goal)
      @agenda.tried += 1
    }
    :claimed(module, stage) => return @take_up(module, stage, goals)
  }

  :choose
}

fn Worker.follow_lead(edit self, goals: [Text]) -> Step {
  match take @visit_path(@path(goals)) {
    :settled(_) | :busy(_) => :choose
    :claimed(module, stage) => @take_up(module, stage, goals)
  }
}

// This waits even for a failed module that another worker is trying already. Taking over what needs
// that module would mean visiting all of it again, for each request that fails.
fn Worker.retry(edit self, goals: [Text]) -> Step {
  match take @visit_path(@path(goals)) {
    :busy(claim) if not @stack.holds(claim) => :block(claim, false)
    :settled(_) | :busy(_) => @pass_target()
    :claimed(module, stage) => @take_up(module, stage, goals)
  }
}

// The target has settled or is on this stack. If it had failed, what needs it can be taken over.
fn Worker.pass_target(edit self) -> Step {
  if @target is :failure(_, left_behind) { @abandoned = left_behind }
  :choose
}

fn Worker.visit_path(self, path: Str) -> Visit {
  key = key_of(path)
  Evaluator.visit(key.shard, key, path, @next_claim(), @abandoned, key)
}

// Goes on with a module that this worker has just claimed, from where its last owner left it.
inline fn Worker.take_up(edit self, module: Handle, take stage: Stage, goals: [Text]) -> Step {
  match take stage {
    :unloaded => :load(module)
    :staged(_, cycle) if has_settled(cycle) => {
      // That owner was stopped while it was revealing the cycle's answers.
      @staged.push(module)
      :reveal_next
    }
    :loaded(source) | :staged(source, _) => @start_job(module, source, goals)
  }
}

// Returns whether a cycle's first module has been revealed, which settles all of them.
fn has_settled(cycle: Page) -> Bool {
  path = string_at(cycle.value, 0)
  key = key_of(path)
  Evaluator.find(key.shard, key, path) is not none
}

inline fn Worker.load<E>(
  edit self,
  module: Handle,
  goals: [Text],
  edit caller: Caller,
  load: fn(Str, edit Module) fails E,
) -> Step fails E | Canceled {
  has_loaded = caller.load(@path(goals), load) catch failure {
    @fail_load(module, goals)
    fail failure
  }

  if not has_loaded { fail Canceled {} }
  @finish_load(module, caller.loaded.source, goals)
}

// Few names are stored as a list on one of the shard's pages, which are never freed. So only a
// module's first answer may go there, or memory would grow with each edit. Later ones are sets.
inline fn may_use_pages(module: Handle) -> Bool { not module.was_withdrawn }

// A leaf, which has no dependencies and few names, goes straight on a page, without being solved.
inline fn Worker.finish_load(edit self, module: Handle, source: Source, goals: [Text]) -> Step {
  is_leaf = source.dependencies.is_empty() and source.declared.count <= max_listed
  if not is_leaf or not may_use_pages(module) {
    kept = Frozen.of(copy source)
    if not Evaluator.keep_source(module.shard, module, kept) { return :start_over }
    return @start_job(module, kept, goals)
  }

  published = Evaluator.publish_leaf(module.shard, module, source.has_default, source.declared)
    else return :start_over

  if @target is :need(need) { @stack.meet(need, published.input) }
  if published.was_awaited { :announce } else { :choose }
}

// If others wait for a module that failed to load, its claim stays, so that newcomers have to come
// to the board and take their turns.
fn Worker.fail_load(self, module: Handle, goals: [Text]) {
  left_behind = @stack.modules.map(claimed => (claimed.handle.place(), claimed.claim))
  is_awaited = Evaluator.note_failure(hub_shard, @next_claim(), left_behind, @path(goals))
  if not is_awaited { Evaluator.release(module.shard, module) }
}

fn Worker.start_job(edit self, handle: Handle, take source: Frozen<Source>, goals: [Text]) -> Step {
  has_dependencies = not source.dependencies.is_empty()
  @stack.push(Claimed { handle, claim: @next_claim(), path: @path(goals) }, source)
  @jobs_started += 1
  if has_dependencies { :link } else { :choose }
}

// A worker that's outdated stops here, since the top module's statements may be from after the
// report. Its goals would then never have depended on what those name.
fn Worker.link(self) -> Step {
  if Evaluator.is_outdated(hub_shard, @id) { return :start_over }
  top = @stack.size() - 1
  (module, source) = (@stack.modules[top], @stack.members[top].source)
  if Evaluator.holder_of(module.handle.shard, module.path) is some(report) { return :pause(report) }
  var next = 0
  while source.dependencies.get(next) is some(dependency) {
    match Evaluator.link(dependency.key.shard, module.handle.place(), source, next) {
      :reached(position) => next = position
      :held(report) => return :pause(report)
    }
  }

  if source.has_leads() { Evaluator.offer(hub_shard, module.claim.seat, source) }
  :choose
}

fn Worker.block(edit self, claim: Claim, is_confirmed: Bool, goals: [Text]) -> Step {
  is_newcomer = replace(edit @is_newcomer, false)
  match Evaluator.block(hub_shard, @id, claim, is_confirmed, @stack.size(), @path(goals)) {
    :own(_) if @target is :failure(_, _) => @pass_target()
    :own(position) => {
      :need(need) = @target else panic("a worker that owns a module has a job")
      @stack.close_cycle(need, position)
      :choose
    }
    :take_over(failed) => {
      // The module may have settled before its owner failed, and then doesn't depend on that.
      if failed is some(path) and @confirm(claim, goals) {
        @target = :failure(path, claim)
        return :retry
      }

      @abandoned = claim

      // Those who were helping the last owner aren't asleep, so the board has no turn for them.
      if is_newcomer { :give_way } else { :retry }
    }
    :confirm => :confirm(claim)
    :help(lead) => {
      // A report that came before its goal was noted has missed this worker.
      if @stack.size() == 0 and not @confirm(claim, goals) { return :retry }
      @target = :lead(lead)
      :follow_lead
    }
    :sleep => :sleep
    :start_over => :start_over
  }
}

// Returns whether the target still has this claim, and has its shard note that it's awaited.
fn Worker.confirm(self, claim: Claim, goals: [Text]) -> Bool {
  path = @path(goals)
  key = key_of(path)
  Evaluator.watch(key.shard, key, path) == claim
}

fn Worker.sleep(edit self) -> Step fails Canceled {
  var next = Step.sleep
  waker = @id
  is_awake = waker.wait_until(() => {
    next = @resume()
    next is not :sleep
  })

  if not is_awake { fail Canceled {} }
  next
}

// Returns `sleep` unless the worker has been woken.
fn Worker.resume(edit self) -> Step {
  match take Evaluator.resume(hub_shard, @id) {
    none => :sleep
    :go_on => :choose
    :start_over => :start_over
    :go_first => {
      if not @has_queue() { @queues.push(@stack.size()) }
      :retry
    }
    :give(errand) => :give(errand)
    :inherit(position, shares) => {
      for share in take shares { @add_share(share) }
      @stack.merge_from(position)
      :choose
    }
  }
}

fn Worker.give(edit self, errand: Errand) -> Step {
  var share = Stack.new()
  share.take_over(edit @stack, errand.position)
  if Evaluator.give(hub_shard, @next_claim().seat, errand, share) is some(refused) {
    @add_share(refused)
  }

  :choose
}

fn Worker.add_share(edit self, take share: Stack) {
  var rest = take share
  @stack.take_over(edit rest, 0)
}

fn Worker.solve(edit self) -> Step {
  (popped, modules) = @stack.pop_job()
  var members = popped
  if members.any(member => member.source.has_leads()) {
    Evaluator.drop_offers(hub_shard, @next_claim().seat)
  }

  pages = gather_pages(edit members)
  merged = if members is [member] { @merge_large_sets(member, modules[0].path) } else { none }
  answers = Job { members, pages, merged }.solve()
  for at, answer in take answers {
    packed = pack_statements(members[at].source.value, modules[at].path, answer, edit @scratch)
    outcome = Outcome { module: modules[at].handle, answer, packed }
    if modules.size == 1 {
      was_awaited = publish(outcome, none) else return :start_over
      return if was_awaited { :announce } else { :choose }
    }

    @unstaged.push(outcome)
  }

  var paths = ""
  for module in modules { add_string(edit paths, module.path) }
  :stage_next(Frozen.of(copy paths))
}

fn pack_statements(source: Source, path: Str, answer: Answer, edit scratch: Text) -> PackedSource? {
  if source.dependencies.is_empty() { return none }
  pack(source, path, if answer.others is :set(set) { set } else { none }, edit scratch)
}

// The cycle's first module is staged last, and so revealed first.
fn Worker.stage_next(edit self, cycle: Page) -> Step {
  outcome = @unstaged.pop() else panic("a cycle has been solved")
  @staged.push(outcome.module)
  if publish(outcome, cycle) is none { return :start_over }
  if @unstaged.is_empty() { :reveal_next } else { :stage_next(cycle) }
}

fn Worker.reveal_next(edit self) -> Step {
  module = @staged.pop() else panic("an answer has been staged")
  was_awaited = Evaluator.reveal_answer(module.shard, module) else return :start_over
  if was_awaited { @has_waiters = true }
  if not @staged.is_empty() { return :reveal_next }
  if replace(edit @has_waiters, false) { :announce } else { :choose }
}

// Many modules may take `export *` from the same libraries, so the first one's union is kept for
// the rest. Returns none if a module has fewer than two large sets.
fn Worker.merge_large_sets(self, member: Member, path: Str) -> NameSet? {
  sets = member.large_sets()
  if sets.size < 2 { return none }
  var ids = sets.map(set => set.id).sorted()
  ids.dedup()
  user = User { worker: @id, path }
  if Evaluator.find_merged(hub_shard, user, ids) is some(merged) { return merged }

  // A module's own run has the module's id, which is never negative.
  Evaluator.keep_merged(hub_shard, user, ids, Union.new(0).finish(sets, -1 - member.id))
}

// Returns the pages that a job's inputs are on, and has each input refer to one by its position.
fn gather_pages(edit members: [Member]) -> List<Page> {
  var pages = List<Page>(), last_number: Int? = none
  for edit member in members {
    for edit input in member.inputs {
      :list(_, list) = edit input else continue
      if last_number != list.page {
        pages.push(Evaluator.share_page(list.page % shard_count, list.page))
        last_number = list.page
      }

      list.page = pages.size - 1
    }
  }

  pages
}

// Returns whether anybody has waited for the module, or none if a report has withdrawn it.
fn publish(take outcome: Outcome, cycle: Page?) -> Bool? {
  Outcome { module, answer, packed } = take outcome
  set = match answer.others {
    :list(names) if not may_use_pages(module) => set_of(names, module.id())
    :list(names) => {
      return Evaluator.publish_list(module.shard, module, answer.has_default, names, cycle, packed)
    }
    :set(set) => set
  }

  Evaluator.publish_set(module.shard, module, answer.has_default, set, cycle, packed)
}
