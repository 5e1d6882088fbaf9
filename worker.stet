// One call in progress, on any thread. A worker claims each module that it needs, loads it, and
// goes on to its dependencies. It comes to the board only if it meets another worker's claim.
//
// It moves in steps. Each step makes one change to what the threads share, so that the tests can
// try them in every order.

part of reexports

type Step =
  | choose  // Visit what the top job needs next, or with no job, a goal.
  | follow_lead
  | load(Handle)  // The caller loads `path()`, and then calls `finish_load` or `fail_load`.
  | offer         // Let others help with the top module's dependencies.
  | solve
  | announce  // Wake those who wait for what has just settled.
  | block
  | hand_over
  | sleep  // The caller calls `resume` until it returns true, and waits on `id` between.
  | done

// The module that's being visited.
type Target = need(Need) | goal(Size) | lead(Text)

type Worker {
  id: WorkerId,
  goals_tried: Size = 0,  // The goals before this have settled, or were busy when it came to them.
  busy_goals: List<Size> = [],
  stack: Stack,
  target: Target = :goal(0),
  departed: WorkerId? = none,  // A worker that's known to have left, so that its claims are free.
}

// The worker has to enter the board before its first step, and leave it after its last.
fn Worker.new() -> Worker { Worker { id: Notify.new(), stack: Stack.new() } }

// Takes any step but `load`, `sleep` or `done`, and returns the next.
inline fn Worker.take_step(edit self, step: Step, goals: [Text]) -> Step {
  match step {
    :choose => @choose(goals)
    :follow_lead => @follow_lead(goals)
    :offer => @offer()
    :solve => @solve()
    :announce => {
      Evaluator.wake_waiters(board_shard, @next_claim())
      :choose
    }
    :block => @block(goals)
    :hand_over => @hand_over()
    :load(_) | :sleep | :done => panic("the caller takes these steps")
  }
}

fn Worker.next_claim(self) -> Claim { Claim { worker: @id, position: @stack.size() } }

inline fn Worker.path(self, goals: [Text]) -> Str {
  match @target {
    :need(need) => @stack.path_of(need)
    :goal(goal) => goals[goal]
    :lead(path) => path
  }
}

fn Worker.choose(edit self, goals: [Text]) -> Step {
  if @stack.size() == 0 { return @choose_goal(goals) }
  (need, is_last_resort) = @stack.next_need() else return :solve
  @target = :need(need)
  key = @stack.key_of(need)
  path = @stack.path_of(need)
  match take Evaluator.visit(
    key.shard,
    key,
    path,
    @next_claim(),
    @departed,
    @stack.key_after(need),
  ) {
    :settled(input) => @stack.meet(need, input)
    :busy(claim) if claim.worker == @id => @stack.close_cycle(need, claim.position)
    :busy(_) => if is_last_resort { return :block } else { @stack.defer(need) }
    :unloaded(module) => return :load(module)
    :loaded(module, source) => return @start_job(module, source, goals)
  }

  :choose
}

// Workers with the same goals share them out, since each waits for one only when none is free.
fn Worker.choose_goal(edit self, goals: [Text]) -> Step {
  is_last_resort = @goals_tried == goals.size
  goal = if is_last_resort { @busy_goals.last() else return :done } else { @goals_tried }
  @target = :goal(goal)
  match @visit_path(goals[goal]) {
    :settled(_) => if is_last_resort { @busy_goals.pop() } else { @goals_tried += 1 }
    :busy(_) => {
      if is_last_resort { return :block }
      @busy_goals.push(goal)
      @goals_tried += 1
    }
    :unloaded(module) => return :load(module)
    :loaded(module, source) => return @start_job(module, source, goals)
  }

  :choose
}

fn Worker.follow_lead(edit self, goals: [Text]) -> Step {
  match @visit_path(@path(goals)) {
    :settled(_) | :busy(_) => :choose
    :unloaded(module) => :load(module)
    :loaded(module, source) => @start_job(module, source, goals)
  }
}

fn Worker.visit_path(self, path: Str) -> Visit {
  key = key_of(path)
  Evaluator.visit(key.shard, key, path, @next_claim(), @departed, key)
}

// Ends a `load` step. A module with no dependencies and few names settles at once.
inline fn Worker.finish_load(edit self, module: Handle, source: Source, goals: [Text]) -> Step {
  if not source.dependencies.is_empty() or source.declared.count > max_listed {
    kept = Frozen.of(copy source)
    Evaluator.keep_source(module.shard, module, kept)
    return @start_job(module, kept, goals)
  }

  published =
    Evaluator.publish_list(module.shard, module, source.has_default, source.declared, none)
  if @target is :need(need) { @stack.meet(need, published.input) }
  if published.was_awaited { :announce } else { :choose }
}

// Ends a `load` step that failed. The worker can then only leave.
fn Worker.fail_load(self, module: Handle, goals: [Text]) {
  Evaluator.set_owner(module.shard, module, none)
  if @stack.size() > 0 { Evaluator.note_failure(board_shard, @id, @path(goals)) }
}

fn Worker.start_job(edit self, handle: Handle, take source: Frozen<Source>, goals: [Text]) -> Step {
  has_leads = source.dependencies.size > 1
  @stack.push(Claimed { handle, path: @path(goals) }, source)
  if has_leads { :offer } else { :choose }
}

fn Worker.offer(self) -> Step {
  position = @stack.size() - 1
  Evaluator.offer(board_shard, Claim { worker: @id, position }, @stack.members[position].source)
  :choose
}

fn Worker.block(edit self, goals: [Text]) -> Step {
  path = copy @path(goals)
  key = key_of(path)
  advice = atomic Evaluator[board_shard, key.shard] {
    claim = Evaluator.watch(key.shard, key, path) else return :choose
    (claim.worker, Evaluator.block(board_shard, @id, claim, edit @stack))
  }

  match advice {
    (_, :help(lead)) => @go_to(lead)
    (owner, :take_over(failed)) => {
      @departed = owner
      if failed is some(lead) { @go_to(lead) } else { :choose }
    }
    (_, :sleep) => :sleep
    (_, :hand_over) => :hand_over
  }
}

fn Worker.go_to(edit self, take lead: Text) -> Step {
  @target = :lead(lead)
  :follow_lead
}

// Every lock is held, so nobody sees a claim that a handover has made untrue.
fn Worker.hand_over(self) -> Step {
  atomic Evaluator {
    for (module, claim) in Evaluator.hand_over(board_shard, @id) {
      Evaluator.set_owner(module.shard, module, claim)
    }
  }

  :sleep
}

// Ends a `sleep` step if the worker has been woken. Its next step is then `choose`.
fn Worker.resume(edit self) -> Bool {
  @stack = Evaluator.resume(board_shard, @id) else return false
  true
}

fn Worker.solve(edit self) -> Step {
  (popped, modules) = @stack.pop_job()
  var members = popped
  pages = gather_pages(edit members)
  answers = Job { members, pages }.solve()
  was_awaited = if modules is [only] {
    publish(only.handle, answers[0], none)
  } else {
    publish_cycle(modules, answers)
  }

  if was_awaited { :announce } else { :choose }
}

// Returns the pages that a job's inputs are on, and has each input refer to one by its position.
fn gather_pages(edit members: [Member]) -> List<Page> {
  var pages = List<Page>(), last_number: Int? = none
  for edit member in members {
    for edit input in member.inputs {
      :list(_, list) = edit input else continue
      if last_number != list.page {
        pages.push(Evaluator.share_page(list.page % shard_count, list.page))
        last_number = list.page
      }

      list.page = pages.size - 1
    }
  }

  pages
}

// Returns whether anybody has waited for the module.
fn publish(module: Handle, answer: Answer, cycle: Page?) -> Bool {
  match answer.others {
    :list(names) => {
      Evaluator.publish_list(module.shard, module, answer.has_default, names, cycle).was_awaited
    }
    :set(set) => Evaluator.publish_set(module.shard, module, answer.has_default, set, cycle)
  }
}

// All of a cycle's shards are held at once, so nobody can see some of its answers without the rest.
fn publish_cycle(modules: [Claimed], answers: [Answer]) -> Bool {
  var paths = "", shards = List<Int>(), was_awaited = false
  for module in modules {
    add_string(edit paths, module.path)
    shards.push_unique(module.handle.shard)
  }

  cycle = Frozen.of(copy paths)
  atomic Evaluator[..shards] {
    for at, module in modules {
      if publish(module.handle, answers[at], cycle) { was_awaited = true }
    }
  }

  was_awaited
}
