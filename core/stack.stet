// The loaded modules that one worker has claimed. Only that worker uses its stack, with no lock.
//
// The stack is divided into jobs, at first one for each module, and each job depends on the one
// above it. So a job that needs a module lower down has found a cycle, and the jobs from there up
// become one. A job is solved when all that it needs from outside has settled, which makes it
// exactly a strongly connected component.

import ./broken { too_many }
import ./module_table { Claim, Handle }
import ./path_key { Key }
import ./solver { Input, Member }
import ./source { Source }

// One dependency of the module at a position.
pub data Need { position: u32, dependency: u32 }

pub data Claimed { handle: Handle, claim: Claim, path: Text }

// In each of these lists, a job's items come after those of the jobs below it.
pub type Stack {
  pub readonly members: List<Member> = [],   // Each has the inputs that it has visited so far.
  pub readonly modules: List<Claimed> = [],  // One for each member.
  pub readonly job_starts: List<u32> = [],
  unfinished: List<u32> = [],  // The members that may have dependencies still to visit.
  deferred: List<Need> = [],   // Needs that another worker had claimed when they were visited.
}
  claim @modules.size == @members.size and @members.size <= u32.max_value()
  claim are_positions(@job_starts, @members.size)
    and (@members.is_empty() or @job_starts.first() == 0)
  claim are_positions(@unfinished, @members.size)
  claim every at, member in @members {
    member.inputs.size == member.source.dependencies.size
      or (member.inputs.size < member.source.dependencies.size and @unfinished.has(u32(at)))
  }

  claim every need in @deferred {
    need.position < @members.size and need.dependency < @members[need.position].inputs.size
  }

  claim every start in @job_starts {
    every j in 0..@deferred.size {
      every i in 0..j {
        @deferred[i].position < start or @deferred[j].position >= start
      }
    }
  }

  // A member only refers to others in its own job.
  claim every at, member in @members {
    every input in member.inputs { stays_in_job(input, at, @job_starts, @members.size) }
  }

spec fn are_positions(positions: [u32], size: Int) -> Bool {
  every j in 0..positions.size {
    positions[j] < size and every i in 0..j { positions[i] < positions[j] }
  }
}

spec fn stays_in_job(input: Input, at: Int, job_starts: [u32], size: Int) -> Bool {
  :member(other) = input else return true
  other < size and every start in job_starts { (other < start) == (at < start) }
}

// Whether the jobs that start above a position have become part of the one that has it.
pub spec fn Stack.has_merged(self, before: Stack, position: Int) -> Bool {
  @job_starts.is_prefix_of(before.job_starts)
    and every at, start in before.job_starts { (at < @job_starts.size) == (start <= position) }
}

pub fn Stack.new() -> Stack { Stack {} }

pub fn Stack.size(self) -> u32 { u32(@members.size) }

// Returns whether a claim is for a module that's still where its worker put it, on this stack.
pub fn Stack.holds(self, claim: Claim) -> Bool { @modules.get(claim.seat.position)?.claim == claim }

pub inline fn Stack.path_of(self, need: Need) -> Str {
  @members[need.position].source.path_of(need.dependency)
}

pub inline fn Stack.key_of(self, need: Need) -> Key {
  @members[need.position].source.dependencies[need.dependency].key
}

// Returns the key of the dependency that the same module lists next, or if it has none, this one's.
pub inline fn Stack.key_after(self, need: Need) -> Key {
  dependencies = @members[need.position].source.dependencies
  dependencies[min(Int(need.dependency) + 1, dependencies.size - 1)].key
}

// Starts a job for a module that the top job depends on, directly or not.
pub fn Stack.push(edit self, take module: Claimed, take source: Frozen<Source>) {
  claim @job_starts == old @job_starts + [(old self).size()]

  if @members.size == u32.max_value() { too_many() }
  position = @size()
  var inputs = List<Input>()
  inputs.reserve_exact(source.dependencies.size)
  @job_starts.push(position)
  @unfinished.push(position)
  @members.push(Member { id: module.handle.id(), source, inputs })
  @modules.push(module)
}

// Returns what the top job still needs, or none if it can be solved. The Bool says that all of its
// other needs have been deferred too, so that there's nothing else to do for it.
pub inline fn Stack.next_need(edit self) -> (Need, Bool)? {
  // No job is solved while any of its needs is unvisited or put aside.
  claim if result is none and @job_starts.last() is some(top) {
    (every at in Int(top)..@members.size {
      @members[at].inputs.size == @members[at].source.dependencies.size
    }) and every need in @deferred { need.position < top }
  }

  claim if result is none and @job_starts.last() is some(top) {
    every at in @unfinished { at < top }
  }

  claim if result is some((need, _)) { @is_next(need) }
  claim identical(self, Stack { ..old self, unfinished: @unfinished })

  start = try @job_starts.last()
  while @unfinished.last() is some(position) and position >= start {
    dependency = @members[position].inputs.size
    if dependency < @members[position].source.dependencies.size {
      return (Need { position, dependency: u32(dependency) }, false)
    }

    @unfinished.pop()
  }

  if @deferred.last() is some(need) and need.position >= start { (need, true) } else { none }
}

// Returns whether `next_need` could have returned this.
inline fn Stack.is_next(self, need: Need) -> Bool {
  member = @members.get(need.position) else return false
  is_new =
    need.dependency == member.inputs.size and need.dependency < member.source.dependencies.size
  @job_starts.last() is some(top) and top <= need.position and (is_new or @deferred.last() == need)
}

// Meets the need that `next_need` has just returned, with a module that has settled.
pub inline fn Stack.meet(edit self, need: Need, take input: Input) {
  require @is_next(need), input is not :member(_)
  claim @job_starts == old @job_starts

  set_input(edit @members[need.position].inputs, edit @deferred, need, input)
}

// Meets a need for a module that's on this stack, which puts the two in one job.
pub fn Stack.close_cycle(edit self, need: Need, position: u32) {
  require @is_next(need), position < @members.size
  claim @has_merged(old self, position)

  @merge_from(position)
  set_input(edit @members[need.position].inputs, edit @deferred, need, :member(position))
}

inline fn set_input(
  edit inputs: List<Input>,
  edit deferred: List<Need>,
  need: Need,
  take input: Input,
) {
  if need.dependency == inputs.size { return inputs.push(input) }
  inputs[need.dependency] = input
  deferred.pop()
}

// Puts a new need aside, so that the job's others can come first.
pub fn Stack.defer(edit self, need: Need) {
  require @is_next(need), need.dependency == @members[need.position].inputs.size
  claim @job_starts == old @job_starts

  @members[need.position].inputs.push(:member(need.position))  // `meet` will replace this.
  @deferred.push(need)
}

// Makes one job of the one at a position and all those above it.
pub fn Stack.merge_from(edit self, position: u32) {
  claim @has_merged(old self, position)
  claim identical(self, Stack { ..old self, job_starts: @job_starts })

  while @job_starts.last() is some(start) and start > position { @job_starts.pop() }
}

// Returns where the job that has a position begins.
pub fn Stack.job_start(self, position: u32) -> u32 {
  require position < @members.size
  claim @job_starts.has(result) and result <= position
  claim every start in @job_starts { start <= result or start > position }
  claim never panics

  @job_starts[@job_starts.partition_point(start => start <= position) - 1]
}

// Removes the top job. Its members then refer to each other by their positions in the job.
pub fn Stack.pop_job(edit self) -> (List<Member>, List<Claimed>) {
  claim old @job_starts == @job_starts + [@size()] and old @modules == @modules + result.1
  claim result.0.size == result.1.size
  claim every member in result.0 { member.inputs.size == member.source.dependencies.size }
  claim every member in result.0 {
    every input in member.inputs {
      if input is :member(other) { other < result.0.size }
    }
  }

  if @next_need() is not none { panic("a job is solved only when its needs have been met") }
  start = @job_starts.pop() else panic("a worker that's solving has a job")
  var members = @members.split_off(start)
  renumber(edit members, -Int(start))
  (members, @modules.split_off(start))
}

// Moves another stack's jobs, from the one that has a position up, onto this one as one job.
pub fn Stack.take_over(edit self, edit other: Stack, position: u32) {
  require position < other.members.size

  // No module is lost or repeated, and the other keeps its lower jobs.
  claim other.size() == (old other).job_start(position)
    and other.job_starts.is_prefix_of(old other.job_starts)
  claim other.modules.is_prefix_of(old other.modules)
  claim @job_starts == old @job_starts + [(old self).size()]
  claim @modules == old @modules + (old other.modules)[other.modules.size..]
  claim never panics except [too_many]
  claim terminates

  start = other.job_start(position)
  if @members.size + other.members.size > u32.max_value() { too_many() }
  shift = @members.size - start
  @job_starts.push(@size())
  var members = other.members.split_off(start)
  renumber(edit members, shift)
  @members.append(members)
  @modules.append(other.modules.split_off(start))
  other.job_starts.truncate(other.job_starts.partition_point(at => at < start))

  first_unfinished = other.unfinished.partition_point(at => at < start)
  unfinished = other.unfinished.split_off(first_unfinished)
  @unfinished.append(unfinished.map(at => u32(Int(at) + shift)))

  first_deferred = other.deferred.partition_point(need => need.position < start)
  deferred = other.deferred.split_off(first_deferred)
  @deferred.append(deferred.map(need => Need { ..need, position: u32(Int(need.position) + shift) }))
}

spec fn is_shifted(before: Input, after: Input, shift: Int) -> Bool {
  if before is :member(at) {
    after is :member(moved) and moved == Int(at) + shift
  } else {
    identical(after, before)
  }
}

spec fn is_renumbered(before: Member, after: Member, shift: Int) -> Bool {
  identical(after, Member { ..before, inputs: after.inputs })
    and after.inputs.size == before.inputs.size
    and every at, input in after.inputs { is_shifted(before.inputs[at], input, shift) }
}

fn renumber(edit members: [Member], shift: Int) {
  proved require every member in members { can_shift(member.inputs, shift) }
  claim every at, member in members { is_renumbered((old members)[at], member, shift) }
  claim never panics

  for edit member in members { shift_inputs(edit member.inputs, shift) }
}

inline fn shift_inputs(edit inputs: [Input], shift: Int) {
  proved require can_shift(inputs, shift)
  claim every at, input in inputs { is_shifted((old inputs)[at], input, shift) }
  claim never panics

  for edit input in inputs {
    if edit input is :member(position) { position = u32(Int(position) + shift) }
  }
}

spec fn can_shift(inputs: [Input], shift: Int) -> Bool {
  every input in inputs {
    if input is :member(at) { 0 <= Int(at) + shift <= u32.max_value() }
  }
}
