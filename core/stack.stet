// The loaded modules that one worker has claimed. Only that worker uses its stack, with no lock,
// except while it's asleep and has left the stack on the board.
//
// The stack is divided into jobs, at first one for each module, and each job depends on the one
// above it. So a job that needs a module lower down has found a cycle, and the jobs from there up
// become one. A job is solved when all that it needs from outside has settled, which makes it
// exactly a strongly connected component.

import ./module_table { Claim, Handle }
import ./path_key { Key }
import ./solver { Input, Member }
import ./source { Source }

// One dependency of the module at a position.
pub data Need { position: u32, dependency: u32 }

pub data Claimed { handle: Handle, claim: Claim, path: Text }

// In each of these lists, a job's items come after those of the jobs below it.
pub type Stack {
  pub readonly members: List<Member> = [],   // Each has the inputs that it has visited so far.
  pub readonly modules: List<Claimed> = [],  // One for each member.
  pub readonly job_starts: List<u32> = [],
  unfinished: List<u32> = [],  // The members that may have dependencies still to visit.
  deferred: List<Need> = [],   // Needs that another worker had claimed when they were visited.
}

pub fn Stack.new() -> Stack { Stack {} }

pub fn Stack.size(self) -> u32 { u32(@members.size) }

// Returns whether a claim is for a module that's still where its worker put it, on this stack.
pub fn Stack.holds(self, claim: Claim) -> Bool { @modules.get(claim.seat.position)?.claim == claim }

pub inline fn Stack.path_of(self, need: Need) -> Str {
  @members[need.position].source.path_of(need.dependency)
}

pub inline fn Stack.key_of(self, need: Need) -> Key {
  @members[need.position].source.dependencies[need.dependency].key
}

// Returns the key of the dependency that the same module lists next, or if it has none, this one's.
pub inline fn Stack.key_after(self, need: Need) -> Key {
  dependencies = @members[need.position].source.dependencies
  dependencies[min(Int(need.dependency) + 1, dependencies.size - 1)].key
}

// Starts a job for a module that the top job depends on, directly or not.
pub fn Stack.push(edit self, take module: Claimed, take source: Frozen<Source>) {
  var inputs = List<Input>()
  inputs.reserve_exact(source.dependencies.size)
  @job_starts.push(@size())
  @unfinished.push(@size())
  @members.push(Member { id: module.handle.id(), source, inputs })
  @modules.push(module)
}

// Returns what the top job still needs, or none if it can be solved. The Bool says that all of its
// other needs have been deferred too, so that there's nothing else to do for it.
pub inline fn Stack.next_need(edit self) -> (Need, Bool)? {
  start = try @job_starts.last()
  while @unfinished.last() is some(position) and position >= start {
    dependency = @members[position].inputs.size
    if dependency < @members[position].source.dependencies.size {
      return (Need { position, dependency: u32(dependency) }, false)
    }

    @unfinished.pop()
  }

  if @deferred.last() is some(need) and need.position >= start { (need, true) } else { none }
}

// Meets the need that `next_need` has just returned.
pub inline fn Stack.meet(edit self, need: Need, take input: Input) {
  edit inputs = @members[need.position].inputs
  if need.dependency == inputs.size { return inputs.push(input) }
  inputs[need.dependency] = input
  @deferred.pop()
}

// Meets a need for a module that's on this stack, which puts the two in one job.
pub fn Stack.close_cycle(edit self, need: Need, position: u32) {
  @meet(need, :member(position))
  @merge_from(position)
}

// Puts a new need aside, so that the job's others can come first.
pub fn Stack.defer(edit self, need: Need) {
  @members[need.position].inputs.push(:member(need.position))  // `meet` will replace this.
  @deferred.push(need)
}

// Makes one job of the one at a position and all those above it.
pub fn Stack.merge_from(edit self, position: u32) {
  while @job_starts.last() is some(start) and start > position { @job_starts.pop() }
}

// Returns where the job that has a position begins.
pub fn Stack.job_start(self, position: u32) -> u32 {
  @job_starts[@job_starts.partition_point(start => start <= position) - 1]
}

// Removes the top job. Its members then refer to each other by their positions in the job.
pub fn Stack.pop_job(edit self) -> (List<Member>, List<Claimed>) {
  start = @job_starts.pop() else panic("a worker that's solving has a job")
  var members = @members.split_off(start)
  renumber(edit members, -Int(start))
  (members, @modules.split_off(start))
}

// Moves another stack's jobs, from the one that begins at `start` up, into this one's top job.
pub fn Stack.take_over(edit self, edit other: Stack, start: u32) {
  shift = @members.size - start
  var members = other.members.split_off(start)
  renumber(edit members, shift)
  @members.append(members)
  @modules.append(other.modules.split_off(start))
  other.job_starts.truncate(other.job_starts.partition_point(position => position < start))

  first_unfinished = other.unfinished.partition_point(position => position < start)
  for position in other.unfinished.split_off(first_unfinished) {
    @unfinished.push(u32(Int(position) + shift))
  }

  first_deferred = other.deferred.partition_point(need => need.position < start)
  for need in other.deferred.split_off(first_deferred) {
    @deferred.push(Need { ..need, position: u32(Int(need.position) + shift) })
  }
}

fn renumber(edit members: [Member], shift: Int) {
  for edit member in members {
    for edit input in member.inputs {
      if edit input is :member(position) { position = u32(Int(position) + shift) }
    }
  }
}
