// Times builds that start a task for each module, or two, all on one core. Every load waits, so
// thousands of them come to wait for each other. The argument is the number of modules.

import random
import reexports
import splitmix
import tasks { Notify }

// In each of these, every module depends on module 0, directly or not.
pub type Shape =
  | chain    // Each module takes the one before it.
  | ring     // The same, and the first takes the last.
  | two_way  // Each takes both of its neighbors.
  | tangle   // A ring, where each takes a random module too.
  | comb     // The even modules are a ring, and each has an odd one that takes it.
  | tree     // Each takes its parent in a binary tree.
  | barrel   // Module 0 takes all of the others, and each of those takes it.

pub type Order = rising | falling | shuffled

pub data Crowd {
  shape: Shape,
  size: Int,
  order: Order,
  tasks_per_module: Int = 1,
  // One caller goes from the last module to the first before the rest come.
  has_head_start: Bool = false,
  is_broken: Bool = false,  // Module 0 also takes one that's missing.
}

data Missing {}

pub fn Crowd.all(size: Int) -> List<Crowd> {
  var crowds = List<Crowd>()
  for shape in Shape.all {
    for order in Order.all {
      crowds.push(Crowd { shape, size, order })
      crowds.push(Crowd { shape, size, order, tasks_per_module: 2 })
      crowds.push(Crowd { shape, size, order, tasks_per_module: 2, has_head_start: true })
      crowds.push(Crowd { shape, size, order, tasks_per_module: 2, is_broken: true })
    }
  }

  crowds
}

fn main() {
  size = Env.args().first()?.to_int() else 40_000
  for crowd in Crowd.all(size) {
    start = Clock.monotonic()
    crowd.build()
    Console.print("{(Clock.monotonic() - start).ms()} ms: {crowd}")
  }
}

fn Crowd.dependencies_of(self, number: Int) -> List<Int> {
  before = (number - 1).floor_mod(@size)
  match @shape {
    :chain => if number == 0 { [] } else { [before] }
    :ring => [before]
    :two_way => [before, (number + 1) % @size]
    :tangle => [before, Int(splitmix.mix(u64(number)) % u64(@size))]
    :comb => [before - before % 2]
    :tree => if number == 0 { [] } else { [number / 2] }
    :barrel => if number == 0 { List.filled_by(@size, other => other) } else { [0] }
  }
}

// Panics if a request gets anything but the one name that's declared, or any answer if it's broken.
pub fn Crowd.build(self) {
  var requests = List.filled_by(@tasks_per_module * @size, at => at % @size), rng = random.new(1)
  if @order is :falling { requests.reverse() }
  if @order is :shuffled { rng.shuffle(edit requests) }
  gate = Notify.new()
  with reexports.Evaluator = reexports.new() {
    if not @has_head_start {
      return tasks.each_index(requests.size, at => @ask(requests[at], () => {}))
    }

    _ = tasks.all(
      () => {
        _ = gate.wait()
        tasks.each_index(requests.size, at => @ask(requests[at], () => {}))
      },
      () => @ask(@size - 1, () => {
        gate.wake_all()
        _ = tasks.sleep(1ms)
      }),
    )
  }
}

fn Crowd.ask(self, wanted: Int, on_reaching_first: fn()) {
  exports = reexports.exports_of("{wanted}", (path, edit module) => {
    _ = tasks.sleep(0s)
    number = path.to_int() else fail Missing {}
    if number == 0 and @is_broken { module.reexport_all("missing") }
    for other in @dependencies_of(number) { module.reexport_all("{other}") }
    if number == 0 {
      module.declare("first")
      on_reaching_first()
    }
  }) catch Missing {} {
    return
  }

  if @is_broken or exports.count() != 1 { panic("a caller got a wrong answer") }
}
