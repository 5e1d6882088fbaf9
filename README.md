# reexports
Works out which names each module exports, on demand and from any number of threads, even when modules re-export one another in circles. It's a Stet package for build tools.

A thread claims each module that it needs, and waits for those that others have claimed. When the waits form a cycle, one thread takes over all of the partial work on it, iterates until nothing changes, and wakes the rest. Answers are kept, so each module is loaded and solved once.

## Using it
Add it with `stet add PATH/TO/reexports local/reexports`, and grant it `may use tasks` in your package.stet. You supply the threads, and a function that reports one module's export statements.

```stet
import cores
import local/reexports { Module }

data Missing { path: Text }

fn load(path: Str, edit module: Module) fails Missing {
  if path == "a.js" {
    module.declare("x")                   // export const x
    module.reexport_all("b.js")           // export * from "b.js"
  } else if path == "b.js" {
    module.reexport_as("a.js", "x", "y")  // export { x as y } from "a.js"
  } else {
    fail Missing { path }
  }
}

fn main() {
  entries: List<Text> = ["a.js", "b.js"]
  with reexports.Evaluator = reexports.new() {
    names = cores.map(entries, path => reexports.exports_of(path, load).names())
    Console.print("{names}")  // [["x", "y"], ["y"]]
  }
}
```

| Call | What it does |
|-|-|
| `exports_of(path, load)` | Returns a module's `Exports`, which has `has(name)`, `count()` and sorted `names()`. Read those under the same evaluator. |
| `settle(paths, load)` | Works out a list of modules. `cores.each(cores.count(), _ => reexports.settle(entries, load))` shares that among all cores, even for one entry. |
| `settled_exports_of(path)` | Returns an answer if there is one, without loading or waiting. |
| `settled_cycle_of(path)` | Returns the modules that were solved together with a settled one. |
| `handover_count()` | Counts the cycles of waits that were handed to one thread. |

- `export *` passes on every name but `default`. A re-export by name counts only if its source has that name.
- Paths are compared byte for byte, so resolve each to one spelling before you record it.
- `load` runs with no lock held, and may wait. It mustn't call `exports_of` or `settle` on the same evaluator, which could hang.
- If `load` fails, the call fails with that failure, and the next caller who needs the module tries it again. A canceled call fails with `Canceled`.
- An evaluator never forgets an answer, so make a new one when files change.

demo/main.stet reads a small JavaScript project. Build it with `stet build demo/main.stet -o tmp/demo`.

## Speed
bench/main.stet, which builds in the same way, gave these times on four cores. Each project has 100,000 modules and a million names, and a load is a busy loop.

| Project | Instant loads, 1 thread | 20 µs loads, 1 thread | 20 µs loads, 4 threads |
|-|-:|-:|-:|
| 1,000 packages, each a barrel with a small cycle | 0.22 s | 2.3 s | 0.66 s |
| One barrel | 0.19 s | 2.2 s | 0.68 s |
| One tangled cycle | 0.46 s | 2.6 s | 0.96 s |
| One ring | 0.19 s | 2.3 s | 2.0 s |

The bookkeeping is under one lock, so threads only pay when a load takes more than a few microseconds. A thread that's blocked loads modules that its own module needs, and otherwise sleeps. In a ring or a chain there are none, since each module is only discovered by loading the one before it. Modules with the same names usually share one set, but a chain of `export *` that adds names at each step takes memory that grows with the square of its length.

## What's checked
Nothing is proved. The rules in NOTES.md are tested:
- **The smallest sets.** Random projects are compared with a plain model, from one caller, from tasks, and from simulated threads in many orders.
- **Merging only real cycles, publishing them whole, doing work once, never hanging, and not waiting for unrelated work.** The scheduler is run through every order of two threads on every graph of three modules, and through random orders of five threads on nine. Each step is judged against the plain graph, and threads give up partway.
- **Failures, panics and cancels** have tests with several callers at once.
- **Real threads** run projects of up to 100,000 modules in test/real_threads.stet, which checks how many names each module has.

Indexes and sums that the compiler can't show to be safe are checked at run time. If one failed under the evaluator's lock, it would end the process.

## The code
reexports.stet has the calls, module.stet what a loader records, and state.stet all that's under the lock. In core/, scheduler.stet has the claims on modules, the waits and the handovers, and solver.stet the iteration. name_set.stet and text_table.stet store the names.
