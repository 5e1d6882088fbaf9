# reexports
Works out which names each module exports, on demand and from any number of threads, even when modules re-export one another in circles. It's a Stet package for build tools.

A thread claims each module that it needs, and waits for those that others have claimed. When the waits form a cycle, one thread takes over all of the partial work on it, iterates until nothing changes, and wakes the rest. Answers are kept, so each module is loaded and solved once.

## Using it
Add it with `stet add PATH/TO/reexports local/reexports`, and grant it `may use tasks` in your package.stet. You supply the threads, and a function that reports one module's export statements.

```stet
import cores
import local/reexports { Module }

data Missing { path: Text }

fn load(path: Str, edit module: Module) fails Missing {
  if path == "a.js" {
    module.declare("x")                   // export const x
    module.reexport_all("b.js")           // export * from "b.js"
  } else if path == "b.js" {
    module.reexport_as("a.js", "x", "y")  // export { x as y } from "a.js"
  } else {
    fail Missing { path }
  }
}

fn main() {
  entries: List<Text> = ["a.js", "b.js"]
  with reexports.Evaluator = reexports.new() {
    names = cores.map(entries, path => reexports.exports_of(path, load).names())
    Console.print("{names}")  // [["x", "y"], ["y"]]
  }
}
```

| Call | What it does |
|-|-|
| `exports_of(path, load)` | Returns a module's `Exports`, which has `has(name)`, `count()` and sorted `names()`. Read those under the same evaluator. |
| `settle(paths, load)` | Works out a list of modules. `cores.each(cores.count(), _ => reexports.settle(entries, load))` shares that among all cores, even for one entry. |
| `settled_exports_of(path)` | Returns an answer if there is one, without loading or waiting. |
| `settled_cycle_of(path)` | Returns the modules that were solved together with a settled one. |
| `handover_count()` | Counts the cycles of waits that were handed to one thread. |

- `export *` passes on every name but `default`. A re-export by name counts only if its source has that name.
- Paths are compared byte for byte, so resolve each to one spelling before you record it.
- `load` runs with no lock held, and may wait. It mustn't call `exports_of` or `settle` on the same evaluator, which could hang.
- If `load` fails, the call fails with that failure, and the next caller who needs the module tries it again. A canceled call fails with `Canceled`.
- An evaluator never forgets an answer, so make a new one when files change.

demo/main.stet reads a small JavaScript project. Build it with `stet build demo/main.stet -o tmp/demo`.

## Speed
bench/builds.stet, which builds in the same way, times cold builds of a monorepo with 315,000 modules and two million names. Each build reads every package's sorted names, and then looks up three names in every module. These times are from four cores, include the benchmark's own loader, and vary by about a fifth. The evaluator takes about 100 MB.

| Build | Argument | Time |
|-|-|-:|
| 4 threads | | 0.39 s |
| 1 thread | `threads=1` | 0.96 s |
| 4 threads, with the indexes settled as one list | `settle` | 0.42 s |
| 4 threads, with 20 µs loads | `load_us=20` | 2.1 s |
| 4 threads, with one folder and a long prefix on every name | `awkward` | 0.67 s |

bench/main.stet settles odder projects, each with 100,000 modules in one folder and a million names.

| Project | Instant loads, 1 thread | 20 µs loads, 1 thread | 20 µs loads, 4 threads |
|-|-:|-:|-:|
| 1,000 packages, each a barrel with a small cycle | 0.13 s | 2.2 s | 0.62 s |
| One barrel | 0.20 s | 2.1 s | 0.70 s |
| One tangled cycle | 0.67 s | 2.6 s | 1.5 s |
| One ring | 0.32 s | 2.2 s | 1.9 s |

bench/overlaps.stet has large sets meet by `export *`, on one thread with instant loads. This is the evaluator's worst case. Each such module's set is merged and stored as it settles, even if nobody reads it, at about 80 ns and 5 bytes a name. Modules that take exactly the same large sets share one union of them, unless they're on a cycle.

| Project | Time | Memory |
|-|-:|-:|
| 2,000 modules that each take the same two libraries of 10,000 names | 0.01 s | 5 MB |
| 40 layers of 100 modules, which each declare 10 names and take three of the layer below | 5.8 s | 390 MB |

- Modules are spread over 127 locks by their folder, which is the path up to its last `/`. If most are in one folder, threads gain little unless a load takes more than a few microseconds.
- A thread that's blocked works on modules that its own module needs, and otherwise sleeps. In a ring or a chain there are none, since each module is only discovered by loading the one before it.
- A large set is sorted once, as it settles, so `names()` only has to copy it.
- Paths and names are hashed with no secret key, so ones that were made to collide would be slow.

package.counts has branch counts, which make callers' builds about 4% faster. After changing the busiest code, take them again with `stet build bench/builds.stet --profile --for-package -- tmp/builds builds=2`.

## What's checked
Nothing is proved. The rules in NOTES.md are tested:
- **The smallest sets.** Random projects are compared with a plain model, from one caller, from tasks, and from simulated threads in many orders.
- **Merging only real cycles, publishing them whole, doing work once, never hanging, and not waiting for unrelated work.** Workers are run through every order of two threads' steps on every graph of three modules, and through random orders of five threads on nine. Each step is judged against the plain graph, and threads give up or fail partway.
- **Failures, panics and cancels** have tests with several callers at once.
- **Real threads** run small monorepos in test/monorepos.stet, which compares every answer with a plain model's while some loads fail, and checks the full benchmark by a checksum. test/real_threads.stet checks how many names each module has in the odder projects.
- **The example above** is built in a project of its own, with only `may use tasks`, by test/as_a_package.sh.

Indexes and sums that the compiler can't show to be safe are checked at run time. If one failed under one of the evaluator's locks, it would end the process.

## The code
reexports.stet has the calls, module.stet what a loader records, worker.stet the steps of one call, and state.stet all that's under the locks. The rest is in core/.

| Files | What they have |
|-|-|
| path_key, module_table | Which shard has a module, and that shard's claims and answers |
| stack, board | One worker's jobs, and the waits and handovers between workers |
| source, solver, iteration | A module's statements, and solving a job |
| sorted_set, union, name_sort, packing | Sets of names, and the text that they share |
