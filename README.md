# reexports
Works out which names each module exports, on demand and from any number of threads, even when modules re-export one another in circles. It's a Stet package for build tools.

A thread claims each module that it needs, and waits for those that others have claimed. When the waits form a cycle, one thread takes over all of the partial work on it, iterates until nothing changes, and wakes the rest. Answers are kept, so each module is loaded and solved once, until you report that a file has changed.

## Using it
Add it with `stet add PATH/TO/reexports local/reexports`, and grant it `may use tasks` in your package.stet. You supply the threads, and a function that reports one module's export statements.

```stet
import cores
import local/reexports { Module }

data Missing { path: Text }

fn load(path: Str, edit module: Module) fails Missing {
  if path == "a.js" {
    module.declare("x")                   // export const x
    module.reexport_all("b.js")           // export * from "b.js"
  } else if path == "b.js" {
    module.reexport_as("a.js", "x", "y")  // export { x as y } from "a.js"
  } else {
    fail Missing { path }
  }
}

fn main() {
  entries: List<Text> = ["a.js", "b.js"]
  with reexports.Evaluator = reexports.new() {
    names = cores.map(entries, path => reexports.exports_of(path, load).names())
    Console.print("{names}")  // [["x", "y"], ["y"]]
  }
}
```

| Call | What it does |
|-|-|
| `exports_of(path, load)` | Returns a module's `Exports`, which has `has(name)`, `count()` and sorted `names()`. Read those under the same evaluator. |
| `settle(paths, load)` | Works out a list of modules. `cores.each(cores.count(), _ => reexports.settle(entries, load))` shares that among all cores, even for one entry. |
| `settled_exports_of(path)` | Returns an answer if there is one, without loading or waiting. |
| `settled_cycle_of(path)` | Returns the modules that were solved together with a settled one. |
| `report_changes(paths)` | Withdraws the answers of files that were edited, created or deleted, and of all that depend on them. Returns the paths whose settled answers it withdrew, in ascending order. |
| `report_saves(paths, load)` | Loads the files first, and reports only those whose export statements changed. Returns the same kind of list. |
| `handover_count()` | Counts the cycles of waits that were handed to one thread. |

- `export *` passes on every name but `default`. A re-export by name counts only if its source has that name.
- Paths are compared byte for byte, so resolve each to one spelling before you record it.
- `load` runs with no lock held, and may wait. It mustn't call `exports_of` or `settle` on the same evaluator. Nothing detects that, and the request can hang.
- Thousands of callers may wait at once, so a build can start a task for each file.
- If `load` fails, the call fails with that failure. Failures aren't shared or remembered, so each request that fails has tried the file itself. Those tries come one after another: if 10,000 requests need a file that takes a millisecond to fail, the last hears after ten seconds.
- A canceled call fails with `Canceled`.
- An evaluator can't be copied.

demo/main.stet reads a small JavaScript project. Build it with `stet build demo/main.stet -o tmp/demo`.

## When files change
Keep the evaluator, and pass the paths that your watcher gives you to one of two calls. Each returns what has to be linked again. **The evaluator only knows what it's told, so an edit may or may not show until it's reported or saved.** Pass files that belong together in one call.

- **Use `report_saves` for ordinary saves,** since most of them change no export statement, and those withdraw nothing. It runs your loader, so it takes as long as the loads do.
- **Use `report_changes` if the caller can't wait for loads,** or if looking first would be wasted, as for deleted files, or many that no request may need again. Use it too if you need a file's dependents listed whether or not its exports changed.

With `report_changes`:
- Only the reported files are loaded again, once each, when a request needs them. Their dependents are solved again from the statements that they gave before. A deleted file is an ordinary failed load.
- Any thread may report at any time, even from inside a loader. A report loads nothing, never waits for a loader and can't fail, and a cancel makes no difference to it. Repeated and unknown paths are harmless. If reports overlap, each withdrawn answer is listed by just one.
- An `Exports` that you hold never changes, so you can compare it with the new one.
- A request that overlaps a report gets the answer from before it or from after it, and may load, wait for or fail on what it depended on at either time. It pauses only while a report is working on modules that it needs, and ends once those stop changing, whatever other callers ask for or report.

With `report_saves`:
- It loads each listed file whose statements the evaluator has, once, and no other. Statements are the same if they have the same declared names, `export *` sources and re-exports by name, whatever their order and repeats.
- The files that changed are reported together, as above. Their new statements are kept, so the next request doesn't load them.
- It can't fail. A file counts as changed if its load fails, or if the caller is canceled before it has been compared, and is then loaded when a request needs it. If the loader panics, report those files again.
- Any thread may save at any time, and no request waits for a save's loader. A request that's still loading one of the files has that load thrown away, since it may have read the old text.

**If a limit of `tasks.isolated` stops a report or a save, its list is lost, and making the call again doesn't restore it.** The second list may have any part of it, or none. A stop can come even after the call has returned. To be safe, whenever a unit of work that reports or saves is stopped:
1. Make the call again, until it isn't stopped, since it may have had only part of its effect. No request that starts after that withdraws an answer.
2. Wait for the requests that were already under way, since one may still finish the stopped call, and lists nothing.
3. Ask for those files and all that depend on them, and link them again, whatever was listed. If you don't know which those are, link everything.

## Speed
bench/builds.stet, which builds in the same way, times cold builds of a monorepo with 315,000 modules and two million names. Each build reads every package's sorted names, and then looks up three names in every module. These times are from four cores, include the benchmark's own loader, and vary by about a fifth. The evaluator takes about 130 MB. Being ready for reports accounts for 35 MB of that, and makes a build about a fifth slower.

| Build | Argument | Time |
|-|-|-:|
| 4 threads | | 0.32 s |
| 1 thread | `threads=1` | 1.0 s |
| 4 threads, with the indexes settled as one list | `settle` | 0.31 s |
| 4 threads, with 20 µs loads | `load_us=20` | 1.9 s |
| 4 threads, with one folder and a long prefix on every name | `awkward` | 0.66 s |

A report, and the requests that follow it, take time in proportion to the modules withdrawn, their statements and their sets. The first three rows are from test/long_sessions.stet. Memory doesn't grow with the number of edits, but a module that has been withdrawn takes more from then on. After all of its files have been reported, the monorepo takes about 460 MB, and stays there.

| Edit | Time to report it and ask again |
|-|-:|
| A lone file of 20 names | 4 µs |
| One of an index's 100 files, in a project of 300,000 | 65 µs |
| One of 100 files under a module with 4,000 names | 0.23 ms |
| A file that 44,000 of the monorepo's modules depend on | 0.65 s |
| All of the monorepo's files | 1.5 s |

A save that changes nothing costs a load and a comparison for each file, however many modules depend on it. That's 30 µs for a file of 500 names, and 0.7 s for all of the monorepo's files. Saving all of them with changes takes 2 s, and building again 0.6 s. Each file that has been saved takes about 150 bytes more from then on.

bench/main.stet settles odder projects, each with 100,000 modules in one folder and a million names.

| Project | Instant loads, 1 thread | 20 µs loads, 1 thread | 20 µs loads, 4 threads |
|-|-:|-:|-:|
| 1,000 packages, each a barrel with a small cycle | 0.16 s | 2.2 s | 0.72 s |
| One barrel | 0.19 s | 2.2 s | 0.9 s |
| One tangled cycle | 0.67 s | 2.8 s | 2.3 s |
| One ring | 0.32 s | 2.4 s | 2.2 s |

bench/overlaps.stet has large sets meet by `export *`, on one thread with instant loads. These are the costliest layouts that are known. The last isn't in the benchmark. Time and memory grow with the total size of the sets that settle, since each such module's set is merged and stored, even if nobody reads it, at about 80 ns and 5 bytes a name. Modules that take exactly the same large sets share one union of them, unless they're on a cycle. A name that's re-exported by name within a cycle also takes about 24 bytes for each member that takes it by `export *` from outside, while the cycle is solved.

| Project | Time | Memory |
|-|-:|-:|
| 2,000 modules that each take the same two libraries of 10,000 names | 0.01 s | 5 MB |
| 40 layers of 100 modules, which each declare 10 names and take three of the layer below | 3 to 7 s | 390 MB |
| A cycle of 2,000 modules that each take one library, and one that takes its 10,000 names from them by name | 0.5 s | 480 MB |
| A cycle of a library of 100,000 names, 100,000 modules that each take it, and an app that takes one name from each | 44 s | |

That last cycle takes quadratic time. It's closed by one name that the library takes from the app, and without that, the build takes 0.09 s.

The layers took 60 ms and 45 MB when sets were bits for numbered names, in a design that took over three times as long on the monorepo with four threads.

bench/crowds.stet starts one task or two for each of 40,000 modules, on one core, with loads that only yield. The time grows about in proportion to the tasks, in any order. The last two rows are the builds in test/missing_file.stet.

| Crowd | Time |
|-|-:|
| 80,000 tasks on a ring, in order | 0.6 s |
| The same, shuffled | 1.1 s |
| Any of the other shapes and orders, with or without a missing file | 0.1 to 1.6 s |
| 10,000 tasks that need one missing file | 0.04 s |
| The same on 4 threads, where each try has to wake the next thread | 0.4 s |

- Modules are spread over 127 locks by their folder, which is the path up to its last `/`. If most are in one folder, threads gain little unless a load takes more than a few microseconds.
- A thread that's blocked works on modules that its own module needs, and otherwise sleeps. In a ring or a chain there are none, since each module is only discovered by loading the one before it.
- A large set is sorted once, as it settles, so `names()` only has to copy it.
- Paths and names are trusted. They're hashed with no secret key, so ones that were made to collide are slow. 100,000 such paths take 10 s, where others take 11 ms.
- Once a module's owner has failed or given up, its waiters are woken one by one, even after the module has loaded. So a task that keeps its thread busy delays that thread's waiters, and any behind them, including new callers who need that module.
- A panic or a cancel costs more than a failed load. The next caller goes through the modules that were left behind, and if it's in the middle of a long line of waits, may search the shorter end of that.

package.counts has branch counts, which make callers' builds about 4% faster. After changing the busiest code, take them again with `stet build bench/builds.stet --profile --for-package -- tmp/builds builds=2`.

## What's checked
None of the rules in NOTES.md is proved for a whole run. Each proof is about one of the parts below. How the parts are put together, under a lock and across locks, is only tested.

- A *worker* is one request in progress. It *claims* each module that it works on, and keeps those on a stack.
- A *job* is a module, or a cycle of them, that's solved as one.
- A *shard* has the modules that share a lock, with their claims, statements and answers.
- The *board* records which workers wait for which. When they wait in a circle, it starts a *handover*, in which they give their jobs to one of them.

| Rule | Proved | Only tested |
|-|-|-|
| 1. Each export set is the smallest that fits | A loader's statements are recorded as it gave them. Solving a job ends, and gives each module exactly the names that its statements lead to, if the job was given the right answers for its dependencies. A shard stores those names, and says correctly whether one is among them. | That a job is given those answers, and that its own are stored. That statements are kept unchanged for solving again. A module with few names and no dependencies, which is stored without being solved. `Exports.count()` and `names()`. |
| 2. No answer comes early, or changes | A job isn't solved until all of its dependencies have been dealt with, which is checked on every solve. Storing a cycle's answer doesn't yet show it. Once a shard shows an answer, it gives the same one until that's withdrawn. Even then, the names in it don't change. | That a cycle's answers are all stored before any is shown, and that callers then see the whole cycle as settled. |
| 3. Only real cycles are merged | A worker that finds a cycle merges its jobs from the needed module up, and no others. Moving jobs between workers loses and repeats no module. The board only accepts jobs that carry the number of the current handover. | That the merged jobs really depend on each other, that handovers have different numbers, and that all the jobs handed over are collected. |
| 4. Every request ends | Workers never sleep in a circle. Each sleeper waits for a worker that's still there. When that wait is ended, the sleeper is marked as awake, or put in a queue for the module. A shard remembers that a module is awaited until it shows the answer. The board finds exactly those who wait for a claim. It tells no worker to take a module over while it has a waiter of higher rank down as woken for that path. | That a wait is ended when its module settles, that the sleeper really wakes and gets further, and that each in a queue wakes the next. That a report lets the requests that it paused go on, and holds up no others. That it wakes all who wait for what it withdraws, and that a waiter gets its turn however often others start again. |
| 5. A file is only loaded again if it's reported or saved | A shard has each path once, and doesn't ask for it again until it's told to unload it. It gives nobody a module that another has claimed, unless that claim was released, withdrawn or said to be abandoned. | That a path always goes to the same shard, that each load is recorded, that only reported or saved files are unloaded, and that nothing else is solved twice. |
| 6. A request only loads and waits for what it needs | A waiting worker that helps another is only given work from the awaited module's place on that one's stack, or above it. Workers only share a queue if the board has them down as wanting the same path. | The rule itself: that the request really depends on that work and that path. |
| 7. Failures, panics and cancels leave nobody stuck | Nobody is left asleep for a worker that has left the board. Of its waiters that want the same path, one is picked to be woken and the rest are queued, apart from any in a handover. | That a worker always leaves, that those picked are woken, and that no wrong answer is left behind. |
| 8. No answer mixes old and new, or uses a stale load | Once a file is unloaded, its shard has neither its statements nor its answer, and a request's load that was under way can't put them back. A shard records exactly which modules each report is working on. | That requests keep off those modules, that a report takes its steps in an order that allows no mixture, and that the requests that it affects start over. For a save's loads, see rule 12. |
| 9. A report withdraws just the dependents | A shard returns exactly the dependents that have been recorded for a path's hash. Withdrawing or unloading a module leaves every other module's answer. | That every dependent is recorded, that a report follows just the right ones, and the list that it returns. |
| 10 and 11. What a report does and costs | Nothing. | All of it. |
| 12. A save withdraws just what changed | Two lists of statements compare as the same exactly when they have the same statements, whatever their order and repeats. Giving a module new statements leaves it with those and no answer, and leaves every other module's answer. A request's load that was under way can't replace them. A shard gives a save's load a time exactly when the file is loaded, and refuses a load that's older than the time that it has recorded for that file. | That the recorded time is the right one, and so that an out-of-date load is refused. That a save compares with the statements that were last loaded, reports only the files that changed, and withdraws no answer for a file that's still loading. |
| 5, for saves. A save loads only the files that the evaluator has | A shard says that a module is loaded exactly when it has its statements or its answer. | That a save loads just those, once each, and what failures, cancels and panics do. |
| 13. A stopped call that's made again is over | Crossing files off the stopped reports leaves each with exactly its other files. A report that's stopped while finishing another is left with just the files that the other still had. | The rule itself: that every report and save crosses its files off, and that requests then withdraw nothing. |

The proof of rule 1 assumes three things, which are only tested, and which core/meaning.stet states. Different sets and modules have different ids. A union of large sets that modules share is the right one for each. And std's search for cycles (strongly connected components) ends and is right.

**Panics.** A panic in a method that edits under a lock would end the process. Those methods are proved to panic only through the four functions in core/broken.stet. Three are checks that a worker has kept to the protocol, which is only tested, and the fourth is a limit of about four billion modules or pages in a shard. Elsewhere, indexes and sums that the compiler can't show to be safe are checked at run time, and one that failed would be an ordinary panic in the caller.

`stet add` counts guards and loops without using the claims, so it still reports about 170 guards and 10 loops. Six of those loops are proved to end, and those that came with reports and saves are only tested. `stet prove deps` proves the package again in your project, in about two minutes, and your own first `stet prove` spends about a minute on it.

**Tests.**
- Random projects are compared with a plain model, from one caller, from tasks, and from simulated threads in many orders.
- Workers are run through every order of two threads' steps on every graph of three modules, and through random orders of five threads on nine, across several shards. Each step is judged against the plain graph. Threads give up or fail partway, even between two of a cycle's answers, and other tests have up to twelve whose loads often fail. One asks after each step for every lead that a newcomer could be given.
- On the board alone, workers meet in cycle after cycle and bring their shares late, and each heir has to get just those of its own cycle.
- Failures, panics and cancels have tests with several callers at once, and two limit the work that a failing request does. With 300 callers on random projects, another limits how often each is woken. Others check the turns that a caller offers, and that it starts no load or solve after a cancel.
- Random edits are compared with the plain model: what each report lists, what's loaded afterward, and every module's names and cycle. Two editors race with several callers, in simulated orders and on real threads, and each answer, load and failure has to fit a state that the files were in during its request. Reports aren't part of the runs through every order.
- Saves are compared with the plain model in the same way, and take part in the same races, with one more thread that saves any of the files. Other tests have a save overtaken by a report or another save at chosen moments, and have saves that change nothing race with a first request. Three threads also edit, delete, report and save the same files in simulated orders, and test/overlapping_saves.stet races two on real threads. Saves aren't part of the runs through every order either.
- Reports, saves and the requests that finish them are stopped at random points, and no request may withdraw an answer once they've been made again. test/stopped_calls.stet stops reports and a save of 300,000 modules with real limits.
- In random sessions with slow loads, nobody may be asleep whose answer has settled, and a waiter has to get its turn among callers who keep giving up and asking again. test/beside_reports.stet limits the time of a request for a large cycle, while others have to start over every 10 ms.
- test/reports_on_threads.stet also edits two files under a ring that three threads keep asking for, and has a request end beside endless reports of other files. test/long_sessions.stet limits the time and memory of up to 500,000 edits or saves. The cold build's time and memory were compared by hand.
- On real threads, test/rules_on_threads.stet checks each module's names and cycle, that no answer shows early and that nothing is loaded twice, while requests fail, panic and are canceled.
- test/monorepos.stet compares small monorepos with a plain model on real threads, before and after a report, and checks the full benchmark by a checksum. test/real_threads.stet checks how many names each module has in the odder projects, and test/overlaps.stet limits the memory of the large sets.
- Speed is only tested. test/isolated_callers.stet limits the CPU time of callers inside `tasks.isolated`, test/many_callers.stet that of up to 80,000 tasks in one line, test/missing_file.stet that of 20,000 who need a missing file, and test/crowds.stet that of the benchmark's crowds, at half their size.
- test/as_a_package.sh builds the example above in a project of its own, with only `may use tasks`, and test/copied_evaluator.sh checks that a copy is refused there.

## The code
reexports.stet has the calls, module.stet what a loader records, worker.stet the steps of one request, report.stet the phases of one report, save.stet how a save compares, and state.stet all that's under the locks. The rest is in core/, and its lemmas are in core/proofs/. `stet doc FILE --code` prints a file without its proofs.

| Files | What they have |
|-|-|
| path_key, module_table, records | Which shard has a module, and that shard's claims and answers |
| stack, board | One worker's jobs, and the waits, queues and handovers between workers |
| links, path_index | Which modules depend on which, and those that reports are working on |
| stops | What's left of the reports that limits have stopped |
| freshness | Whether a save's load has been overtaken |
| source, packed_source | A module's statements, as they're loaded and as they're kept |
| solver, iteration, spread | Solving a job |
| meaning | What a job's answers have to be |
| sorted_set, union, name_sort, packing | Sets of names, and the text that they share |
| unions | The unions of large sets that modules share |
| broken | The only panics that can come while editing under a lock |
