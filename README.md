# reexports
This Stet package works out which names each module of a JavaScript project exports, even when modules re-export one another in circles. It's meant for build tools. You supply the threads, and a function that reads one module's export statements. The package loads only the modules that you need, and keeps their answers until you tell it that a file has changed.

Each thread claims the modules that it needs, and waits for those that others have claimed. If threads come to wait for each other in a circle, one of them takes over the whole cycle, repeats the calculation until nothing changes, and wakes the rest. A module has *settled* once its answer is known.

## An example
Run these commands in this package's folder. They start a project in a temporary folder, add the package, and let it use tasks.

```sh
package=$PWD
cd "$(mktemp -d)"
stet new . tool empty
stet add "$package" local/reexports
echo '  may use tasks' >> package.stet
```

Replace src/main.stet with this program, in which two modules re-export from each other.

```stet
import cores
import local/reexports { Module }

data Missing { path: Text }

fn load(path: Str, edit module: Module) fails Missing {
  if path == "a.js" {
    module.declare("x")                   // export const x
    module.reexport_all("b.js")           // export * from "b.js"
  } else if path == "b.js" {
    module.reexport_as("a.js", "x", "y")  // export { x as y } from "a.js"
  } else {
    fail Missing { path }
  }
}

fn main() {
  entries: List<Text> = ["a.js", "b.js"]
  with reexports.Evaluator = reexports.new() {
    names = cores.map(entries, path => reexports.exports_of(path, load).names())
    Console.print("{names}")
  }
}
```

Then build it and run it.

```sh
stet build
tmp/main
```

It prints the names that each of the two modules exports.

```text
[["x", "y"], ["y"]]
```

For a longer example that parses JavaScript, run `stet run demo/main.stet` in this package's folder.

## The calls
| Call | What it does |
|-|-|
| `exports_of(path, load)` | Returns a module's `Exports`, which has `has(name)`, `count()` and sorted `names()`. |
| `settle(paths, load)` | Works out a list of modules. Threads that pass the same list share the work, even if it has only one entry. |
| `settled_exports_of(path)` | Returns an answer if there is one, without loading or waiting. |
| `settled_cycle_of(path)` | Returns the modules that were solved together with a settled one. |
| `report_changes(paths)` | Withdraws the answers of files that were edited, created or deleted, and of all that depend on them. |
| `report_saves(paths, load)` | Loads the files first, and reports only those whose export statements changed. |
| `handover_count()` | Counts the cycles of waits that were handed to one thread. |

A call of `exports_of` or `settle` is a *request*. Thousands may wait at once, so a build can start a task for each file.

- There are two kinds of re-export. `export *` passes on every name but `default`, and a re-export by name counts only if its source has that name. A name that two `export *` lines supply stays in the set, so your linker has to find out whether it's ambiguous.
- Paths are compared byte for byte, so resolve each to one spelling before you record it.
- A request may be asked to load any module that it depends on, even one that another found. So all of your loaders have to agree.
- `load` runs with no lock held, and may wait. **It mustn't call `exports_of` or `settle` on the same evaluator.** Nothing detects that, and the request can hang.
- If `load` fails, the request fails with that failure, and a canceled request fails with `Canceled`. Failures aren't remembered, so requests that need a broken file try it one after another. If 10,000 need a file that takes a millisecond to fail, the last hears after ten seconds.
- An evaluator can't be copied. Read an `Exports` under the one that it came from, since `has` and `names` panic under any other.

## When files change
Keep the evaluator, and pass the paths that your file watcher gives you to `report_saves` or `report_changes`. Each returns the paths whose settled answers it withdrew, in ascending order, and those are the modules to link again. **The evaluator only knows what it's told, so an edit may or may not show until it's reported or saved.** Pass files that belong together in one call. Repeated and unknown paths are harmless.

- **Use `report_saves` for ordinary saves,** since most change no export statement, and those withdraw nothing. It loads the listed files whose statements the evaluator has, and keeps the new ones. No request waits for those loads. A file counts as changed if its load fails, or if the call is canceled before it has been compared. If the loader panics, report those files again.
- **Use `report_changes` if you can't wait for loads,** if the files were deleted, or if you need their dependents listed whether or not any exports changed. It loads nothing, so even a loader may call it. The files are loaded again when a request needs them, and a deleted one is an ordinary failed load.

Any thread may make either call at any time, and neither can fail. An `Exports` that you hold never changes, so you can compare it with the new one. A request that overlaps a report gets the answer from before it or from after it, and may load, wait for or fail on what it depended on at either time. It pauses only while a report is working on modules that it needs.

A save throws away a request's unfinished load of the same file, even if the file hasn't changed. So a request for a slow file only ends once saves of that file pause for as long as a load takes.

**If a limit of `tasks.isolated` stops a report or a save, its list is lost, and making the call again doesn't restore it.** A stop can come even after the call has returned. So whenever a unit of work that reports or saves is stopped, do these three things.
1. Make the call again until it isn't stopped, since it may have had only part of its effect. If a stopped save is made again as a save, a caller may still wait for a load that it threw away. Making it again as a report avoids that.
2. Wait for the requests that were already under way, since one may still finish the stopped call, and lists nothing.
3. Ask for those files and all that depend on them, and link them again, whatever was listed. If you don't know which those are, link everything.

## Speed and its limits
A monorepo with 315,000 modules and two million names takes about 0.3 seconds on four cores, and about 130 MB. After an edit, the time is in proportion to the modules withdrawn, their statements and their sets. Memory doesn't grow with the number of edits, but a module takes more once it has been withdrawn or saved. After all of its files have been reported, that monorepo takes about 460 MB.

- Every module's set is merged and stored, even if nobody reads it, so large sets that meet by `export *` are costly. With 40 layers of 100 modules that each take three of the layer below, a build takes several seconds and 390 MB.
- A cycle through a large library can take quadratic time or memory. One with 100,000 names and 100,000 modules that each take them all took 44 seconds. One in which 10,000 names were re-exported by name, and 2,000 members took the library, needed 480 MB.
- Threads gain little on a ring or a chain, where each module is only found by loading the one before it. Modules are locked by folder, so threads also gain little if most are in one folder and load within a few microseconds.
- Paths and names are trusted. They're hashed with no secret key, so 100,000 paths that were made to collide take 10 seconds.
- Once a module's owner has failed or given up, its waiters are woken one by one. So a task that keeps its thread busy can delay others who need that module. A panic or a cancel costs the next caller more than a failed load does.

## What is proved, and what is only tested
NOTES.md lists the rules that must always hold. **None of them is proved for a whole run.** The proofs are about the parts, and how those work together across threads is only tested.

| Rules | What is proved | What is only tested |
|-|-|-|
| 1. Answers are right | Solving a module or a cycle ends, and gives exactly the names that its statements lead to, if it was given the right answers for its dependencies. A lookup of a stored name is right. | It's given those answers, and its own are the ones stored. `count()` and `names()` are right, and so are small modules with no dependencies, which aren't solved. |
| 2. No answer comes early or changes | Storing a cycle's answer doesn't yet show it, and the names in an answer that has been shown never change. | All of a cycle's answers are stored before any is shown. |
| 3. Only real cycles are merged | Moving work from one request's stack to another's loses and repeats no module. | All that's handed over is collected, and the merged modules really depend on each other. |
| 4 and 7. Every request ends | Requests never sleep in a circle, and none is left marked as asleep for one that has gone. | Each sleeper really wakes and gets its turn. A failure, a panic or a cancel leaves no wrong answer. |
| 5 and 6. Only what's needed is loaded | The table of modules doesn't ask for a loaded file again until it's told to unload it. | Only reported or saved files are loaded again. A request loads and waits for only what it depends on. |
| 8 to 11. Reports | Once a file is unloaded, a request's load that was under way can't put its old statements back. | A report withdraws and lists just the dependents, no answer mixes old and new, and the cost is as given above. |
| 12. Saves | Two lists of statements compare as the same exactly when they differ only in order and repeats. | A save compares with the latest statements, reports only the changed files, and never undoes a later edit. |
| 13. Stopped calls | Crossing files off a stopped report leaves it with exactly its other files. | Once the call has been made again, no request withdraws an answer. |

The proof for rule 1 makes three assumptions, which core/meaning.stet states, and which are only tested. Different sets and modules have different ids, a union that modules share is the right one for each, and std's search for cycles ends and is right.

A panic while a lock is held to edit would end your process. That code is proved to panic only through core/broken.stet, which has three checks for bugs in this package, and a limit of about four billion modules under one lock. Elsewhere, a failed check would be an ordinary panic in the caller. `stet add` doesn't use the claims, so it reports about 170 unproved guards and 10 loops that may not end. Six of those loops are proved to end, and the rest are only tested. `stet prove deps` proves the package again in your project, in about two minutes.

The tests compare random projects and edits with a plain model, on simulated and real threads. They also try every order of two threads' requests on every graph of three modules, though without reports or saves. Time and memory are only tested.

## Working on the package
To check a change, run `stet prove --thorough` and then `stet test --thorough --scripts`. Each takes a few minutes.

| Where | What it has |
|-|-|
| reexports.stet, module.stet | The public calls, and what a loader records |
| worker.stet, caller.stet | The steps of one request, and how it runs the loader |
| report.stet, save.stet, stopped.stet | The phases of a report and of a save, and what follows if a limit stops one |
| state.stet | The locks, over one hub (core/hub.stet) and many catalogs of modules (core/catalog.stet) |
| core/ | The plain state and the solver, with their claims. Each file begins by saying what it's for |
| tests/, test/, bench/ | Tests of the public calls, scripts that use real threads and limits, and benchmarks |

package.counts has branch counts, which make users' builds a little faster. After changing the busiest code, take them again with `stet build bench/builds.stet --profile --for-package -- tmp/builds builds=2`.
