# Reviews
The three bugs below have since been fixed, and so has the stopped report that made a later save list nothing. README.md and NOTES.md give the other points as limits.

## 2027-01-09, at b2bf53f

### Bug: an overtaken save can put a file's old statements back, and they stay
**Input.** app → a by `export *`, and `a` declares `v1`. `app` has settled. `a` is edited to declare `v2`, and then two callers overlap:
1. The first calls `report_saves(["a"], load)`.
2. Just after that call has started, and just before its loader is called, the second calls `report_changes(["a"])`.
3. The first's loader reads `v2`, and is slow to return.
4. The second edits `a` to declare `v3`, and saves it, which returns nothing. It asks for `app`, and gets `v3`.
5. The first's loader returns.

**The right answer.** `app` exports `v3`, and the first save returns nothing. Every edit has been saved, so a request has to get what a new evaluator would give (NOTES.md, rule 1). Nothing from a load that began before its file was saved may reach a later request (rule 8).

**What it did.** The first save returned `a` and `app`. Asking for `app` then gave `v2`, which the file no longer declares, with no warning. It's the same if step 2 is a save whose load fails, as when an editor has removed the file for a moment, followed by one of the restored file.

Step 2's moment is short. On two real threads that start together, with `a` alone, 40 of 20,000 rounds ended with `v2`. On one core, this built program gave `v2` in 20 runs of 20. It uses test/support/files.stet.

```stet
with reexports.Evaluator = reexports.new(), Files = Folder.new() {
  save_all([("app", [:star("a")]), ("a", [:declare("v1")])])
  _ = names_of("app")
  others = List.filled_by(8, n => "other{n}")
  for path in others { Files.save(path, []) }
  reexports.settle(others, load)
  Files.save("a", [:declare("v2")])
  go = tasks.Notify.new()
  _ = tasks.all(
    () => report_saves(others + ["a"], (path, edit module) => {
      load(path, edit module)
      if path == "a" {
        _ = tasks.sleep(200ms)
      } else {
        if path == "other7" { go.wake_all() }
        start = Clock.monotonic()
        while Clock.monotonic() - start < 1ms {}  // Parsing takes a millisecond.
      }
    }),
    () => {
      _ = go.wait()
      _ = report_changes(["a"])
      _ = tasks.sleep(100ms)
      Files.save("a", [:declare("v3")])
      _ = saving(["a"])
      _ = names_of("app")  // ["v3"]
    },
  )

  Console.print("{names_of("app")}")  // ["v2"]
}
```

### For the owner to decide
README.md or NOTES.md names each of the first four gaps, and each could hurt a user.
- **Making a stopped report again doesn't give its list back.** 100,000 settled modules depend on `base`. A CPU limit stopped `report_changes(["base"])`, and I made it again, as README.md says to. That listed 59,639 of the 100,001 paths after one stop, and none after a later one. The answers were right, but a tool that links only what's listed would keep stale output. README.md doesn't warn of that.
- **Saves that change nothing can keep a first request from ending.** `a` takes 100 ms to load, and is saved unchanged every 50 ms for 5 s. The request took 5.2 s and 53 loads, where 0.1 s and 2 would do. Rule 4 says that a request ends once its modules stop changing, and NOTES.md then makes this exception.
- **Requests that need one broken file fail one after another.** With 2,000 requests and a load that takes 1 ms to fail, the last heard after 2.1 s.
- **A loader that calls `exports_of` can hang its request.** The loader of `a` asked for `b`, which re-exports `a`. Only the caller's deadline ended it.
- **An overtaken save whose load fails still withdraws.** A later save had found `a` unchanged, and the earlier one then failed and returned `a` and `app`. That fits the ticket and rule 14. But the last line of NOTES.md says that an overtaken save withdraws and lists nothing.

### Also tried, with no bug found
- 60,000 random projects of up to seven modules, in which eight callers edit the same files, save and ask at once, on one core and on four threads. Half also had reports, deleted files and deadlines. The final names, cycles and reports' lists matched the plain model.
- Chains, rings, barrels, a hub of cycles, a fan and a ring of renames, each of 300,000 modules. I saved all of their files with no change, one change and every file changed. No save or build took over 1.2 s.
- The same shapes with a task for each of 20,000 files, and a save or a report in the middle. All ended within about 2 s, most of it in the loader's sleeps.
- Empty, non-ASCII and NUL paths and names, through a save, a report and solving again.

## 2027-01-09, a second review, at a21dec0
The code hasn't changed, so the bug above is still open. This review looked at who waits and for how long, at limits, and at large sets. It found two more bugs. Neither gives wrong names.

### Bug: after two reports, a request can sleep through its answer
**Input.** app → a, and nothing has been loaded.
1. One caller asks for `app`. Its load of `a` is slow, and takes 5 s.
2. At 0.1 s, `app` is edited and reported. A second caller then asks for `a`, and waits for that load.
3. At 0.2 s, `a` is edited to declare `new`, and reported. A third caller asks for `a`, loads it at once, and gets `new`.

**The right answer.** The second caller gets `new` at 0.2 s too, since "nobody sleeps through an answer" (NOTES.md, rule 4). It does if `app` isn't reported in step 2.

**What it did.** The second caller slept until 5 s, when the load that had been thrown away ended. So if that load is stuck, so is this caller, though `a` has settled. It happened in every run: on one core, on three threads, and with saves in place of the reports. This uses test/support/files.stet.

```stet
with reexports.Evaluator = reexports.new(), Files = Folder.new() {
  save_all([("app", [:star("a")]), ("a", [:declare("old")])])
  start = Clock.monotonic()
  _ = tasks.all(
    () => exports_of("app", (path, edit module) => {
      load(path, edit module)
      if path == "a" { _ = tasks.sleep(5s) }
    }),
    () => {
      _ = tasks.sleep(100ms)
      Files.save("app", [:star("a"), :declare("main")])
      _ = report_changes(["app"])
      Console.print("second: {names_of("a")} at {Clock.monotonic() - start}")  // 5 s
    },
    () => {
      _ = tasks.sleep(200ms)
      Files.save("a", [:declare("new")])
      _ = report_changes(["a"])
      Console.print("third: {names_of("a")} at {Clock.monotonic() - start}")  // 0.2 s
    },
  )
}
```

Random projects of three to eight modules show it too. With eight callers and some slow loads, one slept through its answer in 7 of 3,000 runs with two edits, and in 110 with six. None did with one edit.

### Bug: reports of a file that a request doesn't need can hold it up for minutes
**Input.** On one core, `app` has arrows to a ring of 100,000 modules and to `config`. The ring doesn't depend on either of those, and never changes. One task asks for `app`, a second asks for a module of the ring, and a third reports `config` every 10 ms.

**The right answer.** The second task has its answer in well under a second. "A request ends once its own modules stop changing, however often others are reported" (rule 4), and README.md says that it pauses only while a report is working on modules that it needs. It takes 0.15 s if nobody asks for `app`, and 0.09 s if nothing is reported.

**What it did.** It took 220 s. In another run, it was still waiting when the reports stopped after four minutes, and ended 0.13 s later.

```stet
fn load(path: Str, edit module: Module) {
  if path == "app" {
    module.reexport_all("0")
    module.reexport_all("config")
  } else if path.to_int() is some(n) {
    module.declare("n{n}")
    module.reexport_all("{(n + 1) % 100_000}")
  }
}

fn main() {
  with reexports.Evaluator = reexports.new() {
    start = Clock.monotonic()
    _ = tasks.all(
      () => exports_of("app", load),
      () => tasks.cancel_when(
        () => {
          _ = tasks.sleep(1ms)
          _ = exports_of("0", load)
          Console.print("{Clock.monotonic() - start}")  // 220 s
        },
        () => while Clock.monotonic() - start < 4m and tasks.sleep(10ms) is :woke {
          _ = report_changes(["config"])
        },
      ),
    )
  }
}
```

It needs a large cycle and frequent reports. A ring of 300,000 with a report every 50 ms was still waiting after a minute, but one of 100,000 then took 0.2 s. A barrel whose 300,000 files each re-export from it took 13 s in place of 0.8 s, with a report every 10 ms. I didn't see it with each caller on a thread of its own.

### For the owner to decide
- **A stopped report can make a later save list nothing.** 100,000 settled modules depend on `base`, and `leaf` stands alone. A memory limit stopped `report_changes(["base", "leaf"])`. I made it again, and it listed them all. I asked for `leaf`, and then for one of the 100,000, which withdrew `leaf` again without a word. Saving `leaf` with a new name then returned nothing, so a tool that links only what's listed would keep its old output. NOTES.md names this gap, but not that it remains once the report has been made again, as README.md says to.
- **One cycle can make a build take quadratic time.** `core` declares n names, n modules each have an arrow to it, and `app` re-exports one name from each of those. With n = 100,000, that takes 0.09 s. If `core` also re-exports one name from `app`, it takes 44 s. With 30,000, it's 0.02 s and 3.6 s. That fits README.md's rule that time grows with the total size of the sets, but it's slower than any of its "costliest layouts that are known".

### Also tried, with no bug found
- About 2,000 projects of up to 60,000 modules, in which random limits on memory or CPU time stopped requests, reports and saves. Once the reports had been made again, nothing hung and every module had the right names.
- 1,000 random projects through eight rounds of edits, with up to 4,500 names in a file, and sizes on each side of 32, 1,024 and 2,048. Names, counts, `has`, cycles, lists and answers that were held all matched a plain model.
- 600,000 rounds of reports and saves on one evaluator, while nine isolated callers on three threads asked, failed and passed deadlines. Another 30,000 also had shared large sets and panics. No answer was stale, and memory leveled off below 13 MB.
- 31 pairs of paths whose hashes collide, through reports and saves.
