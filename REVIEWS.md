# Reviews

## 2027-01-09, at b2bf53f

### Bug: an overtaken save can put a file's old statements back, and they stay
**Input.** app → a by `export *`, and `a` declares `v1`. `app` has settled. `a` is edited to declare `v2`, and then two callers overlap:
1. The first calls `report_saves(["a"], load)`.
2. Just after that call has started, and just before its loader is called, the second calls `report_changes(["a"])`.
3. The first's loader reads `v2`, and is slow to return.
4. The second edits `a` to declare `v3`, and saves it, which returns nothing. It asks for `app`, and gets `v3`.
5. The first's loader returns.

**The right answer.** `app` exports `v3`, and the first save returns nothing. Every edit has been saved, so a request has to get what a new evaluator would give (NOTES.md, rule 1). Nothing from a load that began before its file was saved may reach a later request (rule 8).

**What it did.** The first save returned `a` and `app`. Asking for `app` then gave `v2`, which the file no longer declares, with no warning. It's the same if step 2 is a save whose load fails, as when an editor has removed the file for a moment, followed by one of the restored file.

Step 2's moment is short. On two real threads that start together, with `a` alone, 40 of 20,000 rounds ended with `v2`. On one core, this built program gave `v2` in 20 runs of 20. It uses test/support/files.stet.

```stet
with reexports.Evaluator = reexports.new(), Files = Folder.new() {
  save_all([("app", [:star("a")]), ("a", [:declare("v1")])])
  _ = names_of("app")
  others = List.filled_by(8, n => "other{n}")
  for path in others { Files.save(path, []) }
  reexports.settle(others, load)
  Files.save("a", [:declare("v2")])
  go = tasks.Notify.new()
  _ = tasks.all(
    () => report_saves(others + ["a"], (path, edit module) => {
      load(path, edit module)
      if path == "a" {
        _ = tasks.sleep(200ms)
      } else {
        if path == "other7" { go.wake_all() }
        start = Clock.monotonic()
        while Clock.monotonic() - start < 1ms {}  // Parsing takes a millisecond.
      }
    }),
    () => {
      _ = go.wait()
      _ = report_changes(["a"])
      _ = tasks.sleep(100ms)
      Files.save("a", [:declare("v3")])
      _ = saving(["a"])
      _ = names_of("app")  // ["v3"]
    },
  )

  Console.print("{names_of("app")}")  // ["v2"]
}
```

### For the owner to decide
README.md or NOTES.md names each of the first four gaps, and each could hurt a user.
- **Making a stopped report again doesn't give its list back.** 100,000 settled modules depend on `base`. A CPU limit stopped `report_changes(["base"])`, and I made it again, as README.md says to. That listed 59,639 of the 100,001 paths after one stop, and none after a later one. The answers were right, but a tool that links only what's listed would keep stale output. README.md doesn't warn of that.
- **Saves that change nothing can keep a first request from ending.** `a` takes 100 ms to load, and is saved unchanged every 50 ms for 5 s. The request took 5.2 s and 53 loads, where 0.1 s and 2 would do. Rule 4 says that a request ends once its modules stop changing, and NOTES.md then makes this exception.
- **Requests that need one broken file fail one after another.** With 2,000 requests and a load that takes 1 ms to fail, the last heard after 2.1 s.
- **A loader that calls `exports_of` can hang its request.** The loader of `a` asked for `b`, which re-exports `a`. Only the caller's deadline ended it.
- **An overtaken save whose load fails still withdraws.** A later save had found `a` unchanged, and the earlier one then failed and returned `a` and `app`. That fits the ticket and rule 14. But the last line of NOTES.md says that an overtaken save withdraws and lists nothing.

### Also tried, with no bug found
- 60,000 random projects of up to seven modules, in which eight callers edit the same files, save and ask at once, on one core and on four threads. Half also had reports, deleted files and deadlines. The final names, cycles and reports' lists matched the plain model.
- Chains, rings, barrels, a hub of cycles, a fan and a ring of renames, each of 300,000 modules. I saved all of their files with no change, one change and every file changed. No save or build took over 1.2 s.
- The same shapes with a task for each of 20,000 files, and a save or a report in the middle. All ended within about 2 s, most of it in the loader's sleeps.
- Empty, non-ASCII and NUL paths and names, through a save, a report and solving again.
