# Notes

## Rules that must always hold
A report is a call of `report_changes`. A save is a call of `report_saves`, which compares first, and then makes one report of the files that changed. In rules 1 and 8, a file that has been saved counts as reported even if it hadn't changed.

1. A module exports exactly the names that its declarations and re-exports force it to, whichever threads took part. Once every edit is reported, each new request gets the names and the cycle that a new evaluator would give, however those calls overlapped.
2. Nobody gets an answer for a module on a cycle until the whole cycle has settled. An answer that has been handed out never changes, however many reports follow.
3. Modules are solved together only if each of them depends on all the others.
4. Every request ends, however many wait beside it, and whichever of those fail, panic or are canceled. Threads that wait for each other never hang, and nobody sleeps through an answer. A request ends once its own modules stop changing, whatever other callers ask for or report.
5. A file that has loaded is loaded again only by a save that lists it, or after it was reported. A save loads each listed file whose statements the evaluator has, once, and no other, and keeps the new statements, so the next request doesn't load that file. A module is solved again only if it, or something that it depends on, was reported.
6. A request never loads, waits for or fails because of a module that it doesn't depend on. If it overlaps a report, that means either before or after the report.
7. A request that fails, panics or is canceled leaves no wrong answer behind, and nobody waiting for it.
8. No answer mixes what was so before a report with what's so after it. Nothing from a load that began before its file was reported reaches a request that starts after the report has returned.
9. A report withdraws the answers of its modules and of all that depend on them, and no others. Each withdrawn answer is listed by just one report, and all of a cycle's modules by the same one.
10. A report loads nothing, never waits for a loader, and takes full effect even if its caller is canceled. Neither a report nor a save can fail.
11. A report, and the requests that follow it, take time in proportion to the modules withdrawn, their statements and their sets. Memory doesn't grow with the number of edits.
12. A save withdraws just what a report of its changed files would. A file has changed if its statements differ, apart from their order and repeats, or if its load fails, or if the caller is canceled before it has been compared. So a save of an unchanged file withdraws nothing, with one exception: if a call that a limit stopped had begun to withdraw, the save withdraws the rest. Those can go unlisted, since a stopped call's list is lost.
13. Once a report or a save that a limit stopped has been made again, no request that starts afterward withdraws an answer.

## Other rules
- A module depends on every module that it re-exports from, even if no name comes through. So those are loaded, and can put it on a cycle.
- Any text is a valid name or path, even an empty one.
- Dependencies are usually loaded in the order that they're listed, but after a failure the module that failed may be tried first. If another caller is trying it already, this one waits for that. So if a request depends on several modules that fail to load, which failure it gets can differ from run to run.
- A load is thrown away if it may be incomplete or out of date. That's so if its caller is canceled before it ends, or if its file is reported or saved after it began.
  - A request whose load is out of date goes on with the new text. Another caller may be loading that already, so two loads of one file can overlap.
  - A save's load begins when the save comes to the file, which is before the loader is called. So of saves that overlap, the one that came to the file last counts. One whose load is out of date withdraws and lists nothing for that file, since the other call has dealt with it.
  - A failure counts even if the load was out of date or no longer needed. A request fails with it, and a save withdraws and lists the file and its dependents.
- A caller whose loader never waits offers its core's other tasks a turn before every eighth module that it loads or solves. It checks for a cancel before each one. It also offers turns when it starts over, and before it first takes over modules that another caller left.
- When a module's owner leaves, the caller that has been left waiting most often takes it over, ahead of any that has only just asked.
- `settle` may return with one of its modules unsettled, if a report withdrew that during the call.
- A stopped call counts as made again once each of its files has been reported or saved, in one call or several. Until then, the first request that it's holding up reports the files that are left, and a request that was under way by then may still do so. What that withdraws isn't listed to anybody.
- A canceled caller still gets an answer that has already settled.
