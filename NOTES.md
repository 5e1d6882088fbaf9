# Notes

## Open questions
- Should a save that finds a file unchanged ever withdraw anything? Rule 12 says no. But if a limit stopped an earlier call partway through withdrawing that file's dependents, somebody has to withdraw the rest, and rule 15 says that a request mustn't. So that save does, and lists them.

## Rules that must always hold
A save is a call of `report_saves`. It compares first, and then makes one report of the files that changed. In rules 1 and 8, a file that has been saved counts as reported even if it hadn't changed.

1. A module exports exactly the names that its declarations and re-exports force it to, whichever threads took part. Once every edit is reported, each new request gets the names and the cycle that a new evaluator would give, however those calls overlapped.
2. Nobody gets an answer for a module on a cycle until the whole cycle has settled. An answer that has been handed out never changes, however many reports follow.
3. Modules are solved together only if each of them depends on all the others.
4. Every request ends, however many wait beside it, and whichever of those fail, panic or are canceled. Threads that wait for each other never hang, and nobody sleeps through an answer. A request ends once its own modules stop changing, whatever other callers ask for or report.
5. A module that has loaded is loaded again only by a save that lists it, or after it was reported. It's solved again only if it, or something that it depends on, was reported.
6. A request never loads, waits for or fails because of a module that it doesn't depend on. If it overlaps a report, that means either before or after the report.
7. A request that fails, panics or is canceled leaves no wrong answer behind, and nobody waiting for it.
8. No answer mixes what was so before a report with what's so after it. Nothing from a load that began before its file was reported reaches a request that starts after the report has returned.
9. A report withdraws the answers of its modules and of all that depend on them, and no others. Each withdrawn answer is listed by just one report.
10. A report loads nothing, never waits for a loader, can't fail, and takes full effect even if its caller is canceled.
11. A report, and the requests that follow it, take time in proportion to the modules withdrawn, their statements and their sets. Memory doesn't grow with the number of edits.
12. A save that leaves a file's statements as they were withdraws nothing. Their order and repeats don't count.
13. A save that changes them withdraws just what `report_changes` would. The new statements are kept, so the next request doesn't load that file.
14. A save loads each listed file whose statements the evaluator has, once, and no other. It can't fail. A file counts as changed if its load fails, or if the caller is canceled before it has been compared.
15. Once a report or a save that a limit stopped has been made again, no request that starts afterward withdraws an answer.

## Other rules
- JavaScript's two kinds of re-export are the only ones: `export * from` and `export { name as alias } from`.
- A name that two `export *` lines supply stays in the set, even if they're different declarations. Finding that it's ambiguous is left to the linker.
- A module depends on every module that it re-exports from, even if no name comes through. So those are loaded, and can put it on a cycle.
- A caller may be asked to load any module that its request depends on, even one that another caller found. So all callers' loaders have to agree.
- Dependencies are usually loaded in the order that they're listed, but after a failure the module that failed may be tried first. If another caller is trying it already, this one waits for that.
- If a request depends on several modules that fail to load, which failure it gets can differ from run to run.
- A load that ends after its caller was canceled hasn't succeeded. It's thrown away, since it may be incomplete.
- A caller whose loader never waits offers its core's other tasks a turn before every eighth module that it loads or solves. It checks for a cancel before each one. It also offers turns when it starts over, and before it first takes over modules that another caller left.
- When a module's owner leaves, the caller that has been left waiting most often takes it over, ahead of any that has only just asked.
- A load that ends after its file was reported is thrown away too, and its caller goes on with the new text. Another caller may be loading that already, so two loads of one file can overlap.
- If reports overlap, all of a cycle's modules are listed by the same one.
- A loader's failure is passed on even if a report has since made that load needless or out of date.
- `settle` may return with one of its modules unsettled, if a report withdrew that during the call.
- A stopped call counts as made again once each of its files has been reported or saved, in one call or several. Until then, the first request that it's holding up reports the files that are left, and a request that was under way by then may still do so. What that withdraws isn't listed to anybody.
- A canceled caller still gets an answer that has already settled.
- Any text is a valid name or path, even an empty one.
- A save doesn't load a file that a request is still loading. That load may be from before the edit, so it's thrown away as after a report, even if the file hasn't changed. So a request for a slow file only ends once saves of that file pause for as long as a load takes.
- If saves of one file overlap, the one that came to that file last counts. A save's load is also thrown away if the file is reported after the save came to it, even before the loader was called. The save then withdraws and lists nothing for that file, since the other call has dealt with it.
- If an overtaken save's load fails, the file still counts as changed, so that save does withdraw and list it and its dependents.
