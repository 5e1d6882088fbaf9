# Notes

## Open questions
None.

## Rules that must always hold
1. A module exports exactly the names that its declarations and re-exports force it to, whichever threads took part.
2. Nobody gets an answer for a module on a cycle until the whole cycle has settled, and an answer never changes.
3. Modules are solved together only if each of them depends on all the others.
4. Every request ends, however many wait beside it, and whichever of those fail, panic or are canceled. Threads that wait for each other never hang, and nobody sleeps through an answer.
5. No module is loaded or solved again once that has succeeded.
6. A request never loads, waits for or fails because of a module that it doesn't depend on.
7. A request that fails, panics or is canceled leaves no wrong answer behind, and nobody waiting for it.

## Other rules
- JavaScript's two kinds of re-export are the only ones: `export * from` and `export { name as alias } from`.
- A name that two `export *` lines supply stays in the set, even if they're different declarations. Finding that it's ambiguous is left to the linker.
- A module depends on every module that it re-exports from, even if no name comes through. So those are loaded, and can put it on a cycle.
- A caller may be asked to load any module that its request depends on, even one that another caller found. So all callers' loaders have to agree.
- Dependencies are usually loaded in the order that they're listed, but after a failure the module that failed may be tried first. If another caller is trying it already, this one waits for that.
- If a request depends on several modules that fail to load, which failure it gets can differ from run to run.
- A load that ends after its caller was canceled hasn't succeeded. It's thrown away, since it may be incomplete.
- A caller whose loader never waits offers its core's other tasks a turn before every eighth module that it loads or solves. It checks for a cancel before each one.
- A canceled caller still gets an answer that has already settled.
- Any text is a valid name or path, even an empty one.
