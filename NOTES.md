# Notes

## Open questions
- **What is a re-export?** SPEC.md doesn't say, so these are JavaScript's two kinds: `export * from`, which passes on every name but `default`, and `export { name as alias } from`. Is another language's kind needed?
- **Is a name exported if the module that it's re-exported from lacks it?** No, since the smallest set leaves it out. JavaScript lists such a name, and reports an error when it links.
- **Is a name exported if two `export *` lines supply it from different declarations?** Yes. A set holds only names, so finding that one is ambiguous is left to the linker.
- **Does "quickly" cover many large sets that all differ?** Each is stored as it settles, so 40 layers of `export *` take seconds (README.md, Speed). Mending that needs another design for sets, such as merging one only when it's read, which would slow other projects. A cycle that re-exports a large library's names one by one also costs its members times those names.
- **Can paths and names be hostile?** They're trusted, so ones that are picked to collide take quadratic time (README.md, Speed). A secret key for the hash would stop that, but every user would have to grant `Random` or pass a key.
- **Will thousands of callers wait at once?** It's built for about one on each core. Each failed load wakes all of its waiters, and a long line of waits can be walked once for each caller on it. Sharing one failure among the waiters would mend the first, but all callers would need the same type of failure.
- **May a loader ask for another module's exports?** No, and nothing detects it. If that module leads back to the one being loaded, the request waits until it's canceled. Allowing it would need a way to ask through `Module`, and a rule for a cycle that passes through a load.

## Rules that must always hold
1. A module exports exactly the names that its declarations and re-exports force it to, whichever threads took part.
2. Nobody gets an answer for a module on a cycle until the whole cycle has settled, and an answer never changes.
3. Modules are solved together only if each of them depends on all the others.
4. Every request ends: threads that wait for each other never hang, and nobody sleeps through an answer.
5. No module is loaded or solved again once that has succeeded.
6. A slow module holds up only the requests that depend on it.
7. A request that fails, panics or is canceled leaves no wrong answer behind, and nobody waiting for it.

## Other rules
- A module depends on every module that it re-exports from, even if no name comes through. So those are loaded, and can put it on a cycle.
- A caller may be asked to load any module that its request depends on, even one that another caller found. So all callers' loaders have to agree.
- Dependencies are usually loaded in the order that they're listed, but after a failure the module that failed may be tried first. If another caller is trying it already, this one waits for that.
- If a request depends on several modules that fail to load, which failure it gets can differ from run to run.
- A load that ends after its caller was canceled is thrown away, since it may be incomplete.
- A caller whose loader never waits offers its core's other tasks a turn before every eighth module that it loads or solves. It checks for a cancel before each one.
- A canceled caller still gets an answer that has already settled.
- Any text is a valid name or path, even an empty one.
