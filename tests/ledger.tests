// A plain model of what the evaluator has loaded and settled, for tests in which one caller edits
// files and asks for modules. It's kept from the plain graph alone.

import reexports { settled_cycle_of, settled_exports_of }
import ../test/support/files { Files, names_of }
import ../test/support/projects { Project }

pub data Ledger { loaded: Set<Text> = Set(), settled: Set<Text> = Set() }

// Returns the paths that should be listed if these files change, and notes that they're withdrawn.
pub fn Ledger.withdraw(edit self, before: Project, changed: [Text]) -> List<Text> {
  stale = @settled.keys().filter(path => before.reached_from(path).any(it => changed.has(it)))
  @settled.remove_all(Set.of(stale))
  stale.sorted()
}

// Asks for some modules, and expects each request to load just the files that it lacks. Then
// expects every module to have the plain model's answer if it has been needed, and otherwise none.
pub fn Ledger.ask_and_check(edit self, wanted: [Text]) {
  project = Files.snapshot()
  expected = project.plain_exports()
  for path in wanted {
    needed = project.reached_from(path)
    expect names_of(path) == expected[path]
    expect Files.take_loads() == needed.filter(it => not @loaded.has(it))
    @loaded.extend(needed)
    @settled.extend(needed)
  }

  for path, names in expected {
    is_settled = @settled.has(path)
    expect settled_exports_of(path)?.names() == if is_settled { names } else { none }
    expect settled_cycle_of(path) == if is_settled { project.plain_cycle_of(path) } else { none }
  }
}
