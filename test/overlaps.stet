// Runs the benchmark's large sets at their real size, and limits their memory.

import reexports
import tasks { Limits }
import ../bench/overlaps { Layout, root_names }

fn main() {
  check(:libraries, 2000, megabytes: 32)
  check(:layers, 37_520, megabytes: 600)  // The root depends on 3,752 modules.
  check(:cycle, 10_000, megabytes: 750)
}

fn check(layout: Layout, count: Int, megabytes: Int) {
  with reexports.Evaluator = reexports.new() {
    names = tasks.isolated(limits: Limits { memory: megabytes << 20 }, () => root_names(layout))
    if names.size != count or not names.is_sorted() { panic("the root has the wrong exports") }
  }
}
