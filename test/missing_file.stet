// Starts a task for each of thousands of files, which all need one that's missing.

import cores
import reexports { Module }
import tasks { Limits }
import ./support/tally { Counts, Tally }

// A failure says whose loader gave it.
data Missing { path: Text, caller: Int }

// The first `failures` tries of lib/util fail.
data Build { callers: Int, threads: Int, has_barrel: Bool, failures: Int }

fn main() {
  for threads in [1, 4] {
    for has_barrel in [false, true] {
      for (callers, failures) in [(10_000, 10_000), (20_000, 20_000), (10_000, 100)] {
        Build { callers, threads, has_barrel, failures }.check()
      }
    }
  }
}

fn Build.check(self) {
  with reexports.Evaluator = reexports.new(), Tally = Counts.new() {
    failed = cores.map(List.filled_by(@threads, thread => thread), thread => {
      tasks.isolated(limits: Limits { cpu: :total(100us * @callers) }, () => {
        tasks.map_index(@callers / @threads, at => @ask(at * @threads + thread)).count(it => not it)
      })
    })

    if failed.sum() != @failures { panic("a failure was shared or lost") }
    if Tally.load_count() != min(@failures + 1, @callers) {
      panic("a try was repeated or left out")
    }
  }
}

// Returns whether the request succeeded.
fn Build.ask(self, caller: Int) -> Bool {
  file = "app/f{caller}"
  exports = reexports.exports_of(file, (path, edit module) => {
    @load(path, edit module, caller)
  }) catch Missing(missing) {
    if missing != (Missing { path: "lib/util", caller }) { panic("this is another's failure") }
    return false
  }

  if exports.names() != [file, "util"] { panic("a caller got a wrong answer") }
  true
}

fn Build.load(self, path: Str, edit module: Module, caller: Int) {
  _ = tasks.sleep(0s)
  if path == "lib/util" {
    if Tally.note_load(path) <= @failures { fail Missing { path, caller } }
    module.declare("util")
  } else if path == "lib/index" {
    module.reexport_all("lib/util")
  } else {
    module.declare(path)
    module.reexport_all(if @has_barrel { "lib/index" } else { "lib/util" })
  }
}
