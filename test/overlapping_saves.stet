// On two real threads, a slow save overlaps a report of its file, and then a later edit's save.

import cores
import reexports { report_changes, report_saves }
import ./support/files { Files, Folder, load, names_of, saving }

fn main() {
  var stale = 0
  for _ in 0..20_000 {
    with reexports.Evaluator = reexports.new(), Files = Folder.new() {
      if names_after_race() != ["v3"] { stale += 1 }
    }
  }

  if stale > 0 {
    Log.line("{stale} rounds ended with an old name")
    panic("an edit was undone")
  }
}

fn names_after_race() -> List<Text> {
  Files.save("a", [:declare("v1")])
  _ = names_of("a")
  Files.save("a", [:declare("v2")])
  start = Clock.monotonic() + 200us
  cores.each(2, thread => {
    spin_until(start)
    if thread == 0 {
      _ = report_saves(["a"], (path, edit module) => {
        load(path, edit module)
        spin_until(Clock.monotonic() + 300us)
      })
    } else {
      _ = report_changes(["a"])
      spin_until(Clock.monotonic() + 100us)
      Files.save("a", [:declare("v3")])
      _ = saving(["a"])
      _ = names_of("a")
    }
  })

  names_of("a")
}

// A sleep wouldn't end as exactly.
fn spin_until(end: MonotonicTime) {
  while Clock.monotonic() < end {}
}
