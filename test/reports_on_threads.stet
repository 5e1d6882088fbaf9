// Checks reports and saves on real threads, while others keep asking.

import cores
import random
import reexports { Canceled, exports_of, report_changes }
import tasks
import ./support/editing { Edits, Journal, Script, ask_during_edits, make_edits, save_during_edits }
import ./support/files { Files, Folder, names_of, save_all }
import ./support/tally { Counts, Tally }

fn main() {
  with reexports.Evaluator = reexports.new(), Files = Folder.new(), Tally = Counts.new() {
    edit_under_ring()
  }

  with reexports.Evaluator = reexports.new(), Tally = Counts.new() { ask_beside_endless_reports() }
  for seed in 0..300 {
    script = Script.random(seed, modules: 6 + 2 * (seed % 4), edits: 6)
    for round in 0..8 {
      with reexports.Evaluator = reexports.new(), Files = Folder.new(), Tally = Counts.new() {
        with Edits = Journal {} { race(script, 4 * seed + round % 4, has_saves: round >= 4) }
      }
    }
  }
}

fn edit_under_ring() {
  for n in 0..50 { Files.save("{n}/m", [:star("{(n + 1) % 50}/m")]) }
  save_all([("0/m", [:star("1/m"), :star("p")]), ("25/m", [:star("26/m"), :star("q")])])
  save_all([("p", [:declare("p0")]), ("q", [:declare("q0")])])
  _ = names_of("0/m")
  cores.each(4, thread => {
    var rng = random.new(thread)
    while thread > 0 and Tally.finish_count() == 0 {
      [p, q] = names_of("{rng.below(50)}/m") else panic("an answer has two names")
      if p[1..] != q[1..] { panic("an answer mixes two rounds") }
    }

    if thread > 0 { return }
    for round in 1..=1000 {
      save_all([("p", [:declare("p{round}")]), ("q", [:declare("q{round}")])])
      if report_changes(["p", "q"]).size != 52 { panic("a report lists all that had settled") }
      if names_of("10/m") != ["p{round}", "q{round}"] { panic("a request got an old answer") }
    }

    Tally.note_finish()
  })

  loads = Files.take_loads()
  is_right =
    loads.size == 50 + 2002 and ["p", "q"].all(path => loads.count(it => it == path) == 1001)
  if not is_right { panic("only reported files are loaded again, once each") }
}

// Three threads do nothing but report and ask for other modules, in the same folder.
fn ask_beside_endless_reports() {
  size = 20_000
  cores.each(4, thread => {
    start = Clock.monotonic()
    while thread > 0 and Tally.finish_count() == 0 {
      if Clock.monotonic() - start > 1m { panic("a request was held up by other modules' reports") }
      _ = exports_of("user{thread}", (path, edit module) => {
        if path != "busy{thread}" { module.reexport_all("busy{thread}") }
      })

      _ = report_changes(["busy{thread}"])
    }

    if thread > 0 { return }
    var loads = 0
    exports = exports_of("0", (path, edit module) => {
      loads += 1
      module.declare(path)
      module.reexport_all("{((path.to_int() else panic("a path is a number")) + 1) % size}")
    })

    if exports.count() != size or loads != size { panic("a ring is loaded once") }
    Tally.note_finish()
  })
}

// Two threads edit. Four ask until they've finished, and now and then one is canceled. With
// `has_saves`, one editor or both compare first, and a seventh thread saves any of the files.
fn race(script: Script, seed: Int, has_saves: Bool) {
  script.save_first_files()
  cores.each(6 + Int(has_saves), thread => {
    compares = has_saves and (thread == 0 or seed % 3 != 0)
    if thread < 2 {
      return make_edits(script, thread, pause: 20us * (seed % 4), compares: compares)
    }

    var rng = random.stream(seed, thread)
    while Edits.counts().0 != [6, 6] {
      (wanted, load_time) = (script.paths[rng.below(script.paths.size)], 10us * rng.below(2))
      patience = if rng.chance(0.2) { 1us * rng.below(100) } else { 1m }

      // A deadline could pass between a loader's count of its load and the evaluator's check. A
      // cancel by another task only comes at a wait.
      tasks.cancel_when(
        () => if thread == 6 {
          save_during_edits(script, edit rng, load_time)
        } else {
          ask_during_edits(script, wanted, load_time)
        },
        () => { _ = tasks.sleep(patience) },
      ) catch Canceled {} {}
    }
  })

  script.check_end()
}
