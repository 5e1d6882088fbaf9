// Checks cycles, early answers and repeated loads on real threads, while some requests fail, panic
// or are canceled. One more thread only watches.

import cores
import random { Rng }
import reexports { Canceled, Module, exports_of, settled_cycle_of, settled_exports_of }
import tasks { StopReport }
import ./support/projects { Missing, Project }
import ./support/tally { Counts, Tally }

const askers = 4

// What a round should come to, by the plain model.
data Expected { names: Map<Text, List<Text>>, cycles: Map<Text, List<Text>> }

type Trouble = fail_load | panic_in_load | cancel

// The troubles that have stopped a request.
type TroubleLog { met: Set<Trouble> = Set() }

fn TroubleLog.note(edit self, trouble: Trouble) { _ = @met.add(trouble) }

fn TroubleLog.all(self) -> Set<Trouble> { @met }

locked port Troubles = TroubleLog { note, all }

fn main() {
  var handovers = 0, troubles = Set<Trouble>()
  for number in 0..60 {
    project = if number % 3 == 0 { wide_ring(40 + number) } else { Project.random(number, 30) }
    names = project.plain_exports()
    cycles = Map.of(names.keys(), path => (path, project.plain_cycle_of(path)))
    expected = Expected { names, cycles }
    for round in 0..10 {
      with reexports.Evaluator = reexports.new(), Tally = Counts.new(), Troubles = TroubleLog {} {
        run_round(project, expected, 10 * number + round)
        handovers += reexports.handover_count()
        troubles.add_all(Troubles.all())
      }
    }
  }

  if handovers == 0 { panic("the threads never waited for each other in a cycle") }
  if troubles.size < Trouble.all.size { panic("a kind of trouble never stopped a request") }
}

// Each module has a folder of its own, so publishing the ring takes many locks.
fn wide_ring(size: Size) -> Project {
  Project.of(List.filled_by(size, n => {
    ("{n}/m", [:declare("name{n % 7}"), :star("{(n + 1) % size}/m")])
  }))
}

fn run_round(project: Project, expected: Expected, seed: Int) {
  cores.each(askers + 1, thread => {
    var rng = random.stream(seed, thread), paths = expected.names.keys()
    rng.shuffle(edit paths)
    if thread == askers { return watch(expected, paths) }
    for path in paths {
      // With an even seed, nothing goes wrong.
      while seed % 2 == 1 and rng.chance(0.6) and settled_exports_of(path) is none {
        ask_with_trouble(project, path, Trouble.all[rng.below(Trouble.all.size)], rng.below(1000))
      }

      ask(project, path, rng.below(1000), () => {})
      if not check_if_settled(expected, path) { panic("a request ended with no answer") }
    }

    Tally.note_finish()
  })
}

fn watch(expected: Expected, paths: [Text]) {
  start = Clock.monotonic()
  while Tally.finish_count() < askers {
    if Clock.monotonic() - start > 1m { panic("a request hung") }
    for path in paths { _ = check_if_settled(expected, path) }
  }
}

// Returns whether a module has an answer, and panics if that's wrong or early.
fn check_if_settled(expected: Expected, path: Str) -> Bool {
  exports = settled_exports_of(path) else return false
  cycle = expected.cycles[path]
  if cycle.any(other => settled_exports_of(other) is none or Tally.loads_of(other) == 0) {
    panic("an answer showed before its whole cycle had settled")
  }

  if exports.names() != expected.names[path] { panic("a module has the wrong exports") }
  if settled_cycle_of(path) != cycle { panic("a module was solved with the wrong others") }
  true
}

fn ask_with_trouble(project: Project, path: Str, trouble: Trouble, seed: Int) {
  was_stopped = match trouble {
    :fail_load => {
      ask(project, path, seed, () => fail Missing { path })
      false
    } catch Missing { .. } {
      true
    }
    :panic_in_load => {
      tasks.isolated(() => ask(project, path, seed, () => panic("this loader is meant to panic")))
      false
    } catch StopReport { reason: :panic, .. } {
      true
    }
    :cancel => {
      tasks.cancel_when(
        () => ask(project, path, seed, () => {}),
        () => { _ = tasks.sleep(1us * seed) },
      )
      false
    } catch Canceled {} {
      true
    }
  }

  if was_stopped { Troubles.note(trouble) }
}

// Some loads wait, so that threads meet, and some call `interfere` when they're nearly done.
fn ask<E>(project: Project, wanted: Str, seed: Int, interfere: fn() fails E) fails E | Canceled {
  var rng = random.new(seed)
  _ = exports_of(wanted, (path, edit module) => {
    if rng.chance(0.1) { _ = tasks.sleep(20us) }
    project.load(path, edit module) catch _ { panic("the project has all of its files") }
    if rng.chance(0.2) { interfere() }

    // The evaluator throws a load away if it ends after a cancel.
    if not tasks.is_canceled() and Tally.note_load(path) > 1 {
      Log.line("{path} was loaded twice")
      tasks.quit(1)  // A panic here could be taken for the one that's meant.
    }
  })
}
