// Two editors that each change files of their own, one at a time, and a judge of the requests that
// overlap them. A request has to match how the files were at some point in each editor's work.

import random
import reexports { exports_of, report_changes, report_saves, settled_cycle_of }
import tasks
import ./files { Files, load, names_of, saving }
import ./projects { Missing, Project, Statement }
import ./rules { insist }
import ./tally { Tally }

// An edit with no statements deletes its file.
data Edit { path: Text, statements: List<Statement>? }

// The files after some of each editor's edits, and what the plain model makes of them.
data State { project: Project, names: Map<Text, List<Text>> }

pub type Script {
  pub readonly paths: List<Text>,
  edits: List<List<Edit>>,
  states: List<List<State>>,
}

pub fn Script.random(seed: Int, modules: Size, edits: Size) -> Script {
  var rng = random.new(seed)
  first = Project.random(seed, modules)
  paths = first.files.keys()
  by_editor = List.filled_by(2, editor => List.filled_by(edits, _ => {
    path = paths[2 * rng.below(modules / 2) + editor]
    statements = Project.random(rng.below(10_000), modules).files[path]
    Edit { path, statements: if rng.chance(0.1) { none } else { statements } }
  }))

  states = List.filled_by(edits + 1, one => List.filled_by(edits + 1, other => {
    var project = copy first
    for Edit { path, statements } in by_editor[0][..one] + by_editor[1][..other] {
      if statements is some(saved) {
        project.files[path] = saved
      } else {
        project.files.swap_remove(path)
      }
    }

    State { project, names: project.plain_exports() }
  }))

  Script { paths, edits: by_editor, states }
}

pub fn Script.save_first_files(self) {
  for path, statements in @states[0][0].project.files { Files.save(path, statements) }
}

// How many edits each editor has begun, and how many of those it has finished reporting.
pub data Journal {
  begun: [Int; 2] = [0, 0],
  reported: [Int; 2] = [0, 0],
  extra_saves: List<Text> = [],  // Those that no editor made.
}

pub fn Journal.begin(edit self, editor: Int) { @begun[editor] += 1 }

pub fn Journal.finish(edit self, editor: Int) { @reported[editor] += 1 }

pub fn Journal.counts(self) -> ([Int; 2], [Int; 2]) { (@reported, @begun) }

pub fn Journal.note_saves(edit self, paths: [Text]) { @extra_saves.extend(paths) }

pub fn Journal.save_count(self, path: Str) -> Int { @extra_saves.count(saved => saved == path) }

pub locked port Edits = Journal { begin, finish, counts, note_saves, save_count }

pub fn make_edits(script: Script, editor: Int, pause: Duration = 0s, compares: Bool = false) {
  for Edit { path, statements } in script.edits[editor] {
    if pause > 0s { _ = tasks.sleep(pause) }
    Edits.begin(editor)
    if statements is some(saved) { Files.save(path, saved) } else { Files.delete(path) }
    withdrawn = if compares { saving([path]) } else { report_changes([path]) }
    Edits.finish(editor)
    insist(withdrawn.is_sorted() and Set.of(withdrawn).size == withdrawn.size, "a sorted list")
  }
}

// Saves some of the files, as a second watcher would, whether or not they've been edited.
pub fn save_during_edits(script: Script, edit rng: random.Rng, load_time: Duration = 0s) {
  paths = script.paths.filter(_ => rng.chance(0.5))
  Edits.note_saves(paths)
  var unloaded = Set.of(paths)
  _ = report_saves(paths, (path, edit module) => {
    insist(unloaded.has(path), "a save only loads its own files, once each")
    unloaded.swap_remove(path)
    load(path, edit module)
    if load_time > 0s { _ = tasks.sleep(load_time) }
  })
}

// Returns whether a test holds of some state from the given counts of reported edits until now.
fn Script.was_ever(self, since: [Int; 2], test: fn(State) -> Bool) -> Bool {
  (_, begun) = Edits.counts()
  @states[since[0]..=begun[0]].any(row => row[since[1]..=begun[1]].any(test))
}

pub fn ask_during_edits(script: Script, wanted: Str, load_time: Duration = 0s) {
  (since, _) = Edits.counts()
  names = exports_of(wanted, (path, edit module) => {
    is_needed = script.was_ever(since, state => state.project.reached_from(wanted).has(path))
    insist(is_needed, "a request only loads what it has depended on")
    load(path, edit module)
    if load_time > 0s { _ = tasks.sleep(load_time) }

    // The evaluator throws a load away if it ends after a cancel.
    if not tasks.is_canceled() { _ = Tally.note_load(path) }
  }).names() catch Missing(missing) {
    is_missing = script.was_ever(since, state => not state.project.files.has(missing.path))
    return insist(is_missing, "a request only fails on a file that has been missing")
  }

  insist(
    script.was_ever(since, state => state.names.get(wanted) == names),
    "an answer is right for one state of the files",
  )
}

// Call this once every edit has been reported.
pub fn Script.check_end(self) {
  State { project, names } = @states[@edits[0].size][@edits[1].size]
  for path in @paths {
    if project.reached_from(path).all(needed => project.files.has(needed)) {
      insist(names_of(path) == names[path], "a new evaluator's names")
      insist(settled_cycle_of(path) == project.plain_cycle_of(path), "a new evaluator's cycle")
    } else {
      insist((names_of(path) catch Missing(_) { none }) is none, "a new evaluator's failure")
    }

    reports = @edits.sum(edits => edits.count(made => made.path == path)) + Edits.save_count(path)
    insist(Tally.loads_of(path) <= 1 + reports, "a file is only loaded again if it's reported")
  }

  // No link has been lost or left over.
  for changed in @paths {
    for path in @paths {
      _ = names_of(path) catch Missing(_) {}
    }

    dependents = @paths.filter(path => {
      settled_cycle_of(path) is not none and project.reached_from(path).has(changed)
    })

    insist(report_changes([changed]) == dependents.sorted(), "a report withdraws the dependents")
  }
}
