// A caller in a unit of work, such as a server's request, has a heap of its own, so whatever it
// passes under a lock is copied. Each of these takes a fraction of a second unless that's too much.

import cores
import reexports { Module }
import tasks { Limits }
import ../bench/shapes { Project, Shape, path_of }

const limits = Limits { cpu: :total(5s) }

data Missing {}

fn main() {
  climb_ladder()
  for shape in Shape.all {
    project = Project { shape, size: if shape is :chain { 15_000 } else { 30_000 } }
    settle_after_failure(project)
    with reexports.Evaluator = reexports.new() {
      cores.each(4, _ => settle_in_isolation(project))
      project.check_answers()
    }
  }
}

// The first caller fails at the last module, and the second takes over all of the others.
fn settle_after_failure(project: Project) {
  with reexports.Evaluator = reexports.new() {
    reexports.settle(project.entries(), (path, edit module) => {
      if path == path_of(project.size - 1) { fail Missing {} }
      project.load(path, edit module)
    }) catch Missing {} {}

    settle_in_isolation(project)
    project.check_answers()
  }
}

fn settle_in_isolation(project: Project) {
  tasks.isolated(limits: limits, () => {
    reexports.settle(project.entries(), (path, edit module) => project.load(path, edit module))
  })
}

const rungs = 20_000

// Two callers go down a chain each. On the way back they meet in a small cycle at every level, so
// they sleep and hand over thousands of times, with most of their chains still unsolved.
fn climb_ladder() {
  with reexports.Evaluator = reexports.new() {
    counts = tasks.map(["left", "right"], side => tasks.isolated(limits: limits, () => {
      reexports.exports_of("{side} rail 0", load_ladder).count()
    }))

    if counts != [2, 2] { panic("a rail has the wrong exports") }
    if reexports.handover_count() < rungs / 4 { panic("the callers seldom met") }
  }
}

fn load_ladder(path: Str, edit module: Module) {
  _ = tasks.sleep(0s)
  [side, piece, number] = path.words().list() else panic("a path has three words")
  level = number.to_int() else panic("a level is a number")
  if piece == "rail" {
    if level + 1 < rungs { module.reexport_all("{side} rail {level + 1}") }
    module.reexport_all("{side} rung {level}")
  } else {
    module.declare(side)
    module.reexport_all("{if side == "left" { "right" } else { "left" }} rung {level}")
  }
}
