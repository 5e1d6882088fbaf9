// A caller in a unit of work, such as a server's request, has a heap of its own, so whatever it
// passes under a lock is copied. Each of these takes a fraction of a second unless that's too much.

import reexports
import tasks { Limits }
import ../bench/shapes { Project, path_of }

const limits = Limits { cpu: :total(5s) }

data Missing {}

fn main() { settle_after_failure(Project { shape: :ring, size: 30_000 }) }

// The first caller fails at the last module, and the second takes over all of the others.
fn settle_after_failure(project: Project) {
  with reexports.Evaluator = reexports.new() {
    reexports.settle(project.entries(), (path, edit module) => {
      if path == path_of(project.size - 1) { fail Missing {} }
      project.load(path, edit module)
    }) catch Missing {} {}

    settle_in_isolation(project)
    project.check_answers()
  }
}

fn settle_in_isolation(project: Project) {
  tasks.isolated(limits: limits, () => {
    reexports.settle(project.entries(), (path, edit module) => project.load(path, edit module))
  })
}
