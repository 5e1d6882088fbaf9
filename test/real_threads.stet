// Runs large projects on real threads, where the tests only simulate them.

import cores
import reexports
import ../bench/shapes { Project, Shape, path_of }

const threads = 4

fn main() {
  for shape in Shape.all {
    settle_together(Project { shape, size: if shape is :chain { 5000 } else { 100_000 } })

    // Small projects are over quickly, so many more of their waits and handovers get tried.
    for _ in 0..20 {
      settle_together(Project { shape, size: 200 })
      ask_separately(Project { shape, size: 200 })
    }
  }
}

fn settle_together(project: Project) {
  entries = project.entries()
  with reexports.Evaluator = reexports.new() {
    cores.each(threads, _ => {
      reexports.settle(entries, (path, edit module) => project.load(path, edit module))
    })

    project.check_answers()
  }
}

// Each thread asks for every module, starting at a different one, and checks each answer at once.
fn ask_separately(project: Project) {
  with reexports.Evaluator = reexports.new() {
    cores.each(threads, thread => {
      for step in 0..project.size {
        number = (step + thread * project.size / threads) % project.size
        exports = reexports.exports_of(path_of(number), (path, edit module) => {
          project.load(path, edit module)
        })

        if exports.count() != project.export_count(number) { panic("a caller got a wrong answer") }
      }
    })
  }
}
