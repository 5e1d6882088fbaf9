// Has each module of a ring asked for by a task of its own, so that they all wait in one line.

import reexports
import tasks { Limits }

const size = 40_000

fn main() {
  // The line grows at its front, and then at its back. Each takes a fraction of a second.
  for stride in [1, size - 1] {
    tasks.isolated(limits: Limits { cpu: :total(5s) }, () => {
      with reexports.Evaluator = reexports.new() {
        tasks.each_index(size, max_tasks: size, number => ask(number, stride))
      }
    })
  }
}

fn ask(wanted: Int, stride: Int) {
  exports = reexports.exports_of("{wanted}", (path, edit module) => {
    _ = tasks.sleep(0s)
    number = path.to_int() else panic("a path is a number")
    module.declare(path)
    module.reexport_all("{(number + stride) % size}")
  })

  if exports.count() != size { panic("a caller got a wrong answer") }
}
