// Has each module of a ring or a chain asked for by one task or two, so that all wait in one line.

import random
import reexports
import tasks { Limits, Notify }
import ./support/tally { Counts, Tally }

const size = 40_000

// The slowest takes about a second, and CPU time is only sampled, with other scripts running.
const limits = Limits { cpu: :total(5s) }

fn main() {
  in_order = List.filled_by(size, number => number)
  twice = in_order + in_order
  var shuffled = copy twice, rng = random.new(1)
  rng.shuffle(edit shuffled)

  // In order, the line grows at its front with one stride, and at its back with the other.
  for stride in [1, size - 1] {
    ask_all(in_order, stride)
    ask_all(twice, stride)
    ask_all(shuffled, stride)
  }

  tasks.isolated(limits: limits, wait_beside_busy_caller)
}

fn ask_all(requests: [Int], stride: Int) {
  tasks.isolated(limits: limits, () => {
    with reexports.Evaluator = reexports.new(), Tally = Counts.new() {
      tasks.each_index(requests.size, at => ask(requests[at], stride))
      if Tally.load_count() != size { panic("a module was loaded twice") }
    }
  })
}

fn ask(wanted: Int, stride: Int) {
  exports = reexports.exports_of("{wanted}", (path, edit module) => {
    _ = tasks.sleep(0s)
    _ = Tally.note_load(path)
    number = path.to_int() else panic("a path is a number")
    module.declare(path)
    module.reexport_all("{(number + stride) % size}")
  })

  if exports.count() != size { panic("a caller got a wrong answer") }
}

// Everybody in a line first waited for a library. Its loader then spends a long time on a tree that
// they don't need, and offers two dependencies for each module of that.
fn wait_beside_busy_caller() {
  finished = Notify.new()
  with reexports.Evaluator = reexports.new() {
    _ = tasks.all(
      () => {
        reexports.settle(["library", "1"], (path, edit module) => {
          _ = tasks.sleep(if path == "library" { 1s } else { 0s })
          number = path.to_int() else return
          if number < size {
            for child in 0..2 { module.reexport_all("{2 * number + child}") }
          }
        })

        finished.wake_all()
      },
      () => tasks.each_index(size, wanted => {
        _ = reexports.exports_of("line/{wanted}", (path, edit module) => {
          number = path.trim_prefix("line/").to_int() else panic("a path has a number")
          if number == 0 {
            _ = finished.wait()
            return
          }

          _ = tasks.sleep(0s)
          module.reexport_all("line/{number - 1}")
          module.reexport_all("library")
        })
      }),
    )
  }
}
