// Has each module of a ring asked for by one task or by two, so that they all wait in one line.

import random
import reexports
import tasks { Limits }

const size = 40_000

shared type Tally { loads: Int = 0 }

fn Tally.add(edit self) { @loads += 1 }

fn Tally.count(self) -> Int { @loads }

shared port Loads = Tally { add, count }

fn main() {
  in_order = List.filled_by(size, number => number)
  twice = in_order + in_order
  var shuffled = copy twice, rng = random.new(1)
  rng.shuffle(edit shuffled)

  // In order, the line grows at its front with one stride, and at its back with the other.
  for stride in [1, size - 1] {
    ask_all(in_order, stride)
    ask_all(twice, stride)
    ask_all(shuffled, stride)
  }
}

fn ask_all(requests: [Int], stride: Int) {
  tasks.isolated(limits: Limits { cpu: :total(2s) }, () => {
    with reexports.Evaluator = reexports.new(), Loads = Tally {} {
      tasks.each_index(requests.size, at => ask(requests[at], stride))
      if Loads.count() != size { panic("a module was loaded twice") }
    }
  })
}

fn ask(wanted: Int, stride: Int) {
  exports = reexports.exports_of("{wanted}", (path, edit module) => {
    _ = tasks.sleep(0s)
    Loads.add()
    number = path.to_int() else panic("a path is a number")
    module.declare(path)
    module.reexport_all("{(number + stride) % size}")
  })

  if exports.count() != size { panic("a caller got a wrong answer") }
}
