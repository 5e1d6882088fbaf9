// Times each shape of project on one thread and on all of them. Reading and parsing a file is stood
// in for by a busy loop.

import cores
import reexports
import ./shapes { Project, Shape }

fn main() {
  threads = cores.count()
  Console.print("shape      modules      load  1 thread {threads} threads handovers")
  for shape in Shape.all {
    project = Project { shape, size: if shape is :chain { 10_000 } else { 100_000 } }
    for load_time in [0us, 20us] {
      (alone, _) = time(project, 1, load_time)
      (together, handovers) = time(project, threads, load_time)
      columns = [
        "{project.size}",
        "{load_time.micros()} us",
        "{alone.ms()} ms",
        "{together.ms()} ms",
        "{handovers}",
      ]

      Console.print("{shape.name.pad_end(8)}{columns.map(text => text.pad_start(10)).join("")}")
    }
  }
}

// Returns how long a new evaluator takes to settle the project, and how many handovers it makes.
fn time(project: Project, threads: Int, load_time: Duration) -> (Duration, Int) {
  entries = project.entries()
  with reexports.Evaluator = reexports.new() {
    start = Clock.monotonic()
    cores.each(threads, _ => reexports.settle(entries, (path, edit module) => {
      if load_time > 0us { keep_busy(load_time) }
      project.load(path, edit module)
    }))

    elapsed = Clock.monotonic() - start
    project.check_answers()
    (elapsed, reexports.handover_count())
  }
}

fn keep_busy(duration: Duration) {
  start = Clock.monotonic()
  while Clock.monotonic() - start < duration {}
}
