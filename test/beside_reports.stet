// Limits the time of a request for module 0, while others ask for an app that needs it too, and a
// file that only the app needs is reported every 10 ms.

import reexports { Module, exports_of, report_changes }
import tasks

type Shape = ring | barrel

data Session { shape: Shape, size: Int, limit: Duration }

type Tally { loads: Int = 0, is_over: Bool = false }

fn Tally.note_load(edit self) { @loads += 1 }

fn Tally.load_count(self) -> Int { @loads }

fn Tally.end(edit self) { @is_over = true }

fn Tally.has_ended(self) -> Bool { @is_over }

locked port Progress = Tally { note_load, load_count, end, has_ended }

fn main() {
  ring = Session { shape: :ring, size: 100_000, limit: 2s }
  barrel = Session { shape: :barrel, size: 300_000, limit: 5s }
  slow = [ring, barrel].filter(session => not session.ends_in_time())
  for session in slow { Log.line("too slow: {session}") }
  if not slow.is_empty() {
    panic("a request was held up by a file that it doesn't need")
  }
}

fn Session.ends_in_time(self) -> Bool {
  with reexports.Evaluator = reexports.new(), Progress = Tally {} {
    start = Clock.monotonic()
    (_, time, _) = tasks.all(
      () => @ask("app"),
      () => {
        _ = tasks.sleep(1ms)
        @ask("0")
        Progress.end()
        Clock.monotonic() - start
      },
      () => while not Progress.has_ended() and Clock.monotonic() - start < @limit {
        if tasks.sleep(10ms) is not :woke { return }
        _ = report_changes(["config"])
      },
    )

    if Progress.load_count() != @size { panic("a module was loaded twice") }
    time < @limit
  }
}

fn Session.ask(self, wanted: Str) {
  exports = exports_of(wanted, (path, edit module) => @load(path, edit module))
  if exports.count() != @size { panic("a caller got a wrong answer") }
}

fn Session.load(self, path: Str, edit module: Module) {
  if path == "app" {
    module.reexport_all("0")
    module.reexport_all("config")
  }

  number = path.to_int() else return
  Progress.note_load()
  module.declare("n{number}")
  match @shape {
    :ring => module.reexport_all("{(number + 1) % @size}")
    :barrel if number > 0 => module.reexport_all("0")
    :barrel => for other in 1..@size { module.reexport_all("{other}") }
  }
}
