// Limits the time of a request for module 0, while others ask for an app, and have to start again
// every 10 ms.

import cores
import reexports { Canceled, Module, exports_of, report_changes }
import tasks
import ./support/tally { Counts, Tally }

type Shape = ring | barrel

// What the app takes, besides `config`. A detour is its own ring, and then module 0.
type App = module_0 | middle_module | many_modules | own_ring | detour

type Trouble = config_is_reported | app_is_reported | app_is_canceled

data Session {
  shape: Shape,
  size: Int,
  limit: Duration,
  app: App = :module_0,
  trouble: Trouble = :config_is_reported,
  app_callers: Int = 1,
  has_threads: Bool = false,
}

fn main() {
  ring = Session { shape: :ring, size: 100_000, limit: 2s }
  barrel = Session { shape: :barrel, size: 300_000, limit: 5s }
  var sessions: List<Session> = [ring, barrel]
  for first in [Session { ..ring, limit: 5s }, Session { ..barrel, limit: 10s }] {
    for app in App.all[1..] { sessions.push(Session { ..first, app }) }
    for trouble in Trouble.all {
      sessions.push(Session { ..first, trouble, app_callers: 3 })
      sessions.push(Session { ..first, trouble, has_threads: true })
    }
  }

  slow = sessions.filter(session => session.time() >= session.limit)
  for session in slow { Log.line("too slow: {session}") }
  if not slow.is_empty() { panic("a request was held up by what it doesn't need") }
}

fn Session.time(self) -> Duration {
  with reexports.Evaluator = reexports.new(), Tally = Counts.new() {
    callers = List.filled_by(@app_callers + 2, caller => caller)
    times = if @has_threads {
      cores.map(callers, caller => @play(caller))
    } else {
      tasks.map(callers, caller => @play(caller))
    }

    if Tally.load_count() != @size and @trouble is not :app_is_canceled {
      panic("a module was loaded twice")
    }

    Log.line("{times[@app_callers]} {self}")
    times[@app_callers]
  }
}

// After the app's callers, one asks for module 0, and the last reports. Returns how long it took.
fn Session.play(self, caller: Int) -> Duration {
  start = Clock.monotonic()
  if caller < @app_callers {
    while @trouble is :app_is_canceled and @goes_on(start) {
      tasks.limit_waits(10ms, () => @ask("app")) catch Canceled {} {}
    }

    @ask("app")
  } else if caller == @app_callers {
    _ = tasks.sleep(if @app is :own_ring { 500ms } else { 1ms })
    @ask("0")
    Tally.note_finish()
  } else if @trouble is not :app_is_canceled {
    while tasks.sleep(10ms) is :woke and @goes_on(start) {
      _ = report_changes([if @trouble is :app_is_reported { "app" } else { "config" }])
    }
  }

  Clock.monotonic() - start
}

fn Session.goes_on(self, start: MonotonicTime) -> Bool {
  Tally.finish_count() == 0 and Clock.monotonic() - start < @limit
}

fn Session.ask(self, wanted: Str) {
  exports = exports_of(wanted, (path, edit module) => @load(path, edit module))
  if exports.count() != @size { panic("a caller got a wrong answer") }
}

fn Session.load(self, path: Str, edit module: Module) {
  if path == "app" {
    match @app {
      :module_0 => module.reexport_all("0")
      :middle_module => module.reexport_all("{@size / 2}")
      :many_modules => for number in 0..1000 { module.reexport_all("{number}") }
      :own_ring => module.reexport_all("own/0")
      :detour => for first in ["own/0", "0"] { module.reexport_all(first) }
    }

    module.reexport_all("config")
  }

  if path.strip_prefix("own/")?.to_int() is some(step) {
    module.declare("n{step}")
    module.reexport_all("own/{(step + 1) % @size}")
  }

  number = path.to_int() else return
  _ = Tally.note_load(path)
  module.declare("n{number}")
  match @shape {
    :ring => module.reexport_all("{(number + 1) % @size}")
    :barrel if number > 0 => module.reexport_all("0")
    :barrel => for other in 1..@size { module.reexport_all("{other}") }
  }
}
