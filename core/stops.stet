// The reports that a limit has stopped, and that may still hold modules. This is plain state, which
// the evaluator keeps under the hub's lock.

import tasks { Notify }

// A report is known by the Notify that it wakes when it's over.
pub type ReportId = Notify

// One try at reporting some files. If it's `finishing` a report that was stopped, and is stopped
// too, it's left with whichever files that one still has.
pub data Attempt { id: ReportId, paths: List<Text>, finishing: ReportId? }

pub fn Attempt.new(take paths: List<Text>) -> Attempt {
  Attempt { id: Notify.new(), paths, finishing: none }
}

pub fn Attempt.to_finish(stopped: ReportId, take paths: List<Text>) -> Attempt {
  Attempt { id: Notify.new(), paths, finishing: stopped }
}

// A stopped report's files that nobody has reported or saved since.
data Stopped { unreported: Set<Text> }

pub type Stops {
  reports: Map<ReportId, Stopped> = Map(),
  half_withdrawn: Map<ReportId, List<Text>> = Map(),  // Files whose dependents may not all be gone.
}

// Whether a request that a stopped report holds up would report this file again.
pub spec fn Stops.owes(self, report: ReportId, path: Text) -> Bool {
  @reports.get(report) is some(stopped) and stopped.unreported.has(path)
}

pub fn Stops.new() -> Stops { Stops {} }

// Returns none if the report hasn't been stopped, or has been forgotten.
pub fn Stops.unreported(self, report: ReportId) -> List<Text>? {
  claim every path: Text {
    @owes(report, path) == (result is some(paths) and paths.has(path))
  }

  claim never panics

  @reports.get(report)?.unreported.keys()
}

// Notes that a report had begun to withdraw the dependents of these files. Call this before `add`.
pub fn Stops.note_half_withdrawn(edit self, report: ReportId, paths: [Text]) {
  claim never panics

  @half_withdrawn[report] = paths
}

// A cleanup that's interrupted runs again, so this is safe to repeat.
pub fn Stops.add(edit self, attempt: Attempt) {
  // One that was finishing another doesn't bring back a file that has been crossed off.
  claim (old @reports).has(attempt.id) or every path: Text {
    @owes(attempt.id, path)
      == if attempt.finishing is some(first) {
        (old self).owes(first, path)
      } else {
        attempt.paths.has(path)
      }
  }

  claim never panics

  if @reports.has(attempt.id) { return }
  unreported = if attempt.finishing is some(first) {
    @unreported(first) else []
  } else {
    attempt.paths
  }

  @reports[attempt.id] = Stopped { unreported: Set.of(unreported) }
}

// Notes that these files have been reported or saved. Returns the reports that have none left, each
// with the files whose dependents it had begun to withdraw.
pub fn Stops.cross_off(edit self, paths: [Text]) -> List<(ReportId, List<Text>)> {
  claim every report: ReportId {
    every path: Text {
      @owes(report, path) == ((old self).owes(report, path) and not paths.has(path))
    }
  }

  claim never panics

  for _, edit stopped in @reports { stopped.cross_off(paths) }
  @reports.filter_map((report, stopped) => {
    if stopped.unreported.is_empty() { (report, @half_withdrawn.get(report) else []) } else { none }
  })
}

fn Stopped.cross_off(edit self, paths: [Text]) {
  claim every path: Text {
    @unreported.has(path) == ((old @unreported).has(path) and not paths.has(path))
  }

  claim never panics

  for path in paths { @unreported.swap_remove(path) }
}

pub fn Stops.forget(edit self, report: ReportId) {
  @reports.swap_remove(report)
  @half_withdrawn.swap_remove(report)
}
