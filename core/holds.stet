// The modules of one shard that reports are working on. This is plain state, which the evaluator
// keeps under that shard's lock.
//
// Nothing can be linked to or from a module that's held. Several reports can hold the same one, so
// they never wait for each other.

import tasks { Notify }

// A report is known by the Notify that it wakes when it's over.
pub type ReportId = Notify

pub type Holds {
  holders: Map<Text, Set<ReportId>> = Map(),
  paths: Map<ReportId, List<Text>> = Map(),
}
  claim every path, reports in @holders {
    not reports.is_empty()
      and every report in reports { @paths.get(report) is some(paths) and paths.has(path) }
  }

pub spec fn Holds.has(self, report: ReportId, path: Text) -> Bool {
  @holders.get(path) is some(reports) and reports.has(report)
}

pub fn Holds.new() -> Holds { Holds {} }

// Returns a report that holds a module, if there is one.
pub inline fn Holds.holder_of(self, path: Str) -> ReportId? {
  claim if result is some(report) {
    @has(report, path)
  } else {
    every report: ReportId { not @has(report, path) }
  }

  claim never panics

  if @holders.is_empty() { none } else { (try @holders.get(path)).key_at(0) }
}

pub fn Holds.add(edit self, report: ReportId, path: Str) {
  claim every holder: ReportId {
    every held: Text {
      @has(holder, held) == ((old self).has(holder, held) or (holder == report and held == path))
    }
  }

  claim never panics

  if @holders.get_or_insert(path, Set()).add(report) { @paths.get_or_insert(report, []).push(path) }
}

// Ends all of a report's holds, and no other's.
pub fn Holds.release(edit self, report: ReportId) {
  claim every holder: ReportId {
    every held: Text {
      @has(holder, held) == ((old self).has(holder, held) and holder != report)
    }
  }

  claim never panics

  for path in @paths.swap_remove(report) else [] {
    edit reports = @holders.get(path) else continue
    reports.swap_remove(report)
    if reports.is_empty() { @holders.swap_remove(path) }
  }
}
