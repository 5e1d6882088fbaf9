// What an evaluator has just one of, since it's about workers and reports rather than any one
// module. This is plain state, which the evaluator keeps under one lock.
//
// The methods here are the operations that take more than one call of a field's method.

import ./board { Board }
import ./module_table { Claim, Place, WorkerId }
import ./sorted_set { NameSet }
import ./stops { Attempt, ReportId, Stops }
import ./unions { Unions }

pub type Hub {
  pub board: Board = Board.new(),
  pub stops: Stops = Stops.new(),
  unions: Unions = Unions.new(),
}

pub fn Hub.new() -> Hub { Hub {} }

// Notes that the module with this claim has failed to load, and returns whether it has waiters.
pub fn Hub.note_failure(
  edit self,
  failed: Claim,
  left_behind: [(Place, Claim)],
  path: Str,
) -> Bool {
  claim never panics

  @board.note_failure(failed.seat.worker, left_behind, path)
  not @board.waiters_for(failed).is_empty()
}

// A module that takes large sets, and the worker that's solving it.
pub data User { worker: WorkerId, path: Text }

// Returns the union of the sets that have these ids if there is one, or else keeps and returns the
// one that's given, if any. An outdated worker gets none, since the report that would release its
// use may be over.
pub fn Hub.share_union(edit self, user: User, ids: [Int], take made: NameSet?) -> NameSet? {
  claim never panics

  if @board.is_outdated(user.worker) { none } else { @unions.share(user.path, ids, made) }
}

// Releases the unions that these modules were using, and has those start over who were helping
// with them.
pub fn Hub.announce_withdrawals(edit self, paths: [Text]) {
  claim never panics

  for path in paths {
    @unions.release(path)
    @board.outdate_helpers(path)
  }
}

// A file that a stopped report has unloaded can settle again before anybody finishes that report,
// so its withdrawal is announced at once.
pub fn Hub.note_half_withdrawn(edit self, report: ReportId, paths: [Text]) {
  claim never panics

  @announce_withdrawals(paths)
  @stops.note_half_withdrawn(report, paths)
}

// Wakes the workers that a stopped report's holds have paused, so that one of them finishes it.
pub fn Hub.note_stopped(edit self, attempt: Attempt) {
  claim never panics

  @stops.add(attempt)
  attempt.id.wake_all()
}
