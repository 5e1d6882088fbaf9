// What follows when a limit on its caller's time or memory stops a report. That can come anywhere,
// with modules still held.
//
// 1. The report's cleanups note its files, and whether it had begun to withdraw. They have the same
//    limit, so they leave the rest to others.
// 2. It stays stopped until each of those files has been reported or saved again. Its caller may do
//    that. If its holds pause a request first, that request reports the files that are left.
// 3. The call that crosses off the last file clears up. It withdraws whatever the stopped report
//    had left half withdrawn, and ends its holds.

part of reexports

// Guards a whole report.
unique type Unfinished { attempt: Attempt } cleanup Evaluator.note_stopped(hub_shard, attempt)

// Guards its second and third phases. This is built later, so its cleanup runs first, and nobody
// can clear up the report without knowing of it.
unique type HalfWithdrawn { report: ReportId, paths: List<Text> }
  cleanup Evaluator.note_half_withdrawn(hub_shard, report, paths)

// Takes a `pause` step, which lasts until the report lets the worker link, or is stopped.
fn Worker.wait_for_report(self, report: ReportId) -> Step fails Canceled {
  var next = Step.pause(report), unreported: List<Text>? = none
  is_over = report.wait_until(() => {
    unreported = Evaluator.stopped_paths(hub_shard, report)
    next = @link()
    unreported is not none or next != :pause(report)
  })

  if not is_over { fail Canceled {} }
  if unreported is some(paths) { finish_stopped_report(report, paths) }
  next
}

// Makes a stopped report again, for the files that nobody else has reported since. A request has
// nobody to list them to.
fn finish_stopped_report(stopped: ReportId, unreported: [Text]) {
  _ = make_report(Attempt.to_finish(stopped, unreported), unload)
  _ = clear_up_stopped_reports(unreported)
}

// Ends each stopped report that has no files left but these, which have just been reported or
// saved. Returns the paths whose settled answers that withdrew.
fn clear_up_stopped_reports(reported: [Text]) -> List<Text> {
  var withdrawn = List<Text>()
  for (stopped, half_withdrawn) in Evaluator.cross_off(hub_shard, reported) {
    // If a save has found these files unchanged, a cycle may still be half withdrawn. Their
    // statements are up to date either way, so they stay.
    withdrawn.append(make_report(Attempt.to_finish(stopped, half_withdrawn), _ => Withdrawn {}))
    for shard in 0..shard_count { Evaluator.end_holds(shard, stopped) }
    Evaluator.forget_stopped(hub_shard, stopped)
  }

  withdrawn
}
