// Limits the time of the benchmark's crowds. Each takes a small part of the limit, unless the work
// for one caller grows with the number of others.

import tasks { Limits, Notify, StopReport }
import ../bench/crowds { Crowd }
import ../core/board { Board }
import ../core/module_table { Claim, Seat }

const limits = Limits { cpu: :total(3s) }

fn main() {
  tasks.isolated(limits: limits, wait_for_one_worker)
  for crowd in Crowd.all(20_000) {
    tasks.isolated(limits: limits, () => crowd.build()) catch StopReport(stop) {
      Log.line("{crowd}")
      fail stop
    }
  }
}

// It takes this many waiters to show even a memory move for each, so they come with no tasks.
fn wait_for_one_worker() {
  var board = Board.new()
  owner = Notify.new()
  board.enter(owner)
  for position in reverse 0..300_000 {
    waiter = Notify.new()
    board.enter(waiter)
    wanted = Claim { seat: Seat { worker: owner, position: u32(position) }, serial: position }
    _ = board.block(waiter, wanted, false, 0, "{position}")
    if board.block(waiter, wanted, true, 0, "{position}") is not :sleep { panic("it has to wait") }
  }

  board.leave(owner)
}
