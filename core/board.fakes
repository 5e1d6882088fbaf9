// Clears what no later step reads, for a worker that isn't sleeping, so that boards which will
// behave alike are equal.
pub fn forget_last_sleep(edit board: Board, worker: WorkerId) {
  edit desk = board.desks.get(worker) else return
  desk.wanted.clear()
  if desk.confirmed_wait() is none { desk.stack_size = 0 }
}

// Only a report reads these, so tests with no reports needn't tell boards apart by them.
pub fn forget_goals(edit board: Board) { board.goals = PathIndex.new() }

pub fn owner_slept_for(board: Board, worker: WorkerId) -> WorkerId? {
  desk = try board.desks.get(worker)
  if desk.is_asleep { desk.wait?.seat.worker } else { none }
}
