// The only panics that can come while one of an evaluator's locks is held to edit, where a panic
// ends the process. Each is something that the proofs of that code take for granted.

pub fn not_entered() -> never {
  panic("a worker that takes a step is on the board, and awake")
}

pub fn stale_handle() -> never {
  panic("a worker only changes a module that it still has claimed")
}

pub fn unknown_page() -> never { panic("a page's number comes from the shard that has it") }

pub fn too_many() -> never {
  panic("the counts of modules, pages and handovers fit their types")
}
