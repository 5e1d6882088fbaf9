// The only panics that can come while one of an evaluator's locks is held to edit, where a panic
// ends the process. Each is something that the proofs of that code take for granted.

pub fn not_entered() -> never {
  panic("a worker that takes a step is on the board, and awake")
}

pub fn not_staged() -> never {
  panic("a worker only reveals an answer that has been staged")
}

pub fn unknown_page() -> never { panic("a page's number comes from the shard that has it") }

pub fn too_many() -> never {
  panic("the counts of modules, pages, answers, handovers and saves fit their types")
}
