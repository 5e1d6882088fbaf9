import ./sorted_set { Union }

fn set_with_id(id: Int) -> NameSet { Union.new(0).finish([], id) }

test "the first union is shared until its last user has gone" {
  var unions = Unions.new()
  expect unions.share("a", [1, 2], none) is none
  expect unions.share("a", [1, 2], set_with_id(-1))?.id == -1
  expect unions.share("b", [1, 2], set_with_id(-2))?.id == -1
  unions.release("a")
  expect unions.share("c", [1, 2], none)?.id == -1
  unions.release("b")
  expect unions.share("c", [1, 3], set_with_id(-3))?.id == -3
  expect unions.share("a", [1, 2], none) is none
  unions.release("c")
  expect unions == Unions.new()
}
