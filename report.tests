// How a report's holds keep links from being made, and what it does with one that's out of date.

with Evaluator = new()

test "nothing is linked to or from a module that a report holds" {
  (report, held) = (Notify.new(), path_of(each(0, 1)))
  Evaluator.hold(key_of(held).shard, report, held)
  expect work_until(Graph.new([[1], []]), 0, step => step is :pause(_) | :done) == :pause(report)
  expect Evaluator.dependents_of(key_of(path_of(1)).shard, key_of(path_of(1)).hash) == []
}

test "a link from statements that have gone withdraws nothing, and is removed" {
  _ = work_until(Graph.new([[1], []]), 0, step => step is :done)
  (real, gone) = (key_of(path_of(1)), key_of(path_of(2)))
  [place] = Evaluator.dependents_of(real.shard, real.hash) else panic("there's one dependent")
  var earlier = Source.new()
  earlier.add_star(path_of(2))
  _ = Evaluator.link(gone.shard, place, Frozen.of(earlier), 0)
  expect report_changes([path_of(2)]) == [] and Evaluator.dependents_of(gone.shard, gone.hash) == []
  expect report_changes([path_of(1)]) == [path_of(0), path_of(1)]
}
