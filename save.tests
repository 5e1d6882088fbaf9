// What a save does when another call gets in between two of its own steps.

with Evaluator = new()

// Just before a save vouches for a file's statements, one that began earlier replaces them.
type EarlierSave { began: Time }

EarlierSave is Interference {
  fn at(self, point: Point) {
    :before_vouch(path) = point else return
    reading = Reading { source: Frozen.of(declaring("undone")), began: @began }
    key = key_of(path)
    _ = make_report(Attempt.new([path]), _ => Evaluator.reload(key.shard, key, path, reading))
  }
}

test "a save compares again if an earlier one replaces the statements that it found the same" {
  path = path_of(0)
  _ = work_until(Graph.new([[]]), 0, step => step is :done)
  key = key_of(path)
  :began(earlier) = Evaluator.begin_load(key.shard, key, path) else panic("it's loaded")
  with Interference = EarlierSave { began: earlier }, Evaluator = Watched {} {
    _ = report_saves([path], (_, edit module) => module.declare("name0"))
  }

  expect exports_of(path, (_, edit _module) => panic("nothing is loaded")).names() == ["name0"]
}

// Just before a save seizes module 0, that module's load ends.
type EndingLoad { module: Handle }

EndingLoad is Interference {
  fn at(self, point: Point) {
    if point != :before_seize(path_of(0)) { return }
    _ = Evaluator.publish_leaf(@module.shard, @module, false, declaring("old").declared)
  }
}

test "a load that ends just before it would be thrown away is compared instead" {
  (name, saved) = (each("old", "new"), [path_of(0), path_of(1)])
  graph = Graph.new([[], []])
  :load(loading) = work_until(graph, 0, step => step is :load(_)) else panic("it stops there")
  :load(other) = work_until(graph, 1, step => step is :load(_)) else panic("it stops there")
  var loads = List<Text>()
  with Interference = EndingLoad { module: loading }, Evaluator = Watched {} {
    withdrawn = report_saves(saved, (path, edit module) => {
      loads.push(path)
      module.declare(name)

      // The other load has been thrown away, and one that begins now is left alone.
      expect Evaluator.publish_leaf(other.shard, other, false, NameList.new()) is none
      _ = work_until(graph, 1, step => step is :done)
    })

    expect withdrawn == if name == "new" { [path_of(0)] } else { [] }
  }

  expect loads == [path_of(0)] and settled_exports_of(path_of(1)) is not none
}
