import sim
import tasks
import ./packing { find_string }
import ./path_key { key_of }
import ./sorted_set { Union }

fn source_of(names: [Text]) -> Source {
  var source = Source.new()
  for name in names { source.declare(name) }
  source
}

fn new_claim() -> Claim {
  Claim { seat: Seat { worker: Notify.new(), position: 0 }, serial: 0 }
}

fn ModuleTable.start(edit self, key: Key, path: Str) -> Handle {
  claimant = new_claim()
  :unloaded(handle) = @visit(key, path, claimant, none) else panic("the module is new")
  handle
}

// Expects a table to keep some modules as a Map does. All are claimed before the first settles.
fn expect_same_as_map(modules: Map<Text, List<Text>>, key_for: fn(Str) -> Key) {
  var table = ModuleTable.new()
  handles = modules.keys().map(path => table.start(key_for(path), path))
  expect Set.of(handles.map(Handle.id)).size == handles.size
  for at, path in modules.keys() {
    expect table.find(key_for(path), path) is none
    source = source_of(modules[path])
    _ = table.publish_leaf(handles[at], source.has_default, source.declared)
  }

  for path, declared in modules {
    found = table.find(key_for(path), path) else panic("the module has settled")
    others = Set.of(declared).keys().filter(name => name != "default")
    expect found is :list(list) and list.count == others.size
    expect table.names(found) is :list(names) and names == others
    expect (declared + ["default", "other"]).all(
      name => table.has(found, name) == declared.has(name)
    )
  }
}

test "a table agrees with a Map" (modules: List<(Text, [Text; 3])>) {
  expect_same_as_map(Map.of(modules, ((path, names)) => (path, names.list())), key_of)
}

test "modules stay apart as the table grows, even if their paths have the same hash" {
  modules = Map.of_pairs(
    List.filled_by(300, n => ("src/{n}", ["é".repeat(n), "", "", "default"].map(t => t)))
  )
  expect_same_as_map(modules, key_of)
  expect_same_as_map(modules, _ => Key { shard: 1, folder: 0, hash: 0xffff_ffff })
}

test "a module is busy until its claim is abandoned, and keeps what was loaded" {
  var table = ModuleTable.new()
  key = key_of("a")
  first = new_claim()
  second = new_claim()
  :unloaded(handle) = table.visit(key, "a", first, none) else panic("the module is new")
  table.keep_source(handle, Frozen.of(Source.new()))
  expect table.visit(key, "a", second, none) is :busy(owner) and owner == first
  expect table.visit(key, "a", second, first) is :loaded(same, _) and same == handle
  expect table.watch(key, "a") == second

  var union = Union.new(1)
  union.add("x")
  expect not table.publish_set(handle, true, union.finish([], 0), Frozen.of("paths"))
  expect table.find(key, "a") is none
    and table.find_solved(key, "a") is some((_, staged))
    and staged == handle
  expect table.visit(key, "a", first, second) is :staged(_, _, cycle) and cycle.value == "paths"
  expect table.reveal_answer(handle)
  expect table.visit(key, "a", first, none) is :settled(:set(true, set)) and set.has("x")
  expect table.watch(key, "a") is none
    and table.find_solved(key, "a") is some((solved, none))
    and solved.cycle == Frozen.of("paths")
}

test "a page that has been shared doesn't change" {
  var table = ModuleTable.new()
  published = table.publish_leaf(table.start(key_of("a"), "a"), false, source_of(["x"]).declared)
  :list(_, list) = published.input else panic("a list was published")
  page = table.share_page(list.page)
  _ = table.publish_leaf(table.start(key_of("b"), "b"), false, source_of(["y"]).declared)
  expect table.share_page(list.page) == page
  expect find_string(page.value, list.start, list.count, "x") == list.start
}

test "a stale handle can't change the module that has its entry now" {
  sim.allow_panics(1)
  expect tasks.isolated(() => {
    var table = ModuleTable.new()
    stale = table.start(key_of("a"), "a")
    _ = table.publish_leaf(stale, false, NameList.new())
    _ = table.start(key_of("b"), "b")
    table.release(stale)
  }) fails tasks.StopReport { reason: :panic, .. }
}
