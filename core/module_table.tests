import ./packed_source { pack }
import ./packing { find_string }
import ./path_key { key_of }
import ./sorted_set { Union }

fn source_of(names: [Text]) -> Source {
  var source = Source.new()
  for name in names { source.declare(name) }
  source
}

fn new_claim() -> Claim {
  Claim { seat: Seat { worker: Notify.new(), position: 0 }, serial: 0 }
}

fn ModuleTable.start(edit self, key: Key, path: Str) -> Handle {
  claimant = new_claim()
  :claimed(handle, :unloaded) = @visit(key, path, claimant, none) else panic("the module is new")
  handle
}

// Expects a table to keep some modules as a Map does. All are claimed before the first settles.
fn expect_same_as_map(modules: Map<Text, List<Text>>, key_for: fn(Str) -> Key) {
  var table = ModuleTable.new()
  handles = modules.keys().map(path => table.start(key_for(path), path))
  expect Set.of(handles.map(Handle.id)).size == handles.size
  for at, path in modules.keys() {
    expect table.find(key_for(path), path) is none
    source = source_of(modules[path])
    _ = table.publish_leaf(handles[at], source.has_default, source.declared)
  }

  for path, declared in modules {
    found = table.find(key_for(path), path) else panic("the module has settled")
    others = Set.of(declared).keys().filter(name => name != "default")
    expect found is :list(list) and list.count == others.size
    expect table.names(found) is :list(names) and names == others
    expect (declared + ["default", "other"]).all(
      name => table.has(found, name) == declared.has(name)
    )
  }
}

test "a table agrees with a Map" (modules: List<(Text, [Text; 3])>) {
  expect_same_as_map(Map.of(modules, ((path, names)) => (path, names.list())), key_of)
}

test "modules stay apart as the table grows, even if their paths have the same hash" {
  modules = Map.of_pairs(
    List.filled_by(300, n => ("src/{n}", ["é".repeat(n), "", "", "default"].map(t => t)))
  )
  expect_same_as_map(modules, key_of)
  expect_same_as_map(modules, _ => Key { shard: 1, folder: 0, hash: 0xffff_ffff })
}

test "a module is busy until its claim is abandoned, and keeps what was loaded" {
  var table = ModuleTable.new()
  key = key_of("a")
  first = new_claim()
  second = new_claim()
  :claimed(handle, :unloaded) = table.visit(key, "a", first, none) else panic("the module is new")
  expect table.keep_source(handle, Frozen.of(Source.new()))
  expect table.visit(key, "a", second, none) is :busy(owner) and owner == first
  expect table.visit(key, "a", second, first) is :claimed(same, :loaded(_)) and same == handle
  expect table.watch(key, "a") == second

  var union = Union.new(1)
  union.add("x")
  expect table.publish_set(handle, true, union.finish([], 0), Frozen.of("paths"), none) == false
  expect table.find(key, "a") is none
    and table.find_solved(key, "a") is some((_, staged))
    and staged == handle
  expect table.visit(key, "a", first, second) is :claimed(_, :staged(_, cycle))
    and cycle.value == "paths"
  expect table.reveal_answer(handle) == true
  expect table.visit(key, "a", first, none) is :settled(:set(true, set)) and set.has("x")
  expect table.watch(key, "a") is none
    and table.find_solved(key, "a") is some((solved, none))
    and solved.cycle == Frozen.of("paths")
}

test "a page that has been shared doesn't change" {
  var table = ModuleTable.new()
  published = table.publish_leaf(table.start(key_of("a"), "a"), false, source_of(["x"]).declared)
  :list(_, list) = (try published).input else panic("a list was published")
  page = table.share_page(list.page)
  _ = table.publish_leaf(table.start(key_of("b"), "b"), false, source_of(["y"]).declared)
  expect table.share_page(list.page) == page
  expect find_string(page.value, list.start, list.count, "x") == list.start
}

fn ModuleTable.expect_refuses(edit self, stale: Handle) {
  before = copy self
  @release(stale)
  expect not @keep_source(stale, Frozen.of(Source.new()))
  expect @publish_leaf(stale, false, NameList.new()) is none
  expect @publish_list(stale, false, NameList.new(), none, none) is none
  expect @publish_set(stale, false, Union.new(0).finish([], 0), none, none) is none
  expect @reveal_answer(stale) is none
  expect @withdraw(stale, Frozen.of(Source.new())) == Withdrawn {}
  expect self == before
}

test "a stale handle can't change the module that has its entry now" {
  var table = ModuleTable.new()
  stale = table.start(key_of("a"), "a")
  _ = table.publish_leaf(stale, false, NameList.new())
  _ = table.start(key_of("b"), "b")
  table.expect_refuses(stale)
}

test "a load that began before its module was unloaded is refused" {
  var table = ModuleTable.new()
  stale = table.start(key_of("a"), "a")
  owner = table.watch(key_of("a"), "a")
  expect table.unload(key_of("a"), "a") == Withdrawn { owner }
  table.expect_refuses(stale)
  fresh = table.start(key_of("a"), "a")
  expect fresh.was_withdrawn and fresh.id() != stale.id()
  table.expect_refuses(stale)
}

test "a leaf that's unloaded has no answer, but one that was handed out can still be read" {
  var table = ModuleTable.new()
  expect table.unload(key_of("a"), "a") == Withdrawn {}
  _ = table.publish_leaf(table.start(key_of("a"), "a"), false, source_of(["x"]).declared)
  held = try table.find(key_of("a"), "a")
  expect table.unload(key_of("unknown"), "unknown") == Withdrawn {}
  expect table.unload(key_of("a"), "a").solved?.exported == held
  expect table.unload(key_of("a"), "a") == Withdrawn {}
  expect table.find(key_of("a"), "a") is none and table.has(held, "x")
  expect table.start(key_of("a"), "a").was_withdrawn
}

test "a module that's withdrawn is given out again with its statements" {
  var table = ModuleTable.new()
  (key, source) = (key_of("a"), Frozen.of(source_of(["x"])))
  handle = table.start(key, "a")
  var scratch = ""
  packed = pack(source.value, "a", none, edit scratch)
  expect table.statements_of(key, "a") is none and table.keep_source(handle, source)
  _ = table.publish_list(handle, false, source.declared, Frozen.of("paths"), packed)
  is_revealed = each(false, true)
  if is_revealed { _ = table.reveal_answer(handle) }
  expect table.statements_of(key, "a")
    == (handle, if is_revealed { :packed(packed) } else { :whole(source) })
  withdrawn = table.withdraw(handle, source)
  expect (withdrawn.solved is not none) == is_revealed and (withdrawn.owner is none) == is_revealed
  expect table.find_solved(key, "a") is none
  table.expect_refuses(handle)
  expect table.visit(key, "a", new_claim(), none) is :claimed(_, :loaded(kept)) and kept == source
}
