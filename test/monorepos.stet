// Builds monorepos on real threads, and compares every answer with a plain model's.

import cores
import random
import reexports
import ../bench/builds { Plan, build }
import ../bench/monorepo { Monorepo, Spelling }

const threads = 4

data Flaky {}

fn main() {
  for spelling in [Spelling.usual, :awkward] {
    repo = Monorepo.new(40, spelling)
    expected = plain_exports(repo)
    for seed in 0..10 { build_twice(repo, expected, seed) }
  }

  // This is the checksum that the evaluator gave when it had one lock and numbered its names.
  plan = Plan { threads, load_time: 0us, settles_first: false }
  if build(Monorepo.new(3000), plan).checksum != 0x522e_aa1e_278e_6f68 {
    panic("the full monorepo has the wrong exports")
  }
}

// Builds a monorepo, and builds it again after some of its files have been reported unchanged.
// Saving all of them withdraws nothing.
fn build_twice(repo: Monorepo, expected: Map<Text, Set<Text>>, seed: Int) {
  var rng = random.new(seed)
  with reexports.Evaluator = reexports.new() {
    build_and_compare(repo, expected, seed)
    saved = reexports.report_saves(repo.files.keys(), (path, edit module) => {
      repo.load(path, edit module)
    })

    if not saved.is_empty() { panic("a save withdrew an answer") }
    withdrawn = reexports.report_changes(repo.files.keys().filter(_ => rng.chance(0.02)))
    unsettled = repo.files.keys().filter(path => reexports.settled_exports_of(path) is none)
    if withdrawn.is_empty() or withdrawn != unsettled.sorted() { panic("a report's list is wrong") }
    build_and_compare(repo, expected, seed)
  }
}

// Each thread asks for every index and then a share of all the modules, in an order of its own.
// With an odd seed, some loads fail and are tried again.
fn build_and_compare(repo: Monorepo, expected: Map<Text, Set<Text>>, seed: Int) {
  cores.each(threads, thread => {
    var rng = random.stream(seed, thread), indexes = copy repo.indexes
    rng.shuffle(edit indexes)
    for index in indexes { _ = ask(repo, index, edit rng, may_fail: seed % 2 == 1) }
    for at, query in repo.queries {
      if at % threads != thread { continue }
      exports = reexports.settled_exports_of(query.path) else panic("an index needs every module")
      names = expected[query.path]
      is_right = exports.count() == names.size
        and exports.names() == names.keys().sorted()
        and query.names.all(name => exports.has(name) == names.has(name))
      if not is_right { panic("a module has the wrong exports") }
    }
  })
}

fn ask(repo: Monorepo, wanted: Str, edit rng: random.Rng, may_fail: Bool) -> reexports.Exports {
  loop {
    return reexports.exports_of(wanted, (path, edit module) => {
      if may_fail and rng.chance(0.05) { fail Flaky {} }
      repo.load(path, edit module)
    }) catch Flaky {} {
      continue
    }
  }
}

// Starts from nothing, and applies every statement of every module until none adds a name.
fn plain_exports(repo: Monorepo) -> Map<Text, Set<Text>> {
  var exports = Map.of(repo.files.keys(), path => (path, Set<Text>())), has_changed = true
  while has_changed {
    has_changed = false
    for path, statements in repo.files {
      for statement in statements {
        given: List<Text> = match statement {
          :declare(name) => [name]
          :star(from) => exports[from].keys().filter(name => name != "default")
          :forward(from, name, alias) => if exports[from].has(name) { [alias] } else { [] }
        }

        for name in given {
          if exports[path].add(name) { has_changed = true }
        }
      }
    }
  }

  exports
}
