// Times cold builds of a monorepo, and prints a checksum of their answers. Any of these change what
// a run does:
//
//     threads=4  packages=3000  builds=10  load_us=0  settle  shuffle  awkward

import cores
import random
import reexports { Module }
import xxh
import ./monorepo { Monorepo }

pub data Plan { threads: Int, load_time: Duration, settles_first: Bool }

// How long the indexes and the lookups took, and a sum that depends on all of the answers.
pub data Outcome { indexes: Duration, lookups: Duration, checksum: u64 }

fn main() {
  args = Env.args().map(arg => "{arg}")
  var rng = random.new(2)
  var repo = Monorepo.new(
    number(args, "packages", 3000),
    if args.has("awkward") { :awkward } else { :usual },
  )
  if args.has("shuffle") { rng.shuffle(edit repo.indexes) }
  plan = Plan {
    threads: number(args, "threads", 4),
    load_time: 1us * number(args, "load_us", 0),
    settles_first: args.has("settle"),
  }

  var outcomes = List<Outcome>(), totals = List<Duration>()
  for _ in 0..number(args, "builds", 10) {
    start = Clock.monotonic()
    outcomes.push(build(repo, plan))
    totals.push(Clock.monotonic() - start)
  }

  if outcomes.is_empty() { return }
  if outcomes.any(outcome => outcome.checksum != outcomes[0].checksum) {
    panic("the builds differ")
  }

  Console.print("{repo.files.size} modules, checksum {outcomes[0].checksum.hex(16)}")
  indexes = median(outcomes.map(outcome => outcome.indexes))
  lookups = median(outcomes.map(outcome => outcome.lookups))
  Log.line("a build: {median(totals)} us, indexes: {indexes} us, lookups: {lookups} us")
}

fn number(args: [Text], name: Str, usual: Int) -> Int {
  text = args.filter_map(arg => arg.strip_prefix("{name}=")).last() else return usual
  text.to_int() else panic("a setting is a whole number")
}

fn median(times: [Duration]) -> Int { times.sorted()[times.size / 2].micros() }

pub fn build(repo: Monorepo, plan: Plan) -> Outcome {
  threads = List.filled_by(plan.threads, thread => thread)
  with reexports.Evaluator = reexports.new() {
    start = Clock.monotonic()
    index_sums = cores.map(threads, thread => read_indexes(repo, plan, thread))
    middle = Clock.monotonic()
    lookup_sums = cores.map(threads, thread => look_up_names(repo, plan, thread))
    var checksum: u64 = 0
    for sum in index_sums + lookup_sums { checksum +%= sum }
    Outcome { indexes: middle - start, lookups: Clock.monotonic() - middle, checksum }
  }
}

fn read_indexes(repo: Monorepo, plan: Plan, thread: Int) -> u64 {
  if plan.settles_first {
    reexports.settle(repo.indexes, (path, edit module) => load(repo, plan, path, edit module))
  }

  var sum: u64 = 0
  for at, index in repo.indexes {
    if at % plan.threads != thread { continue }
    exports =
      reexports.exports_of(index, (path, edit module) => load(repo, plan, path, edit module))
    var digest = xxh.xxh64(index)
    for name in exports.names() {
      digest = digest *% 31 +% name.last_bytes(8).load_le64_padded()
    }

    sum +%= digest
  }

  sum
}

fn look_up_names(repo: Monorepo, plan: Plan, thread: Int) -> u64 {
  var sum: u64 = 0
  count = repo.queries.size
  for at in count * thread / plan.threads..count * (thread + 1) / plan.threads {
    query = repo.queries[at]
    exports =
      reexports.exports_of(query.path, (path, edit module) => load(repo, plan, path, edit module))
    var digest = exports.count()
    for name in query.names { digest = 2 * digest + Int(exports.has(name)) }
    sum +%= u64(digest * (at + 1))
  }

  sum
}

fn load(repo: Monorepo, plan: Plan, path: Str, edit module: Module) {
  if plan.load_time > 0us {
    start = Clock.monotonic()
    while Clock.monotonic() - start < plan.load_time {}
  }

  repo.load(path, edit module)
}
