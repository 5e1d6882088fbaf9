// Works out the smallest export sets for one job, which is a single module or a whole cycle.
//
// Modules that reach each other by `export *` have the same names, apart from `default`, so each
// such group gets one set. Only re-exports by name then need iteration.

import graph { Components, Graph }
import ./name_set { Name, NameSet, Union }

// The number of the name `default`, which `export *` doesn't pass on.
pub const default_name: Name = 0

// `export { name as alias } from dependency`
pub data Forward { dependency: u32, name: Name, alias: Name }

// What a module says about its exports. It refers to a dependency by its position among those that
// the module lists, and `stars` has one for each `export *`.
pub data Source { declared: List<Name> = [], stars: List<u32> = [], forwards: List<Forward> = [] }

// Replaces each name n with `numbers[n]`.
pub fn Source.renumber(edit self, numbers: [Name]) {
  for edit name in @declared { name = numbers[name] }
  for edit forward in @forwards {
    (forward.name, forward.alias) = (numbers[forward.name], numbers[forward.alias])
  }
}

// An export set. `default` is kept apart, so that `export *` can share the rest as it is.
pub data Answer { has_default: Bool, others: NameSet }

pub fn Answer.has(self, name: Name) -> Bool {
  if name == default_name { @has_default } else { @others.has(name) }
}

pub fn Answer.size(self) -> Int { Int(@has_default) + @others.size }

// Returns the names in ascending order of their numbers.
pub fn Answer.list(self) -> List<Name> {
  if @has_default { [default_name] + @others.list() } else { @others.list() }
}

// A dependency has either settled already, or is at this position in the same job.
pub type Input = settled(Answer) | member(u32)

// A module in a job, with an input for each of its dependencies.
pub data Member { source: Frozen<Source>, inputs: List<Input> }

// Returns each member's export set.
pub fn solve(members: [Member]) -> List<Answer> {
  if members is [only] and only.inputs.all(input => input is :settled(_)) {
    var others = Union.new()
    has_default = add_known_names(only, [], edit others)
    return [Answer { has_default, others: others.finish() }]
  }

  stars = Graph.of(members, (edges, member) => {
    for dependency in member.source.stars {
      if member.inputs[dependency] is :member(target) { edges.add(target) }
    }
  })

  groups = stars.strongly_connected_components()
  first = spread(members, stars, groups, List.filled(members.size, List<Name>()))
  gained = follow_forwards(members, stars, groups, first)
  if gained.all(names => names.is_empty()) { first } else { spread(members, stars, groups, gained) }
}

// Adds the names that a member declares, has gained, or gets from settled modules. Returns whether
// `default` is among them, and leaves that one out of the union.
fn add_known_names(member: Member, gained: [Name], edit others: Union) -> Bool {
  var has_default = false
  for name in member.source.declared { add_name(name, edit has_default, edit others) }
  for name in gained { add_name(name, edit has_default, edit others) }
  for forward in member.source.forwards {
    if member.inputs[forward.dependency] is :settled(answer) and answer.has(forward.name) {
      add_name(forward.alias, edit has_default, edit others)
    }
  }

  for dependency in member.source.stars {
    if member.inputs[dependency] is :settled(answer) { others.add_all(answer.others) }
  }

  has_default
}

fn add_name(name: Name, edit has_default: Bool, edit others: Union) {
  if name == default_name { has_default = true } else { others.add(name) }
}

// Returns each member's export set, if the job's own re-exports by name give it just `gained`.
// One pass is enough, since a group comes after every group that it takes names from.
fn spread(
  members: [Member],
  stars: Graph,
  groups: Components,
  gained: [List<Name>],
) -> List<Answer> {
  var sets = List<NameSet>(), has_default = List.filled(members.size, false)
  for group in 0..groups.count {
    var others = Union.new()
    for member in groups.members(group) {
      has_default[member] = add_known_names(members[member], gained[member], edit others)
      for target in stars.successors(member) {
        if groups.labels[target] != group { others.add_all(sets[groups.labels[target]]) }
      }
    }

    sets.push(others.finish())
  }

  List.filled_by(members.size, at => Answer {
    has_default: has_default[at],
    others: sets[groups.labels[at]],
  })
}

// Says that a member exports a name.
data Fact { member: u32, name: Name }

// A group's members have the same names, so one of them stands for all, except for `default`.
fn Fact.for_group(self, groups: Components) -> Fact {
  if @name == default_name { self } else { Fact { member: groups.root_of(@member), name: @name } }
}

// Returns the names that each member gains by re-exporting them by name from the job's members,
// which start with the sets in `first`. A name that's gained can let other re-exports succeed, so
// this repeats until nothing changes, and each pass looks at only one new fact.
fn follow_forwards(
  members: [Member],
  stars: Graph,
  groups: Components,
  first: [Answer],
) -> List<List<Name>> {
  var news = List<Fact>(), consequences = Map<Fact, List<Fact>>(), awaited = Set<Name>()
  for at, member in members {
    for forward in member.source.forwards {
      :member(target) = member.inputs[forward.dependency] else continue
      consequence = Fact { member: u32(at), name: forward.alias }
      if first[target].has(forward.name) {
        news.push(consequence)
      } else {
        condition = Fact { member: target, name: forward.name }.for_group(groups)
        consequences.get_or_insert(condition, []).push(consequence)
        awaited.add(forward.name)
      }
    }
  }

  var gained = List.filled(members.size, List<Name>()), known = Set<Fact>()
  for fact in news { gained[fact.member].push(fact.name) }
  importers = star_importers(stars, groups)
  while news.pop() is some(found) {
    // `spread` passes a name on far more cheaply, so it's only followed here if it's awaited.
    fact = found.for_group(groups)
    if not awaited.has(fact.name) or not known.add(fact) { continue }

    for consequence in consequences.swap_remove(fact) else [] {
      gained[consequence.member].push(consequence.name)
      news.push(consequence)
    }

    if fact.name != default_name {
      for importer in importers[groups.labels[fact.member]] {
        news.push(Fact { member: importer, name: fact.name })
      }
    }
  }

  gained
}

// Returns, for each group, the members outside it that `export *` from it.
fn star_importers(stars: Graph, groups: Components) -> List<List<u32>> {
  var importers = List.filled(groups.count, List<u32>())
  for member, group in groups.labels {
    for target in stars.successors(member) {
      if groups.labels[target] != group { importers[groups.labels[target]].push(u32(member)) }
    }
  }

  importers
}
