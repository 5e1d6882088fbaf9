// Works out the smallest export sets for one job, which is a single module or a whole cycle.
//
// Modules that reach each other by `export *` have the same names, apart from `default`, so each
// such group gets one set. Only re-exports by name need iteration. That comes first, and follows
// just the names that they ask for, so each set is then built once.

part iteration

import graph { Components, Graph }
import ./packing { find_string, hash_of, next_string }
import ./sorted_set { NameSet, Page, Union }
import ./source { Forward, NameList, Source, is_default, max_listed }
import ./spread { Fact, Network, Rule, default_number }

// A module's export set. `default` is kept apart, so that `export *` can share the rest as it is.
pub data Answer { has_default: Bool, others: Others }
pub type Others = list(NameList) | set(NameSet)

// A dependency has either settled, or is at this position in the same job. The Bool says whether it
// has `default`.
pub type Input = list(Bool, StoredList) | set(Bool, NameSet) | member(u32)

// Names on one of the pages that the job is given.
pub data StoredList { page: Int, start: Size, count: Size }

// A module in a job, with an input for each of its dependencies. No other module has its `id`.
pub data Member { id: Int, source: Frozen<Source>, inputs: List<Input> }

// If there's a `merged`, it's the union of the `large_sets` of the job's only member.
pub data Job { members: [Member], pages: [Page], merged: NameSet? = none }

// Merging sets of this size takes far longer than asking whether somebody else has done it.
const large_set_size = 1024

// Returns the large, settled sets that a member takes `export *` from.
pub fn Member.large_sets(self) -> List<read NameSet> {
  var sets = List<read NameSet>()
  for at, input in @inputs {
    :set(_, set) = input else continue
    if set.total >= large_set_size and @source.dependencies[at].is_star { sets.push(set) }
  }

  sets
}

// Returns each member's export set.
pub fn Job.solve(self) -> List<Answer> {
  if @members is [only] and only.inputs.all(input => input is not :member(_)) {
    var has_default = [false]
    others = @names_of_group([0], Progress.none_yet(), edit has_default)
    return [Answer { has_default: has_default[0], others }]
  }

  stars = Graph.of(@members, (edges, member) => {
    for at, dependency in member.source.dependencies {
      if dependency.is_star and member.inputs[at] is :member(target) { edges.add(target) }
    }
  })

  // One pass is enough, since a group comes after every group that it takes names from.
  groups = stars.strongly_connected_components()
  gained = @follow_forwards(stars, groups)
  var built = List<Others>(), has_default = List.filled(@members.size, false)
  for group in 0..groups.count {
    progress = Progress { gained, labels: groups.labels, built }
    built.push(@names_of_group(groups.members(group), progress, edit has_default))
  }

  List.filled_by(@members.size, at => Answer {
    has_default: has_default[at],
    others: built[groups.labels[at]],
  })
}

// What a cycle's members get from each other. For each member, `gained` has the aliases of its
// re-exports from members that succeed, and `labels` has its group. `built` has the earlier groups.
data Progress { gained: [List<Size>], labels: [u32], built: [Others] }

fn Progress.none_yet() -> Progress { Progress { gained: [], labels: [], built: [] } }

// Returns the names of a group's members, and notes which of them have `default`.
fn Job.names_of_group(self, group: [u32], progress: Progress, edit has_default: [Bool]) -> Others {
  if group is [only] and is_short(@members[only].source.value) {
    return :list(@list_of(only, progress, edit has_default[only]))
  }

  var union = Union.new(group.sum(at => expected_names(@members[at]))), sets = List<read NameSet>()
  if @merged is some(set) { sets.push(set) }
  for at in group {
    member = @members[at]
    has_default[at] = @add_own_names(member, progress.gained.get(at) else [], edit union)
    for position, dependency in member.source.dependencies {
      if not dependency.is_star { continue }
      match member.inputs[position] {
        :list(_, list) => union.add_from_page(@pages, list.page, list.start, list.count)
        :set(_, set) => if @merged is none or set.total < large_set_size { sets.push(set) }
        :member(target) => match progress.built.get(progress.labels[target]) {
          :list(list) => add_list(list, edit union)
          :set(set) => sets.push(set)
          none => {}  // It's in this group.
        }
      }
    }
  }

  :set(union.finish(sets, @members[group[0]].id))
}

fn is_short(source: Source) -> Bool {
  source.declared.count + source.forwards.size <= max_listed
    and source.dependencies.all(dependency => not dependency.is_star)
}

fn expected_names(member: Member) -> Size {
  listed = member.inputs.sum(input => if input is :list(_, list) { list.count } else { 0 })
  member.source.declared.count + member.source.dependencies.size + listed
}

fn Job.list_of(self, at: u32, progress: Progress, edit has_default: Bool) -> NameList {
  member = @members[at]
  var names = copy member.source.declared, aliases = copy (progress.gained.get(at) else [])
  for forward in member.source.forwards {
    if @is_supplied(member, forward) { aliases.push(forward.alias) }
  }

  has_default = member.source.has_default
  for position in aliases {
    alias = member.source.string(position)
    if is_default(alias) { has_default = true } else { names.add(alias) }
  }

  names
}

// Returns whether a re-export is from a settled module that has the name.
fn Job.is_supplied(self, member: Member, forward: Forward) -> Bool {
  name = member.source.string(forward.name)
  match member.inputs[forward.dependency] {
    :list(has_default, _) | :set(has_default, _) if is_default(name) => has_default
    :list(_, list) => find_string(@pages[list.page].value, list.start, list.count, name) is not none
    :set(_, set) => set.has(name)
    :member(_) => false
  }
}

// Adds the names that a member declares or re-exports by name. Returns whether `default` is among
// them, and leaves that one out of the union.
fn Job.add_own_names(self, member: read Member, gained: [Size], edit union: Union) -> Bool {
  from self, member
  proved require union.is_using(@pages)
  claim union.is_using(@pages)

  source = member.source
  var has_default = source.has_default
  add_list(source.declared, edit union)
  for alias in gained {
    add_alias(source.string(alias), edit has_default, edit union)
  }

  var finder = Finder {}
  for forward in source.forwards {
    name = source.string(forward.name)

    // A name that's passed on as it is can stay on the page where it is.
    if member.inputs[forward.dependency] is :list(_, list)
        and forward.alias == forward.name
        and not is_default(name) {
      position = finder.find(@pages[list.page].value, list, name) else continue
      union.add_from_page(@pages, list.page, position, 1)
    } else if @is_supplied(member, forward) {
      add_alias(source.string(forward.alias), edit has_default, edit union)
    }
  }

  has_default
}

// Finds names in stored lists. A barrel usually names them in the order that they were declared, so
// it first tries the one after the last that it found.
type Finder { list: StoredList? = none, next: Int = 0, remaining: Int = 0 }

inline fn Finder.find(edit self, text: Str, list: StoredList, name: Str) -> Int? {
  if @list != list {
    self = Finder { list, next: list.start, remaining: list.count }
  }

  var after = @next
  if @remaining == 0 or next_string(text, edit after) != name {
    return find_string(text, list.start, list.count, name)
  }

  @remaining -= 1
  replace(edit @next, after)
}

fn add_alias(alias: Str, edit has_default: Bool, edit union: Union) {
  from alias

  if is_default(alias) { has_default = true } else { union.add(alias) }
}

fn add_list(list: read NameList, edit union: Union) {
  from list

  var at = 0
  for _ in 0..list.count { union.add(next_string(list.text, edit at)) }
}
