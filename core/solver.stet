// Works out the smallest export sets for one job, which is a single module or a whole cycle.
//
// Modules that reach each other by `export *` have the same names, apart from `default`, so each
// such group gets one set. Only re-exports by name need iteration. That comes first, and follows
// just the names that they ask for, so each set is then built once.

part iteration, meaning, proofs/solving

import graph { Components, Graph }
import ./packing {
  after_string, after_strings, find_string, hash_of, is_among, next_string, string_in,
}
import ./sorted_set { Label, NameSet, Page, Union, ids_agree, labels_agree }
import ./source { Forward, NameList, Source, is_default, max_listed }
import ./spread {
  Fact, Network, Rule, Steps, default_number, first_is_true, given_is_true, importer_is_true,
}

// A module's export set. `default` is kept apart, so that `export *` can share the rest as it is.
pub data Answer { has_default: Bool, others: Others }
pub type Others = list(NameList) | set(NameSet)

// A dependency has either settled, or is at this position in the same job. The Bool says whether it
// has `default`.
pub type Input = list(Bool, StoredList) | set(Bool, NameSet) | member(u32)

// Names on one of the pages that the job is given.
pub data StoredList { page: Int, start: Size, count: Size }

// A module in a job, with an input for each of its dependencies. No other module has its `id`.
pub data Member { id: Int, source: Frozen<Source>, inputs: List<Input> }

// If there's a `merged`, it's the union of the `large_sets` of the job's only member.
pub data Job { members: [Member], pages: [Page], merged: NameSet? = none }

// Merging sets of this size takes far longer than asking whether somebody else has done it.
const large_set_size = 1024

// Returns the large, settled sets that a member takes `export *` from.
pub fn Member.large_sets(self) -> List<read NameSet> {
  var sets = List<read NameSet>()
  for at, input in @inputs {
    :set(_, set) = input else continue
    if set.total >= large_set_size and @source.dependencies[at].is_star { sets.push(set) }
  }

  sets
}

// Returns each member's export set.
pub fn Job.solve(self) -> List<Answer> {
  claim result.size == @members.size
  claim if @is_well_formed() and (@is_alone() or @are_star_groups(@star_groups())) {
    every at, answer in result {
      every name: List<u8> { answer.has(name) == @exports(at, name) }
    }
  }

  claim terminates

  if @is_alone() { [@solve_alone()] } else { @solve_groups(@star_groups()) }
}

fn Job.is_alone(self) -> Bool {
  @members is [only] and only.inputs.all(input => input is not :member(_))
}

fn Job.solve_alone(self) -> Answer {
  proved require @is_alone()
  claim if @is_well_formed() {
    every name: List<u8> { result.has(name) == @exports(0, name) }
  }

  var has_default = [false]
  others = @names_of_group([0], Progress.none_yet(), edit has_default, proof_only(@input_labels()))
  prove every name: List<u8> { @exports(0, name) == @starts_with(0, [], name) } by {
    alone_exports(self, name)
  }

  Answer { has_default: has_default[0], others }
}

fn Job.star_groups(self) -> Components {
  stars = Graph.of(@members, (edges, member) => {
    for at, dependency in member.source.dependencies {
      if dependency.is_star and member.inputs[at] is :member(target) { edges.add(target) }
    }
  })

  stars.strongly_connected_components()
}

fn Job.solve_groups(self, groups: Components) -> List<Answer> {
  claim result.size == @members.size
  claim if @is_well_formed() and @are_star_groups(groups) {
    every at, answer in result {
      every name: List<u8> { answer.has(name) == @exports(at, name) }
    }
  }

  gained = @follow_forwards(groups)
  answers = @build_answers(groups, gained)
  prove every at in 0..@members.size {
    every name: List<u8> {
      if @is_well_formed() and @are_star_groups(groups) {
        @holds(groups.labels, gained, at, name) == @exports(at, name)
      }
    }
  } by {
    holding_is_exporting(self, groups.labels, gained, at, name)
  }

  answers
}

// One pass is enough, since a group comes after every group that it takes names from.
fn Job.build_answers(self, groups: Components, gained: [List<Size>]) -> List<Answer> {
  spec is_usable = @is_well_formed() and @are_star_groups(groups)
  claim result.size == @members.size
  claim if is_usable {
    every at, answer in result {
      every name: List<u8> { answer.has(name) == @holds(groups.labels, gained, at, name) }
    }
  }

  var built = List<Others>(), has_default = List.filled(@members.size, false)
  spec var known = @input_labels()
  for group in 0..groups.count {
    // The earlier groups have their final sets, and their members know if they have `default`.
    invariant if is_usable { @has_built(groups.labels, gained, built, has_default) }
    invariant if is_usable {
      @knows(built, known) and @has_ids_before(groups.labels, group, known)
    }

    progress = Progress { gained, labels: groups.labels, built }
    spec had_default = has_default
    others = @names_of_group(groups.members(group), progress, edit has_default, proof_only(known))
    proof if is_usable {
      one_more_group(
        self,
        groups.labels,
        gained,
        built,
        groups.members(group),
        others,
        had_default,
        has_default,
      )
    }

    spec known = known + new_labels(others, @members[groups.members(group)[0]].id)
    built.push(others)
  }

  List.filled_by(@members.size, at => Answer {
    has_default: has_default[at],
    others: built[groups.labels[at]],
  })
}

// What a cycle's members get from each other. For each member, `gained` has the aliases of its
// re-exports from members that succeed, and `labels` has its group. `built` has the earlier groups.
data Progress { gained: [List<Size>], labels: [u32], built: [Others] }

fn Progress.none_yet() -> Progress { Progress { gained: [], labels: [], built: [] } }

// Returns the names of a group's members, and notes which of them have `default`.
fn Job.names_of_group(
  self,
  group: [u32],
  progress: Progress,
  edit has_default: [Bool],
  known: ProofOnly<List<Label>>,
) -> Others {
  claim group.size > 0 and group[0] < @members.size
  claim @sets_defaults(group, progress.gained, old has_default, has_default)
  claim if @is_well_formed() and @knows(progress.built, known) {
    @gathers(group, progress.gained, progress.labels, progress.built, result)
      and is_labeled(result, known + new_labels(result, @members[group[0]].id))
  }

  if group is [only] and is_short(@members[only].source.value) {
    return :list(@list_of(only, progress.gained.get(only) else [], edit has_default[only]))
  }

  var union = Union.new(group.sum(at => expected_names(@members[at]))), sets = List<read NameSet>()
  if @merged is some(set) { sets.push(set) }
  for done, at in group {
    invariant union.is_using(@pages)
    invariant @sets_defaults(group[..done], progress.gained, old has_default, has_default)
    invariant if @knows(progress.built, known) { are_labeled(sets, known) }
    invariant every name: List<u8> {
      name == "default"
        or is_gathered(union, sets, name)
          == (@merged_has(name) or any k in 0..done {
            @says(group[k], gained_by(progress.gained, group[k]), name)
              or @takes(group[k], progress.labels, progress.built, name)
          })
    }

    has_default[at] = @add_own_names(at, progress.gained.get(at) else [], edit union)
    @add_starred(at, progress, edit union, edit sets, known)
  }

  set = union.finish(sets, @members[group[0]].id)
  prove if @knows(progress.built, known) { ids_agree(sets) }
  prove every at in group {
    every name: List<u8> {
      if @is_well_formed() {
        (@merged_has(name) or @takes(at, progress.labels, progress.built, name))
          == (@is_starred(at, name) or @takes_built(at, progress.labels, progress.built, name))
      }
    }
  } by {
    merged_stands_in(self, at, progress.labels, progress.built, name)
  }

  :set(set)
}

// Adds what a member takes by `export *`, apart from what's in `merged`.
inline fn Job.add_starred(
  self,
  at: u32,
  progress: Progress,
  edit union: Union,
  edit sets: List<read NameSet>,
  known: ProofOnly<List<Label>>,
) {
  from self, progress
  proved require union.is_using(@pages)
  claim union.is_using(@pages)
  claim if @knows(progress.built, known) and are_labeled(old sets, known) {
    are_labeled(sets, known)
  }

  claim every name: List<u8> {
    is_gathered(union, sets, name)
      == (is_gathered(old union, old sets, name)
        or @takes(at, progress.labels, progress.built, name))
  }

  member = @members[at]
  for position, dependency in member.source.dependencies {
    invariant every name: List<u8> {
      is_gathered(union, sets, name)
        == (is_gathered(old union, old sets, name)
          or any k in 0..position { @takes_by(member, k, progress.labels, progress.built, name) })
    }

    if not dependency.is_star { continue }
    match member.inputs[position] {
      :list(_, list) => union.add_from_page(@pages, list.page, list.start, list.count)
      :set(_, set) => if @merged is none or set.total < large_set_size { sets.push(set) }
      :member(target) => match progress.built.get(progress.labels[target]) {
        :list(list) => add_list(list, edit union, proof_only(@pages))
        :set(set) => sets.push(set)
        none => {}  // It's in this group.
      }
    }
  }
}

fn is_short(source: Source) -> Bool {
  source.declared.count + source.forwards.size <= max_listed
    and source.dependencies.all(dependency => not dependency.is_star)
}

fn expected_names(member: Member) -> Size {
  listed = member.inputs.sum(input => if input is :list(_, list) { list.count } else { 0 })
  member.source.declared.count + member.source.dependencies.size + listed
}

fn Job.list_of(self, at: u32, gained: [Size], edit has_default: Bool) -> NameList {
  claim at < @members.size and has_default == @says(at, gained, "default")
  claim every name: List<u8> {
    result.has(name) == (name != "default" and @says(at, gained, name))
  }

  member = @members[at]
  var names = copy member.source.declared, aliases = copy gained
  for done, forward in member.source.forwards {
    invariant every name: List<u8> {
      spells(member, aliases, name)
        == (spells(member, gained, name)
          or any k in 0..done { @forwards(member, member.source.forwards[k], name) })
    }

    if @is_supplied(member, forward) { aliases.push(forward.alias) }
  }

  has_default = member.source.has_default
  for done, position in aliases {
    invariant has_default
      == (member.source.has_default or spells(member, aliases[..done], "default"))
    invariant every name: List<u8> {
      names.has(name)
        == (name != "default"
          and (member.source.declared.has(name) or spells(member, aliases[..done], name)))
    }

    alias = member.source.string(position)
    if is_default(alias) { has_default = true } else { names.add(alias) }
  }

  names
}

// Returns whether a re-export is from a settled module that has the name.
fn Job.is_supplied(self, member: Member, forward: Forward) -> Bool {
  claim forward.dependency < member.inputs.size
  claim result == @supplies(member.inputs[forward.dependency], member.source.spelling(forward.name))

  name = member.source.string(forward.name)
  match member.inputs[forward.dependency] {
    :list(has_default, _) | :set(has_default, _) if is_default(name) => has_default
    :list(_, list) => find_string(@pages[list.page].value, list.start, list.count, name) is not none
    :set(_, set) => set.has(name)
    :member(_) => false
  }
}

// Adds the names that a member declares or re-exports by name. Returns whether `default` is among
// them, and leaves that one out of the union.
fn Job.add_own_names(self, at: u32, gained: [Size], edit union: Union) -> Bool {
  from self
  proved require union.is_using(@pages)
  claim union.is_using(@pages) and at < @members.size and result == @says(at, gained, "default")
  claim every name: List<u8> {
    union.has(name) == ((old union).has(name) or (name != "default" and @says(at, gained, name)))
  }

  member = @members[at]
  source = member.source
  var has_default = source.has_default
  add_list(source.declared, edit union, proof_only(@pages))
  spec declared = union
  for done, alias in gained {
    invariant has_default == (source.has_default or spells(member, gained[..done], "default"))
    invariant every name: List<u8> {
      union.has(name)
        == (declared.has(name) or (name != "default" and spells(member, gained[..done], name)))
    }

    add_alias(source.string(alias), edit has_default, edit union)
  }

  @add_forwarded(member, edit has_default, edit union)
  has_default
}

// Adds the names that a member re-exports by name from settled modules.
inline fn Job.add_forwarded(self, member: read Member, edit has_default: Bool, edit union: Union) {
  from self, member
  proved require union.is_using(@pages)
  claim union.is_using(@pages)
  claim has_default
    == (old has_default
      or any forward in member.source.forwards { @forwards(member, forward, "default") })
  claim every name: List<u8> {
    union.has(name)
      == ((old union).has(name)
        or (name != "default"
          and any forward in member.source.forwards { @forwards(member, forward, name) }))
  }

  source = member.source
  var finder = Finder {}
  for done, forward in source.forwards {
    invariant every other: List<u8> {
      union.has(other)
        == ((old union).has(other)
          or (other != "default"
            and any k in 0..done { @forwards(member, source.forwards[k], other) }))
    }

    name = source.string(forward.name)

    // A name that's passed on as it is can stay on the page where it is.
    if member.inputs[forward.dependency] is :list(_, list)
        and forward.alias == forward.name
        and not is_default(name) {
      position = finder.find(@pages, list, name) else continue
      union.add_from_page(@pages, list.page, position, 1)
    } else if @is_supplied(member, forward) {
      add_alias(source.string(forward.alias), edit has_default, edit union)
    }
  }
}

// Finds names in stored lists. A barrel usually names them in the order that they were declared, so
// it first tries the one after the last that it found.
type Finder { list: StoredList? = none, next: Int = 0, remaining: Int = 0 }

inline fn Finder.find(edit self, pages: [Page], list: StoredList, name: Str) -> Int? {
  proved require @is_on(pages)
  claim @is_on(pages) and 0 <= list.page < pages.size
  claim (result is not none) == is_among(pages[list.page].value, list.start, list.count, name)
  claim if result is some(at) {
    string_in(pages[list.page].value, at) == name
      and after_string(pages[list.page].value, at) <= pages[list.page].size
  }

  text = pages[list.page].value
  if @list != list {
    self = Finder { list, next: list.start, remaining: list.count }
  }

  var after = @next
  if @remaining == 0 or next_string(text, edit after) != name {
    return find_string(text, list.start, list.count, name)
  }

  @remaining -= 1
  replace(edit @next, after)
}

inline fn add_alias(alias: Str, edit has_default: Bool, edit union: Union) {
  from alias

  if is_default(alias) { has_default = true } else { union.add(alias) }
}

fn add_list(list: read NameList, edit union: Union, pages: ProofOnly<List<Page>>) {
  from list
  proved require union.is_using(pages)
  claim union.is_using(pages)
  claim every name: List<u8> { union.has(name) == ((old union).has(name) or list.has(name)) }

  var at = 0
  for done in 0..list.count {
    invariant union.is_using(pages) and at == after_strings(list.text, 0, done)

    union.add(next_string(list.text, edit at))
  }
}

// Returns a set with a list's names. `id` is that of the member whose answer the list is.
pub fn set_of(list: NameList, id: Int) -> NameSet {
  claim every name: List<u8> { result.names().has(name) == list.has(name) }

  var union = Union.new(list.count)
  add_list(list, edit union, proof_only([]))
  union.finish([], id)
}
