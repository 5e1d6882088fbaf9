// Why solving by groups, and following only the wanted names, gives what meaning.stet asks for.

part of solver

// What each member has by itself.

spec fn gained_by(gained: [List<Size>], at: Int) -> [Size] { gained.get(at) else [] }

spec fn spells(member: Member, aliases: [Size], name: [u8]) -> Bool {
  any alias in aliases { member.source.spelling(alias) == name }
}

spec fn Job.forwards(self, member: Member, forward: Forward, name: [u8]) -> Bool {
  member.source.spelling(forward.alias) == name
    and member.inputs.get(forward.dependency) is some(input)
    and @supplies(input, member.source.spelling(forward.name))
}

spec fn Job.says(self, at: Int, gained: [Size], name: [u8]) -> Bool {
  member = @members.get(at) else return false
  member.source.declares(name)
    or spells(member, gained, name)
    or any forward in member.source.forwards { @forwards(member, forward, name) }
}

spec fn Job.stores(self, input: Input, name: [u8]) -> Bool {
  match input {
    :list(_, list) =>
      @pages.get(list.page) is some(page) and is_among(page.value, list.start, list.count, name)
    :set(_, set) => set.names().has(name)
    :member(_) => false
  }
}

spec fn Job.stars(self, member: Member, position: Int, name: [u8]) -> Bool {
  is_star(member, position) and member.inputs.get(position) is some(input) and @stores(input, name)
}

spec fn Job.is_starred(self, at: Int, name: [u8]) -> Bool {
  member = @members.get(at) else return false
  any position in 0..member.source.dependencies.size { @stars(member, position, name) }
}

spec fn Job.starts_with(self, at: Int, gained: [Size], name: [u8]) -> Bool {
  @says(at, gained, name) or (name != "default" and @is_starred(at, name))
}

// Each statement gives what it should.

proof fn within_is_exported(job: Job, at: Int, name: [u8], steps: Steps) {
  require job.exports_within(at, name, steps.count)
  claim job.exports(at, name)
}

proof fn said_is_exported(job: Job, at: Int, gained: [Size], name: [u8]) {
  require 0 <= at < job.members.size, job.starts_with(at, gained, name)
  require every alias in gained { job.exports(at, job.members[at].source.spelling(alias)) }
  claim job.exports(at, name)
}

proof fn forward_is_exported(job: Job, at: Int, forward: Forward, target: u32) {
  require 0 <= at < job.members.size

  spec member = job.members[at]

  require member.source.forwards.has(forward),
    member.inputs.get(forward.dependency) is some(:member(other)) and other == target
  require job.exports(target, member.source.spelling(forward.name))

  claim job.exports(at, member.source.spelling(forward.alias))

  (name, alias) = (member.source.spelling(forward.name), member.source.spelling(forward.alias))
  unfold job.exports(target, name)
  prove every steps: Steps {
    if job.exports_within(target, name, steps.count) { job.exports(at, alias) }
  } by {
    prove job.offers_within(member, forward.dependency, name, max(steps.count, 0) + 1)
    within_is_exported(job, at, alias, Steps { count: max(steps.count, 0) + 1 })
  }
}

proof fn star_is_exported(job: Job, at: Int, position: Int, name: [u8]) {
  require 0 <= at < job.members.size, name != "default"
  claim if starred_member(job.members[at], position) is some(target) and job.exports(target, name) {
    job.exports(at, name)
  }

  if starred_member(job.members[at], position) is some(target) {
    unfold job.exports(target, name)
    prove every steps: Steps {
      if job.exports_within(target, name, steps.count) { job.exports(at, name) }
    } by {
      prove job.offers_within(job.members[at], position, name, max(steps.count, 0) + 1)
      within_is_exported(job, at, name, Steps { count: max(steps.count, 0) + 1 })
    }
  }
}

proof fn reached_is_exported(job: Job, from: Int, to: Int, name: [u8], steps: Int) {
  require name != "default", job.exports(to, name)
  decreases max(steps, 0)
  claim if job.reaches(from, to, steps) { job.exports(from, name) }

  if steps > 0 and 0 <= from < job.members.size {
    prove every position in 0..job.members[from].inputs.size {
      if starred_member(job.members[from], position) is some(next)
          and job.reaches(next, to, steps - 1) {
        job.exports(from, name)
      }
    } by {
      reached_is_exported(
        job,
        starred_member(job.members[from], position) else 0,
        to,
        name,
        steps - 1,
      )
      star_is_exported(job, from, position, name)
    }
  }
}

spec fn Job.group_exports(self, labels: [u32], group: Int, name: [u8]) -> Bool {
  every at in 0..labels.size { labels[at] != group or @exports(at, name) }
}

proof fn group_shares(job: Job, labels: [u32], at: Int, name: [u8]) {
  require job.are_group_labels(labels), 0 <= at < labels.size, name != "default"
  claim if job.exports(at, name) { job.group_exports(labels, labels[at], name) }

  if job.exports(at, name) {
    prove every other in 0..labels.size {
      every steps: Steps {
        if job.reaches(other, at, steps.count) { job.exports(other, name) }
      }
    } by {
      reached_is_exported(job, other, at, name, steps.count)
    }
  }
}

proof fn alone_exports(job: Job, name: [u8]) {
  require job.is_alone()
  claim job.exports(0, name) == job.starts_with(0, [], name)

  // With no other member, every chain of statements is one step long.
  if job.starts_with(0, [], name) { said_is_exported(job, 0, [], name) }
}

// What the groups come to, once it's known which re-exports by name succeed.

spec fn Job.group_has(self, labels: [u32], gained: [List<Size>], group: Int, name: [u8]) -> Bool {
  decreases max(group, 0)

  any at in 0..min(labels.size, @members.size) {
    labels[at] == group
      and (@starts_with(at, gained_by(gained, at), name)
        or any position in 0..@members[at].inputs.size {
          starred_member(@members[at], position) is some(target)
            and labels.get(target) is some(earlier)
            and earlier < group
            and @group_has(labels, gained, earlier, name)
        })
  }
}

spec fn Job.holds(self, labels: [u32], gained: [List<Size>], at: Int, name: [u8]) -> Bool {
  if name == "default" { return @says(at, gained_by(gained, at), name) }
  labels.get(at) is some(group) and @group_has(labels, gained, group, name)
}

spec fn Job.exports_all(self, gained: [List<Size>]) -> Bool {
  every at, member in @members {
    every alias in gained_by(gained, at) { @exports(at, member.source.spelling(alias)) }
  }
}

spec fn Job.misses_no_forward(self, labels: [u32], gained: [List<Size>]) -> Bool {
  every at, member in @members {
    every forward in member.source.forwards {
      if member.inputs.get(forward.dependency) is some(:member(target))
          and @holds(labels, gained, target, member.source.spelling(forward.name)) {
        gained_by(gained, at).has(forward.alias)
      }
    }
  }
}

proof fn group_is_sound(job: Job, labels: [u32], gained: [List<Size>], group: Int, name: [u8]) {
  require job.are_group_labels(labels), job.exports_all(gained), name != "default"
  decreases max(group, 0)
  claim if job.group_has(labels, gained, group, name) { job.group_exports(labels, group, name) }

  prove every at in 0..labels.size {
    if job.starts_with(at, gained_by(gained, at), name) {
      job.group_exports(labels, labels[at], name)
    }
  } by {
    said_is_exported(job, at, gained_by(gained, at), name)
    group_shares(job, labels, at, name)
  }

  prove every at in 0..labels.size {
    every position in 0..job.members[at].inputs.size {
      if starred_member(job.members[at], position) is some(target)
          and labels[target] < group
          and job.group_has(labels, gained, labels[target], name) {
        job.group_exports(labels, labels[at], name)
      }
    }
  } by {
    group_is_sound(
      job,
      labels,
      gained,
      labels[starred_member(job.members[at], position) else 0],
      name,
    )
    star_is_exported(job, at, position, name)
  }
}

proof fn groups_are_complete(
  job: Job,
  labels: [u32],
  gained: [List<Size>],
  at: Int,
  name: [u8],
  steps: Int,
) {
  require job.are_group_labels(labels), job.misses_no_forward(labels, gained)
  decreases max(steps, 0)
  claim if job.exports_within(at, name, steps) { job.holds(labels, gained, at, name) }

  if 0 <= at < job.members.size {
    member = job.members[at]
    prove every forward in member.source.forwards {
      if job.offers_within(
        member,
        forward.dependency,
        member.source.spelling(forward.name),
        steps,
      ) {
        job.says(at, gained_by(gained, at), member.source.spelling(forward.alias))
      }
    } by {
      if member.inputs.get(forward.dependency) is some(:member(target)) {
        groups_are_complete(
          job,
          labels,
          gained,
          target,
          member.source.spelling(forward.name),
          steps - 1,
        )
      }
    }

    prove every position in 0..member.source.dependencies.size {
      if is_star(member, position)
          and name != "default"
          and job.offers_within(member, position, name, steps) {
        job.group_has(labels, gained, labels[at], name)
      }
    } by {
      if starred_member(member, position) is some(target) {
        groups_are_complete(job, labels, gained, target, name, steps - 1)
      }
    }
  }
}

proof fn holding_is_exporting(job: Job, labels: [u32], gained: [List<Size>], at: Int, name: [u8]) {
  require job.are_group_labels(labels),
    job.exports_all(gained),
    job.misses_no_forward(labels, gained)
  require 0 <= at < labels.size
  claim job.holds(labels, gained, at, name) == job.exports(at, name)

  if name != "default" {
    group_is_sound(job, labels, gained, labels[at], name)
  } else if job.holds(labels, gained, at, name) {}

  prove every steps: Steps {
    if job.exports_within(at, name, steps.count) { job.holds(labels, gained, at, name) }
  } by {
    groups_are_complete(job, labels, gained, at, name, steps.count)
  }
}

// Building each group's set.

spec fn is_listed(set: NameSet, known: [Label]) -> Bool {
  every label in set.lineage() { known.has(label) }
}

spec fn is_labeled(others: Others, known: [Label]) -> Bool {
  if others is :set(set) { is_listed(set, known) } else { true }
}

spec fn are_labeled(sets: [read NameSet], known: [Label]) -> Bool {
  every set in sets { is_listed(set, known) }
}

spec fn new_labels(others: Others, id: Int) -> [Label] {
  if others is :set(set) { [Label { id, names: set.names() }] } else { [] }
}

spec fn Job.lists_inputs(self, known: [Label]) -> Bool {
  (if @merged is some(set) { is_listed(set, known) } else { true }) and every member in @members {
    every input in member.inputs {
      if input is :set(_, set) { is_listed(set, known) }
    }
  }
}

spec fn Job.knows(self, built: [Others], known: [Label]) -> Bool {
  labels_agree(known)
    and @lists_inputs(known)
    and every others in built { is_labeled(others, known) }
}

// No member of this group or a later one has had its id used.
spec fn Job.has_ids_before(self, labels: [u32], group: Int, known: [Label]) -> Bool {
  every at in 0..min(labels.size, @members.size) {
    labels[at] < group or every label in known { label.id != @members[at].id }
  }
}

spec fn is_gathered(union: Union, sets: [read NameSet], name: [u8]) -> Bool {
  union.has(name) or any set in sets { set.names().has(name) }
}

spec fn takes_built_by(
  member: Member,
  position: Int,
  labels: [u32],
  built: [Others],
  name: [u8],
) -> Bool {
  starred_member(member, position) is some(target)
    and labels.get(target) is some(group)
    and built.get(group) is some(others)
    and others.has(name)
}

spec fn Job.takes_built(self, at: Int, labels: [u32], built: [Others], name: [u8]) -> Bool {
  member = @members.get(at) else return false
  any position in 0..member.inputs.size { takes_built_by(member, position, labels, built, name) }
}

spec fn Job.is_merged(self, member: Member, position: Int) -> Bool {
  @merged is not none
    and member.inputs.get(position) is some(:set(_, set))
    and set.total >= large_set_size
}

spec fn Job.takes_by(
  self,
  member: Member,
  position: Int,
  labels: [u32],
  built: [Others],
  name: [u8],
) -> Bool {
  (@stars(member, position, name) and not @is_merged(member, position))
    or takes_built_by(member, position, labels, built, name)
}

spec fn Job.takes(self, at: Int, labels: [u32], built: [Others], name: [u8]) -> Bool {
  member = @members.get(at) else return false
  any position in 0..member.source.dependencies.size {
    @takes_by(member, position, labels, built, name)
  }
}

proof fn merged_stands_in(job: Job, at: Int, labels: [u32], built: [Others], name: List<u8>) {
  require job.is_well_formed(), 0 <= at < job.members.size, name.size <= 1 << 48
  claim (job.merged_has(name) or job.takes(at, labels, built, name))
    == (job.is_starred(at, name) or job.takes_built(at, labels, built, name))
}

spec fn Job.gathers(
  self,
  group: [u32],
  gained: [List<Size>],
  labels: [u32],
  built: [Others],
  others: Others,
) -> Bool {
  every name: List<u8> {
    name == "default"
      or others.has(name) == any at in group {
        @starts_with(at, gained_by(gained, at), name) or @takes_built(at, labels, built, name)
      }
  }
}

spec fn Job.sets_defaults(
  self,
  group: [u32],
  gained: [List<Size>],
  before: [Bool],
  after: [Bool],
) -> Bool {
  after.size == before.size
    and (every at in group {
      at < @members.size
        and at < after.size
        and after[at] == @says(at, gained_by(gained, at), "default")
    })
    and every at in 0..after.size {
      after[at] == before[at] or any other in group { other == at }
    }
}

spec fn Job.has_built(
  self,
  labels: [u32],
  gained: [List<Size>],
  built: [Others],
  has_default: [Bool],
) -> Bool {
  (every group, others in built {
    every name: List<u8> {
      name == "default" or others.has(name) == @group_has(labels, gained, group, name)
    }
  })
    and every at in 0..min(labels.size, has_default.size) {
      labels[at] >= built.size or has_default[at] == @says(at, gained_by(gained, at), "default")
    }
}

proof fn one_more_group(
  job: Job,
  labels: [u32],
  gained: [List<Size>],
  built: [Others],
  group: [u32],
  others: Others,
  before: [Bool],
  after: [Bool],
) {
  require labels.size == job.members.size,
    labels.size <= 1 << 32,
    job.has_built(labels, gained, built, before)
  require every at: u32 { group.has(at) == (labels.get(at) == built.size) }
  require job.gathers(group, gained, labels, built, others),
    job.sets_defaults(group, gained, before, after)
  claim job.has_built(labels, gained, built + [others], after)

  prove every name: List<u8> {
    name == "default" or others.has(name) == job.group_has(labels, gained, built.size, name)
  }
}

spec fn Finder.is_on(self, pages: [Page]) -> Bool {
  list = @list else return true
  0 <= list.page < pages.size
    and 0 <= @remaining <= list.count
    and @next == after_strings(pages[list.page].value, list.start, list.count - @remaining)
}

// Turning a job into a network. `names` has the wanted names, by their numbers.

spec fn is_marked(filter: List<u64>, name: Str) -> Bool {
  (word, bit) = bit_of(name, filter.size)
  filter.get(word) is some(bits) and bits & bit != 0
}

proof fn bit_is_set(before: [u64], after: [u64], word: Int, bit: u64) {
  require 0 <= word < before.size, bit != 0, after == before.with_item_at(word, before[word] | bit)
  claim after[word] & bit != 0
  claim every at in 0..after.size {
    every other: u64 { before[at] & other == 0 or after[at] & other != 0 }
  }
}

spec fn is_held(fact: Fact, names: [[u8]], holder: Int) -> Bool {
  0 < fact.name < names.size and fact.holder == holder
}

spec fn is_about(fact: Fact, names: [[u8]], labels: [u32], at: Int) -> Bool {
  fact.name < names.size
    and if fact.name == default_number { fact.holder == at } else { labels.get(at) == fact.holder }
}

// Whether this is the fact that a member has a name, or none if that name isn't wanted.
spec fn stands_for(fact: Fact?, names: [[u8]], labels: [u32], at: Int, name: [u8]) -> Bool {
  (if fact is some(found) {
    is_about(found, names, labels, at) and names[found.name] == name
  } else {
    true
  }) and every number in 0..names.size { names[number] != name or fact?.name == number }
}

spec fn Job.are_open(self, open: [Link]) -> Bool {
  every link in open {
    @members.get(link.member) is some(member)
      and member.source.forwards.has(link.forward)
      and member.inputs.get(link.forward.dependency) is some(:member(target))
      and target == link.target
      and target < @members.size
      and not (member.source.spelling(link.forward.name) == "default"
        and @members[target].source.has_default)
  }
}

spec fn Job.is_filed(self, at: Int, forward: Forward, gained: [List<Size>], open: [Link]) -> Bool {
  member = @members.get(at) else return true
  member.inputs.get(forward.dependency) is not some(:member(_))
    or gained_by(gained, at).has(forward.alias)
    or any link in open { link.member == at and link.forward == forward }
}

spec fn Job.is_need(self, fact: Fact, link: Link, names: [[u8]], labels: [u32]) -> Bool {
  @members.get(link.member) is some(member)
    and is_about(fact, names, labels, link.target)
    and names[fact.name] == member.source.spelling(link.forward.name)
}

spec fn Job.is_gift(self, fact: Fact?, link: Link, names: [[u8]], labels: [u32]) -> Bool {
  @members.get(link.member) is some(member)
    and stands_for(fact, names, labels, link.member, member.source.spelling(link.forward.alias))
}

spec fn Job.are_rules(self, rules: [Rule], open: [Link], names: [[u8]], labels: [u32]) -> Bool {
  rules.size == open.size
    and (every number, name in names { (name == "default") == (number == 0) })
    and every at, link in open {
      @is_need(rules[at].needs, link, names, labels)
        and @is_gift(rules[at].gives, link, names, labels)
    }
}

spec fn adds_fired(
  plain: [List<Size>],
  open: [Link],
  fired: [Bool],
  count: Int,
  gained: [List<Size>],
) -> Bool {
  gained.size == plain.size
    and count <= open.size
    and count <= fired.size
    and every at in 0..gained.size {
      every alias: Size {
        gained[at].has(alias)
          == (plain[at].has(alias) or any k in 0..count {
            fired[k] and open[k].member == at and open[k].forward.alias == alias
          })
      }
    }
}

spec fn are_numbers_in(numbers: [u32], names: [[u8]], set: [[u8]]) -> Bool {
  every number: u32 {
    numbers.has(number) == (0 < number < names.size and set.has(names[number]))
  }
}

spec fn SetFacts.agrees(self, known: [Label], names: [[u8]], facts: [Fact]) -> Bool {
  every label in known {
    (if @numbers.get(label.id) is some(numbers) {
      are_numbers_in(numbers, names, label.names)
    } else {
      true
    })
      and every fact: Fact {
        if @given.has((fact.holder, label.id))
            and 0 < fact.name < names.size
            and label.names.has(names[fact.name]) {
          facts.has(fact)
        }
      }
  }
}

spec fn Job.is_said_fact(
  self,
  at: Int,
  gained: [Size],
  names: [[u8]],
  labels: [u32],
  fact: Fact,
) -> Bool {
  member = @members.get(at) else return false
  is_about(fact, names, labels, at) and {
    name = names[fact.name]
    (fact.name != default_number and member.source.declared.has(name))
      or spells(member, gained, name)
      or any forward in member.source.forwards { @forwards(member, forward, name) }
  }
}

spec fn Job.is_first(
  self,
  at: Int,
  names: [[u8]],
  labels: [u32],
  gained: [List<Size>],
  fact: Fact,
) -> Bool {
  @is_said_fact(at, gained_by(gained, at), names, labels, fact)
    or (labels.get(at) is some(group)
      and is_held(fact, names, group)
      and @is_starred(at, names[fact.name]))
}

spec fn Job.are_first(
  self,
  facts: [Fact],
  names: [[u8]],
  labels: [u32],
  gained: [List<Size>],
  count: Int,
) -> Bool {
  every fact: Fact {
    facts.has(fact) == any at in 0..count { @is_first(at, names, labels, gained, fact) }
  }
}

spec fn Job.imports(self, labels: [u32], at: Int, position: Int, from: Int, to: Int) -> Bool {
  member = @members.get(at) else return false
  starred_member(member, position) is some(target)
    and labels.get(target) == from
    and labels.get(at) == to
    and from != to
}

// Whether these are the imports of the members before `count`, and of its first few dependencies.
spec fn Job.are_importers(
  self,
  importers: [List<u32>],
  labels: [u32],
  count: Int,
  dependencies: Int,
) -> Bool {
  (every label in labels { label < importers.size }) and every from in 0..importers.size {
    every to: u32 {
      importers[from].has(to)
        == ((any position in 0..dependencies { @imports(labels, count, position, from, to) })
          or any at in 0..min(count, @members.size) {
            any position in 0..@members[at].source.dependencies.size {
              @imports(labels, at, position, from, to)
            }
          })
    }
  }
}

spec fn Job.is_network(
  self,
  labels: [u32],
  names: [[u8]],
  plain: [List<Size>],
  open: [Link],
  network: Network,
) -> Bool {
  @are_group_labels(labels)
    and plain.size == @members.size
    and @exports_all(plain)
    and @are_open(open)
    and @are_rules(network.rules, open, names, labels)
    and @are_first(network.first, names, labels, plain, @members.size)
    and @are_importers(network.importers, labels, @members.size, 0)
}

spec fn Job.bears_out(self, labels: [u32], names: [[u8]], fact: Fact) -> Bool {
  fact.name < names.size
    and if fact.name == default_number {
      @exports(fact.holder, "default")
    } else {
      @group_exports(labels, fact.holder, names[fact.name])
    }
}

proof fn export_bears_out(job: Job, labels: [u32], names: [[u8]], at: Int, fact: Fact) {
  require job.are_group_labels(labels), 0 <= at < labels.size, is_about(fact, names, labels, at)
  require (names[fact.name] == "default") == (fact.name == 0), job.exports(at, names[fact.name])
  claim job.bears_out(labels, names, fact)

  if fact.name != default_number { group_shares(job, labels, at, names[fact.name]) }
}

proof fn network_is_sound(
  job: Job,
  labels: [u32],
  names: [[u8]],
  plain: [List<Size>],
  open: [Link],
  network: Network,
  fact: Fact,
  steps: Int,
) {
  require job.is_network(labels, names, plain, open, network)
  decreases max(steps, 0)
  claim if network.follows(fact, steps) { job.bears_out(labels, names, fact) }

  if steps <= 0 {
    prove every at in 0..labels.size {
      if job.is_first(at, names, labels, plain, fact) { job.bears_out(labels, names, fact) }
    } by {
      said_is_exported(job, at, plain[at], names[fact.name])
      export_bears_out(job, labels, names, at, fact)
    }
  } else {
    prove every at, rule in network.rules {
      if rule.gives == fact and network.follows(rule.needs, steps - 1) {
        job.bears_out(labels, names, fact)
      }
    } by {
      network_is_sound(job, labels, names, plain, open, network, rule.needs, steps - 1)
      forward_is_exported(job, open[at].member, open[at].forward, open[at].target)
    }

    prove every holder in 0..min(network.importers.size, 1 << 32) {
      if fact.name != default_number
          and network.importers[holder].has(fact.holder)
          and network.follows(Fact { name: fact.name, holder: u32(holder) }, steps - 1) {
        job.bears_out(labels, names, fact)
      }
    } by {
      network_is_sound(
        job,
        labels,
        names,
        plain,
        open,
        network,
        Fact { name: fact.name, holder: u32(holder) },
        steps - 1,
      )
      prove every at in 0..labels.size {
        every position in 0..job.members[at].source.dependencies.size {
          if job.imports(labels, at, position, holder, fact.holder) {
            job.bears_out(labels, names, fact)
          }
        }
      } by {
        star_is_exported(job, at, position, names[fact.name])
      }
    }
  }
}

spec fn Job.has_fired(
  self,
  plain: [List<Size>],
  open: [Link],
  network: Network,
  fired: [Bool],
  gained: [List<Size>],
) -> Bool {
  fired.size == network.rules.size
    and (every at, rule in network.rules { fired[at] == network.is_true(rule.needs) })
    and adds_fired(plain, open, fired, open.size, gained)
}

proof fn start_is_true(
  job: Job,
  labels: [u32],
  names: [[u8]],
  plain: [List<Size>],
  open: [Link],
  network: Network,
  fired: [Bool],
  gained: [List<Size>],
  at: Int,
  fact: Fact,
) {
  require job.is_network(labels, names, plain, open, network),
    job.has_fired(plain, open, network, fired, gained)
  require 0 <= at < labels.size,
    is_about(fact, names, labels, at),
    job.starts_with(at, gained[at], names[fact.name])
  require fact.name != default_number or not job.members[at].source.has_default
  claim network.is_true(fact)

  if job.is_first(at, names, labels, plain, fact) {
    first_is_true(network, fact)
  } else {
    prove every k, link in open {
      if fired[k]
          and link.member == at
          and job.members[at].source.spelling(link.forward.alias) == names[fact.name] {
        network.is_true(fact)
      }
    } by {
      given_is_true(network, k)
    }
  }
}

proof fn network_is_complete(
  job: Job,
  labels: [u32],
  names: [[u8]],
  plain: [List<Size>],
  open: [Link],
  network: Network,
  fired: [Bool],
  gained: [List<Size>],
  name: u32,
  group: u32,
) {
  require job.is_network(labels, names, plain, open, network),
    job.has_fired(plain, open, network, fired, gained)
  require 0 < name < names.size
  decreases group
  claim if job.group_has(labels, gained, group, names[name]) {
    network.is_true(Fact { name, holder: group })
  }

  fact = Fact { name, holder: group }
  prove every at in 0..labels.size {
    if labels[at] == group and job.starts_with(at, gained[at], names[name]) {
      network.is_true(fact)
    }
  } by {
    start_is_true(job, labels, names, plain, open, network, fired, gained, at, fact)
  }

  prove every at in 0..labels.size {
    every position in 0..job.members[at].inputs.size {
      if labels[at] == group
          and starred_member(job.members[at], position) is some(target)
          and labels[target] < group
          and job.group_has(labels, gained, labels[target], names[name]) {
        network.is_true(fact)
      }
    }
  } by {
    earlier = labels[starred_member(job.members[at], position) else 0]
    network_is_complete(job, labels, names, plain, open, network, fired, gained, name, earlier)
    importer_is_true(network, name, earlier, group)
  }
}

proof fn firing_finds_forwards(
  job: Job,
  labels: [u32],
  names: [[u8]],
  plain: [List<Size>],
  open: [Link],
  network: Network,
  fired: [Bool],
  gained: [List<Size>],
) {
  require job.is_network(labels, names, plain, open, network),
    job.has_fired(plain, open, network, fired, gained)
  require every at, member in job.members {
    every forward in member.source.forwards { job.is_filed(at, forward, plain, open) }
  }

  claim job.exports_all(gained) and job.misses_no_forward(labels, gained)

  prove every k, link in open {
    if fired[k] {
      job.exports(link.member, job.members[link.member].source.spelling(link.forward.alias))
    }
  } by {
    needs = network.rules[k].needs
    unfold network.is_true(needs)
    prove every steps: Steps {
      if network.follows(needs, steps.count) { job.bears_out(labels, names, needs) }
    } by {
      network_is_sound(job, labels, names, plain, open, network, needs, steps.count)
    }

    forward_is_exported(job, link.member, link.forward, link.target)
  }

  prove every k, link in open {
    if job.holds(
      labels,
      gained,
      link.target,
      job.members[link.member].source.spelling(link.forward.name),
    ) {
      fired[k]
    }
  } by {
    needs = network.rules[k].needs
    if needs.name == default_number {
      start_is_true(job, labels, names, plain, open, network, fired, gained, link.target, needs)
    } else {
      network_is_complete(
        job, labels, names, plain, open, network, fired, gained, needs.name, needs.holder,
      )
    }
  }
}
