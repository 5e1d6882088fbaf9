// What the answers to a job have to be, and what solving it takes for granted. None of this runs.

part of solver

// A member exports a name if some chain of statements leads from a declaration or a settled module
// to it. Those are the smallest sets that satisfy every statement.
spec fn Job.exports(self, at: Int, name: [u8]) -> Bool {
  opaque

  any steps: Steps { @exports_within(at, name, steps.count) }
}

spec fn Job.exports_within(self, at: Int, name: [u8], steps: Int) -> Bool {
  decreases (max(steps, 0), 1)

  member = @members.get(at) else return false
  source = member.source
  source.declares(name)
    or (any forward in source.forwards {
      source.spelling(forward.alias) == name
        and @offers_within(member, forward.dependency, source.spelling(forward.name), steps)
    })
    or any position, dependency in source.dependencies {
      dependency.is_star and name != "default" and @offers_within(member, position, name, steps)
    }
}

// Whether a member's dependency has a name.
spec fn Job.offers_within(self, member: Member, dependency: Int, name: [u8], steps: Int) -> Bool {
  decreases (max(steps, 0), 0)

  input = member.inputs.get(dependency) else return false
  :member(target) = input else return @supplies(input, name)
  steps > 0 and @exports_within(target, name, steps - 1)
}

// Whether an input has settled, and has a name.
spec fn Job.supplies(self, input: Input, name: [u8]) -> Bool {
  match input {
    :list(has_default, _) | :set(has_default, _) if name == "default" => has_default
    :list(_, list) =>
      @pages.get(list.page) is some(page) and is_among(page.value, list.start, list.count, name)
    :set(_, set) => set.names().has(name)
    :member(_) => false
  }
}

spec fn Answer.has(self, name: [u8]) -> Bool {
  if name == "default" { @has_default } else { @others.has(name) }
}

spec fn Others.has(self, name: [u8]) -> Bool {
  match self {
    :list(list) => list.has(name)
    :set(set) => set.names().has(name)
  }
}

// What a job's worker has to see to: ids tell runs and members apart, and `merged` is what it says.
spec fn Job.is_well_formed(self) -> Bool {
  labels_agree(@input_labels())
    and (every at, member in @members {
      (every label in @input_labels() { label.id != member.id })
        and every other in 0..at { @members[other].id != member.id }
    })
    and (@merged is none
      or (@members.size == 1 and every name: List<u8> {
        @merged_has(name) == any position, input in @members[0].inputs {
          is_star(@members[0], position)
            and input is :set(_, set)
            and set.total >= large_set_size
            and set.names().has(name)
        }
      }))
}

spec fn Job.merged_has(self, name: [u8]) -> Bool { @merged is some(set) and set.names().has(name) }

// The ids and names of all the runs that a job is given.
spec fn Job.input_labels(self) -> [Label] {
  opaque

  claim @lists_inputs(result)

  @members.flat_map(member => member.inputs.flat_map(labels_of))
    + if @merged is some(set) { set.lineage() } else { [] }
}

spec fn labels_of(input: Input) -> [Label] {
  if input is :set(_, set) { set.lineage() } else { [] }
}

// What std's search for strongly connected components has to give.
spec fn Job.are_star_groups(self, groups: Components) -> Bool {
  @are_group_labels(groups.labels) and every group in 0..groups.count {
    groups.members(group).size > 0 and every at: u32 {
      groups.members(group).has(at) == (groups.labels.get(at) == group)
    }
  }
}

// A group comes after those that it takes names from, and its members all reach each other.
spec fn Job.are_group_labels(self, labels: [u32]) -> Bool {
  labels.size == @members.size
    and labels.size <= 1 << 32
    and (every at, member in @members {
      every position in 0..member.inputs.size {
        if starred_member(member, position) is some(target) {
          target < labels.size and labels[target] <= labels[at]
        }
      }
    })
    and every a in 0..labels.size {
      every b in 0..labels.size {
        labels[a] != labels[b] or any steps: Steps { @reaches(a, b, steps.count) }
      }
    }
}

spec fn Job.reaches(self, from: Int, to: Int, steps: Int) -> Bool {
  decreases max(steps, 0)

  member = @members.get(from) else return false
  from == to
    or (steps > 0 and any position in 0..member.inputs.size {
      starred_member(member, position) is some(next) and @reaches(next, to, steps - 1)
    })
}

spec fn is_star(member: Member, position: Int) -> Bool {
  member.source.dependencies.get(position) is some(dependency) and dependency.is_star
}

// The member that a dependency is, if it's taken by `export *`.
spec fn starred_member(member: Member, position: Int) -> u32? {
  if is_star(member, position) and member.inputs.get(position) is some(:member(target)) {
    target
  } else {
    none
  }
}
