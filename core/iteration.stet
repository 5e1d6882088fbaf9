// Finds which of a cycle's re-exports by name succeed. Each one that does gives its module a name,
// which can let others succeed, so this repeats until nothing changes.

part of solver

// The names that re-exports are waiting for, numbered from 1. Number 0 is `default`.
type Wanted {
  numbers: Map<Str, u32> = Map(),
  filter: List<u64>,  // A bit for each one's hash, since most names that are looked up aren't here.
}

fn Wanted.new(capacity: Size) -> Wanted { Wanted { filter: List.filled(max(capacity, 8), 0) } }

inline fn Wanted.bit_of(self, name: Str) -> (Int, u64) {
  hash = hash_of(name)
  (Int(hash.mul_high(u64(@filter.size))), u64(1) << (hash % 64))
}

fn Wanted.add(edit self, name: Str) -> u32 {
  from name

  if is_default(name) { return default_number }
  (word, bit) = @bit_of(name)
  @filter[word] |= bit
  @numbers.get_or_insert(name, u32(@numbers.size + 1))
}

inline fn Wanted.number_of(self, name: Str) -> u32? {
  (word, bit) = @bit_of(name)
  if @filter[word] & bit == 0 { none } else { @numbers.get(name) }
}

// A name's holder is a whole group, except that the holder of `default` is one member.
fn Wanted.fact_about(self, member: u32, name: Str, groups: Components) -> Fact? {
  if is_default(name) { return Fact { name: default_number, holder: member } }
  Fact { name: try @number_of(name), holder: groups.labels[member] }
}

// A member's re-export from another member, the `target`.
data Link { member: u32, target: u32, forward: Forward }

// Returns, for each member, the aliases of its re-exports from members that succeed.
fn Job.follow_forwards(self, stars: Graph, groups: Components) -> List<List<Size>> {
  var gained = List.filled(@members.size, List<Size>()), open = List<Link>()
  for at, member in @members {
    for forward in member.source.forwards {
      :member(target) = member.inputs[forward.dependency] else continue
      if plainly_declares(@members[target].source.value, member.source.string(forward.name)) {
        gained[at].push(forward.alias)
      } else {
        open.push(Link { member: u32(at), target, forward })
      }
    }
  }

  if not open.is_empty() { @iterate(open, stars, groups, edit gained) }
  gained
}

fn plainly_declares(source: Source, name: Str) -> Bool {
  if is_default(name) { source.has_default } else { source.declared.is_listed(name) }
}

fn Job.iterate(self, open: [Link], stars: Graph, groups: Components, edit gained: [List<Size>]) {
  var wanted = Wanted.new(open.size), rules = List<Rule>()
  for link in open {
    name = wanted.add(@members[link.member].source.string(link.forward.name))
    holder = if name == default_number { link.target } else { groups.labels[link.target] }
    rules.push(Rule { needs: Fact { name, holder }, gives: none })
  }

  for at, link in open {
    alias = @members[link.member].source.string(link.forward.alias)
    rules[at].gives = wanted.fact_about(link.member, alias, groups)
  }

  first = @first_facts(wanted, groups, gained)
  fired = Network { first, rules, importers: star_importers(stars, groups) }.fired_rules()
  for at, link in open {
    if fired[at] { gained[link.member].push(link.forward.alias) }
  }
}

// Returns where the wanted names enter the job, before any has passed from one group to another.
fn Job.first_facts(self, wanted: Wanted, groups: Components, gained: [List<Size>]) -> List<Fact> {
  var facts = List<Fact>(), in_sets = Map<Int, List<u32>>(), starred = Set<(u32, Int)>()
  for at, member in @members {
    source = member.source
    holder = groups.labels[at]
    wanted.add_facts(source.declared.text, 0, source.declared.count, holder, edit facts)
    for alias in gained[at] {
      if wanted.fact_about(u32(at), source.string(alias), groups) is some(fact) { facts.push(fact) }
    }

    for forward in source.forwards {
      fact = wanted.fact_about(u32(at), source.string(forward.alias), groups) else continue
      if @is_supplied(member, forward) { facts.push(fact) }
    }

    for position, dependency in source.dependencies {
      if not dependency.is_star { continue }
      match member.inputs[position] {
        :list(_, list) => {
          wanted.add_facts(@pages[list.page].value, list.start, list.count, holder, edit facts)
        }
        :set(_, set) => if starred.add((holder, set.id)) {
          names = in_sets.get_or_insert_by(set.id, () => wanted.numbers_in(set))
          for name in names { facts.push(Fact { name, holder }) }
        }
        :member(_) => {}
      }
    }
  }

  facts
}

// Adds a fact for each wanted name among some packed ones.
fn Wanted.add_facts(self, text: Str, start: Int, count: Int, holder: u32, edit facts: List<Fact>) {
  var at = start
  for _ in 0..count {
    if @number_of(next_string(text, edit at)) is some(name) { facts.push(Fact { name, holder }) }
  }
}

fn Wanted.numbers_in(self, set: NameSet) -> List<u32> {
  if set.total < 8 * @numbers.size { return set.list().filter_map(name => @number_of(name)) }
  @numbers.filter_map((name, number) => if set.has(name) { some(number) } else { none })
}

// Returns, for each group, the other groups that `export *` from it.
fn star_importers(stars: Graph, groups: Components) -> List<List<u32>> {
  var importers = List.filled(groups.count, List<u32>())
  for member, group in groups.labels {
    for target in stars.successors(member) {
      if groups.labels[target] != group { importers[groups.labels[target]].push(group) }
    }
  }

  importers
}
