// A made-up monorepo whose files are already parsed. Each package has an index that does `export *`
// from four folders' barrels, and each barrel re-exports 25 files.

import random { Rng }
import reexports { Module }

pub type Statement =
  | declare(Text)
  | star(Text)
  | forward(Text, Text, Text)  // The path, the name and the alias.

// How paths and names are spelled. `awkward` puts every file in one folder, and starts every name
// with the same long prefix.
pub type Spelling = usual | awkward

// A module to ask for, and some names to look up in it.
pub data Query { path: Text, names: List<Text> }

pub data Monorepo { files: Map<Text, List<Statement>>, indexes: List<Text>, queries: List<Query> }

pub fn Monorepo.load(self, path: Str, edit module: Module) {
  for statement in @files.get(path) else panic("every module that's named exists") {
    match statement {
      :declare(name) => module.declare(name)
      :star(from) => module.reexport_all(from)
      :forward(from, name, alias) => module.reexport_as(from, name, alias)
    }
  }
}

const folders: List<Text> = ["components", "hooks", "services", "utils"]
const files_per_folder = 25
const base_package_count = 20
const group_size = 50  // This many packages, in the middle, re-export from each other.
const common_name_count = 200

const verbs = "get set use create parse format is with render load make to".words().map(w => copy w)

const nouns = """
  User Order Item Cart Price Theme Button Dialog Query Cache Token Route Layout Field Table Chart
  Event Store Model View Panel Image Search Filter Status Config Locale Session Upload Report
  """.words()
  .map(word => copy word)

type Generator {
  rng: Rng,
  spelling: Spelling,
  package_count: Int,
  common_names: List<Text> = [],
  samples: List<List<Text>> = [],  // For each package, one name from each of its files.
  files: Map<Text, List<Statement>> = Map(),
}

pub fn Monorepo.new(package_count: Int, spelling: Spelling = :usual, seed: Int = 1) -> Monorepo {
  var generator = Generator { rng: random.new(seed), spelling, package_count }
  generator.common_names = List.filled_by(common_name_count, _ => generator.new_name())
  for package in 0..package_count { generator.add_package(package) }
  generator.tangle_group()
  queries = generator.queries()
  indexes = List.filled_by(package_count, package => generator.index_of(package))
  Monorepo { files: generator.files, indexes, queries }
}

fn Generator.path_of(self, package: Int, file: Str) -> Text {
  path = "packages/pkg-{package.zero_pad(4)}/src/{file}.ts"
  if @spelling is :awkward { path.replace("/", "_") } else { path }
}

fn Generator.index_of(self, package: Int) -> Text { @path_of(package, "index") }

fn Generator.file_of(self, package: Int, folder: Str, number: Int) -> Text {
  @path_of(package, "{folder}/{nouns[number]}{number.zero_pad(4)}")
}

fn Generator.pick(edit self, words: [Text]) -> Text { words[@rng.below(words.size)] }

fn Generator.new_name(edit self) -> Text {
  start = if @spelling is :awkward { "generated_export_" } else { @pick(verbs) + @pick(nouns) }
  "{start}{@pick(nouns)}{@rng.below(1_000_000)}"
}

fn Generator.add_package(edit self, package: Int) {
  @samples.push([])
  var index = List<Statement>()
  for folder in folders {
    barrel = @path_of(package, "{folder}/index")
    index.push(:star(barrel))
    var statements = List<Statement>()
    for number in 0..files_per_folder {
      @add_file(package, barrel, @file_of(package, folder, number), edit statements)
    }

    @files[barrel] = statements
  }

  if package >= base_package_count and @rng.chance(0.3) {
    index.push(:star(@index_of(@rng.below(base_package_count))))
  }

  @files[@index_of(package)] = index
}

// Adds a file, and the statements by which its barrel re-exports it.
fn Generator.add_file(
  edit self,
  package: Int,
  barrel: Str,
  path: Str,
  edit lines: List<Statement>,
) {
  names = List.filled_by(1 + @rng.below(12), _ => {
    if @rng.chance(0.1) { @common_names[@rng.below(common_name_count)] } else { @new_name() }
  })

  @samples[package].push(names[0])
  var statements = [Statement.declare("default")] + names.map(name => Statement.declare(name))
  if @rng.chance(0.05) {
    statements.push(
      @reexport_from(if @rng.chance(0.5) { barrel } else { @index_of(package) }, package)
    )
  }

  if package > 0 and @rng.chance(0.05) {
    earlier = @rng.below(package)
    name = @sample_of(earlier)
    statements.push(:forward(@index_of(earlier), name, name))
  }

  @files[path] = statements
  if @rng.chance(0.7) {
    lines.push(:star(path))
  } else {
    lines.push(:forward(path, "default", @new_name()))
    for name in names { lines.push(:forward(path, name, name)) }
  }
}

fn Generator.sample_of(edit self, package: Int) -> Text {
  @samples[package][@rng.below(@samples[package].size)]
}

// Returns either `export *`, or a re-export of one of the package's names under a new one.
fn Generator.reexport_from(edit self, path: Str, package: Int) -> Statement {
  if @rng.chance(0.5) { :star(path) } else { :forward(path, @sample_of(package), @new_name()) }
}

// Has half of the files in a group of packages re-export from another of those packages.
fn Generator.tangle_group(edit self) {
  size = min(group_size, @package_count / 4)
  first = @package_count / 2
  for package in first..first + size {
    for folder in folders {
      for number in 0..files_per_folder {
        if @rng.chance(0.5) { continue }
        other = first + @rng.below(size)
        statement = @reexport_from(@index_of(other), other)
        @files[@file_of(package, folder, number)].push(statement)
      }
    }
  }
}

// Returns every module in mixed order, with `default`, a name that it's likely to have, and a name
// that it's unlikely to have.
fn Generator.queries(edit self) -> List<Query> {
  var paths = @files.keys()
  @rng.shuffle(edit paths)
  paths.map(path => {
    likely = @likely_name(path)
    Query { path, names: ["default", likely, @sample_of(@rng.below(@package_count))] }
  })
}

fn Generator.likely_name(edit self, path: Str) -> Text {
  match copy @files[path][1 + @rng.below(@files[path].size - 1)] {
    :declare(name) | :forward(_, _, name) => name
    :star(from) => @likely_name(from)
  }
}
