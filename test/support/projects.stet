// Small projects for the tests to evaluate, and a plain model of what they export.

import random
import reexports { Module }

pub type Statement =
  | declare(Text)
  | star(Text)
  | forward(Text, Text, Text)  // The path, the name and the alias.

pub data Project { files: Map<Text, List<Statement>> }

pub data Missing { path: Text }

pub fn Project.of(files: [(Text, List<Statement>)]) -> Project {
  Project { files: Map.of_pairs(files) }
}

// Returns a project with few names and many cycles.
pub fn Project.random(seed: Int, module_count: Size) -> Project {
  var rng = random.new(seed), files = Map<Text, List<Statement>>()
  for at in 0..module_count {
    files[path_of(at)] = List.filled_by(rng.below(6), _ => {
      path = path_of(rng.below(module_count))
      match rng.below(4) {
        0 | 1 => Statement.declare(random_name(edit rng))
        2 => :star(path)
        else => :forward(path, random_name(edit rng), random_name(edit rng))
      }
    })
  }

  Project { files }
}

// Some modules share a folder, and so a lock, and some don't.
fn path_of(number: Int) -> Text { "folder{number % 4}/m{number}" }

// Returns a project whose modules have anything from no names to hundreds, so that sets of very
// different sizes meet.
pub fn Project.random_and_wide(seed: Int, module_count: Size) -> Project {
  var rng = random.new(seed), project = Project.random(seed, module_count)
  for _, edit statements in project.files {
    first = rng.below(100)
    for n in first..first + rng.below(1 << rng.below(8)) { statements.push(:declare("name{n}")) }
    from = path_of(rng.below(module_count))
    for _ in 0..rng.below(1 << rng.below(7)) {
      name = "name{rng.below(150)}"
      statements.push(
        :forward(from, name, if rng.chance(0.7) { name } else { "name{rng.below(150)}" })
      )
    }
  }

  project
}

fn random_name(edit rng: random.Rng) -> Text { ["default", "a", "b", "c", "d", ""][rng.below(6)] }

pub fn Project.load(self, path: Str, edit module: Module) fails Missing {
  statements = @files.get(path) else fail Missing { path }
  for statement in statements {
    match statement {
      :declare(name) => module.declare(name)
      :star(from) => module.reexport_all(from)
      :forward(from, name, alias) => module.reexport_as(from, name, alias)
    }
  }
}

// Returns each module's sorted names. Starts from nothing, and applies every statement of every
// module until none adds a name.
pub fn Project.plain_exports(self) -> Map<Text, List<Text>> {
  var exports = Map.of(@files.keys(), path => (path, List<Text>()))
  loop {
    before = copy exports
    for path, statements in @files {
      for statement in statements {
        given: List<Text> = match statement {
          :declare(name) => [name]
          :star(from) => (before.get(from) else []).filter(name => name != "default")
          :forward(from, name, alias) => if (before.get(from) else []).has(name) {
            [alias]
          } else {
            []
          }
        }

        for name in given { exports[path].push_unique(name) }
      }

      exports[path].sort()
    }

    if exports == before { return exports }
  }
}

// Returns a module and all that it depends on.
pub fn Project.reached_from(self, path: Str) -> List<Text> {
  var reached: List<Text> = [path], at = 0
  while at < reached.size {
    for statement in @files.get(reached[at]) else [] {
      if statement is :star(from) | :forward(from, _, _) { reached.push_unique(from) }
    }

    at += 1
  }

  reached.sorted()
}

pub fn Project.plain_cycle_of(self, path: Str) -> List<Text> {
  @reached_from(path).filter(other => @reached_from(other).has(path))
}
