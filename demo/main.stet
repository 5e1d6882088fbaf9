// Prints what each module of a small JavaScript project exports. A real build tool would read the
// files in `load`, and use its own parser and its own way of resolving paths.

import cores
import reexports { Module }

const files = Map<Text, Text>.of_pairs([
  ("index.js", "export * from 'shapes.js'\nexport \{ default as Canvas } from 'canvas.js'"),
  ("shapes.js", "export * from 'colors.js'\nexport const circle = 1"),
  ("colors.js", "export * from 'shapes.js'\nexport \{ circle as dot } from 'shapes.js'"),
  ("canvas.js", "export default class \{}\nexport \{ square } from 'shapes.js'"),
])

type LoadError = missing(Text) | unknown_statement(Text)

fn load(path: Str, edit module: Module) fails LoadError {
  source = files.get(path) else fail :missing(path)
  for line in source.lines() {
    match line.words().map(word => word.trim_chars("'")) {
      ["export", "const", name, ..] => module.declare(name)
      ["export", "default", ..] => module.declare("default")
      ["export", "*", "from", from] => module.reexport_all(from)
      ["export", "\{", name, "}", "from", from] => module.reexport(from, name)
      ["export", "\{", name, "as", alias, "}", "from", from] =>
        module.reexport_as(from, name, alias)
      else => fail :unknown_statement(line)
    }
  }
}

fn describe(path: Str) -> Text {
  names = reexports.exports_of(path, load).names().join(", ")
  cycle = reexports.settled_cycle_of(path) else panic("the module has just settled")
  note = if cycle.size > 1 { " (cycle: {cycle.join(", ")})" } else { "" }
  "{path} exports {names}{note}"
}

fn report() -> List<Text> {
  with reexports.Evaluator = reexports.new() { cores.map(files.keys(), path => describe(path)) }
}

fn main() {
  for line in report() { Console.print(line) }
}
