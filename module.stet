// What a loader reports about one module.

import ./core/solver { Forward, Source }

// The export statements of one module. Their order doesn't matter, and nor do repeats.
pub type Module {
  internal names: List<Text> = [],
  internal paths: List<Text> = [],
  internal source: Source = Source {},  // Here a name's number is its position in `names`.
}

// Records a name that the module exports whatever other modules do, as with `export const name`,
// `export * as name from` or, for the name "default", `export default`.
pub fn Module.declare(edit self, name: Str) { @source.declared.push(@add_name(name)) }

// Records `export * from path`, which passes on every name but "default".
pub fn Module.reexport_all(edit self, path: Str) { @source.stars.push(@add_path(path)) }

// Records `export { name } from path`. The name is exported only if that module exports it.
pub fn Module.reexport(edit self, path: Str, name: Str) { @reexport_as(path, name, name) }

// Records `export { name as alias } from path`. The alias is exported only if that module exports
// the name.
pub fn Module.reexport_as(edit self, path: Str, name: Str, alias: Str) {
  dependency = @add_path(path)
  original = @add_name(name)
  renamed = if alias == name { original } else { @add_name(alias) }
  @source.forwards.push(Forward { dependency, name: original, alias: renamed })
}

fn Module.add_name(edit self, name: Str) -> u32 {
  @names.push(name)
  u32(@names.size - 1)
}

// One statement often lists many names from the same module, and they share a dependency.
fn Module.add_path(edit self, path: Str) -> u32 {
  if @paths.last() != path { @paths.push(path) }
  u32(@paths.size - 1)
}

internal fn Module.new() -> Module { Module {} }
