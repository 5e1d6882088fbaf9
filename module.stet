// What a loader reports about one module.

import ./core/source { Source }

// The export statements of one module. Their order doesn't matter, and nor do repeats.
pub type Module { internal source: Source }

// Records a name that the module exports whatever other modules do, as with `export const name`,
// `export * as name from` or, for the name "default", `export default`.
pub fn Module.declare(edit self, name: Str) {
  claim @source.declares(name)

  @source.declare(name)
}

// Records `export * from path`, which passes on every name but "default".
pub fn Module.reexport_all(edit self, path: Str) {
  claim @source.has_star(path)

  @source.add_star(path)
}

// Records `export { name } from path`. The name is exported only if that module exports it.
pub fn Module.reexport(edit self, path: Str, name: Str) {
  claim @source.has_forward(path, name, name)

  @reexport_as(path, name, name)
}

// Records `export { name as alias } from path`. The alias is exported only if that module exports
// the name.
pub fn Module.reexport_as(edit self, path: Str, name: Str, alias: Str) {
  claim @source.has_forward(path, name, alias)

  @source.add_forward(path, name, alias)
}

internal fn Module.new() -> Module { Module { source: Source.new() } }
