// Times projects in which large sets meet by `export *`. Each runs on one thread with instant
// loads, and reads only the root's names. Name a layout to run it alone, as for measuring memory.

import reexports { Module }
import splitmix

pub type Layout =
  | libraries  // Many modules take all of the same two libraries. The root takes one name of each.
  | layers     // Each module takes all of three in the layer below, and the root of the top layer.
  | cycle      // The root takes a library's names one by one, through modules on a cycle with it.

const user_count = 2000
const library_size = 10_000
const layer_count = 40
const layer_size = 100
const names_per_module = 10

fn main() {
  args = Env.args().map(arg => "{arg}")
  for layout in Layout.all {
    if not args.is_empty() and not args.has(layout.name) { continue }
    with reexports.Evaluator = reexports.new() {
      start = Clock.monotonic()
      names = root_names(layout)
      Console.print("{layout.name}: {names.size} names in {(Clock.monotonic() - start).ms()} ms")
    }
  }
}

pub fn root_names(layout: Layout) -> List<Text> {
  exports = reexports.exports_of("root", (path, edit module) => match layout {
    :libraries => load_with_libraries(path, edit module)
    :layers => load_in_layers(path, edit module)
    :cycle => load_in_cycle(path, edit module)
  })

  exports.names()
}

fn load_with_libraries(path: Str, edit module: Module) {
  if path == "root" {
    for user in 0..user_count { module.reexport("users/{user}", "user_{user}") }
  } else if path.strip_prefix("users/") is some(user) {
    module.declare("user_{user}")
    module.reexport_all("left")
    module.reexport_all("right")
  } else {
    for n in 0..library_size { module.declare("name_{n}_{path}") }
  }
}

fn load_in_layers(path: Str, edit module: Module) {
  if path == "root" {
    for n in 0..layer_size { module.reexport_all("{(layer_count - 1) * layer_size + n}") }
    return
  }

  number = path.to_int() else panic("a path is a number")
  for n in 0..names_per_module { module.declare("name_{number}_{n}") }
  if number < layer_size { return }
  below = number - number % layer_size - layer_size
  for n in 0..3 {
    module.reexport_all("{below + Int(splitmix.mix(u64(3 * number + n)) % layer_size)}")
  }
}

fn load_in_cycle(path: Str, edit module: Module) {
  if path == "root" {
    for n in 0..library_size { module.reexport("users/{n % user_count}", "name_{n}") }
  } else if path == "library" {
    for n in 0..library_size { module.declare("name_{n}") }
  } else {
    module.reexport_all("library")
    module.reexport("root", "name_0")
  }
}
