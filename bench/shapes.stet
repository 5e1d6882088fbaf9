// Large made-up projects whose answers are known. Module n has the path "src/n".

import reexports { Module }
import splitmix

pub type Shape =
  | packages  // Barrels of modules that use earlier barrels. Each barrel is on a small cycle.
  | barrel    // One module re-exports all the others.
  | ring      // One cycle of `export *`.
  | renames   // One cycle, which renames its only name at each step.
  | tangle    // A ring with random `export *` lines and re-exports by name across it.
  | chain     // Each module re-exports the next, so every set is different and most are huge.

pub data Project { shape: Shape, size: Int } where size > 0 and size % package_size == 0

const package_size = 100
const names_per_module = 10

pub fn path_of(number: Int) -> Text { "src/{number}" }

// The modules that a build would ask for. Every other module is a dependency of one of them.
pub fn Project.entries(self) -> List<Text> {
  match @shape {
    :packages => List.filled_by(@size / package_size, package => path_of(package * package_size))
    :barrel | :chain => [path_of(0)]
    :ring | :renames | :tangle => List.filled_by(20, part => path_of(part * @size / 20))
  }
}

pub fn Project.load(self, path: Str, edit module: Module) {
  number = path.trim_prefix("src/").to_int() else panic("a path comes from path_of")
  next = (number + 1) % @size
  if @shape is not :renames {
    for k in 0..names_per_module { module.declare("name_{number}_{k}") }
  }

  match @shape {
    :packages => load_package_module(number, edit module)
    :barrel => if number == 0 {
      for other in 1..@size { module.reexport_all(path_of(other)) }
    }
    :ring => module.reexport_all(path_of(next))
    :renames => {
      if number == 0 { module.declare("name_0") }
      module.reexport_as(path_of(next), "name_{next}", "name_{number}")
    }
    :tangle => {
      other = scatter(number, @size)
      module.reexport_all(path_of(next))
      module.reexport_all(path_of(other))
      module.reexport_as(path_of(scatter(other, @size)), "name_{other}_0", "alias_{number}")
    }
    :chain => if next != 0 { module.reexport_all(path_of(next)) }
  }
}

fn load_package_module(number: Int, edit module: Module) {
  barrel = number - number % package_size
  if number == barrel {
    for offset in 1..package_size { module.reexport_all(path_of(barrel + offset)) }
  } else if number % 10 == 0 {
    module.reexport_as(path_of(barrel), "name_{number - 1}_0", "alias_{number}")
  } else if number % 10 == 5 and barrel > 0 {
    other = scatter(number, barrel)
    module.reexport_as(path_of(other - other % package_size), "name_{other}_0", "alias_{number}")
  }
}

fn scatter(number: Int, limit: Int) -> Int { Int(splitmix.mix(u64(number)) % u64(limit)) }

// Returns how many names a module should export.
pub fn Project.export_count(self, number: Int) -> Int {
  match @shape {
    :packages => {
      is_first_package = number < package_size
      if number % package_size == 0 {
        package_size * names_per_module + if is_first_package { 9 } else { 19 }
      } else {
        names_per_module + Int(number % 10 == 0 or (number % 10 == 5 and not is_first_package))
      }
    }
    :barrel => if number == 0 { @size * names_per_module } else { names_per_module }
    :ring => @size * names_per_module
    :renames => 1
    :tangle => @size * (names_per_module + 1)
    :chain => (@size - number) * names_per_module
  }
}

// Panics unless every module has settled with the right number of names.
pub fn Project.check_answers(self) {
  for number in 0..@size {
    if reexports.settled_exports_of(path_of(number))?.count() != @export_count(number) {
      panic("a module has the wrong exports")
    }
  }
}
