// A project whose files can be edited while threads load them.

import reexports { Module }
import tasks
import ./projects { Missing, Project, Statement }

pub type Folder { project: Project, loads: List<Text> = [] }

pub fn Folder.new() -> Folder { Folder { project: Project.of([]) } }

pub fn Folder.save(edit self, path: Str, take statements: List<Statement>) {
  @project.files[path] = statements
}

pub fn Folder.delete(edit self, path: Str) { @project.files.swap_remove(path) }

// Counts as a load, even if the file is missing.
pub fn Folder.read(edit self, path: Str) -> List<Statement>? {
  @loads.push(path)
  @project.files.get(path)
}

// Returns the paths that have been read since this was last called, in ascending order.
pub fn Folder.take_loads(edit self) -> List<Text> { replace(edit @loads, []).sorted() }

pub fn Folder.snapshot(self) -> Project { @project }

pub locked port Files = Folder { save, delete, read, take_loads, snapshot }

pub fn save_all(files: [(Text, List<Statement>)]) {
  for (path, statements) in files { Files.save(path, statements) }
}

pub fn load(path: Str, edit module: Module) fails Missing {
  statements = Files.read(path) else fail Missing { path }
  Project.of([(path, statements)]).load(path, edit module)
}

pub fn saving(paths: [Text]) -> List<Text> { reexports.report_saves(paths, load) }

// Each of its loads reads the file at once, and then takes its time.
pub fn slow_saving(paths: [Text], load_time: Duration) -> List<Text> {
  reexports.report_saves(paths, (path, edit module) => {
    load(path, edit module)
    _ = tasks.sleep(load_time)
  })
}

pub fn names_of(path: Str) -> List<Text> { reexports.exports_of(path, load).names() }
