// A test module: an executable file below the working folder.

// The module's path in its one plain spelling, so that it has exactly one snapshot file.
pub type Module = Text where it.split('/').all(name => name != "" and name != "." and name != "..")

// Returns none if the path is absolute or has `..`, since its file would be outside snapshots/.
pub fn from_path(path: Str) -> Module? {
  if path.starts_with("/") { return none }
  Module.of(path.split('/').filter(name => name != "" and name != ".").join("/"))
}

pub fn snapshot_file(module: Module) -> Text { "snapshots/{module}.snap" }

expect from_path(each("tests/a.sh", "./tests/a.sh", "tests//./a.sh")) == "tests/a.sh"
expect from_path(each("", ".", "/bin/a", "../a", "tests/../a")) is none
expect snapshot_file("tests/a.sh") == "snapshots/tests/a.sh.snap"
